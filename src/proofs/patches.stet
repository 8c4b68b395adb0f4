// Terms and lemmas for the proof that the patches end up as whole areas.
part of patches

spec fn has_same_patches(list: [Patch], earlier: [Patch]) -> Bool {
  list.size == earlier.size
    and parents_come_first(list)
    and (every at in 0..list.size { root_of(list, at) == root_of(earlier, at) })
    and every at, patch in list { patch == Patch { ..earlier[at], parent: patch.parent } }
}

proof fn seed_shares_its_area(patches: Patches, patch: Size, pixel: Pixel) {
  require patches.is_in_area_of(patch, pixel)
  claim patch < patches.list.size and every other: Pixel {
    are_joined(patches.mask, patches.seams, patches.list[root_of(patches.list, patch)].seed, other)
      == are_joined(patches.mask, patches.seams, pixel, other)
  }

  seed = patches.list[root_of(patches.list, patch)].seed
  prove every member: Pixel, other: Pixel {
    if patches.patch_at(member) == patch
        and are_joined(patches.mask, patches.seams, pixel, member) {
      are_joined(patches.mask, patches.seams, seed, other)
        == are_joined(patches.mask, patches.seams, pixel, other)
    }
  } by {
    joined_pixels_share_an_area(patches.mask, patches.seams, pixel, member)
    joined_pixels_share_an_area(patches.mask, patches.seams, seed, member)
  }
}

pub proof fn a_run_is_a_piece(mask: Mask, seams: Seams, run: Run, y: Size) {
  require run.start < run.end, run.is_unbroken(mask, seams, y)
  claim every pixel: Pixel {
    if run.has(y, pixel) { are_joined(mask, seams, run.first(y), pixel) }
  } by {
    a_run_is_joined(mask, seams, run.first(y), pixel)
  }

  claim are_joined(mask, seams, run.first(y), run.first(y))
  claim are_joined(mask, seams, run.first(y), Pixel { x: run.end - 1, y })
}

proof fn patches_are_whole_areas(patches: Patches) {
  require patches.has_rows_above(patches.mask.bottom), patches.has_marks_above(patches.mask.bottom)
  claim every pixel: Pixel {
    if pixel.is_in(patches.mask) {
      patches.root_at(pixel) >= 0
        and patches.list[patches.root_at(pixel)].area.is_around(patches.mask, patches.seams, pixel)
        and patches.is_marked_at(pixel)
          == has_mark(patches.mask, patches.seams, patches.marks, pixel)
    }
  } by {
    prove every other: Pixel {
      if are_joined(patches.mask, patches.seams, pixel, other) {
        patches.root_at(other) == patches.root_at(pixel)
      }
    } by {
      joined_pixels_share_a_root(patches, pixel, other)
    }

    joined_pixels_share_an_area(
      patches.mask,
      patches.seams,
      patches.list[patches.root_at(pixel)].seed,
      pixel,
    )
  }
}

proof fn joined_pixels_share_a_root(patches: Patches, a: Pixel, b: Pixel) {
  require patches.has_rows_above(patches.mask.bottom), are_joined(patches.mask, patches.seams, a, b)
  claim patches.root_at(a) == patches.root_at(b)

  prove every walk: Walk {
    if walk.leads(patches.mask, patches.seams, a, b) { patches.root_at(a) == patches.root_at(b) }
  } by {
    prove every step in 0..walk.pixels.size {
      patches.root_at(walk.pixels[step]) == patches.root_at(a)
    }
  }
}

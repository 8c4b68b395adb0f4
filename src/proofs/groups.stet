// Terms and lemmas for the proof that the groups end up as whole areas.
part of groups

spec fn has_same_groups(list: [Group], earlier: [Group]) -> Bool {
  list.size == earlier.size
    and parents_come_first(list)
    and (every at in 0..list.size { root_of(list, at) == root_of(earlier, at) })
    and every at, group in list { group == Group { ..earlier[at], parent: group.parent } }
}

proof fn seed_shares_its_area(groups: Groups, group: Size, pixel: Pixel) {
  require groups.is_in_area_of(group, pixel)
  claim group < groups.list.size and every other: Pixel {
    are_joined(groups.mask, groups.seams, groups.list[root_of(groups.list, group)].seed, other)
      == are_joined(groups.mask, groups.seams, pixel, other)
  }

  seed = groups.list[root_of(groups.list, group)].seed
  prove every member: Pixel, other: Pixel {
    if groups.group_at(member) == group and are_joined(groups.mask, groups.seams, pixel, member) {
      are_joined(groups.mask, groups.seams, seed, other)
        == are_joined(groups.mask, groups.seams, pixel, other)
    }
  } by {
    joined_pixels_share_an_area(groups.mask, groups.seams, pixel, member)
    joined_pixels_share_an_area(groups.mask, groups.seams, seed, member)
  }
}

pub proof fn a_run_is_a_piece(mask: Mask, seams: Seams, run: Run, y: Size) {
  require run.start < run.end, run.is_unbroken(mask, seams, y)
  claim every pixel: Pixel {
    if run.has(y, pixel) { are_joined(mask, seams, run.first(y), pixel) }
  } by {
    a_run_is_joined(mask, seams, run.first(y), pixel)
  }

  claim are_joined(mask, seams, run.first(y), run.first(y))
  claim are_joined(mask, seams, run.first(y), Pixel { x: run.end - 1, y })
}

proof fn groups_are_whole_areas(groups: Groups) {
  require groups.has_rows_above(groups.mask.bottom), groups.has_marks_above(groups.mask.bottom)
  claim every pixel: Pixel {
    if pixel.is_in(groups.mask) {
      groups.root_at(pixel) >= 0
        and groups.list[groups.root_at(pixel)].area.is_around(groups.mask, groups.seams, pixel)
        and groups.is_marked_at(pixel) == has_mark(groups.mask, groups.seams, groups.marks, pixel)
    }
  } by {
    prove every other: Pixel {
      if are_joined(groups.mask, groups.seams, pixel, other) {
        groups.root_at(other) == groups.root_at(pixel)
      }
    } by {
      joined_pixels_share_a_root(groups, pixel, other)
    }

    joined_pixels_share_an_area(
      groups.mask,
      groups.seams,
      groups.list[groups.root_at(pixel)].seed,
      pixel,
    )
  }
}

proof fn joined_pixels_share_a_root(groups: Groups, a: Pixel, b: Pixel) {
  require groups.has_rows_above(groups.mask.bottom), are_joined(groups.mask, groups.seams, a, b)
  claim groups.root_at(a) == groups.root_at(b)

  prove every walk: Walk {
    if walk.leads(groups.mask, groups.seams, a, b) { groups.root_at(a) == groups.root_at(b) }
  } by {
    prove every step in 0..walk.pixels.size {
      groups.root_at(walk.pixels[step]) == groups.root_at(a)
    }
  }
}

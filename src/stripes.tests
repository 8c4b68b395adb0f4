// Checks striped fields in the finished picture.
import ./area { unmarked_areas }
import ./key { Key }
import ./mask { Mask }
import ./plate { draw }
import ./samples { sample_arms }

// Returns the pixels that have one color, which is a or b.
fn pixels_of(color: Str, description: Str, width: Int) -> Mask {
  other = if color == "a" { "b" } else { "a" }
  key = Key.parse("(. blank) ({color} solid) ({other} blank)")
  draw(sample_arms(description), key, width, 0).ink
}

fn count_stripes(description: Str, width: Int) -> Int {
  ["a", "b"].sum(color => {
    mask = pixels_of(color, description, width)
    areas = unmarked_areas(mask, Mask.empty(mask.width, mask.top, mask.bottom))
    areas.count(area => not area.is_loose_tip(mask))
  })
}

test count_stripes {
  "(bendy a b)", 400                                     => 6
  "(bendy a b)", 600                                     => 6
  "(bendy (of 8) a b)", 400                              => 8
  "(bendy (of 10) a b)", 400                             => 10
  "(bendy-sinister a b)", 400                            => 6
  "(per-pale (bendy a b) .)", 600                        => 6
  "(quarterly . . (bendy a b) .)", 600                   => 6
  ". (escutcheon (size 80) (at 50 45) (bendy a b))", 600 => 6
  ". (billet (size 48) (paly a b))", 200                 => 6
}

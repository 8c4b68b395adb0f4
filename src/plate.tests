import random
import ./samples { sample_arms, sample_plate }
import ./words { random_field }

type TestWidth = Int where 1 <= it <= 70

test "separate areas of a color share one pattern, which is the same at every size" {
  width = each(60, 130, 250)
  ink = sample_plate("(paly (of 5) a .)", width, 0).ink
  for x in 0..width {
    expect ink.has(x, 7) == (5 * x / width % 2 == 0 and x % 4 == 0)
  }
}

test "any arms cover the whole shield, and nothing outside it" (seed: u32, width: TestWidth) {
  var rng = random.new(seed)
  all_black = Key.parse("(. solid) (a solid) (b solid) (c solid)")
  arms = sample_arms(random_field(edit rng, 4))
  expect draw(arms, all_black, width, 0).ink == draw(sample_arms("a"), all_black, width, 0).ink
}

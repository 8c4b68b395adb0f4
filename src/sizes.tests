// Checks that the same arms come out as the same picture at different sizes.
import ./band { Band }
import ./drawings { mask_where }
import ./erosion { erode }
import ./figure { Figure }
import ./line { Style }
import ./mask { Mask }
import ./samples { pixels_of }
import ./words { divisions_in_stripes, divisions_in_two_or_four, spelled }

// Leaves out the pixels beside an edge, which may fall on either side of it at another size.
fn well_inside(color: Str, description: Str, width: Int) -> Mask {
  var mask = pixels_of(color, description, width)
  erode(edit mask, 3)
  mask
}

// Expects that no point is a at one width and b at the other.
fn expect_alike(description: Str, width: Int, other_width: Int) {
  for (color, other_color) in [("a", "b"), ("b", "a")] {
    ours = well_inside(color, description, width)
    theirs = well_inside(other_color, description, other_width)
    var unlike = 0
    for y in 0..ours.bottom {
      for x in 0..width {
        if ours.has(x, y) and theirs.has(x * other_width / width, y * theirs.bottom / ours.bottom) {
          unlike += 1
        }
      }
    }

    expect (description, unlike) == (description, 0)
  }
}

test "a broad chevron or cross has the same teeth at two sizes" {
  expect_alike(each("a (chevron notched (size 27.5) b)", "a (cross notched (size 55) b)"), 400, 500)
}

// Round numbers are the ones that land exactly on a limit, so it tries each of those.
test "a band has the same shape at every size" {
  band = spelled(each(Band.all).name)
  line = "{each("wavy", "notched", "indented")} (repeats {each(3, 5, 10)})"
  for size in 1..=24 {
    expect_alike("a ({band} {line} (size {2.5 * F64(size)}) b)", 200, 250)
  }
}

test "a division has the same shape at every size, wherever it is" {
  division = each(divisions_in_two_or_four)
  field = "({division} {each("wavy", "notched", "indented")} a b)"
  for place in ["X", "(per-pale X .)", "(per-fess X .)", ". (chief X)", ". (roundel X)"] {
    expect_alike(place.replace("X", field), 200, 250)
  }
}

// Unless a picture's width is a multiple of 5, its height is rounded up.
test "a saltire has the same teeth however the picture's height is rounded" {
  place = each("X", "(per-pale X .)", "(per-fess X .)", ". (chief (size 50) X)")
  repeats = each(3, 5, 6)
  for size in 1..=50 {
    field = "(field a (saltire notched (repeats {repeats}) (size {size}) b))"
    expect_alike(place.replace("X", field), 201, 250)
  }
}

// In a picture that's 200 wide, this escutcheon is 100 by 120, and its corner is at 50,60.
fn expect_same_on_escutcheon(field: Str) {
  description = spelled(field)
  picture = pixels_of("a", ". (escutcheon (size 60) {description})", 200)
  escutcheon = mask_where(100, 0, 120, (x, y) => picture.has(x + 50, y + 60))
  expect (description, escutcheon == pixels_of("a", description, 100)) == (description, true)
}

test "arms on an escutcheon are those of a whole shield of its size, pixel for pixel" {
  line = each(Style.all).name
  divisions = divisions_in_two_or_four + divisions_in_stripes
  var fields = divisions.map(division => "({division} {line} a b)")
  fields.append(Band.all.map(band => "(field a ({band.name} {line} b))"))
  fields.append(
    Figure.all.map(figure => "(field a ({figure.name} (at 30 40) (per-bend {line} a b)))")
  )
  fields.extend(["(checky a b)", "(checky wavy a b)"])
  fields.append(Band.all.map(band => "(field a ({band.name} {line} b) (billet (rows 2 1) b))"))
  for field in fields {
    expect_same_on_escutcheon(field)
    expect_same_on_escutcheon("(quarterly {field} b)")
  }
}

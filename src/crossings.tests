// Checks the places where two wavy, notched or indented lines meet, in the finished picture.
import ./area { Area }
import ./model { areas_without }
import ./samples { pixels_of }

// Returns the areas of one color that the other surrounds, in a field whose colors are a and b.
fn islands(color: Str, description: Str, width: Int) -> List<Area> {
  (a, b) = (pixels_of("a", description, width), pixels_of("b", description, width))
  areas_without(if color == "a" { a } else { b }, (x, y) => {
    [(x - 1, y), (x + 1, y), (x, y - 1), (x, y + 1)].any(
      ((u, v)) => not (a.has(u, v) or b.has(u, v))
    )
  })
}

test "a saltire on half a shield has no holes" {
  style = each("wavy", "notched", "indented")
  expect islands("a", "(per-pale (field a (saltire {style} b)) .)", 400) == []
}

test "a pale that's parted per saltire has no islands" {
  expect islands("a", ". (pale (per-saltire {each("notched", "indented")} a b))", 400) == []
}

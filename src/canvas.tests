import ./drawings { drawing_of, mask_of, mask_where }

test "paint replaces the color beneath it, and stays in the shield" {
  var canvas = Canvas.new(mask_of("### .#."), 3)
  expect canvas.planes.map(drawing_of) == ["### .#.", "... ...", "... ..."]
  canvas.paint(mask_of(".## .##"), 1)
  expect canvas.planes.map(drawing_of) == ["#.. ...", ".## .#.", "... ..."]
  canvas.paint(mask_where(3, 1, 2, (_, _) => true), 2)
  expect canvas.planes.map(drawing_of) == ["#.. ...", ".## ...", "... .#."]
}

test "an exchange swaps two colors in its region, and leaves a third alone" {
  var canvas = Canvas.new(mask_of("### ###"), 3)
  canvas.paint(mask_of(".#. .#."), 1)
  canvas.paint(mask_of("..# ..#"), 2)
  canvas.exchange(mask_where(3, 1, 2, (_, _) => true), 2, 0)
  expect canvas.planes.map(drawing_of) == ["#.. ..#", ".#. .#.", "..# #.."]
}

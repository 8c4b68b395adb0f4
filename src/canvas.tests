import ./drawings { drawing_of, mask_of, mask_where }

test "paint replaces the color beneath it, and stays in the shield" {
  var canvas = Canvas.new(mask_of("### .#."), 3)
  expect canvas.planes.map(drawing_of) == ["### .#.", "... ...", "... ..."]
  canvas.paint(mask_of(".## .##"), 1)
  expect canvas.planes.map(drawing_of) == ["#.. ...", ".## .#.", "... ..."]
  canvas.paint(mask_where(3, 1, 2, (_, _) => true), 2)
  expect canvas.planes.map(drawing_of) == ["#.. ...", ".## ...", "... .#."]
}

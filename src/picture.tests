fn shown(picture: Picture, zoom: Int) -> List<Text> {
  var frame = Frame.new((picture.width * zoom, picture.height * zoom / 2))
  picture.show(edit frame, zoom, (_, _) => 0)
  frame.text().lines().map(line => "{line}")
}

test "two pixels share a cell, and zoom makes them larger" {
  var picture = Picture.new(3, 2)
  picture.stamp(0, 0, ["x.x", ".xx"], letter => if letter == 'x' { 9 } else { none })
  expect shown(picture, 1) == ["▀▄█"]
  expect shown(picture, 2) == ["██  ██", "  ████"]
}

test "paint that falls outside doesn't wrap around to another row" {
  var picture = Picture.new(2, 2)
  picture.fill(1, -5, 9, 6, 9)
  picture.dot(-1, 1, 9)
  expect shown(picture, 1) == [" ▀"]
}

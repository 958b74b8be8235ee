fn outline_of(corners: [(Int, Int)]) -> List<Point> {
  corners.map(((x, y)) => vec2(F64(x), F64(y)))
}

test "a body that's thick all round needs no padding, even if it repeats a corner" {
  block = outline_of([(0, 0), (90, 0), (90, 0), (90, 2), (0, 2), (0, 0)])
  expect padding_for(block, 1.0).is_empty() and padding_for(List<Point>(), 1.0).is_empty()
}

test "a line is padded on both sides" {
  expect padding_for(outline_of([(0, 0), (8, 0)]), 1.0) == [
    outline_of([(0, 0), (8, 0), (8, 1), (0, 1)]),
    outline_of([(8, 0), (0, 0), (0, -1), (8, -1)]),
  ]
}

test "a wedge is padded along the two edges that meet at its thin tip" {
  pads = padding_for(outline_of([(0, 0), (128, 0), (128, 8)]), 1.0)
  expect pads.map(pad => pad[0]) == outline_of([(0, 0), (128, 8)])
}

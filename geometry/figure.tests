import vectors { vec2 }

fn square(radius: F64) -> List<Point> {
  [vec2(radius, radius), vec2(-radius, radius), vec2(-radius, -radius), vec2(radius, -radius)]
}

test "a figure inside a solid one has no gap, but a closed line has no inside" {
  corners = each(square(4.0), square(4.0).reversed())
  (small, large) = (Figure.polygon(square(1.0)), Figure.polygon(corners))
  shared = Segment { start: vec2(1.0, 1.0), end: vec2(1.0, 1.0) }
  expect small.bridge_to(large) == shared and large.bridge_to(small) == shared
  expect small.bridge_to(Figure.line(large.points)).length() == 3.0
}

test "a polygon's last corner joins its first, and a line's doesn't" {
  spot = Figure.polygon([vec2(3.0, 0.0)])
  expect Figure.polygon(square(1.0)).bridge_to(spot)
    == Segment { start: vec2(1.0, 0.0), end: vec2(3.0, 0.0) }
  expect Figure.line(square(1.0)).bridge_to(spot).length() == 5.0.sqrt()
}

test "figures that cross have no gap, though neither has a corner in the other" {
  bridge = Figure.polygon(square(1.0)).bridge_to(Figure.line([vec2(0.5, -4.0), vec2(0.5, 4.0)]))
  expect bridge.start == vec2(0.5, 1.0) and bridge.end == bridge.start
}

test "the middle of a five-pointed star is inside it" {
  star = List.filled_by(5, index => vec2((F64(index) * 2.513).cos(), (F64(index) * 2.513).sin()))
  expect winding_number(star, vec2(0.0, 0.0)) == 2
  expect Figure.polygon(star).encloses(vec2(0.0, 0.0))
}

import vectors { vec2 }

test "the distance is to the nearest point, which may be an end" {
  segment = Segment { start: vec2(0.0, 0.0), end: vec2(10.0, 0.0) }
  expect segment.distance_to(vec2(4.0, -2.0)) == 2.0
  expect segment.distance_to(vec2(-3.0, 4.0)) == 5.0
  expect segment.distance_to(vec2(13.0, 4.0)) == 5.0
}

test "a point along a segment is exact at both ends" {
  segment = Segment { start: vec2(0.1, 0.7), end: vec2(3.1, 4.7) }
  expect segment.point_at(0.0) == segment.start
    and segment.point_at(segment.length()) == segment.end
  expect (segment.point_at(2.5) - vec2(1.6, 2.7)).length() < 1e-15
}

expect Segment { start: vec2(1.0, 1.0), end: vec2(1.0, 1.0) }.distance_to(vec2(4.0, 5.0)) == 5.0

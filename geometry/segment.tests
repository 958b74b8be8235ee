import vectors { vec2 }

test "the distance is to the nearest point, which may be an end" {
  segment = Segment { start: vec2(0.0, 0.0), end: vec2(10.0, 0.0) }
  expect segment.distance_to(vec2(4.0, -2.0)) == 2.0
  expect segment.distance_to(vec2(-3.0, 4.0)) == 5.0
  expect segment.distance_to(vec2(13.0, 4.0)) == 5.0
}

test "a point along a segment is exact at both ends" {
  segment = Segment { start: vec2(0.1, 0.7), end: vec2(3.1, 4.7) }
  expect segment.point_at(0.0) == segment.start
    and segment.point_at(segment.length()) == segment.end
  expect (segment.point_at(2.5) - vec2(1.6, 2.7)).length() < 1e-15
}

expect Segment { start: vec2(1.0, 1.0), end: vec2(1.0, 1.0) }.distance_to(vec2(4.0, 5.0)) == 5.0

fn segment(x: F64, y: F64, to_x: F64, to_y: F64) -> Segment {
  Segment { start: vec2(x, y), end: vec2(to_x, to_y) }
}

test "the bridge between segments is at their crossing, or else from an end of one" {
  base = segment(0.0, 0.0, 8.0, 0.0)
  (other, bridge) = each(
    (segment(1.0, -1.0, 5.0, 3.0), segment(2.0, 0.0, 2.0, 0.0)),
    (segment(2.0, 1.0, 5.0, 3.0), segment(2.0, 0.0, 2.0, 1.0)),
    (segment(5.0, 3.0, 2.0, 1.0), segment(2.0, 0.0, 2.0, 1.0)),
    (segment(-2.0, -4.0, -2.0, 4.0), segment(0.0, 0.0, -2.0, 0.0)),
    (segment(9.0, -4.0, 9.0, 4.0), segment(8.0, 0.0, 9.0, 0.0)),
    (segment(4.0, 3.0, 4.0, 3.0), segment(4.0, 0.0, 4.0, 3.0)),
  )

  expect base.bridge_to(other) == bridge
  expect base.gap_to(other) == bridge.length() and other.gap_to(base) == bridge.length()
}

test "segments on one slanted line meet only where they overlap, whatever the rounding" {
  for slant in 0..2000 {
    way = vec2(F64(slant).cos(), F64(slant).sin())
    first = Segment { start: way * 0.3, end: way * 7.1 }
    expect first.gap_to(Segment { start: way * 9.1, end: way * 33.3 }).is_near(2.0, 1e-13)

    overlapping = Segment { start: way * 6.1, end: way * 33.3 }
    bridge = first.bridge_to(overlapping)
    expect first.distance_to(bridge.start) < 1e-12 and overlapping.distance_to(bridge.end) < 1e-12
    expect bridge.length() < 1e-13
  }
}

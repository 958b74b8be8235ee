import math { pi }

fn arc_of(radius: F64, turn: F64) -> Section {
  (start, direction) = (vec2(3.0, -2.0), direction_at(0.7))
  move = Move { distance: radius * turn.abs(), turn }
  Section { chord: Segment { start, end: start + move.span().rotate(direction) }, direction, move }
}

test "the nearest point of a part is the one that a dense search finds, and the box holds it" (
  bend: i8,
  cuts: [u8; 2],
  at: [i8; 2],
) {
  turn = (F64(bend) + 0.5) / 128.0 * pi
  (arc, length) = (arc_of(10.0, turn), 10.0 * turn.abs())
  from = length * F64(min(cuts[0], cuts[1])) / 255.0
  to = length * F64(max(cuts[0], cuts[1])) / 255.0
  part = Segment { start: arc.point_at(from), end: arc.point_at(to) }
  spots = List.filled_by(201, tick => arc.point_at(from + (to - from) * F64(tick) / 200.0))

  point = vec2(F64(at[0]), F64(at[1])) / 4.0
  sampled = try spots.map(spot => (spot - point).length()).min()
  expect sampled - (to - from) / 400.0 - 1e-12 <= arc.distance_to(part, point) <= sampled + 1e-12

  Bounds { low, high } = arc.bounds()
  for tick, spot in spots {
    expect (spot.max(low).min(high) - spot).length() <= 1e-12
    expect (spot - part.start.mix(part.end, F64(tick) / 200.0)).length() <= arc.bow_of(part) + 1e-12
  }
}

test "an arc's center is one radius from it" {
  chord = Segment { start: vec2(0.0, 0.0), end: vec2(8.0, 8.0) }
  arc = Section {
    chord,
    direction: vec2(1.0, 0.0),
    move: Move { distance: 4.0 * pi, turn: pi / 2.0 },
  }

  expect arc.distance_to(chord, vec2(each(0.0, 1e-15, -1e-15), 8.0)).is_near(8.0, 1e-14)
}

test "a vast arc is measured as finely as a line, and a tiny one as a point" {
  vast = arc_of(1e15, each(1e-13, -1e-13))
  for along in [0.01, 50.0, 99.99] {
    beside = vast.point_at(along) + vast.direction.perpendicular() * 0.5
    expect vast.distance_to(vast.chord, beside).is_near(0.5, 1e-12)
  }

  tiny = arc_of(each(1e-15, 1e-34), 2.0)
  for heading in 0..20 {
    away = tiny.chord.start + direction_at(F64(heading)) * 5.0
    expect tiny.distance_to(tiny.chord, away).is_near(5.0, 1e-13)
  }
}

import ../geometry/plane { direction_at }

type Small = Int where -6 <= it <= 6

fn point_of(pair: [Small; 2]) -> Point { vec2(F64(pair[0]), F64(pair[1])) }

// Returns the least gap at 101 evenly spaced moments.
fn Glide.sampled_gap(self, part: Figure, segment: Segment) -> F64 {
  gaps = List.filled_by(101, tick => {
    frame = @at(F64(tick) / 100.0)
    part
      .map(corner => frame.to_ground(corner))
      .bridge_to(Figure.line([segment.start, segment.end]))
      .length()
  })

  gaps.min() else panic("there are 101")
}

test "no gap is below the bound, which is exact unless the glide turns" (
  corners: [[Small; 2]; 4],
  ends: [[Small; 2]; 2],
  axles: [[Small; 2]; 2],
  heading: u8,
  turn: i8,
) {
  part = Figure.polygon(corners.map(pair => point_of(pair) / 2.0))
  from = Frame { axle: point_of(axles[0]), direction: direction_at(F64(heading)) }
  straight = Glide { from, to: Frame { ..from, axle: point_of(axles[1]) } }
  direction = direction_at(F64(heading) + F64(turn) / 40.0)
  turning = Glide { from, to: Frame { ..straight.to, direction } }
  for end in ends {
    segment = Segment { start: point_of(ends[0]), end: point_of(end) }
    expect turning.least_gap(part, segment) <= turning.sampled_gap(part, segment) + 1e-12

    missed = straight.sampled_gap(part, segment) - straight.least_gap(part, segment)
    expect -1e-12 <= missed <= straight.track().length() / 200.0 + 1e-12
  }
}

test "a blade that passes through a point has no gap, though both its ends are far from it" {
  blade = Figure.polygon([vec2(0.0, -1.0), vec2(0.0, 1.0)])
  from = Frame { axle: vec2(0.0, 0.0), direction: vec2(1.0, 0.0) }
  glide = Glide { from, to: Frame { ..from, axle: vec2(1e6, 0.0) } }
  spot = vec2(123.456, 0.5)
  expect glide.least_gap(blade, Segment { start: spot, end: spot }) == 0.0
}

test "the bound allows for the arc that a point makes past a unit that turns on the spot" {
  from = Frame { axle: vec2(0.0, 0.0), direction: direction_at(-0.5) }
  glide = Glide { from, to: Frame { ..from, direction: direction_at(0.5) } }
  (tip, spot) = (Figure.polygon([vec2(6.0, 0.0)]), vec2(5.0, 0.0))
  segment = Segment { start: spot, end: spot }
  expect glide.least_gap(tip, segment) <= glide.sampled_gap(tip, segment)
}

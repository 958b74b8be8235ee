import vectors { vec2 }
import ../geometry/plane { direction_at }

fn leg_ends(points: [Point]) -> List<Point> { legs_through(points, 1e-12).map(leg => leg.end) }

test "a leg runs from each corner to the next" {
  points = [vec2(0.0, 0.0), vec2(5.0, 0.0), vec2(5.0, 5.0)]
  expect legs_through(points, 1e-12)
    == [Segment { start: points[0], end: points[1] }, Segment { start: points[1], end: points[2] }]
}

test "a path that goes nowhere has no legs" {
  expect leg_ends(List.filled(each(0..4), vec2(1.0, 2.0))).is_empty()
}

test "a point that's repeated with a rounding error makes no leg" {
  points = [vec2(0.0, 0.0), vec2(5.0, 0.0), vec2(5.0 - 1e-15, -1e-15), vec2(5.0, 5.0)]
  expect leg_ends(points) == [points[1], points[3]]
}

test "points along a slanted line make one leg" {
  points = List.filled_by(1000, index => vec2(0.1, 0.3) * F64(index))
  expect leg_ends(points) == [points[999]]
}

test "a path that doubles back keeps its turning point" {
  points = [vec2(0.0, 0.0), vec2(5.0, 0.0), vec2(each(2.0, 0.0, -3.0), 0.0)]
  expect leg_ends(points) == [points[1], points[2]]
}

test "a curve isn't flattened, however close together its points are" {
  legs = legs_through(List.filled_by(100_000, index => direction_at(F64(index) * 1e-5)), 1e-6)
  expect legs.all(leg => leg.start.mix(leg.end, 0.5).length() >= 1.0 - 2e-6)
}

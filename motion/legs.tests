import vectors { vec2 }
import ../geometry/plane { direction_at }

fn legs_of(points: [Point], float_error: F64) -> List<Segment> {
  positions = List.filled_by(points.size, at => at)
  legs_through(Remaining { points, positions }, float_error).segments
}

fn leg_ends(points: [Point]) -> List<Point> { legs_of(points, 1e-12).map(leg => leg.end) }

test "a leg runs from each corner to the next" {
  points = [vec2(0.0, 0.0), vec2(5.0, 0.0), vec2(5.0, 5.0)]
  expect legs_of(points, 1e-12)
    == [Segment { start: points[0], end: points[1] }, Segment { start: points[1], end: points[2] }]
}

test "a path that goes nowhere has no legs" {
  expect leg_ends(List.filled(each(0..4), vec2(1.0, 2.0))).is_empty()
}

test "a point that's repeated with a float error makes no leg" {
  points = [vec2(0.0, 0.0), vec2(5.0, 0.0), vec2(5.0 - 1e-15, -1e-15), vec2(5.0, 5.0)]
  expect leg_ends(points) == [points[1], points[3]]
}

test "points along a slanted line make one leg" {
  points = List.filled_by(1000, index => vec2(0.1, 0.3) * F64(index))
  expect leg_ends(points) == [points[999]]
}

test "a path that doubles back keeps its turning point" {
  points = [vec2(0.0, 0.0), vec2(5.0, 0.0), vec2(each(2.0, 0.0, -3.0), 0.0)]
  expect leg_ends(points) == [points[1], points[2]]
}

test "a curve isn't flattened, however close together its points are" {
  legs = legs_of(List.filled_by(100_000, index => direction_at(F64(index) * 1e-5)), 1e-6)
  expect legs.all(leg => leg.start.mix(leg.end, 0.5).length() >= 1.0 - 2e-6)
}

fn is_near_a_leg(legs: [Segment], point: Point, float_error: F64) -> Bool {
  legs.any(leg => leg.distance_to(point) <= float_error)
}

test "a gentle curve isn't flattened, even if most of the points come before it" {
  crowd = List.filled_by(1200, index => vec2(F64(index) * 1e-3, 0.0))
  curve = List.filled_by(1000, index => vec2(2.0 + F64(index), F64(index * index) * 5e-10))
  legs = legs_of(crowd + curve, 1e-6)
  expect curve.all(point => is_near_a_leg(legs, point, 1e-6))

  // Nor is it cut into many more legs than it needs, or where it's still straight.
  expect legs.size <= 13 and legs[0].end.x > 2.0
}

type Nudge = Int where -2 <= it <= 3

test "no point is further than the float error from a leg, however the path creeps" (
  nudges: List<(Nudge, Nudge)>,
) {
  var points: List<Point> = [vec2(0.0, 0.0)]
  for (x, y) in nudges {
    points.push(points[points.size - 1] + vec2(F64(x) * 0.9, F64(y) * 0.3))
  }

  legs = legs_of(points, 1.0)
  expect legs.all(leg => leg.length() > 1.0)
  expect points.all(point => is_near_a_leg(legs, point, 1.0) or point.length() <= 1.0)
}

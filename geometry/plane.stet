// Points and angles in the plane. Angles are in radians, and count from the x axis toward the y
// axis.
import math { pi, tau }
import vectors { Vec2, vec2 }

pub type Point = Vec2<F64>

// Returns the vector of length 1 at this angle.
pub fn direction_at(angle: F64) -> Point { vec2(angle.cos(), angle.sin()) }

// Whether a vector has a length of 1, within rounding.
pub fn is_direction(vector: Point) -> Bool {
  vector.x.abs() <= 2.0 and vector.y.abs() <= 2.0 and (vector.length_squared() - 1.0).abs() <= 1e-14
}

// Returns the angle from `from` to `to`, which is between -pi and pi.
pub fn angle_between(from: Point, to: Point) -> F64 { from.cross(to).atan2(from.dot(to)) }

// Returns a point's coordinates on axes that are turned to have x along `way`, whose length is 1.
pub fn seen_along(point: Point, way: Point) -> Point { vec2(way.dot(point), way.cross(point)) }

// Removes whole turns from an angle. One that's already between -pi and pi is returned exactly.
pub fn without_whole_turns(angle: F64) -> F64 {
  if angle.abs() <= pi { angle } else { (angle + pi).floor_mod(tau) - pi }
}

// Whether both coordinates are numbers, and no further than `limit` from 0.
pub fn is_in_range(point: Point, limit: F64) -> Bool {
  point.x.abs() <= limit and point.y.abs() <= limit
}

pub fn all_in_range(points: [Point], limit: F64) -> Bool {
  points.all(point => is_in_range(point, limit))
}

// What the claims say for `is_in_range`. It's kept apart, so that a slip in the code breaks a
// proof.
pub spec fn is_within(point: Point, size: F64) -> Bool {
  point.x.abs() <= size and point.y.abs() <= size
}

expect angle_between(vec2(2.0, 0.0), vec2(0.0, 3.0)) == pi / 2.0
expect angle_between(vec2(1.0, 3.0), vec2(2.0, 6.0)) == 0.0
expect without_whole_turns(-1e-30) == -1e-30
expect without_whole_turns(1.5 * pi).is_near(-0.5 * pi, 1e-15)

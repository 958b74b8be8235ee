// The units of a chain, and where they stand.
//
// A chain's state is just its hitch angles. Positions are worked out afresh from those at each
// step, so no error can build up in the length of a link.
import /geometry/plane { Point, direction_at }

// One trailer. Its own frame has the origin in the middle of its axle, x forward and y to the left.
pub data Unit {
  // From the hitch that pulls this unit back to its axle.
  axle_distance: F64,
  // From the axle back to the hitch of the next unit. It's negative if that's ahead of the axle, as
  // a fifth wheel is.
  hitch_offset: F64 = 0.0,
  // The corners of the body in the unit's own frame, in order, either way round.
  outline: List<Point> = [],
  // How far the hitch that pulls this unit may bend to either side. With none it swivels freely.
  turning_limit: F64? = none,
  // How far that hitch is bent when the run starts.
  start_angle: F64 = 0.0,
}

// Returns how far the unit's hitches and outline reach from the middle of its axle.
pub fn Unit.radius(self) -> F64 {
  var radius = max(@axle_distance, @hitch_offset.abs())
  for corner in @outline { radius = max(radius, corner.length()) }
  radius
}

// Whether the hitch that pulls this unit is too far bent at this angle. The limit itself is
// allowed.
pub fn Unit.folds_at(self, hitch_angle: F64) -> Bool {
  @turning_limit is some(limit) and hitch_angle.abs() > limit
}

// Where one unit stands.
pub data Pose {
  // The hitch that pulls it.
  hitch: Point,
  axle: Point,
  // The way it points, as a vector of length 1.
  direction: Point,
  // The angle from this unit's direction to that of whatever pulls it, so it's positive in a left
  // turn.
  hitch_angle: F64,
}

// Returns the angle from the x axis to the unit's direction, between -pi and pi.
pub fn Pose.heading(self) -> F64 { @direction.y.atan2(@direction.x) }

// Returns where a point of the unit's own frame lies on the ground.
pub fn Pose.to_ground(self, point: Point) -> Point { @axle + point.rotate(@direction) }

// Lays the chain out behind a leader that's at `leader` and faces `facing`.
pub fn place(units: [Unit], leader: Point, facing: Point, hitch_angles: [F64]) -> List<Pose> {
  require hitch_angles.size == units.size

  claim result.size == units.size
  claim every index, pose in result { identical(pose.hitch_angle, hitch_angles[index]) }

  var poses = List<Pose>(), hitch = leader, ahead = facing
  poses.reserve(units.size)
  for index, unit in units {
    hitch_angle = hitch_angles[index]
    direction = turned(ahead, -hitch_angle)
    axle = hitch - direction * unit.axle_distance
    poses.push(Pose { hitch, axle, direction, hitch_angle })
    hitch = axle - direction * unit.hitch_offset
    ahead = direction
  }

  poses
}

// Returns the position of the frontmost unit whose hitch is past its limit.
pub fn first_fold(units: [Unit], poses: [Pose]) -> Int? {
  require poses.size == units.size

  claim if result is some(hitch) {
    is_first_fold(units, poses, hitch)
  } else {
    is_within_limits(units, poses)
  }

  for index, unit in units {
    if unit.folds_at(poses[index].hitch_angle) { return index }
  }

  none
}

// The result is scaled back to a length of 1, or rounding would add up along a long chain.
fn turned(direction: Point, angle: F64) -> Point {
  rotated = direction.rotate(direction_at(angle))
  length = rotated.length()
  if not (0.5 <= length <= 2.0) {
    panic("a direction has a length of 1, and an angle is finite")
  }

  rotated / length
}

// The claims are written in terms of these definitions, which are never compiled.

pub spec fn is_within_limits(units: [Unit], poses: [Pose]) -> Bool {
  poses.size == units.size and every index, unit in units { not is_past_limit(unit, poses[index]) }
}

pub spec fn is_first_fold(units: [Unit], poses: [Pose], hitch: Int) -> Bool {
  poses.size == units.size
    and 0 <= hitch < units.size
    and is_past_limit(units[hitch], poses[hitch])
    and every index in 0..hitch { not is_past_limit(units[index], poses[index]) }
}

spec fn is_past_limit(unit: Unit, pose: Pose) -> Bool {
  unit.turning_limit is some(limit) and (pose.hitch_angle > limit or pose.hitch_angle < -limit)
}

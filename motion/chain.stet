// The units of a chain, and where they stand.
//
// A chain's state is just its hitch angles. Positions are worked out afresh from those at each
// step, so no error can build up in the length of a link.
import ../geometry/plane { Point, direction_at, is_direction, is_within, without_whole_turns }

// One trailer. Its own frame has the origin in the middle of its axle, x forward and y to the left.
pub data Unit {
  // From the hitch that pulls this unit back to its axle.
  axle_distance: F64,
  // From the axle back to the hitch of the next unit. It's negative if that's ahead of the axle, as
  // a fifth wheel is.
  hitch_offset: F64 = 0.0,
  // The corners of the body in the unit's own frame, in order, either way round.
  outline: List<Point> = [],
  // A second outline, for what's near the ground. If there is one, low obstacles meet only that.
  footprint: List<Point> = [],
  // How far the hitch that pulls this unit may bend to either side. With none it swivels freely.
  turning_limit: F64? = none,
  // How far that hitch is bent when the run starts.
  start_angle: F64 = 0.0,
}

// Returns how far the unit's hitches, outline and footprint reach from the middle of its axle.
pub fn Unit.radius(self) -> F64 {
  claim if @is_ordinary() { result >= 0.0 }

  var radius = max(@axle_distance, @hitch_offset.abs())
  for corner in @outline { radius = max(radius, corner.length()) }
  for corner in @footprint { radius = max(radius, corner.length()) }
  radius
}

// Whether the hitch that pulls this unit is too far bent at this angle. The limit itself is
// allowed.
pub fn Unit.folds_at(self, hitch_angle: F64) -> Bool {
  @turning_limit is some(limit) and hitch_angle.abs() > limit
}

// Returns the angle that's kept for the hitch that pulls this unit. One that has a limit keeps its
// whole turns, so that it can't pass the limit unseen.
pub fn Unit.counted(self, hitch_angle: F64) -> F64 {
  if @turning_limit is none { without_whole_turns(hitch_angle) } else { hitch_angle }
}

// Where one unit stands.
pub data Pose {
  // The hitch that pulls it.
  hitch: Point,
  axle: Point,
  // The way it points, as a vector of length 1.
  direction: Point,
  // The angle from this unit's direction to that of whatever pulls it, so it's positive in a left
  // turn.
  hitch_angle: F64,
}

// Returns the angle from the x axis to the unit's direction, between -pi and pi.
pub fn Pose.heading(self) -> F64 { @direction.y.atan2(@direction.x) }

// Returns where a point of the unit's own frame lies on the ground.
pub fn Pose.to_ground(self, point: Point) -> Point { @axle + point.rotate(@direction) }

// Returns the direction of whatever pulls the unit.
pub fn Pose.direction_ahead(self) -> Point { direction_behind(@direction, -@hitch_angle) }

// Lays the chain out behind a leader that's at `leader` and faces `facing`.
pub fn place(units: [Unit], leader: Point, facing: Point, hitch_angles: [F64]) -> List<Pose> {
  require hitch_angles.size == units.size, is_direction(facing)

  spec is_ordinary = is_within(leader, 1e21)
    and every each_unit in units { each_unit.is_ordinary() }

  claim is_linked(units, leader, result) and has_true_angles(facing, result)
  claim if is_ordinary { are_in_range(result) }
  claim every index, pose in result { identical(pose.hitch_angle, hitch_angles[index]) }

  var poses = List<Pose>(), hitch = leader, ahead = facing
  poses.reserve(units.size)
  for index, unit in units {
    invariant poses.size == index
    invariant every done in 0..index { is_in_place(units, leader, poses, done) }
    invariant is_next_hitch(units, leader, poses, index, hitch)
    invariant if is_ordinary {
      are_in_range(poses) and is_within(hitch, range_after(2 * index))
    }

    invariant identical(ahead, direction_ahead(facing, poses, index))

    hitch_angle = hitch_angles[index]
    direction = direction_behind(ahead, hitch_angle)
    axle = behind(hitch, direction, unit.axle_distance)
    proof stays_in_range(hitch, direction, unit.axle_distance, 2 * index)
    proof stays_in_range(axle, direction, unit.hitch_offset, 2 * index + 1)
    poses.push(Pose { hitch, axle, direction, hitch_angle })
    hitch = behind(axle, direction, unit.hitch_offset)
    ahead = direction
  }

  poses
}

// Returns the position of the frontmost unit whose hitch is past its limit.
pub fn first_fold(units: [Unit], poses: [Pose]) -> Int? {
  require poses.size == units.size

  claim if result is some(hitch) {
    is_first_fold(units, poses, hitch)
  } else {
    is_within_limits(units, poses)
  }

  for index, unit in units {
    if unit.folds_at(poses[index].hitch_angle) { return index }
  }

  none
}

fn behind(point: Point, direction: Point, length: F64) -> Point {
  claim is_link(point, result, direction, length)

  point - direction * length
}

// Returns the direction of a unit, from that of whatever pulls it.
fn direction_behind(ahead: Point, hitch_angle: F64) -> Point {
  claim if is_direction(ahead) {
    is_direction(result) and is_angle(result, ahead, hitch_angle)
  }

  if hitch_angle == 0.0 { return ahead }

  turn = direction_at(hitch_angle)
  if not is_direction(turn) { panic("a hitch angle is finite") }

  // It's scaled back to a length of 1, or rounding would add up along a long chain.
  rotated = ahead.rotate(Point { x: turn.x, y: -turn.y })
  direction = rotated / rotated.length()
  prove if is_direction(ahead) {
    is_direction(direction) and turns_into(direction, ahead, turn.x, turn.y)
  } by {
    turning_back(ahead, turn, rotated, direction)
  }

  direction
}

// The claims are written in terms of these definitions, which are never compiled.

pub spec fn Unit.is_ordinary(self) -> Bool {
  1e-20 <= @axle_distance <= 1e20
    and @hitch_offset.abs() <= 1e20
    and (every corner in @outline { is_within(corner, 1e20) })
    and every corner in @footprint { is_within(corner, 1e20) }
}

pub spec fn is_linked(units: [Unit], leader: Point, poses: [Pose]) -> Bool {
  poses.size == units.size
    and every index in 0..units.size { is_in_place(units, leader, poses, index) }
}

spec fn is_in_place(units: [Unit], leader: Point, poses: [Pose], index: Int) -> Bool {
  pose = poses.get(index) else return false
  unit = units.get(index) else return false
  (pose.direction.length_squared() - 1.0).abs() <= 1e-14
    and is_next_hitch(units, leader, poses, index, pose.hitch)
    and is_link(pose.hitch, pose.axle, pose.direction, unit.axle_distance)
}

// Whether this is where the leader, or the unit ahead, holds the hitch of the unit at `index`.
spec fn is_next_hitch(
  units: [Unit],
  leader: Point,
  poses: [Pose],
  index: Int,
  hitch: Point,
) -> Bool {
  if index == 0 { return identical(hitch, leader) }
  pose = poses.get(index - 1) else return false
  unit = units.get(index - 1) else return false
  is_link(pose.axle, hitch, pose.direction, unit.hitch_offset)
}

// Whether `front` is `length` ahead of `back` in this direction, within rounding.
spec fn is_link(front: Point, back: Point, direction: Point, length: F64) -> Bool {
  differ_by(front.x, back.x, direction.x * length)
    and differ_by(front.y, back.y, direction.y * length)
}

// It says nothing of a NaN, or of numbers over 1e50, so `are_in_range` rules those out.
pub spec fn differ_by(front: F64, back: F64, gap: F64) -> Bool {
  opaque

  scale = max(max(front.abs(), gap.abs()), 1e-20)
  not (scale <= 1e50) or (front - back - gap).abs() <= 1e-15 * scale
}

pub spec fn are_in_range(poses: [Pose]) -> Bool {
  every pose in poses { is_within(pose.hitch, 1e40) and is_within(pose.axle, 1e40) }
}

// Whether each hitch angle is the angle between the directions of the two things that it joins.
pub spec fn has_true_angles(facing: Point, poses: [Pose]) -> Bool {
  every index, pose in poses {
    is_angle(pose.direction, direction_ahead(facing, poses, index), pose.hitch_angle)
  }
}

spec fn direction_ahead(facing: Point, poses: [Pose], index: Int) -> Point {
  pose = poses.get(index - 1) else return facing
  pose.direction
}

// Whether turning `from` left by this angle gives `to`, within rounding.
spec fn is_angle(from: Point, to: Point, angle: F64) -> Bool {
  if angle == 0.0 { return identical(from, to) }
  turns_into(from, to, angle.cos(), angle.sin())
}

spec fn turns_into(from: Point, to: Point, cos: F64, sin: F64) -> Bool {
  (from.x * cos - from.y * sin - to.x).abs() <= 1e-13
    and (from.x * sin + from.y * cos - to.y).abs() <= 1e-13
}

pub spec fn is_within_limits(units: [Unit], poses: [Pose]) -> Bool {
  poses.size == units.size and every index, unit in units { not is_past_limit(unit, poses[index]) }
}

pub spec fn is_first_fold(units: [Unit], poses: [Pose], hitch: Int) -> Bool {
  poses.size == units.size
    and 0 <= hitch < units.size
    and is_past_limit(units[hitch], poses[hitch])
    and every index in 0..hitch { not is_past_limit(units[index], poses[index]) }
}

spec fn is_past_limit(unit: Unit, pose: Pose) -> Bool {
  unit.turning_limit is some(limit) and (pose.hitch_angle > limit or pose.hitch_angle < -limit)
}

proof fn turning_back(ahead: Point, turn: Point, rotated: Point, direction: Point) {
  require is_direction(ahead), is_direction(turn)
  require identical(rotated, ahead.rotate(Point { x: turn.x, y: -turn.y }))
  require identical(direction, rotated / rotated.length())

  claim is_direction(direction) and turns_into(direction, ahead, turn.x, turn.y)

  prove ahead.x.abs() <= 1.001 and ahead.y.abs() <= 1.001
  prove turn.x.abs() <= 1.001 and turn.y.abs() <= 1.001
  prove (rotated.length_squared() - ahead.length_squared() * turn.length_squared()).abs() <= 1e-14
  prove (rotated.length_squared() - 1.0).abs() <= 3.1e-14
  prove rotated.x.abs() <= 1.001 and rotated.y.abs() <= 1.001
  prove (rotated.length() - 1.0).abs() <= 1.7e-14
  prove (direction.x - rotated.x).abs() <= 1.8e-14 and (direction.y - rotated.y).abs() <= 1.8e-14
  prove (rotated.x * turn.x - rotated.y * turn.y - ahead.x * turn.length_squared()).abs() <= 1e-14
  prove (rotated.x * turn.y + rotated.y * turn.x - ahead.y * turn.length_squared()).abs() <= 1e-14
  prove (direction.length_squared() - 1.0).abs() <= 1e-14
}

spec fn range_after(links: Int) -> F64 { F64(links + 1) * 1e21 }

proof fn stays_in_range(point: Point, direction: Point, length: F64, links: Int) {
  require is_direction(direction), 0 <= links <= 1 << 49

  claim range_after(links) <= 1e40
  claim if is_within(point, range_after(links)) and length.abs() <= 1e20 {
    is_within(point - direction * length, range_after(links + 1))
  }
}

// Moves a chain along a path, in steps that are as long as the tolerance allows.
//
// A step is short enough when the chain, halfway through it, is close to where a straight line
// between its two ends would put it. So whoever uses the steps can join them with straight lines.

import math { tau }
import ../geometry/plane { Point, angle_between, is_in_range, is_within }
import ../problem { Problem }
import ./chain { Pose, Unit, are_in_range, first_fold, is_linked, place }
import ./drag { is_straight, stride }
import ./legs { doubles_back }
import ./move { Move }
import ./progress { Station, is_at }
import ./section { Section, is_one_leg, length_of }

// The halfway point isn't always the worst one, and the stray and the swept ground add errors of
// their own, so a step may use only this share of the tolerance.
const share_of_tolerance = 0.25

// How far a unit's direction may be off halfway through a step, in radians. This keeps the hitch
// angles accurate even if the tolerance is coarse.
const direction_tolerance = 0.00025

// How far the leader may turn on an arc, in radians, in the step that ends a run with a fold.
const turn_at_fold = 0.005

// The whole chain at one moment.
pub data Step {
  // How far the leader has gone along the path.
  traveled: F64,
  leader: Point,
  // One for each unit, from front to back.
  poses: List<Pose>,
}

pub type Stepper {
  units: [Unit],
  sections: [Section],
  // Smaller detail in the path is ignored.
  float_error: F64,
  tolerance: F64,
  radii: List<F64>,
  // The leader is `along` the section at `section_index`, which starts `before_section` along the
  // path.
  section_index: Size = 0,
  along: F64 = 0.0,
  before_section: F64 = 0.0,
  hitch_angles: List<F64>,
  // How far to try to go next.
  distance: F64,
}

pub fn Stepper.new(
  units: [Unit],
  sections: [Section],
  float_error: F64,
  tolerance: F64,
) -> Stepper {
  require not sections.is_empty()

  claim identical(result.station(), Station { section: 0, along: 0.0 })
  claim if (every section in sections { section.is_ordinary() }) { result.is_on(sections) }
  claim if is_one_leg(sections) and (every unit in units { unit.start_angle == 0.0 }) {
    result.runs_straight()
  }

  Stepper {
    units,
    sections,
    float_error,
    tolerance,
    radii: units.map(unit => unit.radius()),
    hitch_angles: units.map(unit => unit.start_angle),
    distance: cautious_distance(units),
  }
}

pub fn Stepper.step(self) -> Step {
  claim is_linked(@units, result.leader, result.poses)
  claim if @is_on(@sections) and (every unit in @units { unit.is_ordinary() }) {
    are_in_range(result.poses)
  }

  claim if @is_on(@sections) { is_at(result, @station(), @sections) }
  claim if @runs_straight() {
    every pose in result.poses { pose.hitch_angle == 0.0 }
  }

  leader = @leader_at(@along)
  poses = place(@units, leader, @section().facing_at(@along), @hitch_angles)
  Step { traveled: @before_section + @along, leader, poses }
}

pub fn Stepper.has_arrived(self) -> Bool {
  @section_index == @sections.size - 1 and @along == @section().length()
}

// Takes one step, which never goes past the end of a section, and returns how the leader moved.
// `start` is where the chain stands now, which the caller has already worked out.
pub fn Stepper.advance(edit self, start: [Pose]) -> Move fails Problem {
  claim if (old self).is_on(old @sections) {
    @is_on(old @sections) and (old self).station().leads_to(@station())
  }

  claim if (old self).runs_straight() { @runs_straight() }

  loop {
    // Until a step is taken, only the distance to try changes.
    invariant identical(self, Stepper { ..old self, distance: @distance })

    // A step this short would be lost in float error.
    if not (@distance > 8.0 * F64.epsilon() * @along) { fail :too_abrupt(@before_section + @along) }

    goal = min(@along + @distance, @section().length())

    // The leader never goes back, or past the end of its section.
    prove if 0.0 <= @along <= @section().length() { @along <= goal <= @section().length() }
    distance = goal - @along
    move = @section().move_by(distance)
    moved = stride(@units, @hitch_angles, move)
    halfway = @poses_at(@along + distance / 2.0, moved.halfway)
    end = @poses_at(goal, moved.end)
    error = @error_in(move, start, halfway, end, moved.errors)
    is_short = distance <= @tolerance * share_of_tolerance and move.turn.abs() <= turn_at_fold

    // The error grows as the square of the distance.
    ideal = 0.9 * distance / error.sqrt()
    if error > 1.0 {
      @distance = max(ideal, distance / 8.0)
    } else if not is_short and first_fold(@units, end) is not none {
      // Close in on the fold, so that the run ends where it happens and not a long step later.
      @distance = distance / 2.0
    } else {
      @distance = min(ideal, 2.0 * @distance)
      @move_to(goal, moved.end)
      return move
    }
  }
}

// Returns the error of a step, as a multiple of what's allowed.
fn Stepper.error_in(
  self,
  move: Move,
  start: [Pose],
  halfway: [Pose],
  end: [Pose],
  stride_errors: [F64],
) -> F64 {
  // The leader's own error is part of its first unit's, but it may tow nothing.
  var error = move.bow() / (@tolerance * share_of_tolerance)
  for index, pose in halfway {
    axle_error = (pose.axle - start[index].axle.mix(end[index].axle, 0.5)).length()
    off_line = (pose.direction - start[index].direction.mix(end[index].direction, 0.5)).length()

    // If a stride is off by as much at each point, they're still in line, so that's counted too.
    direction_error = max(off_line, stride_errors[index])
    body_error = axle_error + direction_error * @radii[index]
    error = max(error, body_error / (@tolerance * share_of_tolerance))
    error = max(error, direction_error / direction_tolerance)
  }

  error
}

fn Stepper.move_to(edit self, along: F64, take hitch_angles: List<F64>) {
  claim if (old self).is_on(old @sections)
      and old @along <= along <= (old self).section().length() {
    @is_on(old @sections) and (old self).station().leads_to(@station())
  }

  claim if (old self).runs_straight() and is_straight(old hitch_angles) { @runs_straight() }

  @along = along
  @hitch_angles = hitch_angles
  if along == @section().length() and not @has_arrived() { @start_next_section() }
  for index, unit in @units { @hitch_angles[index] = unit.counted(@hitch_angles[index]) }
}

fn Stepper.start_next_section(edit self) {
  if @section().is_whole_leg {
    // The leader turns on the spot, which bends the first hitch and moves nothing.
    if not @units.is_empty() { @hitch_angles[0] += @turn_at_corner() }
    @distance = min(@distance, cautious_distance(@units))
  } else {
    // The steps of a tiny arc are no guide to those that follow it.
    @distance = cautious_distance(@units)
  }

  @before_section += @along
  @along = 0.0
  @section_index += 1
}

// A half turn could be to either side, and float error mustn't choose. It's taken to bend the
// first hitch further, since the other way might leave that within its limit.
fn Stepper.turn_at_corner(self) -> F64 {
  (leg, next) = (@section().chord, @sections[@section_index + 1].chord)
  turn = angle_between(leg.span(), next.span())
  if turn.sign() == -@hitch_angles[0].sign() and doubles_back(leg, next, @float_error) {
    turn - tau.copysign(turn)
  } else {
    turn
  }
}

// A long step could leap over the whole swing that follows a corner, so the steps start small.
fn cautious_distance(units: [Unit]) -> F64 {
  var distance = F64.infinity()
  for unit in units { distance = min(distance, unit.axle_distance / 4.0) }
  distance
}

fn Stepper.section(self) -> Section { @sections[@section_index] }

fn Stepper.leader_at(self, along: F64) -> Point {
  claim if @section().is_ordinary() and 0.0 <= along <= @section().length() {
    @section().has_point(result, along) and is_within(result, 1e21)
  }

  leader = @section().point_at(along)

  // The prover knows nothing of sines, so the proofs about poses start from this.
  if not @section().is_whole_leg and not is_in_range(leader, 1e21) {
    panic("a rounded path is within its corners")
  }

  leader
}

fn Stepper.poses_at(self, along: F64, hitch_angles: [F64]) -> List<Pose> {
  place(@units, @leader_at(along), @section().facing_at(along), hitch_angles)
}

// The claims are written in terms of these definitions, which are never compiled.

pub spec fn Stepper.station(self) -> Station { Station { section: @section_index, along: @along } }

pub spec fn Stepper.is_on(self, sections: [Section]) -> Bool {
  section = sections.get(@section_index) else return false
  identical(@sections, sections)
    and (every each_section in sections { each_section.is_ordinary() })
    and 0.0 <= @along <= section.length()
    and (@along < section.length() or @section_index == sections.size - 1)
    and identical(@before_section, length_of(sections[..@section_index]))
}

// Whether the chain is straight, on a path that has no corners.
pub spec fn Stepper.runs_straight(self) -> Bool {
  is_one_leg(@sections) and @section_index == 0 and is_straight(@hitch_angles)
}

pub spec fn Stepper.is_at_start_angles(self, units: [Unit]) -> Bool {
  @hitch_angles.size == units.size
    and every index, unit in units { identical(@hitch_angles[index], unit.start_angle) }
}

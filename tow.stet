// Follows a chain of hinged trailers behind a leading path.
//
// Lengths are in any one unit. Angles are in radians, and count from the x axis toward the y axis,
// which is called left.

pub module

import vectors { vec2 }
import ./geometry/plane
import ./measure/ground
import ./measure/stray as strays
import ./measure/sweep
import ./motion/chain
import ./motion/drive { Drive, starts_at, stops_at_first_fold }
import ./motion/input
import ./motion/legs
import ./motion/move { Move }
import ./motion/progress
import ./motion/repeats
import ./motion/stepper
import ./motion/straight { starts_aligned, stays_aligned }
import ./motion/timeline { Timeline }
import ./motion/way { way_through }
import ./obstacles/clearance
import ./obstacles/contacts
import ./obstacles/encounter
import ./obstacles/obstacle { check_obstacles }
import ./problem

pub type Point = plane.Point
pub type Unit = chain.Unit
pub type Pose = chain.Pose
pub type Step = stepper.Step
pub type Stray = strays.Stray
pub type Ground = ground.Ground
pub type Obstacle = obstacle.Obstacle
pub type Shape = obstacle.Shape
pub type Encounter = encounter.Encounter
pub type Problem = problem.Problem

pub data Options {
  // How far the answers may be from the true motion. The default suits vehicles in meters. A noisy
  // path needs one that's at least eight times as far as its points are off.
  tolerance: F64 = 0.01,
  // Set this to bound the steps of a run whose input you don't trust. Limit the size of that input
  // too, since checking an outline can take time and memory as the square of its corners.
  max_steps: Int? = none,
  // The leader takes each corner along an arc of this radius, which is tangent to both legs. With 0
  // it turns on the spot.
  corner_radius: F64 = 0.0,
}

// Why a run ended: `:arrived`, or `:folded(hitch)`. A hitch is named by the position of the unit
// that it pulls, so hitch 0 is on the leader. If several pass their limits in the same step, this
// is the frontmost.
pub type Ending = drive.Ending

// What happened when a chain followed a path.
pub type Run {
  // The first is at the start of the path, and there's one at each corner, or each end of its arc.
  pub readonly steps: List<Step>,
  pub readonly ending: Ending,
  // How the leader goes from each step to the next. How far may be lost in rounding in `traveled`.
  moves: List<Move>,
  units: List<Unit>,
  // A leader that tows nothing has no strays to measure.
  reference_path: strays.ReferencePath?,
  tolerance: F64,
}
  claim every step in @steps { chain.is_linked(@units, step.leader, step.poses) }

pub fn point(x: F64, y: F64) -> Point { vec2(x, y) }

// Returns points along a circle from one angle to another, with both ends, for use in a path. The
// arc turns left if `to` is the greater.
pub fn arc(center: Point, radius: F64, from: F64, to: F64, pieces: Int) -> List<Point> {
  require pieces >= 1

  List.filled_by(pieces + 1, index => {
    center + plane.direction_at(from + (to - from) * (F64(index) / F64(pieces))) * radius
  })
}

// Returns the outline of a body that reaches `front` ahead of its axle and `rear` behind it.
pub fn rectangle(front: F64, rear: F64, width: F64) -> List<Point> {
  left = width / 2.0
  [point(front, left), point(-rear, left), point(-rear, -left), point(front, -left)]
}

// A low obstacle, such as a curb, meets only a unit's footprint, or its outline if it has none.
pub fn post(center: Point, radius: F64 = 0.0, is_low: Bool = false) -> Obstacle {
  Obstacle { shape: :post(center, radius), is_low }
}

// Returns a wall or a curb, which joins the points in order. It has no thickness and no inside.
pub fn line(points: [Point], is_low: Bool = false) -> Obstacle {
  Obstacle { shape: :line(points), is_low }
}

// Returns a solid polygon, such as a building. It may be concave, and run either way.
pub fn block(corners: [Point], is_low: Bool = false) -> Obstacle {
  Obstacle { shape: :block(corners), is_low }
}

// Tows the units, listed from front to back, behind a leader that goes straight from each point of
// the path to the next, and rounds the corners if it's given a radius. It stops at the first step
// in which a hitch is past its limit. A point within a quarter of the tolerance of the last one
// kept is a repeat, and is left out. If the path has no room for its arcs, so are the points that
// are as near to being in line.
pub fn follow(path: [Point], units: [Unit], options: Options = Options {}) -> Run fails Problem {
  spec points = repeats.remaining_points(path, options.tolerance / 4.0).points

  // Smaller detail in those points is ignored.
  spec float_error = input.extent_of(points, units) * 1e-13

  claim if succeeds {
    repeats.remain_of(points, path, options.tolerance / 4.0) and points.size >= 2
  }

  claim if succeeds { starts_at(path[0], units, result.steps[0]) }
  claim if succeeds and options.corner_radius == 0.0 {
    progress.keeps_to_path(
      points,
      float_error,
      result.steps,
      has_arrived: result.ending == :arrived,
    )
  }

  // With a corner radius, that the leader keeps to its arcs and faces along them is only tested.
  claim if succeeds {
    every step in result.steps {
      any facing: Point { chain.has_true_angles(facing, step.poses) }
    }
  }

  claim if succeeds and result.ending == :arrived {
    legs.is_at_end(result.last_step().leader, path, float_error)
  }

  claim if succeeds {
    every step in result.steps { step.poses.size == units.size }
  }

  claim if succeeds {
    every step in result.steps {
      chain.is_linked(units, step.leader, step.poses) and chain.are_in_range(step.poses)
    }
  }

  claim if succeeds { stops_at_first_fold(units, result.steps, result.ending) }
  claim if succeeds and legs.is_straight_path(points, float_error) and starts_aligned(units) {
    stays_aligned(result.steps) and straight.stays_on_path(points, float_error, units, result.steps)
  }

  input.check_path(path)
  input.check_units(units)
  input.check_tolerance(options.tolerance, input.extent_of(path, units))
  input.check_corner_radius(options.corner_radius)
  prove input.are_ordinary(path, units) and options.tolerance >= 1e-33
  way = way_through(path, units, options.tolerance, options.corner_radius)
  Drive { steps, moves, ending } = drive.along(way, units, options.tolerance, options.max_steps)
  prove if legs.is_straight_path(points, float_error) and starts_aligned(units) {
    straight.stays_on_path(points, float_error, units, steps)
  } by {
    straight.aligned_run_is_lined_up(way.chords(), units, steps, has_arrived: ending == :arrived)
  }

  reference_path = if units.is_empty() { none } else { strays.ReferencePath(way.sections, units) }
  Run { steps, ending, moves, units, reference_path, tolerance: options.tolerance }
}

// Returns the step that the run ended in, which is where to look for a fold.
pub fn Run.last_step(self) -> read Step { @steps[@steps.size - 1] }

// Returns where the middle of a unit's axle was at each step.
pub fn Run.track(self, unit: Int) -> List<Point> {
  require 0 <= unit < @units.size

  @steps.map(step => step.poses[unit].axle)
}

// Returns the greatest distance from the middle of a unit's axle to the nearest point of its own
// stretch of the path, which moves along with the leader. README.md says how long that is.
pub fn Run.stray(self, unit: Int) -> Stray {
  require 0 <= unit < @units.size

  path = @reference_path else panic("a run that has a unit has a reference path")
  strays.greatest_stray(path, @steps, unit, precision: @tolerance / 4.0)
}

// Returns the ground that one unit's outline passes over. It's worked out at each call.
pub fn Run.swept_by(self, unit: Int) -> Ground {
  require 0 <= unit < @units.size

  sweep.swept_ground(@units, @steps, unit, unit + 1, @tolerance)
}

// Returns the ground that any unit's outline passes over. It's worked out at each call.
pub fn Run.swept(self) -> Ground {
  sweep.swept_ground(@units, @steps, 0, @units.size, @tolerance)
}

// Returns where the chain comes nearest to any obstacle, between steps too. Returns none if there's
// no obstacle, or no unit with an outline or a footprint.
pub fn Run.clearance(self, obstacles: [Obstacle]) -> Encounter? fails Problem {
  claim if succeeds and result is some(found) { @links(found.step) }

  check_obstacles(obstacles, @tolerance)
  clearance.clearance(@timeline(), 0, @units.size, obstacles, @tolerance)
}

// Returns the clearance of one unit alone.
pub fn Run.clearance_of(self, unit: Int, obstacles: [Obstacle]) -> Encounter? fails Problem {
  require 0 <= unit < @units.size

  claim if succeeds and result is some(found) { @links(found.step) }

  check_obstacles(obstacles, @tolerance)
  clearance.clearance(@timeline(), unit, unit + 1, obstacles, @tolerance)
}

// Returns the first contact of each obstacle that a unit comes within `margin` of, in order of the
// distance traveled. A contact is never late, and its gap is at most the margin plus the tolerance.
pub fn Run.contacts(self, obstacles: [Obstacle], margin: F64 = 0.0) -> List<Encounter>
    fails Problem {
  claim if succeeds {
    every contact in result { @links(contact.step) }
  }

  check_obstacles(obstacles, @tolerance)
  if not (margin >= 0.0 and margin.is_finite()) { fail :bad_margin }
  contacts.contacts(@timeline(), obstacles, margin, @tolerance)
}

fn Run.timeline(self) -> Timeline { Timeline { units: @units, steps: @steps, moves: @moves } }

// The claims are written in terms of this definition, which is never compiled.

// Whether a step has one pose for each unit, with every link at its length.
spec fn Run.links(self, step: Step) -> Bool { chain.is_linked(@units, step.leader, step.poses) }

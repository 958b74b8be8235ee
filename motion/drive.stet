// Takes a chain along the leader's way, step by step, until it arrives or a hitch folds.

import ../geometry/plane { Point }
import ../problem { Problem }
import ./chain { Unit }
import ./move { Move }
import ./progress
import ./section { is_one_leg }
import ./stepper { Step, Stepper }
import ./straight { starts_aligned, stays_aligned }
import ./way { Way }

pub type Ending = arrived | folded(Int)

// `moves` has how the leader goes from each step to the next.
pub data Drive { steps: List<Step>, moves: List<Move>, ending: Ending }

pub fn along(way: Way, units: [Unit], tolerance: F64, max_steps: Int?) -> Drive fails Problem {
  spec sections = way.sections
  spec is_ordinary = (every section in sections { section.is_ordinary() })
    and every unit in units { unit.is_ordinary() }

  claim if succeeds and is_ordinary {
    starts_at(sections[0].chord.start, units, result.steps[0])
      and progress.keeps_to(sections, result.steps, has_arrived: result.ending == :arrived)
      and every step in result.steps { chain.are_in_range(step.poses) }
  }

  claim if succeeds {
    every step in result.steps { chain.is_linked(units, step.leader, step.poses) }
  }

  claim if succeeds { stops_at_first_fold(units, result.steps, result.ending) }
  claim if succeeds and is_one_leg(sections) and starts_aligned(units) {
    stays_aligned(result.steps)
  }

  claim if succeeds and is_ordinary and result.ending == :arrived {
    identical(result.steps[result.steps.size - 1].leader, sections[sections.size - 1].chord.end)
  }

  var motion = Stepper.new(units, way.sections, way.float_error, tolerance), steps = List<Step>()
  var moves = List<Move>()
  spec var stations: [progress.Station] = [motion.station()]
  loop {
    // `stations` has one for each step so far, and then one for where the leader is now.
    invariant stations.size == steps.size + 1 and identical(stations[steps.size], motion.station())
    invariant if is_ordinary { motion.is_on(sections) and progress.are_in_order(stations) }
    invariant if is_ordinary {
      every index, step in steps {
        progress.is_at(step, stations[index], sections) and chain.are_in_range(step.poses)
      }
    }

    invariant if steps.is_empty() {
      motion.is_at_start_angles(units)
    } else {
      not is_ordinary or starts_at(sections[0].chord.start, units, steps[0])
    }

    invariant every step in steps { chain.is_linked(units, step.leader, step.poses) }

    // The loop only goes round again after a step that had no fold.
    invariant every step in steps { chain.is_within_limits(units, step.poses) }
    invariant if is_one_leg(sections) and starts_aligned(units) {
      motion.runs_straight() and stays_aligned(steps)
    }

    if max_steps is some(most) and steps.size >= most { fail :too_many_steps(most) }

    step = motion.step()
    fold = chain.first_fold(units, step.poses)
    steps.push(step)
    prove if is_ordinary { progress.stops_at(stations, sections, steps) }
    if fold is some(hitch) { return Drive { steps, moves, ending: :folded(hitch) } }
    if motion.has_arrived() { return Drive { steps, moves, ending: :arrived } }
    moves.push(motion.advance(start: steps[steps.size - 1].poses))
    spec stations = stations + [motion.station()]
  }
}

// The claims are written in terms of these definitions, which are never compiled.

pub spec fn starts_at(start: Point, units: [Unit], step: Step) -> Bool {
  identical(step.leader, start)
    and step.traveled == 0.0
    and step.poses.size == units.size
    and every index, unit in units { identical(step.poses[index].hitch_angle, unit.start_angle) }
}

// No step but the last has a hitch past its limit, and the ending tells the truth about the last.
pub spec fn stops_at_first_fold(units: [Unit], steps: [Step], ending: Ending) -> Bool {
  last = steps.last() else return false
  (every index in 0..steps.size - 1 { chain.is_within_limits(units, steps[index].poses) })
    and match ending {
      :arrived => chain.is_within_limits(units, last.poses)
      :folded(hitch) => chain.is_first_fold(units, last.poses, hitch)
    }
}

// What it means for a chain to stay on a straight path. Only claims use this, and it's never
// compiled.

part straight_proof

import ../geometry/plane { Point, is_within }
import ../geometry/segment { Segment }
import ./chain { Pose, Unit, differ_by, has_true_angles, is_linked }
import ./legs { traces }
import ./progress { keeps_to }
import ./section { as_sections }
import ./stepper { Step }

pub spec fn starts_aligned(units: [Unit]) -> Bool {
  every unit in units { unit.start_angle == 0.0 }
}

pub spec fn stays_aligned(steps: [Step]) -> Bool {
  every step in steps {
    every pose in step.poses { pose.hitch_angle == 0.0 }
  }
}

// Whether the path is one leg, the leader keeps to it, and the chain is lined up behind the leader.
pub spec fn stays_on_path(path: [Point], float_error: F64, units: [Unit], steps: [Step]) -> Bool {
  any legs: List<Segment> {
    legs.size == 1
      and traces(legs, path, float_error)
      and keeps_to(as_sections(legs), steps, has_arrived: false)
      and every step in steps { is_lined_up(units, step, legs[0].direction()) }
  }
}

// Whether every unit points the way that the leader faces, with its axle straight behind it.
spec fn is_lined_up(units: [Unit], step: Step, facing: Point) -> Bool {
  step.poses.size == units.size
    and (every pose in step.poses { identical(pose.direction, facing) })
    and every size: F64 {
      if fits(units, step.leader, size) {
        every index, pose in step.poses {
          is_behind(
            step.leader,
            pose.axle,
            facing,
            axle_depth(units, index),
            allowance(2 * index + 1, size),
          )
        }
      }
    }
}

// Whether `size` bounds the leader's coordinates, and how far each axle and hitch is from it.
spec fn fits(units: [Unit], leader: Point, size: F64) -> Bool {
  units.size <= 1_000_000_000_000
    and (every unit in units { unit.is_ordinary() })
    and 1e-20 <= size <= 1e40
    and is_within(leader, size)
    and every index in 0..units.size {
      axle_depth(units, index).abs() <= size and hitch_depth(units, index + 1).abs() <= size
    }
}

// Each link may add a rounding error.
spec fn allowance(links: Int, size: F64) -> F64 { F64(links) * 1e-13 * size }

spec fn is_behind(leader: Point, point: Point, facing: Point, depth: F64, error: F64) -> Bool {
  (leader.x - facing.x * depth - point.x).abs() <= error
    and (leader.y - facing.y * depth - point.y).abs() <= error
}

// How far behind the leader the hitch that pulls a unit is, in an aligned chain.
spec fn hitch_depth(units: [Unit], index: Int) -> F64 {
  if not (0 < index <= units.size) { return 0.0 }
  hitch_depth(units, index - 1) + units[index - 1].axle_distance + units[index - 1].hitch_offset
}

spec fn axle_depth(units: [Unit], index: Int) -> F64 {
  unit = units.get(index) else return 0.0
  hitch_depth(units, index) + unit.axle_distance
}

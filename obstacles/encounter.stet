// What a caller is told about a unit and an obstacle.

import ../geometry/plane { Point }
import ../motion/stepper { Step }
import ../motion/timeline { Instant, Timeline }
import ./obstacle { Obstacle, figure_of, parts_of }

// A unit and an obstacle at one moment. Each is named by its position in its list.
pub data Encounter {
  unit: Int,
  obstacle: Int,
  // The distance between them, and a nearest point on each. If they overlap, it's 0, and both
  // points are one that they share.
  gap: F64,
  on_unit: Point,
  on_obstacle: Point,
  // The whole chain at that moment, which may be between two of the run's steps.
  step: Step,
}

// The unit has to have an outline or a footprint.
pub fn encounter_at(
  timeline: Timeline,
  instant: Instant,
  unit: Int,
  obstacle: Obstacle,
  index: Int,
) -> Encounter {
  claim result.unit == unit and result.obstacle == index
  claim identical(result.step, timeline.chain_at(instant))

  step = timeline.chain_at(instant)
  figure = figure_of(obstacle.shape)
  bridges = parts_of(timeline.units[unit], obstacle.is_low).map(part => {
    part.map(corner => step.poses[unit].to_ground(corner)).bridge_to(figure)
  })

  bridge = bridges.min_by(each_bridge => each_bridge.length()) else panic("the unit has a body")
  gap = max(bridge.length() - obstacle.radius(), 0.0)
  on_obstacle = if gap == 0.0 { bridge.start } else { bridge.point_at(gap) }
  Encounter { unit, obstacle: index, gap, on_unit: bridge.start, on_obstacle, step }
}

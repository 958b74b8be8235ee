// Why an aligned chain is lined up. Its directions are all the same, so each link adds only its own
// rounding error to that of the link ahead.

part of straight

pub proof fn aligned_run_is_lined_up(
  legs: [Segment],
  units: [Unit],
  steps: [Step],
  has_arrived: Bool,
) {
  require legs.size == 1, keeps_to(as_sections(legs), steps, has_arrived), stays_aligned(steps)
  require every step in steps { is_linked(units, step.leader, step.poses) }

  claim keeps_to(as_sections(legs), steps, has_arrived: false)
  claim every step in steps { is_lined_up(units, step, legs[0].direction()) }

  prove every step in steps { is_lined_up(units, step, legs[0].direction()) } by {
    aligned_step_is_lined_up(units, step, legs[0].direction())
  }
}

proof fn aligned_step_is_lined_up(units: [Unit], step: Step, facing: Point) {
  require is_linked(units, step.leader, step.poses), has_true_angles(facing, step.poses)
  require every pose in step.poses { pose.hitch_angle == 0.0 }

  claim is_lined_up(units, step, facing)

  prove every index in 0..units.size { identical(step.poses[index].direction, facing) }
  prove every size: F64 {
    if fits(units, step.leader, size) {
      every index, pose in step.poses {
        is_behind(
          step.leader,
          pose.axle,
          facing,
          axle_depth(units, index),
          allowance(2 * index + 1, size),
        )
      }
    }
  } by {
    prove every index, pose in step.poses {
      is_behind(
        step.leader,
        pose.axle,
        facing,
        axle_depth(units, index),
        allowance(2 * index + 1, size),
      )
    } by {
      axle_is_behind(units, step.leader, step.poses, facing, size, index)
    }
  }
}

proof fn axle_is_behind(
  units: [Unit],
  leader: Point,
  poses: [Pose],
  facing: Point,
  size: F64,
  index: Int,
) {
  require is_linked(units, leader, poses), fits(units, leader, size), 0 <= index < units.size
  require every pose in poses { identical(pose.direction, facing) }

  claim is_behind(
    leader,
    poses[index].axle,
    facing,
    axle_depth(units, index),
    allowance(2 * index + 1, size),
  )
  decreases index

  pose = poses[index]
  prove facing.x.abs() <= 1.001 and facing.y.abs() <= 1.001
  if index > 0 {
    axle_is_behind(units, leader, poses, facing, size, index - 1)
    one_more_link(
      leader,
      poses[index - 1].axle,
      pose.hitch,
      facing,
      axle_depth(units, index - 1),
      units[index - 1].hitch_offset,
      2 * index - 1,
      size,
    )
  }

  prove is_behind(leader, pose.hitch, facing, hitch_depth(units, index), allowance(2 * index, size))
  one_more_link(
    leader,
    pose.hitch,
    pose.axle,
    facing,
    hitch_depth(units, index),
    units[index].axle_distance,
    2 * index,
    size,
  )
}

proof fn one_more_link(
  leader: Point,
  front: Point,
  back: Point,
  facing: Point,
  depth: F64,
  length: F64,
  links: Int,
  size: F64,
) {
  require 1e-20 <= size <= 1e40, 0 <= links <= 2_000_000_000_000
  require is_within(leader, size), is_within(facing, 1.001), length.abs() <= 1e20
  require depth.abs() <= size, (depth + length).abs() <= size
  require differ_by(front.x, back.x, facing.x * length),
    differ_by(front.y, back.y, facing.y * length)
  require is_behind(leader, front, facing, depth, allowance(links, size))

  claim is_behind(leader, back, facing, depth + length, allowance(links + 1, size))

  allowance_grows(links, size)
  one_coordinate(leader.x, front.x, back.x, facing.x, depth, length, allowance(links, size), size)
  one_coordinate(leader.y, front.y, back.y, facing.y, depth, length, allowance(links, size), size)
}

proof fn allowance_grows(links: Int, size: F64) {
  require 1e-20 <= size <= 1e40, 0 <= links <= 2_000_000_000_000

  claim 0.0 <= allowance(links, size) <= 0.3 * size
  claim allowance(links, size) + 9e-14 * size <= allowance(links + 1, size)
}

proof fn one_coordinate(
  leader: F64,
  front: F64,
  back: F64,
  facing: F64,
  depth: F64,
  length: F64,
  error: F64,
  size: F64,
) {
  require 1e-20 <= size <= 1e40, 0.0 <= error <= 0.3 * size
  require leader.abs() <= size, facing.abs() <= 1.001, length.abs() <= 1e20
  require depth.abs() <= size, (depth + length).abs() <= size
  require differ_by(front, back, facing * length), (leader - facing * depth - front).abs() <= error

  claim (leader - facing * (depth + length) - back).abs() <= error + 9e-14 * size

  prove length.abs() <= 2.01 * size
  prove (facing * depth).abs() <= 1.01 * size
  prove (facing * length).abs() <= 2.1 * size
  prove (facing * (depth + length)).abs() <= 1.01 * size
  prove front.abs() <= 2.5 * size
  prove (front - back - facing * length).abs() <= 3e-15 * size
  prove back.abs() <= 5.0 * size
  prove (facing * (depth + length) - facing * depth - facing * length).abs() <= 3e-15 * size

  errors_add(
    leader,
    front,
    back,
    facing * depth,
    facing * length,
    facing * (depth + length),
    error,
    size,
  )
}

proof fn errors_add(
  leader: F64,
  front: F64,
  back: F64,
  to_front: F64,
  gap: F64,
  to_back: F64,
  error: F64,
  size: F64,
) {
  require 1e-20 <= size <= 1e40, 0.0 <= error <= 0.3 * size
  require leader.abs() <= size, front.abs() <= 2.5 * size, back.abs() <= 5.0 * size
  require to_front.abs() <= 1.01 * size, gap.abs() <= 2.1 * size, to_back.abs() <= 1.01 * size
  require (leader - to_front - front).abs() <= error, (front - back - gap).abs() <= 3e-15 * size
  require (to_back - to_front - gap).abs() <= 3e-15 * size

  claim (leader - to_back - back).abs() <= error + 9e-14 * size

  (before, after) = (leader - to_front - front, leader - to_back - back)
  prove (after - before - (front - back - gap) + (to_back - to_front - gap)).abs() <= 3e-14 * size
  prove before.abs() <= 10.0 * size and after.abs() <= 10.0 * size
  small_sum(before, after, front - back - gap, to_back - to_front - gap, error, size)
}

proof fn small_sum(before: F64, after: F64, a: F64, b: F64, error: F64, size: F64) {
  require 1e-20 <= size <= 1e40, 0.0 <= error <= 0.3 * size
  require before.abs() <= error,
    after.abs() <= 10.0 * size,
    a.abs() <= 3e-15 * size,
    b.abs() <= 3e-15 * size
  require (after - before - a + b).abs() <= 3e-14 * size

  claim after.abs() <= error + 9e-14 * size

  prove (after - before).abs() <= 5e-14 * size
}

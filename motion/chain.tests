import math { pi }
import vectors { vec2 }

fn is_at(point: Point, x: F64, y: F64) -> Bool { (point - vec2(x, y)).length() < 1e-12 }

test "each unit hangs from the hitch of the one ahead" {
  units = [Unit { axle_distance: 4.0, hitch_offset: 1.0 }, Unit { axle_distance: 3.0 }]
  poses = place(units, vec2(10.0, 0.0), vec2(1.0, 0.0), [0.0, pi / 2.0])
  expect is_at(poses[0].hitch, 10.0, 0.0) and is_at(poses[0].axle, 6.0, 0.0)

  // The chain is turning left, so the second unit is still coming down from that side.
  expect is_at(poses[1].hitch, 5.0, 0.0) and is_at(poses[1].axle, 5.0, 3.0)
  expect poses[1].heading().is_near(-pi / 2.0, 1e-12)
}

test "a negative offset puts the next hitch ahead of the axle" {
  units = [Unit { axle_distance: 4.0, hitch_offset: -0.5 }, Unit { axle_distance: 8.0 }]
  poses = place(units, vec2(0.0, 0.0), vec2(0.0, 1.0), [0.0, 0.0])
  expect is_at(poses[1].hitch, 0.0, -3.5) and is_at(poses[1].axle, 0.0, -11.5)
}

test "a unit's own frame has x forward and y to the left" {
  poses = place([Unit { axle_distance: 4.0 }], vec2(0.0, 0.0), vec2(0.0, 1.0), [0.0])
  expect is_at(poses[0].to_ground(vec2(2.0, 1.0)), -1.0, -2.0)
}

test "a straight hitch passes a direction on exactly" {
  facing = direction_at(F64(each(0..60)) / 10.0)
  poses = place(List.filled(3, Unit { axle_distance: 1.0 }), vec2(0.0, 0.0), facing, [0.0; 3])
  expect poses.all(pose => pose.direction == facing)
}

test "the last link of a very long chain is as exact as the first" {
  units = List.filled(20_000, Unit { axle_distance: 1.0 })
  poses = place(units, vec2(0.0, 0.0), vec2(1.0, 0.0), List.filled(20_000, 0.3))
  expect poses.all(pose => (pose.hitch - pose.axle).length().is_near(1.0, 1e-14))
}

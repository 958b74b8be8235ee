// A footprint is checked as an outline is, and leaves the other answers alone.
import tow { Unit, follow, point, rectangle }
import ./fixtures { path_of, truck }
import ./scenes { left_turn, scene_for, truck_with_wheels }

test "a bad footprint is refused, with its unit" {
  twisted = path_of([(0.0, 0.0), (1.0, 1.0), (1.0, 0.0), (0.0, 1.0)])
  expect follow(left_turn, [
    truck[0],
    Unit { ..truck[1], footprint: twisted },
  ]) fails :twisted_footprint(1)

  far = [point(0.0, each(F64.nan(), F64.infinity(), -1.001e20))]
  expect follow(left_turn, [truck[0], Unit { ..truck[1], footprint: far }]) fails :bad_footprint(1)
}

test "the truck's wheels change neither its steps nor its swept ground" {
  run = follow(left_turn, truck_with_wheels)
  expect run.steps == follow(left_turn, truck).steps
  expect run.swept().area.is_near(233.5, 0.05)
}

test "a footprint sweeps no ground" {
  wheels = Unit { axle_distance: 2.0, footprint: rectangle(front: 1.0, rear: 1.0, width: 2.0) }
  expect follow(left_turn, [wheels]).swept().area == 0.0
}

test "a wide footprint moves no stray and no last pose by more than the tolerance" (seed: u64) {
  scene = scene_for(seed)
  footprint = rectangle(front: 30.0, rear: 30.0, width: 30.0)
  plain = follow(scene.path, scene.units)
  wide = follow(scene.path, scene.units.map(unit => Unit { ..unit, footprint }))
  for unit, pose in plain.last_step().poses {
    expect (wide.last_step().poses[unit].axle - pose.axle).length() <= 0.01
    expect wide.stray(unit).distance.is_near(plain.stray(unit).distance, 0.01)
  }
}

// The rules of the motion, on generated scenes.
import random
import tow { Options, Point, Run, Unit, follow, point }
import ./model
import ./scenes { Scene, folding_scene_for, scene_for, uneven_scene_for, with_corner_radius }

// Where a point of a unit is, if it's taken to move in a straight line from each step to the next.
fn interpolated(run: Run, traveled: F64, unit: Int, spot: Point) -> Point {
  next = run.steps.partition_point(step => step.traveled < traveled).clamp(1, run.steps.size - 1)
  (from, to) = (run.steps[next - 1], run.steps[next])
  share = (traveled - from.traveled) / (to.traveled - from.traveled)
  from.poses[unit].to_ground(spot).mix(to.poses[unit].to_ground(spot), share)
}

test "every corner is within the tolerance of the model, even between steps" (
  seed: u64,
  is_fine: Bool,
) {
  expect_motion_of_model(scene_for(seed), if is_fine { 0.001 } else { 0.02 }, spacing: 0.05)
}

test "the motion is the model's where units, legs and corners are of very different sizes" (
  seed: u64,
  fineness: u8,
) {
  scene = uneven_scene_for(seed)
  expect_motion_of_model(scene, 1e-4.pow(F64(fineness) / 255.0), spacing: 0.02)
}

test "a long boom on a short axle is within the tolerance, though a step is several axles long" {
  boom = Unit { axle_distance: 0.218, outline: [point(0.0, 0.0), point(27.5, 0.0)] }
  units = [
    Unit { axle_distance: 4.116 },
    Unit { axle_distance: 2.0, hitch_offset: 0.096, start_angle: 0.03025 },
    boom,
  ]

  scene = Scene { path: [point(0.0, 0.0), point(13.0, 0.0)], units }
  expect_motion_of_model(scene, 1e-4 * 1.1.powi(each(0..20)), spacing: 0.02)
}

test "a footprint is within the tolerance of the model, however far it reaches past the outline" (
  seed: u64,
) {
  var scene = scene_for(seed)
  for edit unit in scene.units { unit.footprint = unit.outline.map(corner => corner * 30.0) }
  expect_motion_of_model(scene, 0.02, spacing: 0.05)
}

test "with a corner radius, the motion is that of the true arcs" (seed: u64, is_fine: Bool) {
  tolerance = if is_fine { 0.001 } else { 0.02 }
  expect_motion_of_model(with_corner_radius(scene_for(seed), seed), tolerance, spacing: 0.05)
}

test "the motion is the model's where units, legs and arcs are of very different sizes" (
  seed: u64,
  fineness: u8,
) {
  tolerance = 1e-4.pow(F64(fineness) / 255.0)
  scene = with_corner_radius(uneven_scene_for(seed), seed, tolerance)
  expect_motion_of_model(scene, tolerance, spacing: 0.02)
}

test "on rounded corners, each step's leader and hitch angles are the model's" (seed: u64) {
  scene = with_corner_radius(scene_for(seed), seed)
  steps = scene.run(tolerance: 0.1).steps
  expect steps[0].leader == scene.path[0] and steps.last()?.leader == scene.path.last()

  var rng = random.new(seed)
  path = model.remaining_points(scene.path, 0.1)
  for _ in 0..8 {
    step = steps[rng.below(steps.size)]
    snapshot = try model.snapshots(path, scene.units, 0.1, step.traveled, scene.corner_radius).pop()
    expect (step.leader - snapshot.leader).length() < 1e-8
    expect every index, pose in step.poses {
      (model.toward(pose.hitch_angle) - model.toward(snapshot.hitch_angles[index])).length() < 0.001
    }
  }
}

test "a leader that tows nothing is within the tolerance of its arcs, even between steps" (
  seed: u64,
) {
  scene = with_corner_radius(Scene { ..scene_for(seed), units: [] }, seed)
  steps = scene.run().steps
  for snapshot in model.snapshots(scene.path, scene.units, 0.05, radius: scene.corner_radius) {
    next = steps.partition_point(step => step.traveled < snapshot.traveled).clamp(1, steps.size - 1)
    (from, to) = (steps[next - 1], steps[next])
    share = (snapshot.traveled - from.traveled) / (to.traveled - from.traveled)
    expect (from.leader.mix(to.leader, share) - snapshot.leader).length() <= 0.01
  }
}

fn expect_motion_of_model(scene: Scene, tolerance: F64, spacing: F64) {
  path = model.remaining_points(scene.path, tolerance)
  if path.size == 1 {
    expect follow(scene.path, scene.units, Options { tolerance }) fails :path_has_no_length
    return
  }

  run = scene.run(tolerance)
  expect run.ending == :arrived and run.last_step().leader == scene.path.last()
  for snapshot in model.snapshots(path, scene.units, spacing, radius: scene.corner_radius) {
    for index, unit in scene.units {
      for spot in unit.outline + unit.footprint + [point(0.0, 0.0)] {
        expected = snapshot.axles[index] + spot.rotate(model.toward(snapshot.headings[index]))
        expect (interpolated(run, snapshot.traveled, index, spot) - expected).length() <= tolerance
      }
    }
  }
}

test "each step has a pose for each unit, and every link has its length" (seed: u64) {
  scene = scene_for(seed)
  for step in follow(scene.path, scene.units).steps {
    expect step.poses.size == scene.units.size and step.poses[0].hitch == step.leader
    for index, unit in scene.units {
      pose = step.poses[index]
      expect (pose.hitch - pose.axle).length().is_near(unit.axle_distance, 1e-13)
      if step.poses.get(index + 1) is some(next) {
        expect (next.hitch - pose.axle).length().is_near(unit.hitch_offset.abs(), 1e-13)
      }
    }
  }
}

test "a hitch angle is the angle from its unit to the unit or the leg ahead" (seed: u64) {
  scene = scene_for(seed)
  var leg = 0
  for step in follow(scene.path, scene.units).steps {
    // At a corner, the leader faces along the leg that follows.
    if step.leader == scene.path[leg + 1] and leg + 2 < scene.path.size { leg += 1 }
    var ahead = try (scene.path[leg + 1] - scene.path[leg]).normalize()
    for pose in step.poses {
      expect (pose.direction.rotate(model.toward(pose.hitch_angle)) - ahead).length() < 1e-14
      ahead = pose.direction
    }
  }

  expect leg == scene.path.size - 2
}

test "errors don't add up along a long chain" {
  units = List.filled(40, Unit { axle_distance: 1.5, hitch_offset: each(0.0, 0.8) })
  path = [point(0.0, 0.0), point(30.0, 20.0), point(60.0, -10.0), point(90.0, 40.0)]
  run = follow(path, units)
  for snapshot in model.snapshots(path, units, 0.1) {
    found = interpolated(run, snapshot.traveled, 39, point(0.0, 0.0))
    expect (found - snapshot.axles[39]).length() <= 0.01
  }
}

test "the tail of a curled chain is within the tolerance, though every unit turns at once" {
  units = List.filled(40, Unit { axle_distance: 1.0, start_angle: each(0.05, 0.2) })
  scene = Scene { path: [point(0.0, 0.0), point(10.0, 0.0)], units }
  expect_motion_of_model(scene, 0.001, spacing: 0.02)
}

test "an axle's sideways slip over a whole run adds up to less than the tolerance" (seed: u64) {
  scene = scene_for(seed)
  steps = follow(scene.path, scene.units).steps
  for unit in 0..scene.units.size {
    var slip = 0.0
    for index in 1..steps.size {
      (from, to) = (steps[index - 1].poses[unit], steps[index].poses[unit])
      slip += from.direction.mix(to.direction, 0.5).cross(to.axle - from.axle).abs()
    }

    expect slip < 0.01
  }
}

test "a run ends where the model's hitch first passes its limit" (seed: u64, limits: [u8; 4]) {
  scene = scene_for(seed)
  units = List.filled_by(scene.units.size, index => {
    Unit { ..scene.units[index], turning_limit: F64(255 - limits[index]) / 100.0 }
  })

  run = follow(scene.path, units)
  end = run.last_step()
  for snapshot in model.snapshots(scene.path, units, 0.02) {
    if snapshot.traveled > end.traveled - 0.01 { break }
    expect every index, unit in units {
      snapshot.hitch_angles[index].abs() <= (try unit.turning_limit) + 0.001
    }
  }

  match run.ending {
    :arrived => expect end.leader == scene.path.last()
    :folded(hitch) => expect end.poses[hitch].hitch_angle.abs() > (try units[hitch].turning_limit)
  }
}

test "the model folds in the place and at the hitch where a run says it does" (seed: u64) {
  expect_fold_of_model(folding_scene_for(seed) else return, float_error: 1e-12)
}

test "with a corner radius, a run folds where the model does, and hardly past its limit" (
  seed: u64,
) {
  scene = folding_scene_for(seed, is_rounded: true) else return

  // The model finds a point of a wide arc from its center, which is far away.
  expect_fold_of_model(scene, float_error: 1e-8)
  end = scene.run().last_step()
  expect end.traveled == 0.0 or every index, unit in scene.units {
    end.poses[index].hitch_angle.abs() <= (unit.turning_limit else F64.infinity()) + 0.01
  }
}

fn expect_fold_of_model(scene: Scene, float_error: F64) {
  run = scene.run()
  hitch =
    scene.units.find_where(unit => unit.turning_limit is not none) else panic("one has a limit")
  limit = scene.units[hitch].turning_limit else panic("it has a limit")
  expect run.ending == :folded(hitch)

  end = run.last_step()
  snapshots = model.snapshots(scene.path, scene.units, 0.02, end.traveled, scene.corner_radius)
  last = snapshots[snapshots.size - 1]
  expect (end.leader - last.leader).length() < float_error
  expect last.hitch_angles[hitch].abs() > limit - 0.001
  for snapshot in snapshots.filter(snapshot => snapshot.traveled < end.traveled - 0.01 / 4.0) {
    expect snapshot.hitch_angles[hitch].abs() <= limit + 0.001
  }
}

// On so small a grid, a path often runs on in line, repeats a point or doubles back.
type Small = Int where -2 <= it <= 2

test "a run ends the same way if its scene is turned, moved or mirrored" (
  corners: [[Small; 2]; 4],
  limit: u8,
  bend: i8,
  heading: u8,
  is_mirrored: Bool,
) {
  path = corners.map(pair => point(F64(pair[0]), F64(pair[1])))
  if path.all(corner => corner == path[0]) { return }

  turning_limit = 3.1 - F64(limit) / 100.0
  unit = Unit { axle_distance: 3.0, turning_limit, start_angle: F64(bend) / 60.0 }
  side = if is_mirrored { -1.0 } else { 1.0 }
  moved = path.map(corner => {
    point(corner.x + 0.1, corner.y * side + 70.3).rotate(model.toward(F64(heading)))
  })

  run = follow(path, [unit])
  other = follow(moved, [Unit { ..unit, start_angle: unit.start_angle * side }])
  expect other.ending == run.ending
  expect other.last_step().traveled.is_near(run.last_step().traveled, 1e-9)
}

// Each hitch is so far back that a bend too slight to shorten a step grows to a wide swing at the
// tail. That dies away again, so a long step would see nothing of it.
const lever = Unit { axle_distance: 0.5, hitch_offset: 4.0 }

test "a slight bend is followed to the tail, even where steps could be long" {
  // Plain carts in front delay the swing, so the first steps show no sign of it.
  (slight_bend, carts, levers) = each((1e-4, 0, 5), (1e-8, 0, 10), (1e-6, 8, 10))
  var units = List.filled(carts, Unit { axle_distance: 0.5 }) + List.filled(levers, lever)
  tail = units.size - 1
  units[0].start_angle = slight_bend
  snapshots = model.snapshots([point(0.0, 0.0), point(20.0, 0.0)], units, 0.002)
  peak = try snapshots.map(snapshot => snapshot.hitch_angles[tail].abs()).max()
  expect peak > 0.02

  // The bend is either there from the start, or made by a corner at the end of a long straight.
  var path: List<Point> = [point(0.0, 0.0), point(1e4, 0.0)]
  if each(false, true) {
    units[0].start_angle = 0.0
    path.push(path[1] + model.toward(slight_bend) * 1e4)
  }

  margin = each(-0.001, 0.001)
  units[tail].turning_limit = peak + margin
  expect follow(path, units, Options { tolerance: 1.0 }).ending
    == if margin < 0.0 { :folded(tail) } else { :arrived }
}

test "an aligned chain never leaves a straight path" (start: [i16; 2], slope: [i8; 2], offset: i8) {
  origin = point(F64(start[0]), F64(start[1])) * 10.1
  span = point(F64(slope[0]) + 0.1, F64(slope[1])) * 0.3
  path = List.filled_by(50, index => origin + span * F64(index))

  // With a long offset, this chain would magnify the slightest wobble by up to 25^30.
  unit = Unit { axle_distance: 0.5, hitch_offset: F64(offset) / 10.0, turning_limit: 0.0 }
  run = follow(path, List.filled(30, unit))
  expect run.ending == :arrived
  for step in run.steps {
    expect step.poses.all(pose => pose.hitch_angle == 0.0)
    expect step.poses.all(pose => span.cross(pose.axle - origin).abs() / span.length() < 1e-6)
  }
}

test "max_steps stops a chain that whips about" {
  whip = List.filled(40, Unit { axle_distance: 0.01, hitch_offset: 10.0 })
  path = [point(0.0, 0.0), point(10.0, 0.0), point(10.0, 10.0)]
  expect follow(path, whip, Options { max_steps: 2000 }) fails :too_many_steps(2000)
}

test "a swing that's too abrupt for a float is refused" {
  // The first axle rolls back and then forward, so the tiny unit behind it has to spin round.
  units = [
    Unit { axle_distance: 1e15, start_angle: 2.5 },
    Unit { axle_distance: 1e-20, start_angle: 3.0 },
  ]

  // It turns back when the first hitch is at a right angle.
  turning_point = 1e15 * (2.5 / 2.0).tan().ln()
  expect follow([point(0.0, 0.0), point(1e16, 0.0)], units, Options {
    tolerance: 1e9,
  }) fails :too_abrupt(traveled) and traveled.is_near(turning_point, 1e12)
}

// Strays, against the model and against known answers.
import math { pi }
import tow { Options, Point, Run, Unit, arc, follow, point }
import ./fixtures { path_of, truck }
import ./model
import ./scenes {
  Scene, folding_scene_for, left_turn, scene_for, tangled_scene_for, tight_loop, with_corner_radius,
}

const cart = Unit { axle_distance: 3.0 }

test "a stray is the greatest that a dense search of the model finds" (seed: u64) {
  scene = scene_for(seed)
  expect_strays_of_model(scene, follow(scene.path, scene.units), F64.infinity())
}

test "a run that folds has strayed as far as the model had by then" (seed: u64) {
  scene = folding_scene_for(seed) else return
  run = follow(scene.path, scene.units)
  expect run.ending is :folded(_)
  expect_strays_of_model(scene, run, run.last_step().traveled)
}

test "with a corner radius, a stray is measured to the true arcs" (seed: u64, has_limit: Bool) {
  scene = if has_limit {
    folding_scene_for(seed, is_rounded: true) else return
  } else {
    with_corner_radius(scene_for(seed), seed)
  }

  run = scene.run()
  expect_strays_of_model(scene, run, run.last_step().traveled)
}

fn expect_strays_of_model(scene: Scene, run: Run, until: F64) {
  pieces = model.pieces_of(scene.path, scene.corner_radius)
  snapshots = model.snapshots(scene.path, scene.units, 0.01, until, scene.corner_radius)
  for unit in 0..scene.units.size {
    var sampled = 0.0, widest_gap = 0.0
    for index, snapshot in snapshots {
      sampled = max(
        sampled,
        model.distance_to_stretch(
          pieces,
          scene.units,
          unit,
          snapshot.traveled,
          snapshot.axles[unit],
        ),
      )
      widest_gap =
        max(widest_gap, (snapshot.axles[unit] - snapshots[max(index - 1, 0)].axles[unit]).length())
    }

    // The true peak may be up to half a gap above what the samples show.
    stray = run.stray(unit)
    expect sampled - 0.01 <= stray.distance <= sampled + widest_gap / 2.0 + 0.01
    expect model.distance_to_stretch(pieces, scene.units, unit, stray.traveled, stray.axle)
      .is_near(stray.distance, 1e-9)
  }
}

// A unit that's pushed backward magnifies any error, so this searches the run's own track.
test "on a tangled path, a stray is the greatest distance from the axle to its stretch" (
  seed: u64,
) {
  expect_strays_of_track(tangled_scene_for(seed))
}

test "on a tangled path with rounded corners, a stray is the greatest distance to the stretch" (
  seed: u64,
) {
  expect_strays_of_track(with_corner_radius(tangled_scene_for(seed), seed))
}

fn expect_strays_of_track(scene: Scene) {
  (run, units) = (scene.run(), scene.units)
  pieces = model.pieces_of(scene.path, scene.corner_radius)
  for unit in 0..units.size {
    var sampled = 0.0
    for index in 1..run.steps.size {
      (from, to) = (run.steps[index - 1], run.steps[index])
      (start, end) = (from.poses[unit].axle, to.poses[unit].axle)
      ticks = ((to.traveled - from.traveled + (end - start).length()) / 0.01).ceil().to_int()
        else panic("a move is finite")
      for tick in 0..=ticks {
        share = F64(tick) / F64(ticks)
        traveled = from.traveled + (to.traveled - from.traveled) * share
        distance = model.distance_to_stretch(pieces, units, unit, traveled, start.mix(end, share))
        sampled = max(sampled, distance)
      }
    }

    // The search may use a quarter of the tolerance, and a peak may be 0.005 above the samples.
    stray = run.stray(unit)
    expect sampled - 0.0025 <= stray.distance <= sampled + 0.005
    expect model.distance_to_stretch(pieces, units, unit, stray.traveled, stray.axle)
      .is_near(stray.distance, 1e-9)
  }
}

test "a stray doesn't depend on the units behind" (seed: u64) {
  Scene { path, units, .. } = scene_for(seed)
  run = follow(path, units + List.filled(6, cart))
  for unit in 0..units.size {
    expect run.stray(unit).distance
      .is_near(follow(path, units[..unit + 1]).stray(unit).distance, 0.01)
  }
}

test "a stray doesn't depend on path that's beyond the stretch when a hitch folds" (
  seed: u64,
  onward: List<[i8; 2]>,
) {
  scene = folding_scene_for(seed) else return
  run = follow(scene.path, scene.units)

  // The added path goes right to where an axle was furthest out, and wanders about there.
  for unit in 0..scene.units.size {
    stray = run.stray(unit)
    wander = onward.map(pair => stray.axle + point(F64(pair[0]), F64(pair[1])) / 50.0)
    longer = follow(scene.path + [stray.axle] + wander, scene.units)
    expect longer.stray(unit).distance.is_near(stray.distance, 0.01)
  }
}

test "aligned units have no stray on any straight path, however they're hitched" (
  start: [i8; 2],
  slope: [i8; 2],
  links: [(u8, i8); 4],
) {
  span = point(F64(slope[0]) + 0.1, F64(slope[1])) * 0.3
  path = List.filled_by(5, index => point(F64(start[0]), F64(start[1])) + span * F64(index))
  units = links.map(((length, offset)) => {
    Unit { axle_distance: F64(length) / 10.0 + 0.1, hitch_offset: F64(offset) / 2.0 }
  })

  run = follow(path, units, Options { tolerance: 1e-6 })
  expect every unit in 0..units.size { run.stray(unit).distance < 1e-12 }
}

test "the peak at a square corner is found between steps" {
  // The tractrix is equally far from both legs where 1 / cosh(t) = t - tanh(t), at t = 1.35831.
  tolerance = each(0.05, 0.001)
  road = [point(0.0, 0.0), point(50.0, 0.0), point(50.0, 50.0)]
  stray = follow(road, [Unit { axle_distance: 10.0 }], Options { tolerance }).stray(0)
  expect stray.distance.is_near(10.0 / 1.35831.cosh(), tolerance / 2.0)
  expect stray.traveled.is_near(63.5831, 4.0 * tolerance)
}

test "on a circle, a trailer cuts in as far as Pythagoras says" {
  run = follow(arc(point(0.0, 0.0), 13.0, 0.0, 6.0 * pi, 3000), [Unit { axle_distance: 5.0 }])
  expect run.stray(0).distance.is_near(1.0, 0.001)
}

test "nothing strays on a straight path, even behind its start or ahead of its end" {
  unit = Unit { axle_distance: 4.0, hitch_offset: each(1.0, -20.0) }
  run = follow([point(1.0, 2.0), point(4.0, 9.0)], [unit, unit, unit])
  expect run.stray(each(0..3)).distance < 1e-13
}

test "a unit that starts off to one side has strayed already" {
  unit = Unit { axle_distance: 4.0, start_angle: pi / 6.0 }
  stray = follow([point(0.0, 0.0), point(9.0, 0.0)], [unit]).stray(0)
  expect stray.distance.is_near(2.0, 1e-12) and stray.traveled == 0.0
}

test "a stretch goes past the leader only by three times the unit's own lead" {
  // The first unit is swung right round, which puts its axle 4 ahead of the leader. Aligned, the
  // second axle would be 2 ahead, and it's swung round to be 18 ahead, or 18 behind.
  (first_angle, first_stray, second_stray) = each((pi, 4.0, 0.0), (0.0, 0.0, 18.0 - 3.0 * 2.0))
  units = [
    Unit { axle_distance: 4.0, hitch_offset: -14.0, start_angle: first_angle },
    Unit { axle_distance: 8.0, start_angle: pi, turning_limit: 1.0 },
  ]

  // It's the same whether the path is there, or is only taken to go straight on.
  run = follow([point(0.0, 0.0), point(each(1.0, 100.0), 0.0)], units)
  expect run.stray(0).distance.is_near(first_stray, 1e-12)
  expect run.stray(1).distance.is_near(second_stray, 1e-12)
}

test "an axle that runs ahead of the leader isn't astray, even if the last one doesn't" {
  units = [-20.0, 20.0, 0.0].map(hitch_offset => Unit { axle_distance: 4.0, hitch_offset })
  run = follow([point(1.0, 2.0), point(4.0, 9.0)], units)
  expect run.stray(each(0..3)).distance < 1e-13
}

test "a stray isn't measured from the part of the path after a fold" {
  // The axle starts 3 from the first leg, and 1 from the last.
  unit = Unit { axle_distance: 3.0, start_angle: -pi / 2.0, turning_limit: 1.0 }
  path = [point(0.0, 0.0), point(9.0, 0.0), point(9.0, -4.0), point(-9.0, -4.0)]
  run = follow(path, [unit])
  expect run.ending == :folded(0) and run.stray(0).distance.is_near(3.0, 1e-12)
}

test "path that the leader never reaches doesn't hide a cut" {
  unreached = path_of([(-1.0, -4.0), (11.0, -4.0), (11.0, 3.0)])
  run = follow(if each(false, true) { tight_loop + unreached } else { tight_loop }, truck)
  expect run.ending == :folded(1) and run.last_step().traveled.is_near(33.60, 0.01)
  expect run.stray(0).distance.is_near(1.096, 0.01) and run.stray(1).distance.is_near(3.624, 0.01)
}

// Its last corner cuts across the ground behind its start.
const circuit = path_of([
  (0.0, 0.0),
  (20.0, 0.0),
  (30.0, 10.0),
  (30.0, 20.0),
  (20.0, 30.0),
  (0.0, 30.0),
  (-10.0, 20.0),
  (-10.0, -1.5),
  (-40.0, -1.5),
])

test "the ground that the carts behind started on doesn't hide a cut" {
  expect follow(circuit, [cart]).stray(0).distance.is_near(1.446, 0.01)

  run = follow(circuit, List.filled(6, cart))
  expect run.stray(0).distance.is_near(1.446, 0.01) and run.stray(5).distance.is_near(3.739, 0.01)
}

test "an earlier pass doesn't hide a cut" {
  expect follow([point(-20.0, 0.0)] + circuit, [cart]).stray(0).distance.is_near(1.446, 0.01)
}

test "the way out of a hairpin doesn't hide a cut before the leader has gone along it" {
  hairpin = path_of([(0.0, 0.0), (30.0, 0.0), (0.0, 15.0)])
  expect follow(hairpin, [cart]).stray(0).distance.is_near(2.464, 0.01)
}

test "a cart that's pushed back ahead of the leader is astray" {
  there_and_back = path_of([(0.0, 0.0), (50.0, 0.0), (30.0, 0.0)])
  expect follow(there_and_back, [cart]).stray(0).distance.is_near(3.0, 0.01)
}

test "an axle that's hitched to run ahead of the leader isn't astray" {
  units = [Unit { axle_distance: 1.0, hitch_offset: -6.0 }, Unit { axle_distance: 2.0 }]
  expect follow([point(0.0, 0.0), point(50.0, 0.0)], units).stray(each(0, 1)).distance == 0.0
}

test "the truck in README.md strays and sweeps as much as is known" {
  run = follow(left_turn, truck)
  expect run.stray(0).distance.is_near(0.608, 0.01) and run.stray(1).distance.is_near(2.745, 0.01)
  expect run.swept().area.is_near(233.5, 0.05)
}

test "a pass still counts while it's within three reaches of the leader" {
  // The cart is pushed back over the way out, and is astray once the stretch has let go of that.
  // It's then 3 ahead of the leader, and the stretch begins 9 - 2 * back ahead.
  (back, expected) = each((3.0, 0.0), (3.5, 1.0), (4.0, 2.0))
  run = follow(path_of([(0.0, 0.0), (50.0, 0.0), (50.0 - back, 0.0)]), [cart])
  expect run.stray(0).distance.is_near(expected, 0.01)
}

test "a stretch may reach further back than any point of a path may be" {
  units = List.filled(6, Unit { axle_distance: 1e20, hitch_offset: each(1e20, -1e20) })
  run = follow([point(0.0, 0.0), point(1e20, 0.0)], units, Options { tolerance: 1e12 })
  expect run.stray(5).distance == 0.0
}

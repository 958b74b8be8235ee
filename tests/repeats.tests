// Points of a path that are within a quarter of the tolerance of the last one that was kept.
import random
import tow { Options, Point, Unit, follow, point }
import ./fixtures { path_of, truck }
import ./model
import ./scenes { any_step, folding_scene_for, scene_for }

test "a straight road whose halves don't quite meet doesn't bend the truck" {
  third = each((19.999, 0.0), (20.0, 0.002))
  run = follow(path_of([(0.0, 0.0), (20.0, 0.0), third, (40.0, 0.0)]), truck)
  expect run.ending == :arrived and run.last_step().traveled == 40.0
  expect run.steps.all(step => step.poses.all(pose => pose.hitch_angle == 0.0))
}

test "a larger step back is a real corner, unless the tolerance is larger too" {
  path = path_of([(0.0, 0.0), (20.0, 0.0), (19.99, 0.0), (40.0, 0.0)])
  fine = follow(path, truck)
  expect fine.ending == :folded(0) and fine.last_step().traveled == 20.0

  coarse = follow(path, truck, Options { tolerance: 0.1 })
  expect coarse.ending == :arrived and coarse.last_step().traveled == 40.0
}

test "a run ends at the last point, even if that's a repeat" {
  run = follow(path_of([(0.0, 0.0), (20.0, 0.0), (19.999, 0.0)]), truck)
  expect run.ending == :arrived
  expect run.last_step().leader == point(19.999, 0.0) and run.last_step().traveled == 19.999
}

test "a path whose points are all close together is still followed" {
  run = follow(List.filled_by(10_001, index => point(F64(index) / 1000.0, 0.0)), truck)
  expect run.ending == :arrived and run.last_step().leader == point(10.0, 0.0)
}

test "a path whose points all repeat the first has no length" {
  path = path_of([(0.0, 0.0), (0.002, 0.0)])
  expect follow(path, truck) fails :path_has_no_length
  expect follow(path, truck, Options { tolerance: 0.001 }).ending == :arrived
}

test "a bad point is named by its position in the path as given" {
  expect follow(path_of([(0.0, 0.0), (0.001, 0.0), (1e30, 0.0)]), truck) fails :bad_point(2)
}

test "repeats after any point but the last change no answer, whichever way they lie" (
  seed: u64,
  has_limit: Bool,
  is_fine: Bool,
) {
  scene = if has_limit { folding_scene_for(seed) else return } else { scene_for(seed) }
  options = Options { tolerance: if is_fine { 0.01 } else { 0.1 } }
  var rng = random.new(seed), noisy = List<Point>()
  for index, corner in scene.path {
    noisy.push(corner)
    if index == scene.path.size - 1 { break }
    for _ in 0..rng.below(4) {
      noisy.push(corner + any_step(edit rng, options.tolerance / 4.0))
    }
  }

  (run, clean) = (follow(noisy, scene.units, options), follow(scene.path, scene.units, options))
  expect run.ending == clean.ending and run.steps == clean.steps
  expect every unit in 0..scene.units.size { run.stray(unit) == clean.stray(unit) }
  expect run.swept_by(0).area == clean.swept_by(0).area
}

// With nothing in tow, there's a step at each corner and nowhere else.
test "however a path creeps, the leader goes by the points that remain" (seed: u64) {
  var rng = random.new(seed), path: List<Point> = [point(3.0, 4.0)]
  for _ in 0..rng.between(1, 30) { path.push(path[path.size - 1] + any_step(edit rng, 0.004)) }

  if path.all(spot => (spot - path[0]).length() <= 0.0025) {
    expect follow(path, List<Unit>()) fails :path_has_no_length
    return
  }

  corners = follow(path, List<Unit>()).steps.map(step => step.leader)
  expect corners == model.remaining_points(path, 0.01)

  // Small steps mustn't add up to a part of the path that's lost.
  expect corners[0] == path[0] and corners.last() == path.last()
  expect path.all(spot => corners.any(corner => (spot - corner).length() <= 0.01 / 2.0))
}

test "an aligned chain stays on a straight path, however close together its points are" (
  heading: u8,
  spacing: u8,
) {
  span = model.toward(F64(heading)) * (F64(spacing) + 1.0) * 2e-5
  path = List.filled_by(1000, index => point(70.3, -0.1) + span * F64(index))
  run = follow(path, truck)
  expect run.ending == :arrived and run.last_step().leader == path[999]
  expect run.steps.all(step => step.poses.all(pose => pose.hitch_angle == 0.0))
}

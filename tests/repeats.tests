// Points of a path that are within a quarter of the tolerance of the last one that was kept.
import tow { Options, follow, point }
import ./scenes { path_of, truck }

test "a straight road whose halves don't quite meet doesn't bend the truck" {
  third = each((19.999, 0.0), (20.0, 0.002))
  run = follow(path_of([(0.0, 0.0), (20.0, 0.0), third, (40.0, 0.0)]), truck)
  expect run.ending == :arrived and run.last_step().traveled == 40.0
  expect run.steps.all(step => step.poses.all(pose => pose.hitch_angle == 0.0))
}

test "a larger step back is a real corner, unless the tolerance is larger too" {
  path = path_of([(0.0, 0.0), (20.0, 0.0), (19.99, 0.0), (40.0, 0.0)])
  fine = follow(path, truck)
  expect fine.ending == :folded(0) and fine.last_step().traveled == 20.0

  coarse = follow(path, truck, Options { tolerance: 0.1 })
  expect coarse.ending == :arrived and coarse.last_step().traveled == 40.0
}

test "a run ends at the last point, even if that's a repeat" {
  run = follow(path_of([(0.0, 0.0), (20.0, 0.0), (19.999, 0.0)]), truck)
  expect run.ending == :arrived
  expect run.last_step().leader == point(19.999, 0.0) and run.last_step().traveled == 19.999
}

test "a path whose points are all close together is still followed" {
  run = follow(List.filled_by(10_001, index => point(F64(index) / 1000.0, 0.0)), truck)
  expect run.ending == :arrived and run.last_step().leader == point(10.0, 0.0)
}

test "a path whose points all repeat the first has no length" {
  path = path_of([(0.0, 0.0), (0.002, 0.0)])
  expect follow(path, truck) fails :path_has_no_length
  expect follow(path, truck, Options { tolerance: 0.001 }).ending == :arrived
}

test "a bad point is named by its position in the path as given" {
  expect follow(path_of([(0.0, 0.0), (0.001, 0.0), (1e30, 0.0)]), truck) fails :bad_point(2)
}

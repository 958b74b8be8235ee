// Each limit that NOTES.md puts on the input, tried from both sides. Those on twisted outlines are
// in outlines.tests.
import math { pi }
import tow { Options, Point, Unit, follow, point, rectangle }

const road: List<Point> = [point(0.0, 0.0), point(20.0, 0.0), point(20.0, 20.0)]
const cart = Unit { axle_distance: 2.0 }

// In map coordinates. With a cart, the scene's size is 5.4e6, so its rounding is 5.4e-7.
const depot = point(500_000.0, 5_400_000.0)

fn has_step_at(path: [Point], spot: Point) -> Bool {
  follow(path, [cart]).steps.any(step => step.leader == spot)
}

test "on a map, a bend is a corner unless it's within 1e-13 of the scene's size" {
  (offset, is_corner) = each((0.4, true), (1e-3, true), (6e-7, true), (5e-7, false))
  bend = depot + point(30.0, offset)
  expect has_step_at([depot, bend, depot + point(70.0, 0.0)], bend) == is_corner
}

test "on a map, a step back folds the hitch unless it's within a quarter of the tolerance" {
  (back, is_fold) = each((0.4, true), (0.002501, true), (0.002499, false), (5e-7, false))
  path = [0.0, 30.0, 30.0 - back, 70.0].map(x => depot + point(x, 0.0))
  expect (follow(path, [Unit { ..cart, turning_limit: 1.0 }]).ending == :folded(0)) == is_fold
}

test "a point that's exactly a quarter of the tolerance away is a repeat" {
  path = [road[0], point(0.0, 0.25)]
  expect follow(path, [cart], Options { tolerance: 1.0 }) fails :path_has_no_length
  expect follow(path, [cart], Options { tolerance: 0.999_999 }) succeeds
}

test "on a map, a hairpin goes the short way round unless it's within 1e-13 of the scene's size" {
  // The short way is to the left, which takes the hitch from about -1.2 to about 1.9.
  (gap, is_fold) = each((0.4, false), (6e-7, false), (5e-7, true), (0.0, true))
  path = [point(0.0, 0.0), point(0.5, 0.0), point(0.0, gap)].map(corner => depot + corner)
  bent = Unit { ..cart, turning_limit: 2.1, start_angle: -1.5 }
  expect (follow(path, [bent]).ending == :folded(0)) == is_fold
}

test "the finest tolerance is 1e-10 of the path's largest coordinate plus the chain's reach" {
  // The links add up to 10. The longest of a unit's links, or its furthest corner, adds to that.
  (outline, size) = each((List<Point>(), 1015.0), (rectangle(12.0, 1.0, 10.0), 1023.0))
  units = [Unit { axle_distance: 3.0, hitch_offset: -5.0 }, Unit { ..cart, outline }]
  path = [point(7.0, -1000.0), point(7.0, 0.0)]
  expect follow(path, units, Options { tolerance: size * 1e-10 }) succeeds
  expect follow(path, units, Options { tolerance: size * 0.999e-10 }) fails :bad_tolerance(
    size * 1e-10
  )
}

test "a length may be as much as 1e20, and no more" {
  (most, more) = (1e20, 1.001e20)
  coarse = Options { tolerance: most }
  huge = Unit { axle_distance: most, hitch_offset: -most, outline: [point(most, -most)] }
  expect follow([point(-most, most), point(most, -most)], [huge], coarse) succeeds
  expect follow([road[0], point(more, 0.0)], [huge], coarse) fails :bad_point(1)
  expect follow(road, [Unit { ..huge, axle_distance: more }], coarse) fails :bad_axle_distance(0)
  expect follow(road, [Unit { ..huge, hitch_offset: more }], coarse) fails :bad_hitch_offset(0)
  expect follow(road, [Unit { ..huge, outline: [point(0.0, more)] }], coarse) fails :bad_outline(0)
  expect follow(road, [cart], Options { tolerance: more }) fails :bad_tolerance(_)
}

expect follow(road, [Unit { axle_distance: 1e-20 }]) succeeds
expect follow(road, [Unit { axle_distance: 0.999e-20 }]) fails :bad_axle_distance(0)

expect follow(road, [Unit { ..cart, turning_limit: each(0.0, pi) }]) succeeds

expect follow(road, [Unit { ..cart, turning_limit: each(-1e-9, 3.1416) }]) fails :bad_turning_limit(
  0
)

expect follow(road, [Unit { ..cart, start_angle: each(-pi, pi) }]) succeeds
expect follow(road, [Unit { ..cart, start_angle: each(-3.1416, 3.1416) }]) fails :bad_start_angle(0)

expect Options {}.tolerance == 0.01

// Runs with a corner radius, whose answers are known.
import math { pi }
import tow { Options, Point, Run, Unit, follow, point, post }
import ./fixtures { path_of, truck }
import ./model
import ./rounded { expect_arrival, follow_rounded }
import ./scenes { scene_for, street }

test "the truck takes a street corner" {
  run = follow_rounded(street, 12.0)
  expect_arrival(run, street, 68.85, [0.608, 2.751])
  expect run.swept().area.is_near(284.9, 0.2)

  (obstacle, gap, unit) =
    each((post(point(25.0, 9.0), 0.15), 1.998, 1), (post(point(32.0, 0.0)), 3.341, 0))
  clearance = try run.clearance([obstacle])
  expect clearance.gap.is_near(gap, 0.003) and clearance.unit == unit
}

test "a sharp corner folds the first hitch at once, and a tight one part of the way round" {
  sharp = follow_rounded(street, each(0.0, -0.0))
  expect sharp.ending == :folded(0) and sharp.last_step().traveled == 32.0
  expect sharp.steps == follow(street, truck).steps

  tight = follow_rounded(street, 4.0)
  expect tight.ending == :folded(0) and 33.82 <= tight.last_step().traveled <= 34.16
}

test "an arc may begin at the first point, and no earlier" {
  run = follow_rounded(street, 32.0)
  expect_arrival(run, street, 60.27, [0.226, 1.162])
  expect run.steps[0] == follow(street, truck).steps[0]
  expect follow_rounded(street, 33.0) fails :leg_too_short(0)
}

test "the truck turns right and then left" {
  path = path_of([(0.0, 0.0), (40.0, 0.0), (60.0, -15.0), (100.0, -15.0)])
  run = follow_rounded(path, 20.0)
  expect_arrival(run, path, 104.07, [0.342, 1.314])
  expect run.swept().area.is_near(359.3, 0.2)
}

fn u_turn(width: F64) -> List<Point> {
  path_of([(0.0, 0.0), (40.0, 0.0), (40.0, width), (0.0, width)])
}

test "two arcs may meet, and not overlap" {
  expect_arrival(follow_rounded(u_turn(24.0), 12.0), u_turn(24.0), 93.70, [0.618, 3.416])
  expect follow_rounded(u_turn(24.0), 12.1) fails :leg_too_short(1)

  tight = follow_rounded(u_turn(14.0), 7.0)
  expect tight.ending == :folded(1) and 52.33 <= tight.last_step().traveled <= 52.87
}

test "a path that closes isn't rounded at its ends" {
  square = path_of([(0.0, 0.0), (50.0, 0.0), (50.0, 50.0), (0.0, 50.0), (0.0, 0.0)])
  carts = List.filled(3, Unit { axle_distance: 2.8, hitch_offset: 0.6 })
  expect_arrival(follow_rounded(square, 10.0, carts), square, 187.12, [0.397, 0.778, 1.147])
}

test "a half turn is refused" {
  expect follow_rounded(path_of([(0.0, 0.0), (50.0, 0.0), (30.0, 0.0)]), 1.0) fails :leg_too_short(
    0
  )
}

test "a bad radius is refused, even where there's no corner" {
  radius = each(-1.0, -5e-324, 1.001e20, 1e21, F64.nan(), F64.infinity())
  expect follow_rounded(each(street, street[..2]), radius) fails :bad_corner_radius
  expect follow_rounded(street[..2], 1e20) succeeds
}

test "the truck climbs a staircase of 1,001 legs" {
  stairs = List.filled_by(1002, index => point(F64((index + 1) / 2), F64(index / 2)) * 50.0)
  expect stairs.last() == point(25_050.0, 25_000.0)
  traveled = 50_050.0 - 1000.0 * (24.0 - 6.0 * pi)
  expect traveled.is_near(44_899.6, 0.05)
  expect_arrival(follow_rounded(stairs, 12.0), stairs, traveled, [0.608, 2.751])
}

test "a short leg is named by its place in the path as given, among repeats and points in line" {
  first_leg = path_of([(0.0, 0.0), (0.001, 0.001), (10.0, 0.0), (39.0, 0.0)])
  second_leg = path_of([(40.0, 0.0), (40.0, 0.0), (40.002, 0.0), (40.0, 1.0)])
  path = first_leg + second_leg + path_of([(40.0, 24.0), (0.0, 24.0)])
  expect follow_rounded(path, 12.0).steps == follow_rounded(u_turn(24.0), 12.0).steps
  expect follow_rounded(path, 12.1) fails problem
    and problem == :leg_too_short(4)
    and "{problem}".contains("point 4 ")
}

test "a short leg is named by its own start, though the path has been there before" {
  square = path_of([(0.0, 0.0), (50.0, 0.0), (50.0, 50.0), (0.0, 50.0), (0.0, 0.0)])
  expect follow_rounded(square + [point(5.0, 0.0)], 10.0) fails :leg_too_short(4)
}

test "a short leg is refused even if a hitch would fold before it" {
  expect follow_rounded(street + [point(33.0, 42.0)], 4.0) fails :leg_too_short(2)
}

test "a path is refused just where the model's leg has no room, by a millionth" (seed: u64) {
  path = scene_for(seed).path
  kept = model.points_that_stay(path, 0.01)
  (as_given, radii) = (model.greatest_radii(path), model.greatest_radii(kept.map(at => path[at])))
  for greatest in (as_given + radii).filter(radius => radius < 1e6) {
    radius = greatest * 1.000_001
    if as_given.any(room => room < radius)
        and radii.find_where(room => room < radius) is some(leg) {
      expect follow_rounded(path, radius) fails :leg_too_short(named) and named == kept[leg]
    } else {
      expect follow_rounded(path, radius) succeeds
    }
  }
}

test "arcs may use up a leg exactly, however gentle or sharp, anywhere on a map" {
  origin = each(point(0.1, 0.3), point(500_000.1, 5_400_000.3))
  heading = each(0..100)
  for turn in [1e-4, 0.01, 1.0, pi / 2.0, 3.0, 3.14] {
    there = model.toward(F64(heading)) * 50.0
    across = there.rotate(model.toward(turn)) * 2.0
    path = [origin, origin + there, origin + there + across, origin + there * 2.0 + across]
    radius = 50.0 / (turn / 2.0).tan()
    run = follow_rounded(path, radius, List<Unit>())
    expect_arrival(run, path, 2.0 * radius * turn, List<F64>())
  }
}

test "arcs may overrun a leg by 1e-11 of the scene's size, even at the finest tolerance" {
  // With this cart, the scene's size is 100.
  (units, tolerance) = ([Unit { axle_distance: 29.0 }], 1e-8)
  path = each(street, street.reversed())
  run = follow(path, units, Options { tolerance, corner_radius: 32.0 + 0.99e-9 })
  expect_arrival(run, path, 10.0 + 16.0 * pi, List<F64>())
  expect follow_rounded(path, 32.0 + 1.01e-9, units) fails :leg_too_short(_)
}

test "however tiny an arc is, a hitch folds as it passes its limit, and not at the end" {
  run = follow_rounded(street, each(0.01, 1e-6, 1e-14, 1e-100, 5e-324))
  expect run.ending == :folded(0) and run.last_step().traveled.is_near(32.0, 0.01)
  expect pi / 4.0 < run.last_step().poses[0].hitch_angle <= pi / 4.0 + 0.005
}

test "a free chain takes a tiny arc as it does a sharp corner, in about as many steps" {
  // Floats are finest at the origin.
  path = each(street, street.map(corner => corner - street[1]))
  units = truck.map(unit => Unit { ..unit, turning_limit: none })
  sharp = follow(path, units)
  run = follow_rounded(path, each(1e-6, 1e-14, 1e-100, 5e-324), units)
  expect_arrival(run, path, 74.0, [sharp.stray(0).distance, sharp.stray(1).distance])
  expect run.steps.size < 2 * sharp.steps.size
}

test "a long boom on a tiny axle points along the arc" {
  boom = Unit { axle_distance: each(1e-4, 1e-20), outline: [point(0.0, 0.0), point(30.0, 0.0)] }
  for step in follow_rounded(street, 12.0, [boom]).steps {
    heading = ((step.traveled - 20.0) / 12.0).clamp(0.0, pi / 2.0)
    expect (step.poses[0].direction - model.toward(heading)).length() * 30.0 <= 0.01
  }
}

test "a radius changes nothing on a straight path, however many points it has" {
  path = List.filled_by(100, index => point(0.1, 0.3) * F64(index))
  expect follow_rounded(path, each(1.0, 1e20)).steps == follow(path, truck).steps
}

test "a run that folds at once does no work for the vast arcs ahead of it" {
  laps = List.filled_by(10_000, index => point(F64((index + 1) / 2 % 2), F64(index / 2 % 2)) * 9e7)
  bent = Unit { axle_distance: 1.0, turning_limit: 0.1, start_angle: pi / 2.0 }
  run = follow(laps, [bent], Options { corner_radius: 4e7, max_steps: 1 })
  expect run.ending == :folded(0) and run.stray(0).distance.is_near(1.0, 1e-12)
}

test "a stray is measured to an arc that only the stretch ahead of the leader has reached" {
  // The second axle is 20 ahead of the leader, and so 10 past the start of the arc.
  units = [
    Unit { axle_distance: 1.0, hitch_offset: -22.0 },
    Unit { axle_distance: 1.0 },
    Unit { axle_distance: 1.0, turning_limit: 0.1, start_angle: 1.0 },
  ]

  run = follow_rounded(street, 22.0, units)
  expect run.steps.size == 1 and run.stray(1).distance.is_near(10.0.hypot(22.0) - 22.0, 0.001)
}

test "past an arc that ends the path, the stretch goes on along its tangent" {
  // The second axle runs 20 ahead of the leader, and is furthest out before the arc ends.
  units = [Unit { axle_distance: 1.0, hitch_offset: -22.0 }, Unit { axle_distance: 1.0 }]
  path = path_of([(0.0, 0.0), (32.0, 0.0), (32.0, 12.0)])
  (short, long) = (follow_rounded(path, 12.0, units), follow_rounded(street, 12.0, units))
  expect short.stray(1).distance.is_near(long.stray(1).distance, 0.01)
}

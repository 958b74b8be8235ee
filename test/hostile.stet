// Gives the built package a stranger's input: a long path and a few odd units, with a limit on
// steps.

import math { pi }
import random
import tow { Options, Point, Unit, follow, point }
import ../tests/fixtures { spread }
import ./checks { best_of_three, check, check_time, timed }

fn laps_of_square(side: F64, points: Int) -> List<Point> {
  List.filled_by(points, at => point(F64((at + 1) / 2 % 2), F64(at / 2 % 2)) * side)
}

// The second axle is so far ahead of the leader that its stretch has nearly every arc of the path.
fn axle_far_ahead() {
  units = [
    Unit { axle_distance: 1.0, hitch_offset: -4e7, turning_limit: 0.1, start_angle: 0.2 },
    Unit { axle_distance: 1.0 },
  ]

  options = Options { corner_radius: 8000.0, max_steps: 10 }
  (run, to_follow) = timed(() => follow(laps_of_square(16_000.0, 10_000), units, options))
  if run.ending != :folded(0) or run.steps.size != 1 { panic("hitch 0 folds at the first step") }

  (strays, to_measure) = timed(() => [run.stray(0).distance, run.stray(1).distance])
  check("the first stray", strays[0], 0.199, 0.01)
  check("the second stray", strays[1], 39_985_747.93, 0.01)
  check_time("an axle far ahead", to_follow + to_measure, allowed: 1s)
}

// The axle stays at the center of a vast arc, so every point of that is as near to it.
fn axle_at_center() {
  path = [point(0.0, 0.0), point(1e7, 0.0), point(1e7, 1e7)]
  units = [Unit { axle_distance: 1e7, start_angle: pi / 2.0 }]
  (run, to_follow) = timed(() => follow(path, units, Options { corner_radius: 1e7 }))
  check("the stray at the center", run.stray(0).distance, 1e7, 0.01)

  allowed = to_follow * 2
  took = best_of_three(() => timed(() => run.stray(0)).1, good_enough: allowed)
  check_time("an axle at the center", took, allowed)
}

fn strays_of(path: [Point], units: [Unit], corner_radius: F64) -> List<F64> {
  run = follow(path, units, Options { corner_radius, max_steps: 100 })
  List.filled_by(units.size, unit => run.stray(unit).distance)
}

fn time_of_run(path: [Point], units: [Unit], corner_radius: F64) -> Duration {
  timed(() => strays_of(path, units, corner_radius) catch :too_many_steps(_) { [] }).1
}

// Whatever the lengths are, a run of a few steps and its strays cost about the same with any
// radius.
fn any_lengths(seed: u64) {
  var rng = random.new(seed)
  side = spread(edit rng, 1.0, 1e6)
  units = List.filled_by(rng.between(1, 3), _ => Unit {
    axle_distance: spread(edit rng, 0.1, 1e7),
    hitch_offset: spread(edit rng, 0.1, 1e7) * if rng.chance(0.7) { -1.0 } else { 1.0 },
    turning_limit: spread(edit rng, 1e-9, 0.1),
    start_angle: if rng.chance(0.3) { 0.2 } else { 0.0 },
  })

  path = laps_of_square(side, 5000)
  radius = side / 2.0 * if rng.chance(0.5) { 1.0 } else { spread(edit rng, 1e-3, 1.0) }
  allowed = best_of_three(() => time_of_run(path, units, 0.0)) * 10 + 20ms
  took = best_of_three(() => time_of_run(path, units, radius), good_enough: allowed)
  check_time("seed {seed}", took, allowed)
}

fn main() {
  for seed in 0..300 { any_lengths(u64(seed)) }
  axle_far_ahead()
  axle_at_center()
}

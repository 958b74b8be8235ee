// Gives the built package a stranger's input: a long path and a few odd units, with a limit on
// steps.

import math { pi }
import random
import tow { Options, Point, Unit, follow, point }

data Wrong { what: Text, found: F64, expected: F64 }

data Slow { what: Text, took: Duration, allowed: Duration }

fn check(what: Str, found: F64, expected: F64, tolerance: F64) {
  if not found.is_near(expected, tolerance) { fail Wrong { what, found, expected } }
}

fn laps_of_square(side: F64, points: Int) -> List<Point> {
  List.filled_by(points, at => point(F64((at + 1) / 2 % 2), F64(at / 2 % 2)) * side)
}

// The second axle is so far ahead of the leader that its stretch has nearly every arc of the path.
fn axle_far_ahead() {
  units = [
    Unit { axle_distance: 1.0, hitch_offset: -4e7, turning_limit: 0.1, start_angle: 0.2 },
    Unit { axle_distance: 1.0 },
  ]

  start = Clock.monotonic()
  run = follow(laps_of_square(16_000.0, 10_000), units, Options {
    corner_radius: 8000.0,
    max_steps: 10,
  })

  if run.ending != :folded(0) or run.steps.size != 1 { panic("hitch 0 folds at the first step") }
  check("the first stray", run.stray(0).distance, 0.199, 0.01)
  check("the second stray", run.stray(1).distance, 39_985_747.93, 0.01)
  took = Clock.monotonic() - start
  if took > 1s { fail Slow { what: "an axle far ahead", took, allowed: 1s } }
}

// The axle stays at the center of a vast arc, so every point of that is as near to it.
fn axle_at_center() {
  path = [point(0.0, 0.0), point(1e7, 0.0), point(1e7, 1e7)]
  units = [Unit { axle_distance: 1e7, start_angle: pi / 2.0 }]
  for attempt in 1..=3 {
    start = Clock.monotonic()
    run = follow(path, units, Options { corner_radius: 1e7 })
    followed = Clock.monotonic()
    check("the stray at the center", run.stray(0).distance, 1e7, 0.01)
    (took, allowed) = (Clock.monotonic() - followed, (followed - start) * 2)
    if took <= allowed { return }
    if attempt == 3 { fail Slow { what: "an axle at the center", took, allowed } }
  }
}

// Each power of ten in the range is as likely as any other.
fn spread(edit rng: random.Rng, low: F64, high: F64) -> F64 { low * (high / low).pow(rng.float()) }

fn strays_of(path: [Point], units: [Unit], corner_radius: F64) -> List<F64> {
  run = follow(path, units, Options { corner_radius, max_steps: 100 })
  List.filled_by(units.size, unit => run.stray(unit).distance)
}

// The best of three counts, since other scripts run beside this one.
fn time_of_run(path: [Point], units: [Unit], corner_radius: F64) -> Duration {
  var best = 1h
  for _ in 0..3 {
    start = Clock.monotonic()
    _ = strays_of(path, units, corner_radius) catch :too_many_steps(_) { [] }
    best = min(best, Clock.monotonic() - start)
  }

  best
}

// Whatever the lengths are, a run of a few steps and its strays cost about the same with any
// radius.
fn any_lengths(seed: u64) {
  var rng = random.new(seed)
  side = spread(edit rng, 1.0, 1e6)
  units = List.filled_by(rng.between(1, 3), _ => Unit {
    axle_distance: spread(edit rng, 0.1, 1e7),
    hitch_offset: spread(edit rng, 0.1, 1e7) * if rng.chance(0.7) { -1.0 } else { 1.0 },
    turning_limit: spread(edit rng, 1e-9, 0.1),
    start_angle: if rng.chance(0.3) { 0.2 } else { 0.0 },
  })

  path = laps_of_square(side, 5000)
  radius = side / 2.0 * if rng.chance(0.5) { 1.0 } else { spread(edit rng, 1e-3, 1.0) }
  (took, allowed) = (time_of_run(path, units, radius), time_of_run(path, units, 0.0) * 10 + 20ms)
  if took > allowed { fail Slow { what: "seed {seed}", took, allowed } }
}

fn main() {
  for seed in 0..300 { any_lengths(u64(seed)) }
  axle_far_ahead()
  axle_at_center()
}

// Gives the built package a stranger's input: a long path and a few odd units, with a limit on
// steps.

import tow { Options, Point, Unit, follow, point }

data Wrong { what: Text, found: F64, expected: F64 }

data Slow { what: Text, took: Duration, allowed: Duration }

fn check(what: Str, found: F64, expected: F64, tolerance: F64) {
  if not found.is_near(expected, tolerance) { fail Wrong { what, found, expected } }
}

fn laps_of_square(side: F64, points: Int) -> List<Point> {
  List.filled_by(points, at => point(F64((at + 1) / 2 % 2), F64(at / 2 % 2)) * side)
}

// The second axle is so far ahead of the leader that its stretch has nearly every arc of the path.
fn axle_far_ahead() {
  units = [
    Unit { axle_distance: 1.0, hitch_offset: -4e7, turning_limit: 0.1, start_angle: 0.2 },
    Unit { axle_distance: 1.0 },
  ]

  start = Clock.monotonic()
  run = follow(laps_of_square(16_000.0, 10_000), units, Options {
    corner_radius: 8000.0,
    max_steps: 10,
  })

  if run.ending != :folded(0) or run.steps.size != 1 { panic("hitch 0 folds at the first step") }
  check("the first stray", run.stray(0).distance, 0.199, 0.01)
  check("the second stray", run.stray(1).distance, 39_985_747.93, 0.01)
  took = Clock.monotonic() - start
  if took > 1s { fail Slow { what: "an axle far ahead", took, allowed: 1s } }
}

fn main() { axle_far_ahead() }

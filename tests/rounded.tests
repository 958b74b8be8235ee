// Helpers for the tests of runs with a corner radius.
import tow { Options, Point, Run, Unit, follow }
import ./fixtures { truck }

pub fn follow_rounded(
  path: [Point],
  corner_radius: F64,
  units: [Unit] = truck,
  tolerance: F64 = 0.01,
) -> Run {
  follow(path, units, Options { tolerance, corner_radius })
}

// Expects that a run goes from the path's first point to its last. Its first units have to stray as
// given, within a fifth of the tolerance.
pub fn expect_arrival(
  run: Run,
  path: [Point],
  traveled: F64,
  strays: [F64],
  tolerance: F64 = 0.01,
) {
  expect run.ending == :arrived and run.last_step().traveled.is_near(traveled, tolerance)
  expect run.steps[0].leader == path[0] and run.last_step().leader == path.last()
  for unit, stray in strays {
    expect run.stray(unit).distance.is_near(stray, tolerance / 5.0)
  }
}

// Runs the built package on paths with many rounded corners, and on very wide and very fine ones.

import math { pi }
import tow { Options, Point, Unit, follow, point, post }
import ../tests/fixtures { truck }
import ./checks { check, check_time, timed }

fn staircase(legs: Int) -> List<Point> {
  List.filled_by(legs + 1, index => point(F64((index + 1) / 2), F64(index / 2)) * 50.0)
}

// Returns how long the run and its strays took. No error may add up from corner to corner.
fn climb(legs: Int) -> Duration {
  (run, to_follow) = timed(() => follow(staircase(legs), truck, Options { corner_radius: 12.0 }))
  (strays, to_measure) = timed(() => [run.stray(0).distance, run.stray(1).distance])
  traveled = 50.0 * F64(legs) - F64(legs - 1) * (24.0 - 6.0 * pi)
  check("the length of {legs} legs", run.last_step().traveled, traveled, 0.01)
  check("the tractor's stray on {legs} legs", strays[0], 0.608, 0.01)
  check("the trailer's stray on {legs} legs", strays[1], 2.751, 0.01)

  last_corner = post(run.last_step().leader - point(50.0, 0.0))
  check("the clearance of the last corner", run.clearance([last_corner])?.gap else 0.0, 3.341, 0.01)
  to_follow + to_measure
}

// The arcs make a circle, on which the axle settles at the radius that Pythagoras gives.
fn circle(radius: F64, tolerance: F64) {
  corners = [(0, -1), (1, -1), (1, 1), (-1, 1), (-1, -1), (1, -1), (1, 1), (0, 1)]
  path = corners.map(((x, y)) => point(F64(x), F64(y)) * radius)
  run = follow(path, [Unit { axle_distance: 5.0 }], Options { tolerance, corner_radius: radius })
  check(
    "the length of a circle of {radius}",
    run.last_step().traveled,
    3.0 * pi * radius,
    tolerance,
  )

  cut = radius - (radius * radius - 25.0).sqrt()
  check("the stray on a circle of {radius}", run.stray(0).distance, cut, tolerance)
}

// A street that's slanted, has a point every 0.05, and is rounded to millimeters.
fn surveyed_street() {
  path = List.filled_by(200_001, index => {
    spot = point(F64(min(index, 100_000)), F64(max(index - 100_000, 0))) * 0.05
    spot.rotate(point(0.4.cos(), 0.4.sin())).map(part => (part * 1000.0).round() / 1000.0)
  })

  (run, took) = timed(() => follow(path, truck, Options { corner_radius: 12.0 }))
  check("the length of a surveyed street", run.last_step().traveled, 9994.85, 0.01)
  check_time("a surveyed street of 200,001 points", took, allowed: 2s)
}

fn main() {
  surveyed_street()
  check_time("a staircase of 1,001 legs", climb(1001), allowed: 2s)
  _ = climb(20_001)
  circle(radius: 13.0, tolerance: 1e-8)
  circle(radius: 9e7, tolerance: 0.01)
}

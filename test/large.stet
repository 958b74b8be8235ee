// Runs the built package on large inputs whose answers are known. Each would take minutes, or
// gigabytes, if the work grew as the square of the run's size.

import math { pi }
import tow { Point, Unit, arc, follow, point, rectangle }
import ./checks { check, check_time, timed }

// Following a path takes the same time for each step, so a stray is timed against that. Then the
// limit doesn't depend on the machine.
fn check_time_of_stray(what: Str, path: [Point]) {
  (run, to_follow) = timed(() => follow(path, [Unit { axle_distance: 5.0 }]))
  check_time(what, timed(() => run.stray(0)).1, allowed: to_follow * 15)
}

// A stray takes about the same time for each step, whether the passes of a path lie on each other,
// inside each other or side by side.
fn strays_of_many_passes() {
  center = point(0.0, 0.0)
  check_time_of_stray("a spiral inward", spiral(from: 410.0, to: 10.0))
  check_time_of_stray("a spiral outward", spiral(from: 10.0, to: 410.0))
  check_time_of_stray("477 laps", arc(center, 13.0, 0.0, 3000.0, 170_000))
  check_time_of_stray("the same lap 400 times", arc(center, 13.0, 0.0, 800.0 * pi, 400 * 360))
  check_time_of_stray("pivoting on the axle", arc(center, 5.0, 0.0, 20.0 * pi, 200_000))
  check_time_of_stray("a slanted field", List.filled_by(4000, index => {
    point(F64((index + 1) / 2 % 2) * 500.0, F64(index / 2) * 3.0).rotate(point(0.8, 0.6))
  }))
}

// On a long straight, one step takes the stretch along by thousands of times its own length.
fn strays_of_long_roads() {
  check_time_of_stray("a winding road", List.filled_by(200_000, index => {
    point(F64(index), 30.0 * (F64(index) / 50.0).sin())
  }))

  check_time_of_stray("long straights", List.filled_by(3000, index => {
    point(F64(index) * 3e4, F64(index % 2) * 3e3)
  }))
}

fn spiral(from: F64, to: F64) -> List<Point> {
  List.filled_by(40_000, index => {
    share = F64(index) / 40_000.0
    point((share * 700.0).cos(), (share * 700.0).sin()) * (from + (to - from) * share)
  })
}

// The axle stays at a radius of 12, and the body sweeps from 11 out to its front corner.
fn many_laps() {
  outline = rectangle(front: 4.0, rear: 1.0, width: 2.0)
  van = Unit { axle_distance: 5.0, outline, start_angle: (5.0 / 13.0).asin() }
  laps = arc(point(0.0, 0.0), 13.0, 0.0, 314.0, 50_000)
  run = follow(laps, [van])
  check("the area of 50 laps", run.swept().area, pi * (13.0 * 13.0 + 4.0 * 4.0 - 11.0 * 11.0), 0.5)

  // Behind its start the path goes straight on, so a van that starts bent is furthest out there.
  check("the stray of 50 laps, starting bent", run.stray(0).distance, 5.0 * 5.0 / 13.0, 0.01)
  aligned = follow(laps, [Unit { ..van, start_angle: 0.0 }])
  check("the stray of 50 laps", aligned.stray(0).distance, 1.0, 0.01)
}

// Where each hitch offset equals the axle distance, every axle settles on the same circle.
fn long_chain() {
  steady = 2.0 * (1.0 / 20.0).asin()
  outline = rectangle(front: 0.5, rear: 0.5, width: 1.0)
  var carts =
    List.filled(100, Unit { axle_distance: 1.0, hitch_offset: 1.0, outline, start_angle: steady })
  carts[0].start_angle = steady / 2.0

  run = follow(arc(point(0.0, 0.0), 20.0, 0.0, pi, 1000), carts)
  radius = (20.0 * 20.0 - 1.0).sqrt()
  ring = pi * ((radius + 0.5).powi(2) + 0.25 - (radius - 0.5).powi(2))
  check("the area of 100 carts", run.swept().area, ring, 2.0 * pi * 40.0 * 0.01)
}

// Each point is in line with its neighbors, so this curve has to be searched for places to end its
// legs. The scene's rounding is 1e-7.
fn gentle_curve() {
  path = List.filled_by(1_000_000, index => point(F64(index), F64(index * index) * 5e-14))
  steps = follow(path, List<Unit>()).steps
  for index in 1..steps.size {
    middle = steps[index - 1].leader.mix(steps[index].leader, 0.5)
    check("the middle of a leg of a curve", middle.y, middle.x * middle.x * 5e-14, 1.01e-7)
  }
}

fn main() {
  gentle_curve()
  strays_of_many_passes()
  strays_of_long_roads()
  many_laps()
  long_chain()
}

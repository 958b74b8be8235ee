// Asks the built package about many obstacles, and about large ones, beside long runs.

import math { pi }
import tow { Obstacle, Point, Run, Unit, arc, block, follow, line, point, post, rectangle }
import ../tests/fixtures { truck }
import ./checks { check, check_time, time_of_swept, timed }

// Each question is timed against the swept ground. No obstacle is met, but all are within 20.
fn check_obstacles(what: Str, run: Run, allowed: Duration, obstacles: [Obstacle], gap: F64) {
  (nearest, to_measure) = timed(() => run.clearance(obstacles))
  check("the clearance of {what}", nearest?.gap else F64.nan(), gap, 0.01)
  check_time(what, to_measure, allowed)
  for (margin, count) in [(0.0, 0), (gap - 0.02, 0), (20.0, obstacles.size)] {
    (contacts, took) = timed(() => run.contacts(obstacles, margin))
    check("the contacts of {what}", F64(contacts.size), F64(count), 0.0)
    check_time(what, took, allowed)
  }
}

// Returns points along a winding road that's 9999 long, moved by `offset` in y.
fn winding(count: Int, offset: F64) -> List<Point> {
  List.filled_by(count, index => {
    x = F64(index) * 9999.0 / F64(count - 1)
    point(x, 30.0 * (x / 40.0).sin() + offset)
  })
}

fn road_lined_with_obstacles() {
  run = follow(winding(10_000, 0.0), truck)
  allowed = time_of_swept(run)
  (left, right) = (winding(10_000, 6.0), winding(10_000, -6.0))
  posts =
    List.filled_by(1000, k => post(point(10.0 * F64(k), 30.0 * (F64(k) / 4.0).sin() + 8.0), 0.1))
  check_obstacles("walls and posts", run, allowed, [line(left), line(right)] + posts, 3.462)

  close_posts = (left + right).map(center => post(center))
  check_obstacles("20,000 posts", run, allowed, close_posts, 3.462)

  fine_walls = [6.0, -6.0].map(offset => line(winding(200_000, offset).reversed()))
  check_obstacles("walls of 200,000 points", run, allowed, fine_walls, 3.462)

  banks = [
    block(left + winding(10_000, 20.0).reversed()),
    block(right + winding(10_000, -20.0).reversed()),
  ]
  check_obstacles("blocks of 20,000 corners", run, allowed, banks, 3.462)
}

// The van is as near to each wall at every moment. It sweeps from 11 out to its front corner.
fn laps_between_walls() {
  outline = rectangle(front: 4.0, rear: 1.0, width: 2.0)
  van = Unit { axle_distance: 5.0, outline, start_angle: (5.0 / 13.0).asin() }
  center = point(0.0, 0.0)
  run = follow(arc(center, 13.0, 0.0, 314.0, 50_000), [van])
  walls =
    [10.0, 13.0.hypot(4.0) + 1.0].map(radius => line(arc(center, radius, 0.0, 2.0 * pi, 3000)))
  check_obstacles("a ring road", run, time_of_swept(run), walls + [post(center, 10.0)], 1.0)
}

fn main() {
  road_lined_with_obstacles()
  laps_between_walls()
}

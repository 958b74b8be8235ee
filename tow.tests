import math { pi }
import ./motion/timeline { Instant }
import ./tests/fixtures { truck }

const road: List<Point> = [point(0.0, 0.0), point(20.0, 0.0), point(20.0, 20.0)]
const cart = Unit { axle_distance: 2.0 }

test "an arc has both its ends, and may turn either way" {
  side = each(1.0, -1.0)
  points = arc(point(1.0, 1.0), 2.0, 0.0, side * pi, 2)
  expected = [point(3.0, 1.0), point(1.0, 1.0 + 2.0 * side), point(-1.0, 1.0)]
  expect points.size == 3
  expect every index, found in points { (found - expected[index]).length() < 1e-14 }
}

test "there are steps at the start, the corner and the end" {
  steps = follow(road, [cart]).steps
  expect steps[0].leader == road[0] and steps[0].poses[0].axle == point(-2.0, 0.0)
  corner = try steps.first_where(step => step.leader == road[1])
  expect corner.traveled == 20.0 and corner.poses[0].hitch_angle == pi / 2.0
  end = try steps.last()
  expect end.leader == road[2] and end.traveled == 40.0
}

test "a path that ends where it starts is followed all the way round" {
  run = follow(road + [point(0.0, 20.0), road[0]], [cart])
  expect run.ending == :arrived and run.last_step().leader == road[0]
  expect run.last_step().traveled == 80.0
}

test "after a square corner, the track is the classic tractrix" {
  for step in follow(road, [cart]).steps.filter(step => step.traveled >= 20.0) {
    t = (step.traveled - 20.0) / 2.0
    expected = point(20.0 - 2.0 / t.cosh(), 2.0 * (t - t.tanh()))
    expect (step.poses[0].axle - expected).length() < 1e-12
  }
}

test "on a circle, each axle settles at the radius that Pythagoras gives" {
  offset = each(-0.5, 0.0, 3.0)
  units = [Unit { axle_distance: 4.0, hitch_offset: offset }, Unit { axle_distance: 6.0 }]
  run = follow(arc(point(0.0, 0.0), 12.0, 0.0, 4.0 * pi, 4000), units)
  first_squared = 12.0 * 12.0 - 4.0 * 4.0
  expect (try run.track(0).last()).length().is_near(first_squared.sqrt(), 1e-4)
  expect (try run.track(1).last()).length()
    .is_near((first_squared + offset * offset - 36.0).sqrt(), 1e-4)
}

test "steps are short in a turn, and long on a straight" {
  steps = follow([point(0.0, 0.0), point(1e6, 0.0), point(1e6, 1e6)], [cart, cart]).steps
  expect steps.size < 300
  expect steps.count(step => 1e6 < step.traveled < 1e6 + 10.0) > 50
}

// On so tight a circle, the short units go round with the leader, and wind up the cart's hitch.
fn wind_up(hitch: Int, side: F64, turning_limit: F64?) -> Run {
  units = List.filled(hitch, Unit { axle_distance: 0.1 }) + [Unit { ..cart, turning_limit }]
  follow(arc(point(0.0, 0.0), 0.5, 0.0, side * 6.0 * pi, 300), units)
}

test "a free hitch's angle never counts whole turns, wherever it is in the chain" {
  hitch = each(0..3)
  angles = wind_up(hitch, each(1.0, -1.0), none).steps.map(step => step.poses[hitch].hitch_angle)
  expect angles.all(angle => angle.abs() <= pi)
  expect angles.any(angle => angle > 3.0) and angles.any(angle => angle < -3.0)
}

test "a hitch with a limit counts on past pi, wherever it is in the chain" {
  (hitch, side) = (each(0..3), each(1.0, -1.0))
  run = wind_up(hitch, side, pi)
  expect run.ending == :folded(hitch) and run.last_step().poses[hitch].hitch_angle * side > pi
}

test "a leader may tow nothing" {
  steps = follow(road, List<Unit>()).steps
  expect steps.map(step => step.leader) == road and steps.all(step => step.poses.is_empty())
}

test "a bad number is refused, with its place" {
  bad = each(F64.nan(), F64.infinity(), -1e21)
  expect follow([road[0], point(1.0, bad)], [cart]) fails :bad_point(1)
  expect follow(road, [cart, Unit { axle_distance: bad }]) fails :bad_axle_distance(1)
  expect follow(road, [Unit { ..cart, hitch_offset: bad }]) fails :bad_hitch_offset(0)
  expect follow(road, [Unit { ..cart, outline: [point(bad, 0.0)] }]) fails :bad_outline(0)
  expect follow(road, [Unit { ..cart, turning_limit: bad }]) fails :bad_turning_limit(0)
  expect follow(road, [Unit { ..cart, start_angle: bad }]) fails :bad_start_angle(0)
  expect follow(road, [cart], Options { tolerance: bad }) fails :bad_tolerance(_)
}

expect follow(road, [Unit { axle_distance: 0.0 }]) fails :bad_axle_distance(0)
expect follow(road, [Unit { ..cart, turning_limit: 45.0 }]) fails :bad_turning_limit(0)
expect follow(road, [cart], Options { tolerance: 1e-12 }) fails :bad_tolerance(_)
expect follow(List.filled(each(0..3), road[1]), [cart]) fails :path_has_no_length

test "a run may have exactly max_steps" {
  needed = follow(road, [cart]).steps.size
  expect follow(road, [cart], Options { max_steps: needed }) succeeds
  expect follow(road, [cart], Options { max_steps: needed - 1 }) fails :too_many_steps(_)
}

test "a corner that's sharper than the first hitch allows ends the run there" {
  run = follow(road, [Unit { ..cart, turning_limit: 1.5 }, cart])
  expect run.ending == :folded(0) and run.last_step().leader == road[1]
}

test "a hitch may reach its limit exactly" {
  expect follow(road, [Unit { ..cart, turning_limit: pi / 2.0 }]).ending == :arrived
  expect follow(road[..2], [Unit { ..cart, turning_limit: 0.0 }]).ending == :arrived
}

test "a chain that starts folded has one step, and the frontmost hitch is named" {
  bent = Unit { ..cart, turning_limit: 0.5, start_angle: each(0.6, -0.6) }
  run = follow(road, [cart, bent, bent])
  expect run.ending == :folded(1) and run.steps.size == 1
}

test "a path that doubles back folds even the most generous hitch" {
  run = follow([road[0], road[1], road[0]], [Unit { ..cart, turning_limit: 3.14 }])
  expect run.ending == :folded(0) and run.last_step().traveled == 20.0
}

test "a path that doubles back folds the hitch, whichever way it's already bent" {
  bent = Unit { axle_distance: 5.0, turning_limit: 2.1, start_angle: each(1.5, -1.5) }
  run = follow([point(0.0, 0.0), point(1.0, 0.0), point(-20.0, 0.0)], [bent])
  expect run.ending == :folded(0) and run.last_step().traveled == 1.0
}

test "a hitch can't slip through its limit by going right round" {
  tight_circle = arc(point(0.0, 0.0), 0.5, 0.0, 6.0 * pi, 30)
  expect follow(tight_circle, [Unit { ..cart, turning_limit: pi }]).ending == :folded(0)
}

// The second hitch angle of two equal carts, when the leader is `distance` axle distances past a
// square corner. The first cart turns at the rate 1 / cosh(t), and its axle moves at tanh(t).
fn second_hitch_angle(distance: F64) -> F64 {
  var angle = 0.0
  for tick in 0..100_000 {
    t = distance * (F64(tick) + 0.5) / 1e5
    angle += (1.0 / t.cosh() - t.tanh() * angle.sin()) * distance / 1e5
  }

  angle
}

test "the run ends within a quarter of the tolerance of where the hitch folds" {
  tolerance = each(0.1, 0.01, 1e-4)
  distance = each(0.1, 0.3, 0.5, 0.7)
  limit = second_hitch_angle(distance)
  run = follow(road, [cart, Unit { ..cart, turning_limit: limit }], Options { tolerance })
  expect run.ending == :folded(1)
  expect run.last_step().traveled.is_near(20.0 + 2.0 * distance, tolerance / 4.0)
}

test "a brief swing past the limit is caught, even with a coarse tolerance" {
  peak = second_hitch_angle(1.25)
  options = Options { tolerance: each(100.0, 0.01) }

  // Its corner is too far from its ends to be a repeat.
  long_road = road.map(corner => corner * 2.0)
  expect follow(long_road, [cart, Unit { ..cart, turning_limit: peak - 0.001 }], options).ending
    == :folded(1)
  expect follow(long_road, [cart, Unit { ..cart, turning_limit: peak + 0.001 }], options).ending
    == :arrived
}

test "between steps, the chain is on the classic tractrix, however short its axle is" {
  axle_distance = each(2.0, 1e-20)
  run = follow(road, [Unit { axle_distance }])
  corner = try run.steps.find_where(step => step.leader == road[1])
  for step in corner..corner + 40 {
    distance = run.moves[corner..step].sum(move => move.distance) + 0.3 * run.moves[step].distance
    t = distance / axle_distance
    chain = run.timeline().chain_at(Instant { step, share: 0.3 })
    expect (chain.poses[0].direction - point(1.0 / t.cosh(), t.tanh())).length() < 1e-12
    expect (chain.leader - point(20.0, t * axle_distance)).length() < 1e-12
    expect chain.traveled.is_near(20.0 + t * axle_distance, 1e-12)
  }
}

test "between steps, the leader is on its arc and faces along it" {
  run = follow(road, [cart], Options { corner_radius: 20.0 })
  for step in 0..run.steps.size - 1 {
    chain = run.timeline().chain_at(Instant { step, share: 0.3 })
    facing = plane.direction_at(chain.traveled / 20.0)
    expect (chain.leader - point(facing.y, 1.0 - facing.x) * 20.0).length() < 1e-12
    expect (chain.poses[0].direction_ahead() - facing).length() < 1e-12
  }
}

test "at each step's own instant, the chain is that step" {
  run = follow(road, [cart, cart])
  expect every index, step in run.steps {
    run.timeline().chain_at(Instant { step: index, share: 0.0 }) == step
  }
}

test "between steps, a free hitch's angle never counts whole turns" {
  run = wind_up(1, each(1.0, -1.0), none)
  for step in 0..run.steps.size - 1 {
    expect run.timeline().chain_at(Instant { step, share: 0.999 }).poses[1].hitch_angle.abs() <= pi
  }
}

test "a refusal says what's wrong, in words" {
  street = [point(0.0, 0.0), point(24.0, 0.001), point(32.0, 0.0), point(32.0, 42.0)]
  expect follow(street, [Unit { ..cart, turning_limit: 45.0 }]) fails problem
    and "{problem}" == "unit 0 needs a turning limit from 0 to pi radians"
  expect follow(street, truck, Options { corner_radius: 12.0, max_steps: 10 }) fails problem
    and "{problem}" == "the run needs more than max_steps, which is 10"
  expect follow(street, truck, Options { corner_radius: 33.0 }) fails problem
    and "{problem}"
      == "the leg that starts at point 0 of the path is too short for the corner radius"
  expect follow([street[0], point(0.002, 0.0)], truck) fails problem
    and "{problem}" == "the path needs two different points, over a quarter of the tolerance apart"
}

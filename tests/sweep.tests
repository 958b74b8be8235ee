import math { pi }
import random
import tow { Options, Point, Unit, arc, follow, point, rectangle }
import ./model
import ./scenes { scene_for }

const van = Unit { axle_distance: 5.0, outline: rectangle(front: 4.0, rear: 1.0, width: 2.0) }
const straight: List<Point> = [point(0.0, 0.0), point(100.0, 0.0)]

// Returns the distance from a spot to a polygon's edge, which is negative inside the polygon.
fn signed_distance(polygon: [Point], spot: Point) -> F64 {
  var nearest = F64.infinity(), sign = 1.0
  for index, corner in polygon {
    (from, to) = (corner - spot, polygon[(index + 1) % polygon.size] - spot)
    share = (from.dot(from - to) / (to - from).length_squared()).clamp(0.0, 1.0)
    nearest = min(nearest, from.mix(to, share).length())
    if (from.y > 0.0) != (to.y > 0.0) and from.mix(to, from.y / (from.y - to.y)).x > 0.0 {
      sign = -sign
    }
  }

  sign * nearest
}

test "the swept ground is where the model's outline has been, within the tolerance" (seed: u64) {
  set_time_limit(120s)
  scene = scene_for(seed)
  var rng = random.new(seed)
  unit = rng.below(scene.units.size)
  outline = scene.units[unit].outline
  ground = follow(scene.path, scene.units, Options { tolerance: 0.02 }).swept_by(unit)
  snapshots = model.snapshots(scene.path, scene.units, 0.01)
  frames = snapshots.map(snapshot => (snapshot.axles[unit], model.toward(-snapshot.headings[unit])))
  expect ground.outlines.size == 1

  // Mistakes would show near the boundary, so most of the spots are there.
  corners = (ground.outlines + ground.holes).flat_map(polygon => polygon)
  for probe in 0..40 {
    reach = if probe % 4 == 0 { 3.0 } else { 0.05 }
    spot = (try rng.choice(corners)) + model.toward(rng.float() * 2.0 * pi) * (rng.float() * reach)
    seen = frames.map(((axle, unturn)) => (spot - axle).rotate(unturn))
    var closest = F64.infinity(), closest_between_frames = F64.infinity()
    for index, place in seen {
      distance = signed_distance(outline, place)
      closest = min(closest, distance)
      closest_between_frames =
        min(closest_between_frames, distance - (place - seen[max(index - 1, 0)]).length() / 2.0)
    }

    if closest < -0.02 { expect ground.covers(spot) }
    if closest_between_frames > 0.02 { expect not ground.covers(spot) }
  }
}

test "a straight run sweeps one exact rectangle" {
  ground = follow(straight, [van]).swept_by(0)
  expect ground.area == 210.0 and ground.holes.is_empty()
  expect ground.outlines.map(polygon => polygon.size) == [4]
}

test "a full circle sweeps a ring, from the inner wheel to the outer front corner" {
  // This angle is already the steady one, so the axle stays at a radius of 12.
  settled = Unit { ..van, start_angle: (5.0 / 13.0).asin() }
  tolerance = each(0.04, 0.004)
  ground = follow(arc(point(0.0, 0.0), 13.0, 0.0, 2.0 * pi, 7200), [settled], Options { tolerance })
    .swept()
  expect ground.outlines.size == 1 and ground.holes.size == 1
  expect ground.outlines[0].all(corner => corner.length().is_near(13.0.hypot(4.0), tolerance))
  expect ground.holes[0].all(corner => corner.length().is_near(11.0, tolerance))
  expect ground.covers(point(12.0, 0.0)) and not ground.covers(point(0.0, 0.0))
}

test "the gap in a fork isn't swept" {
  fork = [(0, -2), (3, -2), (3, 2), (0, 2), (0, 1), (2, 1), (2, -1), (0, -1)]
  unit = Unit { axle_distance: 5.0, outline: fork.map(((x, y)) => point(F64(x), F64(y))) }
  ground = follow(straight, [unit]).swept()
  expect ground.covers(point(-4.0, 1.5)) and not ground.covers(point(-4.0, 0.0))
  expect ground.area == 103.0 * 4.0 - 4.0
}

test "a blade with no thickness still sweeps ground, and no outline sweeps none" {
  blade = Unit { axle_distance: 2.0, outline: [point(0.0, -1.5), point(0.0, 1.5)] }
  run = follow(straight, [Unit { axle_distance: 2.0 }, blade])
  expect run.swept_by(0).outlines.is_empty() and run.swept_by(1).area == 300.0
}

test "the whole chain's ground counts an overlap once, and may be in pieces" {
  expect follow(straight, [van, van]).swept().area == 220.0
  apart =
    follow([point(0.0, 0.0), point(1.0, 0.0)], [Unit { ..van, hitch_offset: 9.0 }, van]).swept()
  expect apart.outlines.size == 2 and apart.area == 24.0
}

test "a run that's folded from the start covers just where it stands" {
  run = follow(straight, [Unit { ..van, turning_limit: 0.1, start_angle: 0.2 }])
  expect run.swept().area.is_near(10.0, 0.01)
}

test "a blade leaves no hairline holes as it turns" {
  tip = each(point(0.0, 4.0), point(3.0, 0.0), point(1.0, 4.0))
  unit = Unit { axle_distance: 4.0, outline: [tip, -tip / 2.0] }
  ground = follow([point(0.0, 0.0), point(9.0, 3.0), point(6.0, 20.0)], [unit]).swept()
  expect ground.holes.is_empty()
}

test "a narrow strip that's missed between two passes is still a hole" {
  mower = Unit { axle_distance: 0.1, outline: rectangle(front: 0.1, rear: 0.1, width: 2.0) }
  lap = [point(0.0, 0.0), point(50.0, 0.0), point(50.0, 2.03), point(0.0, 2.03), point(0.0, 0.0)]
  ground = follow(lap, [mower]).swept()
  expect ground.holes.size == 1 and not ground.covers(point(25.0, 1.015))
}

test "an outline with two corners swapped is refused" {
  var twisted = van
  twisted.outline.swap(0, 1)
  expect follow(straight, [van, twisted]) fails :twisted_outline(1)
}

test "an outline may repeat its first corner, or have corners in line" {
  closed = Unit { ..van, outline: van.outline + [van.outline[0]] }
  expect follow(straight, [closed]).swept().area == 210.0
  in_line = Unit { ..van, outline: List.filled_by(9, index => point(0.1, 0.37) * F64(index)) }
  expect follow(straight, [in_line]).swept().area.is_near(296.0, 0.1)
}

// Points that are all but in line, on a path with a corner radius.
import math { pi }
import random
import tow { Options, Point, Run, Unit, arc, follow, line, point, post }
import ../geometry/segment { Segment }
import ./fixtures { path_of, spread, truck }
import ./model
import ./rounded { expect_arrival, follow_rounded }
import ./scenes { any_step, between, left_turn, street }

// Returns a street with a point at each corner, and about every `spacing` between them.
fn dotted(corners: [Point], spacing: F64) -> List<Point> {
  var path: List<Point> = [corners[0]]
  for index in 1..corners.size {
    (from, to) = (corners[index - 1], corners[index])
    pieces = ((to - from).length() / spacing).round().to_int() else panic("a leg is finite")
    for piece in 1..pieces { path.push(from.mix(to, F64(piece) / F64(pieces))) }
    path.push(to)
  }

  path
}

fn slanted(path: [Point], heading: F64 = 0.4, places: Int = 3) -> List<Point> {
  scale = 10.0.powi(places)
  path.map(spot => spot.rotate(model.toward(heading)).map(part => (part * scale).round() / scale))
}

// A square corner, with a point every 5.
const dotted_corner = dotted(path_of([(0.0, 0.0), (40.0, 0.0), (40.0, 40.0)]), 5.0)

test "the truck takes a surveyed street" {
  path = slanted(dotted_corner)
  expect path.size == 17 and path.last() == point(21.266, 52.419)
  expect_arrival(follow_rounded(path, 12.0), path, 74.85, [0.608, 2.751])

  rough = slanted(dotted_corner, places: 2)
  expect_arrival(follow_rounded(rough, 12.0, tolerance: 0.1), rough, 74.85, [0.608, 2.751], 0.1)
}

test "a surveyed street is taken whichever way it points" {
  for heading in 0..200 {
    path = slanted(dotted_corner, F64(heading) * pi / 100.0)
    expect_arrival(follow_rounded(path, 12.0), path, 74.85, [0.608, 2.751])
  }
}

// Returns the street with one more point, which is `y` to the left of its first leg.
fn street_through(y: F64) -> List<Point> { [street[0], point(24.0, y), street[1], street[2]] }

test "a point within a quarter of the tolerance of its leg takes no room from an arc" {
  run = follow_rounded(street_through(each(0.001, -0.001, 1e-9, 0.00249, -0.00249)), 12.0)
  expect_arrival(run, street, 68.85, [0.608, 2.751])
  expect run.steps == follow_rounded(street_through(0.0), 12.0).steps
}

test "a point that's further from its leg is a corner" {
  expect follow_rounded(street_through(each(0.1, 0.00251, -0.00251)), 12.0) fails :leg_too_short(1)
}

test "a street isn't refused because its corner was left out as a repeat" {
  path = path_of([(0.0, 0.0), (31.998, 0.0), (32.0, 0.0), (32.0, 5.0), (32.0, 42.0)])
  expect_arrival(follow_rounded(path, 12.0), path, 68.85, [0.608, 2.751])

  coarse = follow_rounded(dotted(street, 0.1), 12.0, tolerance: 1.0)
  expect_arrival(coarse, street, 68.85, [0.608, 2.751], 1.0)
}

test "a surveyed U-turn is refused only if its real corners are too close" {
  path = slanted(dotted(path_of([(0.0, 0.0), (40.0, 0.0), (40.0, 24.0), (0.0, 24.0)]), 4.0))
  expect path.size == 27
  expect_arrival(follow_rounded(path, 11.9), path, 93.78, [0.622, 3.426])
  expect follow_rounded(path, 12.1) fails :leg_too_short(10)
}

test "a point where the path doubles back stays, though it's in line" {
  path = path_of([(0.0, 0.0), (50.0, 0.0), (30.0, each(0.0, 0.001)), (80.0, 0.0)])
  expect follow_rounded(path, 1.0) fails :leg_too_short(0)
}

test "a curve that has room as it's given keeps every point, and a tighter one is refused" {
  run = follow_rounded(left_turn, 11.0)
  expect run.ending == :arrived and run.last_step().traveled.is_near(48.85, 0.01)
  for piece in model.pieces_of(left_turn, 11.0) {
    expect run.steps.any(step => (step.leader - piece.start).length() < 1e-9)
  }

  expect follow_rounded(left_turn, 13.0) fails :leg_too_short(_)
}

test "a point may be off to either side, though a leg couldn't end at the one before" {
  path =
    path_of([(0.0, 0.0), (8.0, 0.002), (16.0, -0.002), (24.0, 0.002), (32.0, 0.0), (32.0, 42.0)])
  expect follow_rounded(path, 12.0).steps == follow_rounded(street_through(0.0), 12.0).steps
}

test "a curve of many points keeps its room when a point elsewhere has to be left out" {
  curve = arc(point(0.0, 12.0), 12.0, -pi / 2.0, 0.0, each(30, 89, 90, 91, 200, 360, 1000))
  path = curve + path_of([(12.001, 34.0), (12.0, 42.0), (52.0, 42.0)])
  expect_arrival(follow_rounded(path, 11.0), path, 88.85 - 22.0 + 5.5 * pi, List<F64>())
}

test "a bend that's barely a corner stays where it is, and not in the way of the next arc" {
  // A leg from the start could go on 22 past the bend, which is only 8 from the corner.
  path = dotted(path_of([(0.0, 0.0), (100.0, 0.0), (130.0, 0.0042), (130.0, 40.0)]), 1.0)
  noisy = List.filled_by(path.size, at => path[at] + point(0.0, F64(at % 2) * 1e-6))
  expect_arrival(follow_rounded(noisy, 12.0), noisy, 164.85, [0.608, 2.751])
}

test "clearance and contacts go by the thinned path" {
  run = follow_rounded(street_through(0.001), 12.0)
  obstacles = [post(point(27.0, 8.0), 0.15), line(path_of([(34.0, 0.0), (34.0, 40.0)]))]
  contacts = run.contacts(obstacles, margin: 0.5)
  expect contacts.map(contact => (contact.unit, contact.obstacle)) == [(0, 1), (1, 0)]
  expect 36.14 <= contacts[0].step.traveled <= 36.21 and 38.85 <= contacts[1].step.traveled <= 38.9
  expect (try run.clearance_of(0, obstacles)).gap.is_near(0.342, 0.01)
  expect run.clearance_of(1, obstacles)?.gap == 0.0
}

test "a thinned path can fold a hitch" {
  path =
    path_of([(0.0, 0.0), (36.0, 0.001), (40.0, 0.0), (40.0, 14.0), (36.0, 14.001), (0.0, 14.0)])
  run = follow_rounded(path, 7.0)
  expect run.ending == :folded(1) and 52.33 <= run.last_step().traveled <= 52.87
  expect run.stray(0).distance.is_near(1.096, 0.01) and run.stray(1).distance.is_near(3.624, 0.01)
}

test "a short leg is named by its place in the path as given, among repeats and thinned points" {
  path = path_of([(0.0, 0.0), (0.001, 0.0), (36.0, 0.001), (36.0, 0.001), (40.0, 0.0)])
    + path_of([(40.0, 0.002), (40.001, 12.0), (40.0, 24.0), (0.0, 24.0)])
  expect_arrival(follow_rounded(path, 11.9), path, 93.78, [0.622, 3.426])
  expect follow_rounded(path, 12.1) fails :leg_too_short(4)
}

test "thinning doesn't see a repeat, though it would be a corner on its own" {
  var path = path_of([(0.0, 0.0), (24.0, 0.002), (24.0, 0.004), (32.0, 0.0), (32.0, 42.0)])
  expect_arrival(follow_rounded(path, 12.0), path, 68.85, [0.608, 2.751])
  path.remove(1)
  expect follow_rounded(path, 12.0) fails :leg_too_short(1)
}

test "a path is only thinned if it has no room as it's given" {
  path = street_through(0.001)
  expect way_of(path, Options {}).any(leg => leg.end == path[1])
  expect way_of(path, Options { corner_radius: 5.0 })
    .any(leg => leg.end.x.is_near(24.0, 0.001) and leg.end.y > 0.0009)
  expect (way_of(path, Options { corner_radius: 12.0 })[0].end - point(20.0, 0.0)).length() <= 1e-9
}

// A street that has room for its radius, and the same street as it was surveyed.
data Survey { corners: List<Point>, path: List<Point>, options: Options }

// Each point is off by up to an eighth of the tolerance, and none is a repeat.
fn any_survey(edit rng: random.Rng) -> Survey {
  var here = any_step(edit rng, 1e4), heading = between(edit rng, -pi, pi)
  var corners: List<Point> = [here]
  for _ in 0..rng.between(2, 6) {
    here += model.toward(heading) * between(edit rng, 20.0, 60.0)
    heading += spread(edit rng, 0.05, 2.0) * if rng.chance(0.5) { 1.0 } else { -1.0 }
    corners.push(here)
  }

  tolerance = spread(edit rng, 0.001, 0.1)
  greatest = model.greatest_radii(corners).min() else panic("a street has legs")
  exact = dotted(corners, spread(edit rng, max(tolerance, 0.02), 10.0))
  Survey {
    corners,
    path: exact.map(spot => spot + any_step(edit rng, tolerance / 8.0)),
    options: Options { tolerance, corner_radius: greatest * between(edit rng, 0.3, 0.9) },
  }
}

// With nothing in tow, the steps are quick to work out, and show just the leader's way.
fn way_of(path: [Point], options: Options) -> List<Segment> {
  steps = follow(path, List<Unit>(), options).steps
  List.filled_by(steps.size - 1, at => Segment {
    start: steps[at].leader,
    end: steps[at + 1].leader,
  })
}

test "any street with room is followed, if its noise is an eighth of the tolerance" (seed: u64) {
  var rng = random.new(seed)
  Survey { corners, path, options } = any_survey(edit rng)
  (way, true_way) = (way_of(path, options), way_of(corners, options))
  expect way[0].start == path[0] and way[way.size - 1].end == path.last()
  expect way.all(leg => true_way.any(other => other.distance_to(leg.end) <= options.tolerance))
}

test "a repeat changes no answer on a surveyed street, however far it is from its leg" (seed: u64) {
  var rng = random.new(seed)
  Survey { path, options, .. } = any_survey(edit rng)
  repeated = path[..path.size - 1].flat_map(spot => {
    [spot, spot + any_step(edit rng, options.tolerance / 4.0)]
  })

  expect way_of(repeated + path.last_items(1), options) == way_of(path, options)
}

test "however gently a road wanders, no point is over a quarter of the tolerance off the way" (
  seed: u64,
) {
  var rng = random.new(seed), road: List<Point> = [point(0.0, 0.0)], heading = 0.0
  (drift, wobble) = (spread(edit rng, 1e-6, 1e-3), spread(edit rng, 1e-5, 1e-2))
  for _ in 0..rng.between(1, 200) {
    heading += drift + between(edit rng, -wobble, wobble)
    road.push(road[road.size - 1] + model.toward(heading) * spread(edit rng, 0.1, 5.0))
  }

  // After a plain bend comes a corner that has no room as it's given. The other arcs cut under
  // 1e-4.
  heading += 0.02
  corner = path_of([(20.0, 0.0), (39.5, 0.0005), (40.0, 0.0), (40.0, 20.0)])
    .map(spot => road[road.size - 1] + spot.rotate(model.toward(heading)))
  way = way_of(road + corner, Options { corner_radius: 1.0 })
  expect road.all(spot => way.any(leg => leg.distance_to(spot) <= 0.0025 + 1e-4))
}

test "a surveyed street that steps back anywhere is refused there" (seed: u64) {
  var rng = random.new(seed), path = slanted(dotted_corner, between(edit rng, -pi, pi))
  at = rng.between(1, 6)
  path.insert(at + 1, path[at].mix(path[at - 1], spread(edit rng, 0.001, 0.9)))
  expect follow_rounded(path, 12.0) fails :leg_too_short(0)
}

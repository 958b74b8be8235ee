// Swept ground, against the model and against known answers.
import math { pi }
import random
import tow { Ground, Options, Point, Unit, arc, follow, point, rectangle }
import ./model
import ./scenes { Scene, folding_scene_for, scene_for, straight_road, van, with_corner_radius }

const straight = straight_road(100.0)

// Returns the distance from a spot to a polygon's edge, which is negative inside the polygon.
fn signed_distance(polygon: [Point], spot: Point) -> F64 {
  var nearest = F64.infinity(), sign = 1.0
  for index, corner in polygon {
    (from, to) = (corner - spot, polygon[(index + 1) % polygon.size] - spot)
    share = if from == to {
      0.0
    } else {
      (from.dot(from - to) / (to - from).length_squared()).clamp(0.0, 1.0)
    }

    nearest = min(nearest, from.mix(to, share).length())
    if (from.y > 0.0) != (to.y > 0.0) and from.mix(to, from.y / (from.y - to.y)).x > 0.0 {
      sign = -sign
    }
  }

  sign * nearest
}

// A unit's outline, and where the model has its axle and which way it points at each moment.
data Passage { outline: List<Point>, frames: List<(Point, Point)> }

fn passages_of(scene: Scene, until: F64 = F64.infinity()) -> List<Passage> {
  snapshots = model.snapshots(scene.path, scene.units, 0.01, until, scene.corner_radius)
  List.filled_by(scene.units.size, unit => Passage {
    outline: scene.units[unit].outline,
    frames: snapshots.map(
      snapshot => (snapshot.axles[unit], model.toward(snapshot.headings[unit]))
    ),
  })
}

// Returns bounds on how close the outline ever gets to a spot, which is negative if it covers it.
// The lower one allows for what may happen between frames.
fn Passage.closest_to(self, spot: Point) -> (F64, F64) {
  seen =
    @frames.map(((axle, forward)) => point(forward.dot(spot - axle), forward.cross(spot - axle)))
  var low = F64.infinity(), high = F64.infinity()
  for index, place in seen {
    distance = signed_distance(@outline, place)
    high = min(high, distance)
    low = min(low, distance - (place - seen[max(index - 1, 0)]).length() / 2.0)
  }

  (low, high)
}

const generated = Options { tolerance: 0.02 }

fn expect_ground_of(passages: [Passage], ground: Ground, edit rng: random.Rng) {
  // Mistakes would show near the boundary, so most of the spots are there.
  polygons = ground.outlines + ground.holes
  corners = polygons.flat_map(polygon => polygon)
  for probe in 0..40 {
    reach = if probe % 4 == 0 { 3.0 } else { 0.05 }
    corner = corners[rng.below(corners.size)]
    spot = corner + model.toward(rng.float() * 2.0 * pi) * (rng.float() * reach)
    bounds = passages.map(passage => passage.closest_to(spot))
    if bounds.any(((_, high)) => high < -generated.tolerance) { expect ground.covers(spot) }
    if bounds.all(((low, _)) => low > generated.tolerance) { expect not ground.covers(spot) }
  }

  // A part that's missing altogether has no boundary, so these spots are on the model's outlines.
  for Passage { outline, frames } in passages {
    for probe in 0..40 {
      (axle, forward) =
        frames[if probe % 4 == 0 { frames.size - 1 } else { rng.below(frames.size) }]
      edge = rng.below(outline.size)
      spot =
        axle + outline[edge].mix(outline[(edge + 1) % outline.size], rng.float()).rotate(forward)
      expect ground.covers(spot)
        or polygons.any(polygon => signed_distance(polygon, spot).abs() <= generated.tolerance)
    }
  }
}

test "the swept ground is where the model's outline has been, within the tolerance" (seed: u64) {
  set_time_limit(120s)
  scene = scene_for(seed)
  var rng = random.new(seed)
  unit = rng.below(scene.units.size)
  ground = follow(scene.path, scene.units, generated).swept_by(unit)
  expect ground.outlines.size == 1
  expect_ground_of([passages_of(scene)[unit]], ground, edit rng)
}

test "the whole chain's ground is where any of the model's outlines has been" (seed: u64) {
  set_time_limit(120s)
  scene = scene_for(seed)
  var rng = random.new(seed)
  expect_ground_of(passages_of(scene), follow(scene.path, scene.units, generated).swept(), edit rng)
}

test "with a corner radius, the ground is what's swept along the true arcs" (seed: u64) {
  set_time_limit(120s)
  scene = with_corner_radius(scene_for(seed), seed)
  var rng = random.new(seed)
  expect_ground_of(passages_of(scene), scene.run(generated.tolerance).swept(), edit rng)
}

test "a run that folds has swept the ground that the model had by then" (seed: u64) {
  set_time_limit(120s)
  scene = folding_scene_for(seed) else return
  var rng = random.new(seed)
  run = follow(scene.path, scene.units, generated)
  expect run.ending is :folded(_)

  passages = passages_of(scene, run.last_step().traveled)
  unit = rng.below(scene.units.size)
  expect_ground_of([passages[unit]], run.swept_by(unit), edit rng)
  expect_ground_of(passages, run.swept(), edit rng)
}

test "a blade, or a small body, sweeps the ground that the model's does" (
  seed: u64,
  is_blade: Bool,
) {
  set_time_limit(120s)
  var scene = scene_for(seed), rng = random.new(seed)
  outline = scene.units[0].outline
  scene.units.truncate(1)
  scene.units[0].outline = if is_blade {
    copy outline[..2]
  } else {
    outline.map(corner => corner * 0.1)
  }

  expect_ground_of(passages_of(scene), follow(scene.path, scene.units, generated).swept(), edit rng)
}

type Thin = spot | pole | rake | slanted | plow | needle | spike

// Each has no thickness to speak of along its first edge.
fn Thin.outline(self) -> List<Point> {
  match self {
    :spot => [point(1.0, 0.5)]
    :pole => [point(-1.0, 0.0), point(4.0, 0.0)]
    :rake => [point(0.0, -3.0), point(0.0, 3.0)]
    :slanted => [point(-2.0, -1.0), point(2.5, 2.0)]
    :plow => [point(0.0, -2.0), point(1.0, 0.0), point(0.0, 2.0), point(1.0, 0.0)]
    :needle => rectangle(front: 3.0, rear: 1.0, width: 1e-5)
    :spike => [point(9.0, 1.0), point(4.0, 1.0)] + van.outline[1..] + [point(4.0, 1.0)]
  }
}

test "however thin an outline is, its ground is one piece, and covers it at each step" (
  seed: u64,
  thin: Thin,
  coarseness: u8,
) {
  set_time_limit(120s)
  scene = scene_for(seed)
  outline = thin.outline()
  tolerance = 0.01 * 30.0.pow(F64(coarseness) / 255.0)
  run = follow(scene.path, [Unit { ..scene.units[0], outline }], Options { tolerance })
  ground = run.swept()
  expect ground.outlines.size == 1
  for step in run.steps {
    for share in [0.2, 0.5, 0.8] {
      spot = outline[0].mix(outline[1 % outline.size], share)
      expect ground.covers(step.poses[0].to_ground(spot))
    }
  }
}

test "a thin outline sweeps no more than the model's does, within the tolerance" (
  seed: u64,
  thin: Thin,
) {
  set_time_limit(120s)
  var scene = scene_for(seed), rng = random.new(seed)
  scene.units = [Unit { ..scene.units[0], outline: thin.outline() }]
  ground = follow(scene.path, scene.units, generated).swept()
  expect not ground.outlines.is_empty()
  expect_ground_of(passages_of(scene), ground, edit rng)
}

test "a straight run sweeps one exact rectangle" {
  ground = follow(straight, [van]).swept_by(0)
  expect ground.area == 210.0 and ground.holes.is_empty()
  expect ground.outlines.map(polygon => polygon.size) == [4]
}

test "a full circle sweeps a ring, from the inner wheel to the outer front corner" {
  // This angle is already the steady one, so the axle stays at a radius of 12.
  settled = Unit { ..van, start_angle: (5.0 / 13.0).asin() }
  tolerance = each(0.04, 0.004)
  ground = follow(arc(point(0.0, 0.0), 13.0, 0.0, 2.0 * pi, 7200), [settled], Options { tolerance })
    .swept()
  expect ground.outlines.size == 1 and ground.holes.size == 1
  expect ground.outlines[0].all(corner => corner.length().is_near(13.0.hypot(4.0), tolerance))
  expect ground.holes[0].all(corner => corner.length().is_near(11.0, tolerance))
  expect ground.covers(point(12.0, 0.0)) and not ground.covers(point(0.0, 0.0))
}

test "the gap in a fork isn't swept" {
  fork = [(0, -2), (3, -2), (3, 2), (0, 2), (0, 1), (2, 1), (2, -1), (0, -1)]
  unit = Unit { axle_distance: 5.0, outline: fork.map(((x, y)) => point(F64(x), F64(y))) }
  ground = follow(straight, [unit]).swept()
  expect ground.covers(point(-4.0, 1.5)) and not ground.covers(point(-4.0, 0.0))
  expect ground.area == 103.0 * 4.0 - 4.0
}

test "a blade with no thickness still sweeps ground, and no outline sweeps none" {
  blade = Unit { axle_distance: 2.0, outline: [point(0.0, -1.5), point(0.0, 1.5)] }
  run = follow(straight, [Unit { axle_distance: 2.0 }, blade])
  expect run.swept_by(0).outlines.is_empty()

  // At this tolerance, it's padded by 1/1024 on each side.
  expect run.swept_by(1).area == 3.0 * (100.0 + 2.0 / 1024.0)
}

test "the whole chain's ground counts an overlap once, and may be in pieces" {
  expect follow(straight, [van, van]).swept().area == 220.0
  apart =
    follow([point(0.0, 0.0), point(1.0, 0.0)], [Unit { ..van, hitch_offset: 9.0 }, van]).swept()
  expect apart.outlines.size == 2 and apart.area == 24.0
}

test "a run that's folded from the start covers just where it stands" {
  run = follow(straight, [Unit { ..van, turning_limit: 0.1, start_angle: 0.2 }])
  expect run.swept().area.is_near(10.0, 0.01)
}

test "a blade leaves no hairline holes as it turns" {
  tip = each(point(0.0, 4.0), point(3.0, 0.0), point(1.0, 4.0))
  unit = Unit { axle_distance: 4.0, outline: [tip, -tip / 2.0] }
  ground = follow([point(0.0, 0.0), point(9.0, 3.0), point(6.0, 20.0)], [unit]).swept()
  expect ground.holes.is_empty()
}

test "a pole that's towed along its own length leaves no gap in its ground" {
  pole = Unit { axle_distance: 5.0, outline: [point(-1.0, 0.0), point(4.0, 0.0)] }
  ground = follow([point(0.0, 0.0), point(50.0, 0.0), point(50.0, 90.0)], [pole]).swept()
  expect ground.covers(point(20.0, 0.0)) and ground.covers(point(50.0, 80.0))
}

test "a rake that's wider than its turn leaves no crack across its ground" {
  rake = Unit { axle_distance: 2.0, outline: [point(0.0, -3.0), point(0.0, 3.0)] }
  turn = arc(point(0.0, 0.0), 2.0, 0.0, 1.5 * pi, 36)
  run = follow(turn, [rake], Options { tolerance: 0.1 })
  ground = run.swept()
  expect run.track(0)[2..run.steps.size - 2].all(axle => ground.covers(axle))
}

test "a narrow strip that's missed between two passes is still a hole" {
  mower = Unit { axle_distance: 0.1, outline: rectangle(front: 0.1, rear: 0.1, width: 2.0) }
  lap = [point(0.0, 0.0), point(50.0, 0.0), point(50.0, 2.03), point(0.0, 2.03), point(0.0, 0.0)]
  ground = follow(lap, [mower]).swept()
  expect ground.holes.size == 1 and not ground.covers(point(25.0, 1.015))
}

test "an outline may repeat its first corner, or have corners in line" {
  closed = Unit { ..van, outline: van.outline + [van.outline[0]] }
  expect follow(straight, [closed]).swept().area == 210.0
  in_line = Unit { ..van, outline: List.filled_by(9, index => point(0.1, 0.37) * F64(index)) }
  expect follow(straight, [in_line]).swept().area.is_near(296.0, 0.1)
}

test "a hole that's over half the tolerance wide stays open, for a unit and for the chain" {
  // The two passes bow apart, which leaves a hole that tapers to a point at each end, as a crack
  // does. The grid is at its coarsest when the tolerance is a power of two.
  tolerance = each(1.0 / 64.0, 0.01)
  bow = 0.3 * tolerance
  lap = [
    (0.0, 0.0),
    (25.0, -bow),
    (50.0, 0.0),
    (50.0, 2.0),
    (25.0, 2.0 + bow),
    (0.0, 2.0),
    (0.0, 0.0),
  ]
  mower = Unit { axle_distance: 0.1, outline: rectangle(front: 0.1, rear: 0.1, width: 2.0) }
  run = follow(lap.map(((x, y)) => point(x, y)), [mower], Options { tolerance })
  for ground in [run.swept_by(0), run.swept()] {
    expect ground.holes.size == 1 and not ground.covers(point(25.0, 1.0))
  }
}

test "ground that's as thin as a crack is still swept" {
  needle = Unit { ..van, outline: rectangle(front: 1.0, rear: 0.0, width: each(0.001, 0.002)) }
  ground = follow([point(0.0, 0.0), point(1.0, 0.0)], [needle]).swept()
  expect ground.outlines.size == 1 and ground.covers(point(-4.0, 0.0))
}

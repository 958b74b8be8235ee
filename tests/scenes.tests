// Paths and chains for the other tests.
import math { pi, tau }
import random
import tow { Obstacle, Options, Point, Run, Unit, arc, block, follow, line, point, post, rectangle }
import ./fixtures { path_of, spread, truck }
import ./model

pub data Scene { path: List<Point>, units: List<Unit>, corner_radius: F64 = 0.0 }

pub fn Scene.run(self, tolerance: F64 = 0.01) -> Run {
  follow(@path, @units, Options { tolerance, corner_radius: @corner_radius })
}

pub const truck_with_wheels: List<Unit> = [
  Unit { ..truck[0], footprint: rectangle(front: 4.3, rear: 0.5, width: 2.5) },
  Unit { ..truck[1], footprint: rectangle(front: 1.8, rear: 1.8, width: 2.55) },
]

pub const van = Unit { axle_distance: 5.0, outline: rectangle(front: 4.0, rear: 1.0, width: 2.0) }

// The corner in README.md.
pub const street: List<Point> = path_of([(0.0, 0.0), (32.0, 0.0), (32.0, 42.0)])

// A turn with a radius of 12, given as many points.
pub const left_turn: List<Point> =
  arc(point(0.0, 12.0), 12.0, -pi / 2.0, 0.0, 90) + [point(12.0, 42.0)]

// Three quarters of a circle with a radius of 7, which folds the truck's second hitch.
pub const tight_loop: List<Point> =
  [point(-8.0, -7.0)] + arc(point(6.0, 0.0), 7.0, -pi / 2.0, pi, 270)

// Its prongs point forward, with a gap of 1.2 between them.
pub const fork = Unit {
  axle_distance: 3.0,
  outline: path_of([(4.0, 1.0), (-1.0, 1.0), (-1.0, -1.0), (4.0, -1.0)])
    + path_of([(4.0, -0.6), (1.0, -0.6), (1.0, 0.6), (4.0, 0.6)]),
}

pub const yard: List<Point> = path_of([(-30.0, -5.0), (30.0, -5.0), (30.0, 5.0), (-30.0, 5.0)])

pub fn straight_road(length: F64) -> List<Point> { [point(0.0, 0.0), point(length, 0.0)] }

pub fn between(edit rng: random.Rng, low: F64, high: F64) -> F64 {
  low + (high - low) * rng.float()
}

pub fn any_step(edit rng: random.Rng, longest: F64) -> Point {
  model.toward(tau * rng.float()) * (longest * rng.float())
}

// Returns one to four free-swiveling units, on a path of corners and curves.
pub fn scene_for(seed: u64) -> Scene {
  var rng = random.new(seed)
  units = List.filled_by(rng.between(1, 4), _ => any_unit(edit rng))
  var here = point(between(edit rng, -50.0, 50.0), between(edit rng, -50.0, 50.0))
  var heading = between(edit rng, -pi, pi), path: List<Point> = [here]
  for _ in 0..rng.between(1, 4) {
    pieces = if rng.chance(0.5) { 1 } else { rng.between(2, 12) }
    turn = between(edit rng, -2.0, 2.0)
    length = between(edit rng, 0.5, 12.0)
    for _ in 0..pieces {
      heading += turn / F64(pieces)
      here += point(heading.cos(), heading.sin()) * (length / F64(pieces))
      path.push(here)
    }
  }

  Scene { path, units }
}

// Returns the scene with a corner radius, which often uses up a leg, and is sometimes tiny.
pub fn with_corner_radius(scene: Scene, seed: u64, tolerance: F64 = 0.01) -> Scene {
  var rng = random.new(seed ^ 1)
  greatest = model.greatest_radii(model.remaining_points(scene.path, tolerance)).min() else 1.0
  share = [1.0, between(edit rng, 0.1, 1.0), spread(edit rng, 1e-6, 0.1)][rng.below(3)]
  Scene { ..scene, corner_radius: min(greatest, 1e6) * share }
}

// Returns the same scene with a limit on one hitch, which the model passes by at least 0.002
// radians. Returns none if that hitch hardly bends.
pub fn folding_scene_for(seed: u64, is_rounded: Bool = false) -> Scene? {
  var scene = scene_for(seed), rng = random.new(~seed)
  if is_rounded { scene = with_corner_radius(scene, seed) }
  hitch = rng.below(scene.units.size)
  snapshots = model.snapshots(scene.path, scene.units, 0.1, radius: scene.corner_radius)
  peak = try snapshots.map(snapshot => snapshot.hitch_angles[hitch].abs()).max()
  if peak < 0.1 { return none }
  scene.units[hitch].turning_limit = min(peak * between(edit rng, 0.5, 0.98), pi)
  scene
}

// Returns a scene whose lengths and angles each range over several powers of ten. Its bends are
// gentle enough that no unit is pushed backward, which would magnify every error.
pub fn uneven_scene_for(seed: u64) -> Scene {
  var rng = random.new(seed)
  units = List.filled_by(rng.between(1, 5), _ => Unit {
    axle_distance: spread(edit rng, 0.1, 10.0),
    hitch_offset: if rng.chance(0.5) { 0.0 } else { between(edit rng, 0.0, 0.1) },
    outline: rectangle(front: spread(edit rng, 0.1, 30.0), rear: 1.0, width: 1.0),
    start_angle: if rng.chance(0.7) { 0.0 } else { spread(edit rng, 1e-4, 0.2) },
  })

  var here = point(0.0, 0.0), heading = 0.0, path: List<Point> = [here]
  for _ in 0..rng.between(1, 4) {
    here += model.toward(heading) * spread(edit rng, 0.1, 50.0)
    heading += spread(edit rng, 1e-4, 0.4) * if rng.chance(0.5) { 1.0 } else { -1.0 }
    path.push(here)
  }

  Scene { path, units }
}

// Returns a scene whose path keeps coming back near itself, by loops and hairpins. Units are often
// pushed backward, and some are hitched so far forward that they run ahead of the leader.
pub fn tangled_scene_for(seed: u64) -> Scene {
  var rng = random.new(seed)
  units = List.filled_by(rng.between(1, 3), _ => Unit {
    axle_distance: between(edit rng, 1.0, 4.0),
    hitch_offset: between(edit rng, if rng.chance(0.4) { -9.0 } else { 0.0 }, 1.0),
    start_angle: if rng.chance(0.7) { 0.0 } else { between(edit rng, -pi, pi) },
  })

  var here = point(0.0, 0.0), heading = between(edit rng, -pi, pi), path: List<Point> = [here]
  for _ in 0..rng.between(2, 6) {
    pieces = if rng.chance(0.5) { 1 } else { rng.between(2, 20) }
    turn = between(edit rng, -7.0, 7.0)
    length = between(edit rng, 1.0, 20.0)
    for _ in 0..pieces {
      heading += turn / F64(pieces)
      here += model.toward(heading) * (length / F64(pieces))
      path.push(here)
    }
  }

  Scene { path, units }
}

// Returns the scene with other bodies. Some units have a footprint, some no outline, and some an
// outline that's just a point or a line. The first always has an outline.
pub fn with_any_bodies(scene: Scene, edit rng: random.Rng) -> Scene {
  var units = copy scene.units
  for edit unit in units {
    if unit.outline.is_empty() { unit.outline = any_unit(edit rng).outline }
    if rng.chance(0.4) { unit.footprint = any_unit(edit rng).outline }
    if rng.chance(0.3) { unit.outline.truncate(rng.below(3)) }
  }

  if units[0].outline.is_empty() { units[0].outline.push(point(1.0, 0.5)) }
  Scene { ..scene, units }
}

// Returns an obstacle of any kind, within a few meters of a spot.
pub fn any_obstacle(spot: Point, edit rng: random.Rng) -> Obstacle {
  center = spot + model.toward(between(edit rng, -pi, pi)) * between(edit rng, 0.0, 10.0)
  size = spread(edit rng, 0.01, 4.0)
  corners = any_unit(edit rng).outline.map(corner => center + corner * size)
  is_low = rng.chance(0.4)
  match rng.below(4) {
    0 => post(center, 0.0, is_low)
    1 => post(center, size, is_low)
    2 => line(corners[..rng.between(2, corners.size)], is_low)
    else => block(corners, is_low)
  }
}

// Its outline is star-shaped, so it's often concave, and it needn't contain the axle.
fn any_unit(edit rng: random.Rng) -> Unit {
  center = point(between(edit rng, -1.0, 3.0), between(edit rng, -1.0, 1.0))
  corners = rng.between(3, 7)
  outline = List.filled_by(corners, index => {
    angle = 2.0 * pi * (F64(index) + between(edit rng, 0.0, 0.4)) / F64(corners)
    center + point(angle.cos(), angle.sin()) * between(edit rng, 0.3, 2.5)
  })

  Unit {
    axle_distance: between(edit rng, 1.0, 6.0),
    hitch_offset: if rng.chance(0.3) { 0.0 } else { between(edit rng, -1.0, 2.0) },
    outline: if rng.chance(0.5) { outline } else { outline.reversed() },
    start_angle: if rng.chance(0.7) { 0.0 } else { between(edit rng, -1.0, 1.0) },
  }
}

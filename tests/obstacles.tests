// The rules of clearance and contacts, on generated scenes.
import random
import tow { Encounter, Obstacle, Options, Run, Unit, follow, line, point, post, rectangle }
import ./gap_model { bodies_of, region_of }
import ./model { Snapshot, toward }
import ./scenes {
  Scene, any_obstacle, folding_scene_for, scene_for, tangled_scene_for, uneven_scene_for,
  with_any_bodies, with_corner_radius,
}

// A run, and the model of it.
data Trial { scene: Scene, tolerance: F64, run: Run, spacing: F64 }

fn trial_of(scene: Scene, tolerance: F64, spacing: F64) -> Trial {
  run = scene.run(tolerance)
  path = model.remaining_points(scene.path, tolerance)
  Trial { scene: Scene { ..scene, path }, tolerance, run, spacing }
}

type Kind = arriving | folding | uneven

fn any_trial(kind: Kind, seed: u64, edit rng: random.Rng, is_rounded: Bool = false) -> Trial {
  var scene = match kind {
    :arriving => scene_for(seed)
    :folding => folding_scene_for(seed, is_rounded) else scene_for(seed)
    :uneven => uneven_scene_for(seed)
  }

  tolerance = 0.001 * 100.0.pow(rng.float())
  if is_rounded { scene = with_corner_radius(scene, seed, tolerance) }
  trial_of(
    with_any_bodies(scene, edit rng),
    tolerance,
    spacing: if kind == :uneven { 0.02 } else { 0.05 },
  )
}

fn any_obstacles(run: Run, count: Int, edit rng: random.Rng) -> List<Obstacle> {
  List.filled_by(count, _ => any_obstacle(run.steps[rng.below(run.steps.size)].leader, edit rng))
}

fn Trial.snapshots(self, until: F64) -> List<Snapshot> {
  model.snapshots(@scene.path, @scene.units, @spacing, until, @scene.corner_radius)
}

// Returns the model's gap, which is infinite for a unit with no body.
fn Trial.gap(self, snapshot: Snapshot, unit: Int, obstacle: Obstacle) -> F64 {
  direction = toward(snapshot.headings[unit])
  bodies = bodies_of(@scene.units[unit], obstacle.is_low, snapshot.axles[unit], direction)
  bodies.map(body => body.gap_to(region_of(obstacle))).min() else F64.infinity()
}

// Expects that an encounter's chain is linked and is the model's, and that its points are on the
// unit and the obstacle. Returns the model's gap at that moment.
fn Trial.true_gap(self, found: Encounter, obstacle: Obstacle) -> F64 {
  Encounter { unit, gap, on_unit, on_obstacle, step, .. } = found
  expect 0.0 <= step.traveled <= @run.last_step().traveled and step.poses.size == @scene.units.size

  snapshot = @snapshots(until: step.traveled).pop() else panic("the model has a start")
  var hitch = step.leader
  for index, pose in step.poses {
    Unit { axle_distance, hitch_offset, .. } = @scene.units[index]
    expect (pose.hitch - hitch).length() < 1e-12 and pose.direction.length().is_near(1.0, 1e-14)
    expect (pose.axle + pose.direction * axle_distance - pose.hitch).length() < 1e-12
    expect (pose.axle - snapshot.axles[index]).length() <= @tolerance
    hitch = pose.axle - pose.direction * hitch_offset
  }

  // Only a touch may have its point off the chain that's given.
  pose = step.poses[unit]
  bodies = bodies_of(@scene.units[unit], obstacle.is_low, pose.axle, pose.direction)
  expect bodies.any(
    body => body.distance_to(on_unit) <= if gap == 0.0 { @tolerance / 2.0 } else { 1e-9 }
  )
  expect region_of(obstacle).distance_to(on_obstacle) <= 1e-9
  expect (on_unit - on_obstacle).length().is_near(gap, 1e-9)

  true_gap = @gap(snapshot, unit, obstacle)
  expect gap.is_near(true_gap, @tolerance)
  true_gap
}

test "the clearance is the model's least gap, for the chain and for each unit" (
  seed: u64,
  kind: Kind,
) {
  set_time_limit(120s)
  var rng = random.new(seed)
  expect_clearance_of_model(any_trial(kind, seed, edit rng), edit rng)
}

test "with a corner radius, clearance and contacts are those of the true arcs" (
  seed: u64,
  kind: Kind,
) {
  set_time_limit(120s)
  var rng = random.new(seed)
  trial = any_trial(kind, seed, edit rng, is_rounded: true)
  expect_clearance_of_model(trial, edit rng)
  trial.expect_contacts_of_model(any_obstacles(trial.run, 1, edit rng)[0], edit rng)
}

fn expect_clearance_of_model(trial: Trial, edit rng: random.Rng) {
  obstacles = any_obstacles(trial.run, 2, edit rng)
  snapshots = trial.snapshots(until: trial.run.last_step().traveled)
  var least_of_all = F64.infinity()
  for unit in 0..trial.scene.units.size {
    gaps =
      obstacles.flat_map(obstacle => snapshots.map(snapshot => trial.gap(snapshot, unit, obstacle)))
    least = gaps.min() else panic("the model has a start")
    least_of_all = min(least_of_all, least)
    if trial.run.clearance_of(unit, obstacles) is some(found) {
      expect found.unit == unit and found.gap <= least + trial.tolerance
      expect trial.true_gap(found, obstacles[found.obstacle]) <= least + trial.tolerance
    } else {
      expect least == F64.infinity()
    }
  }

  found = trial.run.clearance(obstacles) else panic("the first unit has a body")
  expect found.gap <= least_of_all + trial.tolerance
  expect trial.true_gap(found, obstacles[found.obstacle]) <= least_of_all + trial.tolerance
}

fn Trial.expect_contacts_of_model(self, obstacle: Obstacle, edit rng: random.Rng) {
  snapshots = @snapshots(until: @run.last_step().traveled)
  gaps = snapshots.map(snapshot => {
    List.filled_by(@scene.units.size, unit => @gap(snapshot, unit, obstacle)).min()
      else panic("a unit")
  })

  // A margin of the least gap makes the model just graze it, which is the easiest contact to miss.
  least = gaps.min() else panic("the model has a start")
  for margin in [0.0, least, gaps[rng.below(gaps.size)], max(least - 1.1 * @tolerance, 0.0)] {
    contacts = @run.contacts([obstacle], margin)
    if gaps.find_where(gap => gap <= margin) is some(first) {
      expect contacts.size == 1 and contacts[0].step.traveled <= snapshots[first].traveled
    }

    for contact in contacts { expect @true_gap(contact, obstacle) <= margin + @tolerance }
  }
}

test "a contact is never later than the model's, nor further off than the tolerance" (
  seed: u64,
  kind: Kind,
) {
  set_time_limit(120s)
  var rng = random.new(seed)
  trial = any_trial(kind, seed, edit rng)
  trial.expect_contacts_of_model(any_obstacles(trial.run, 1, edit rng)[0], edit rng)
}

test "a contact with a winding wall of many points is the model's" (seed: u64) {
  set_time_limit(120s)
  var rng = random.new(seed)
  trial = trial_of(scene_for(seed), 0.01, spacing: 0.2)
  var here = trial.run.last_step().leader + toward(rng.float() * 7.0) * 9.0
  var heading = rng.float() * 7.0
  wall = line(List.filled_by(40, _ => {
    heading += rng.float() - 0.5
    here += toward(heading) * rng.float()
    here
  }))

  trial.expect_contacts_of_model(wall, edit rng)
}

test "a contact at the tail of a long train in a slalom is the model's" {
  set_time_limit(120s)
  var units = List.filled(25, Unit { axle_distance: 1.5 }), rng = random.new(1)
  units[24].outline = rectangle(front: 1.0, rear: 0.4, width: 1.0)
  path = List.filled_by(60, index => point(F64(index) * 1.5, 3.0 * (F64(index) * 0.4).sin()))
  trial_of(Scene { path, units }, 0.002, spacing: 0.05)
    .expect_contacts_of_model(post(point(36.0, 4.0)), edit rng)
}

// These need no model, so they hold even where the motion magnifies errors.
fn tangled_run(seed: u64, edit rng: random.Rng) -> Run {
  scene = with_any_bodies(tangled_scene_for(seed), edit rng)
  follow(scene.path, scene.units, Options { tolerance: 0.001 * 300.0.pow(rng.float()) })
}

test "there's a contact at a margin of the clearance, and no later" (seed: u64) {
  var rng = random.new(seed)
  run = tangled_run(seed, edit rng)
  obstacles = any_obstacles(run, 3, edit rng)
  found = try run.clearance(obstacles)
  contact = try run.contacts(obstacles, found.gap)
    .first_where(each_one => each_one.obstacle == found.obstacle)
  expect contact.step.traveled <= found.step.traveled
}

test "each obstacle has the contact that it would alone, and they're in order" (
  seed: u64,
  margin: u8,
) {
  var rng = random.new(seed)
  run = tangled_run(seed, edit rng)
  obstacles = any_obstacles(run, 8, edit rng)
  var alone = List<Encounter>()
  for index, obstacle in obstacles {
    for contact in run.contacts([obstacle], F64(margin) / 100.0) {
      alone.push(Encounter { ..contact, obstacle: index })
    }
  }

  expect run.contacts(obstacles, F64(margin) / 100.0)
    == alone.sorted_by(contact => (contact.step.traveled, contact.obstacle))
}

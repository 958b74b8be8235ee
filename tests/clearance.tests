// Clearances whose answers are known.
import math { pi }
import tow { Encounter, Obstacle, Unit, arc, block, follow, line, point, post }
import ./fixtures { path_of, truck }
import ./scenes { fork, left_turn, straight_road, tight_loop, truck_with_wheels, yard }

fn expect_clearance(found: Encounter?, gap: F64, unit: Int) {
  clearance = found else panic("there's a clearance")
  expect clearance.gap.is_near(gap, 0.002) and clearance.unit == unit
}

test "the wider unit passes nearer to a post" {
  run = follow(straight_road(1000.0), truck)
  posts = [post(point(400.0, 3.0)), post(point(500.0, 2.0), 0.1)]
  expect_clearance(run.clearance(posts), 0.625, unit: 1)
  expect_clearance(run.clearance_of(0, posts), 0.65, unit: 0)

  found = try run.clearance(posts)
  expect found.obstacle == 1 and (found.on_obstacle - point(500.0, 1.9)).length() < 0.01
  expect (found.on_unit - point(500.0, 1.275)).length() < 0.01
  expect 501.5 < found.step.traveled < 515.3
}

test "a post that's run over has a clearance of exactly 0, even after a very near miss" {
  posts = [post(point(100.0, 1.2755)), post(point(500.0, 0.5))]
  found = try follow(straight_road(1000.0), truck).clearance(posts)
  expect found.gap == 0.0 and found.obstacle == 1 and found.unit == 0
  expect found.on_unit == found.on_obstacle and (found.on_unit - point(500.0, 0.5)).length() < 1e-9
}

test "the trailer cuts toward a post inside the turn" {
  expect_clearance(
    follow(left_turn, truck).clearance([post(point(5.0, 9.0), 0.15)]),
    2.006,
    unit: 1,
  )
}

test "the body may overhang a curb that the wheels miss" {
  ends = path_of([(13.4, 0.0), (13.4, 40.0)])
  run = follow(left_turn, truck_with_wheels)
  expect_clearance(run.clearance([line(ends, is_low: true)]), 0.056, unit: 0)
  expect_clearance(run.clearance_of(1, [line(ends, is_low: true)]), 0.264, unit: 1)
  expect_clearance(run.clearance([line(ends)]), 0.0, unit: 0)
  expect_clearance(follow(left_turn, truck).clearance([line(ends, is_low: true)]), 0.0, unit: 0)
}

test "a block is solid, and a closed line isn't" {
  run = follow(straight_road(10.0), truck)
  corners = each(yard, yard.reversed())
  expect_clearance(run.clearance([block(corners)]), 0.0, unit: 0)
  expect_clearance(run.clearance([line(corners + [corners[0]])]), 3.725, unit: 1)
}

test "a post may end between the prongs of a fork" {
  run = follow(straight_road(10.0), [fork])
  expect_clearance(run.clearance([post(point(10.0, 0.0), 0.1)]), 0.5, unit: 0)
}

test "a truck may stand in the notch of a concave block" {
  notch = path_of([(30.0, 2.0), (-20.0, 2.0), (-20.0, -3.0), (30.0, -3.0)])
  dock = block(yard[3..] + yard[..2] + notch.reversed() + [yard[2]])
  expect_clearance(follow(straight_road(10.0), truck).clearance([dock]), 0.725, unit: 1)
}

test "a run that folds is measured up to the fold" {
  run = follow(tight_loop, truck)
  expect run.ending == :folded(1) and run.last_step().traveled.is_near(33.6, 0.005)
  expect_clearance(run.clearance([post(point(6.0, 0.0), 1.0)]), 0.19, unit: 1)
}

test "a run that's folded from the start is measured where it stands" {
  run = follow(straight_road(10.0), [Unit { ..fork, turning_limit: 0.1, start_angle: pi / 2.0 }])
  found = try run.clearance([post(point(3.0, 3.0))])
  expect found.gap.is_near(2.0, 1e-12) and found.step == run.steps[0]
}

test "there's no clearance if nothing can meet" {
  posts = [post(point(10.0, 0.0), 0.1)]
  bare = Unit { ..fork, outline: [] }
  expect follow(straight_road(20.0), truck).clearance(List<Obstacle>()) is none
  expect follow(straight_road(20.0), List<Unit>()).clearance(posts) is none
  expect follow(straight_road(20.0), [bare]).clearance(posts) is none

  run = follow(straight_road(20.0), [bare, fork])
  expect run.clearance_of(0, posts) is none and run.clearance(posts)?.unit == 1
}

test "a wall that's as near all along 1e9 tolerances is measured at once" {
  way = point(0.6, 0.8)
  run = follow([point(0.0, 0.0), way * 1e7], truck)
  wall = line([point(0.0, 2.0).rotate(way), point(1e7, 2.0).rotate(way)])
  expect_clearance(run.clearance([wall]), 0.725, unit: 1)
}

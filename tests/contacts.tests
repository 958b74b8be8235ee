// Contacts whose answers are known.
import tow {
  Encounter, Obstacle, Point, Problem, Unit, arc, block, follow, line, point, post, rectangle,
}
import ./fixtures { path_of, truck }
import ./model { toward }
import ./scenes { fork, left_turn, straight_road, tight_loop, truck_with_wheels, yard }

// Each is an obstacle, a unit, and the least and greatest distance traveled.
fn expect_contacts(found: [Encounter], expected: [(Int, Int, F64, F64)]) {
  expect found.size == expected.size
  for index, (obstacle, unit, from, to) in expected {
    expect found[index].obstacle == obstacle and found[index].unit == unit
    expect from <= found[index].step.traveled <= to
  }
}

test "a post in the way is met by the tractor, and sooner with a margin" {
  run = follow(straight_road(1000.0), truck)
  expect run.contacts([post(point(500.0, 2.0), 0.1)]).is_empty()

  posts = [post(point(500.0, 0.5))]
  expect_contacts(run.contacts(posts), [(0, 0, 498.59, 498.6)])
  expect_contacts(run.contacts(posts, margin: 0.5), [(0, 0, 498.09, 498.1)])

  contact = run.contacts(posts, margin: 0.5)[0]
  expect (contact.on_unit - point(499.5, 0.5)).length() <= 0.01
  expect (contact.on_obstacle - point(500.0, 0.5)).length() < 1e-12 and 0.5 <= contact.gap <= 0.51
}

test "contacts are in order of the distance traveled" {
  wall = line(path_of([(14.0, 0.0), (14.0, 40.0)]))
  obstacles = [post(point(7.0, 8.0), 0.15), wall, post(point(5.0, 9.0), 0.15)]
  run = follow(left_turn, truck)
  expect_contacts(run.contacts(obstacles), [(0, 1, 21.15, 21.22)])
  expect_contacts(run.contacts(obstacles, margin: 0.5), [
    (1, 0, 16.14, 16.21),
    (0, 1, 18.88, 18.92),
  ])
}

test "a curb meets the body only if there are no wheels, or it isn't low" {
  ends = path_of([(13.4, 0.0), (13.4, 40.0)])
  curb = line(ends, is_low: true)
  expect_contacts(follow(left_turn, truck).contacts([curb]), [(0, 0, 15.65, 15.7)])

  run = follow(left_turn, truck_with_wheels)
  expect run.contacts([curb]).is_empty()
  expect_contacts(run.contacts([line(ends)]), [(0, 0, 15.65, 15.7)])
}

test "a footprint that sticks out meets an obstacle of any height" {
  outline = each(rectangle(front: 1.0, rear: 1.0, width: 1.0), List<Point>())
  unit = Unit {
    axle_distance: 3.0,
    outline,
    footprint: rectangle(front: 1.0, rear: 1.0, width: 4.0),
  }

  posts = [post(point(10.0, 1.5), is_low: each(true, false))]
  expect_contacts(follow(straight_road(20.0), [unit]).contacts(posts), [(0, 0, 11.99, 12.0)])
}

test "what overlaps at the start has a contact at 0, and ties go to the earlier and the frontmost" {
  run = follow(straight_road(10.0), truck)
  expect_contacts(run.contacts([block(yard)]), [(0, 0, 0.0, 0.0)])
  expect run.contacts([line(yard + [yard[0]])]).is_empty()

  contacts = run.contacts([post(point(-12.0, 0.0)), post(point(-2.5, 0.0))])
  expect_contacts(contacts, [(0, 1, 0.0, 0.0), (1, 0, 0.0, 0.0)])
  expect contacts.all(contact => contact.step == run.steps[0] and contact.gap == 0.0)
}

test "ties go the same way between steps, however the scene is turned" {
  // Both bodies end level with the leader, and the second is the wider.
  units = [
    Unit { axle_distance: 2.0, outline: rectangle(front: 2.0, rear: 0.0, width: 1.0) },
    Unit { axle_distance: 7.0, outline: rectangle(front: 9.0, rear: 9.0, width: 3.0) },
  ]

  way = toward(F64(each(0..20)))
  (left, right) = (point(50.0, 1.0).rotate(way), point(50.0, -1.0).rotate(way))
  obstacles = [
    post(left),
    line([left, right]),
    post(point(52.0, 0.0).rotate(way), 2.0),
    post(right),
  ]
  contacts = follow([point(0.0, 0.0), way * 100.0], units).contacts(obstacles)
  expect contacts.map(contact => (contact.obstacle, contact.unit))
    == [(0, 1), (1, 0), (2, 0), (3, 1)]
}

test "a post between the prongs of a fork is met only by its back" {
  posts = [post(point(10.0, 0.0), 0.1)]
  expect follow(straight_road(10.0), [fork]).contacts(posts).is_empty()
  expect_contacts(follow(straight_road(20.0), [fork]).contacts(posts), [(0, 0, 11.89, 11.9)])
  expect follow(straight_road(20.0), [Unit { ..fork, outline: [] }]).contacts(posts).is_empty()
}

test "nothing is met after a fold" {
  run = follow(tight_loop, truck)
  expect run.contacts([post(point(6.0, 0.0), 1.0)]).is_empty()

  stopped = follow(straight_road(20.0) + [point(20.0, 20.0)], truck)
  expect stopped.ending == :folded(0) and stopped.contacts([post(point(20.0, 10.0))]).is_empty()
}

test "the thinnest body meets the thinnest obstacle, in the longest step" {
  (spot, across) = (point(7e7, 0.0), point(0.0, 1.0))
  outline = each(path_of([(1.0, 0.0)]), path_of([(1.0, -1.0), (1.0, 1.0)]))
  obstacle = each(
    post(spot),
    line([spot - across, spot + across]),
    block([spot - across, spot, spot + across]),
  )
  run = follow(straight_road(9e7), [Unit { axle_distance: 1.0, outline }])
  expect_contacts(run.contacts([obstacle]), [(0, 0, 7e7 - 0.01, 7e7)])
  expect run.clearance([obstacle])?.gap == 0.0
}

test "a long wall that's just at the limit of a contact is judged at once" {
  way = toward(F64(each(0..10)))
  run = follow([point(0.0, 0.0), way * 1e7], truck)
  wall = line([point(-20.0, 2.0).rotate(way), point(1e7, 2.0).rotate(way)])
  expect run.contacts([wall], margin: 0.72 + each(-1e-9, 0.0, 1e-9)).size <= 1
  expect run.contacts([wall], margin: 0.7149).is_empty()
  expect_contacts(run.contacts([wall], margin: 0.725), [(0, 1, 0.0, 0.0)])
}

test "a small body that spins round doesn't meet a far post that's outside the margin" {
  spot = Unit { axle_distance: 1e-6, outline: [point(0.0, 0.0)] }
  run = follow(straight_road(1.0) + [point(1.0, 1.0)], [spot])
  expect run.contacts([post(point(1001.0, 0.0))], margin: 999.98).is_empty()
}

test "a bad obstacle is refused by each question, even if nothing could meet it" {
  (bad, problem) = each<(Obstacle, Problem)>(
    (line([point(0.0, 0.0)]), :too_few_points(1)),
    (block(path_of([(0.0, 0.0), (1.0, 1.0), (1.0, 0.0), (0.0, 1.0)])), :twisted_block(1)),
    (post(point(0.0, 0.0), -1.0), :negative_radius(1)),
    (post(point(1e9, 0.0)), :obstacle_out_of_range(1)),
  )

  run = follow(left_turn, each(truck, [Unit { axle_distance: 1.0 }]))
  obstacles = [post(point(7.0, 8.0)), bad]
  expect run.contacts(obstacles) fails found and found == problem
  expect run.clearance(obstacles) fails found and found == problem
  expect run.clearance_of(0, obstacles) fails found and found == problem
  expect "{problem}".starts_with("obstacle 1 ")
}

test "a margin has to be finite and not negative" {
  run = follow(left_turn, truck)
  expect run.contacts(List<Obstacle>(), each(-0.1, F64.nan(), F64.infinity())) fails :bad_margin
  expect_contacts(run.contacts([post(point(1e8, -1e8))], F64.max_value()), [(0, 0, 0.0, 0.0)])
}

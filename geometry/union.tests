import ./grid { double_area }
import ./rings { ring_of }
import ./segment { Segment }

fn block(left: Int, bottom: Int, right: Int, top: Int) -> Ring {
  ring_of([(left, bottom), (right, bottom), (right, top), (left, top)])
}

fn areas(rings: [Ring]) -> List<Int> { rings.map(ring => Int(double_area(ring) / 2)).sorted() }

// Counts the rings around a dot, by the edges that cross the line to its right.
fn depth_at(rings: [Ring], dot: Dot) -> Int {
  var depth = 0
  for ring in rings {
    for index, from in ring {
      to = ring[(index + 1) % ring.size]
      if from.y <= dot.y < to.y and side(from, to, dot) > 0 { depth += 1 }
      if to.y <= dot.y < from.y and side(from, to, dot) < 0 { depth -= 1 }
    }
  }

  depth
}

expect union(List<Ring>()).is_empty()
expect union([block(0, 0, 4, 2), block(2, 0, 6, 2)]) == [block(0, 0, 6, 2)]
expect union([block(0, 0, 4, 4).reversed()]).is_empty()
expect areas(union([block(0, 0, 2, 2), block(2, 2, 5, 5)])) == [4, 9]

test "four walls leave a hole, which a later union can fill" {
  walls = union([block(0, 0, 9, 1), block(8, 0, 9, 9), block(0, 8, 9, 9), block(0, 0, 1, 9)])
  expect areas(walls) == [-49, 81]
  expect union(walls + [block(1, 1, 8, 8)]) == [block(0, 0, 9, 9)]
}

type Small = Int where 0 <= it <= 8

test "away from the edges, the union is just the ground inside the rings" (
  corners: List<List<(Small, Small)>>,
  is_crowded: Bool,
) {
  scale = if is_crowded { 1 } else { 1000 }
  rings = corners.map(ring => ring.map(((x, y)) => Dot { x: x * scale, y: y * scale }))
  merged = union(rings)
  expect merged.all(ring => ring.size >= 3 and Set.of(ring).size == ring.size)
  for x in 0..12 {
    for y in 0..12 {
      dot = Dot { x: x * 71 * scale / 100, y: y * 73 * scale / 100 }
      expect 0 <= depth_at(merged, dot) <= 1
      if not rings.any(ring => is_near_edge(ring, dot)) {
        expect (depth_at(merged, dot) == 1) == (depth_at(rings, dot) > 0)
      }
    }
  }
}

fn is_near_edge(ring: Ring, dot: Dot) -> Bool {
  any index, from in ring {
    Segment { start: from.to_point(), end: ring[(index + 1) % ring.size].to_point() }.distance_to(
      dot.to_point()
    ) < 1.0
  }
}

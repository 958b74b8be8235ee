import ./grid { side }
import ./rings { ring_of }

// On so small a grid, edges often overlap, touch and cross in the same square.
type Small = Int where 0 <= it <= 9

test "snapped edges meet only at their ends, and still form closed loops" (
  corners: List<List<(Small, Small)>>,
) {
  edges = snapped_edges(corners.map(ring => ring.map(((x, y)) => Dot { x, y })))
  var balance = Map<Dot, Int>()
  for WeightedEdge { edge, weight } in edges {
    balance.get_or_insert(edge.low, 0) += weight
    balance.get_or_insert(edge.high, 0) -= weight
    for other in edges {
      expect crossing(edge.low, edge.high, other.edge.low, other.edge.high) is none
      for end in [other.edge.low, other.edge.high] {
        expect not (edge.low < end < edge.high and side(edge.low, edge.high, end) == 0)
      }
    }
  }

  expect balance.all((_, total) => total == 0)
}

test "a five-pointed star has five crossings" {
  star = ring_of([(0, 10), (6, -8), (-10, 3), (10, 3), (-6, -8)])
  expect has_more_crossings_than(4, [star]) and not has_more_crossings_than(5, [star])
}

test "a ring and its reverse cancel" {
  ring: Ring = [Dot { x: 0, y: 0 }, Dot { x: 7, y: 1 }, Dot { x: 2, y: 5 }]
  expect snapped_edges([ring]).size == 3
  expect snapped_edges([ring, ring.reversed()]).is_empty()
}

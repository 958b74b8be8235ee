// Splits the edges of polygons where they meet, so that afterward they meet only at their ends.
//
// Rounding a crossing to the grid bends its edges, which could make new crossings. So every edge
// that passes through the square of a corner or a crossing is bent to that dot too. This is Hobby's
// snap rounding, which leaves no crossings and moves nothing by as much as one grid unit.

import ./box_tree { Bounds, BoxTree, bounds_of }
import ./grid { Dot, Edge, Ring, crossing }

// `weight` is how many more rings run from its low end to its high end than the other way. So the
// ground on its left is inside that many more rings than the ground on its right.
pub data WeightedEdge { edge: Edge, weight: Int }

pub fn snapped_edges(rings: [Ring]) -> List<WeightedEdge> {
  edges = edges_of(rings)
  if edges.is_empty() { return [] }

  var weights = Map<Edge, Int>()
  for index, stops in stops_along(edges.map(weighted => weighted.edge)) {
    for at in 1..stops.size {
      add_edge(edit weights, stops[at - 1], stops[at], edges[index].weight)
    }
  }

  without_canceled(weights)
}

// It stops counting once it knows, so it's quick however many crossings there are.
pub fn has_more_crossings_than(limit: Int, rings: [Ring]) -> Bool {
  edges = edges_of(rings).map(weighted => weighted.edge)
  if edges.is_empty() { return false }

  tree = tree_of(edges)
  var count = 0
  for index in 0..edges.size {
    each_later_crossing(edges, tree, index, _ => { count += 1 })
    if count > limit { return true }
  }

  false
}

fn tree_of(edges: [Edge]) -> BoxTree {
  BoxTree(edges.size, at => bounds_of(edges[at].to_segment()))
}

fn edges_of(rings: [Ring]) -> List<WeightedEdge> {
  var weights = Map<Edge, Int>()
  for ring in rings {
    for index, dot in ring {
      add_edge(edit weights, dot, ring[(index + 1) % ring.size], 1)
    }
  }

  without_canceled(weights)
}

fn add_edge(edit weights: Map<Edge, Int>, from: Dot, to: Dot, weight: Int) {
  if from < to {
    weights.get_or_insert(Edge { low: from, high: to }, 0) += weight
  }

  if to < from {
    weights.get_or_insert(Edge { low: to, high: from }, 0) -= weight
  }
}

fn without_canceled(weights: Map<Edge, Int>) -> List<WeightedEdge> {
  weights.filter_map((edge, weight) => if weight == 0 {
    none
  } else {
    WeightedEdge { edge, weight }
  })
}

// Returns the dots that each edge has to go through, from its low end to its high end.
fn stops_along(edges: [Edge]) -> List<List<Dot>> {
  tree = tree_of(edges)
  var stops = List.filled(edges.size, List<Dot>())
  for dot in corners_and_crossings(edges, tree) {
    tree.each_near(Bounds { low: dot.to_point(), high: dot.to_point() }, index => {
      if edges[index].passes_through(dot) { stops[index].push(dot) }
    })
  }

  for index, edge in edges {
    upward = (edge.high.y - edge.low.y).sign()
    stops[index].sort_by(dot => (dot.x, dot.y * upward))
  }

  stops
}

fn corners_and_crossings(edges: [Edge], tree: BoxTree) -> Set<Dot> {
  var dots = Set<Dot>()
  for index, edge in edges {
    dots.add(edge.low)
    dots.add(edge.high)
    each_later_crossing(edges, tree, index, dot => { dots.add(dot) })
  }

  dots
}

// Calls `visit` wherever the edge at `index` crosses one that's later in the list.
fn each_later_crossing(edges: [Edge], tree: BoxTree, index: Int, visit: fn(Dot)) {
  edge = edges[index]
  tree.each_near(bounds_of(edge.to_segment()), other => {
    if other <= index { return }
    if crossing(edge.low, edge.high, edges[other].low, edges[other].high) is some(dot) {
      visit(dot)
    }
  })
}

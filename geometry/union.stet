// The union of polygons on the grid.

import ./dents { without_dents }
import ./grid { Dot, Edge, Ring, side }
import ./snap { WeightedEdge, snapped_edges }

const parts_per_union = 4

// A piece of the union's boundary, which has the inside on its left.
data Border { from: Dot, to: Dot }

// An edge that the sweep is passing, and how many rings the ground just above it is inside.
data ActiveEdge { edge: Edge, depth_above: Int }

// Returns the boundary of the ground that's inside more counterclockwise rings than clockwise ones.
// The result has clockwise rings for its holes, so it can go into another union as it is.
pub fn union(rings: [Ring]) -> List<Ring> {
  join_into_rings(borders_among(snapped_edges(rings))).map(without_straight_corners)
}

// Returns the union of the parts numbered `first..last`. A union of them all at once would find
// every crossing deep inside the result, which is quadratic. So this merges a few neighbors at a
// time, and then those results, and so on. The dents that rounding leaves are filled in at each
// level, or those of every part along a slanted edge would add up.
pub fn union_of_parts(first: Int, last: Int, part: fn(Int) -> List<Ring>) -> List<Ring> {
  require 0 <= first <= last

  decreases last - first

  var rings = List<Ring>()
  if last - first <= parts_per_union {
    for index in first..last { rings.append(part(index)) }
  } else {
    size = (last - first).ceil_div(parts_per_union)
    for start in first..last by size {
      rings.append(union_of_parts(start, min(start + size, last), part))
    }
  }

  union(rings.map(without_dents))
}

// Sweeps across the edges from left to right. Since none of them cross, the depth below a new edge
// is the depth above the one beneath it.
fn borders_among(take edges: List<WeightedEdge>) -> List<Border> {
  edges.sort_with((a, b) => starts_before(a.edge, b.edge))
  var dots = edges.flat_map(weighted => [weighted.edge.low, weighted.edge.high])
  dots.sort()
  dots.dedup()

  var borders = List<Border>(), active = List<ActiveEdge>(), next = 0
  for dot in dots {
    var slot = active.partition_point(below => side(below.edge.low, below.edge.high, dot) > 0)
    while slot < active.size and active[slot].edge.high == dot { _ = active.remove(slot) }

    while next < edges.size and edges[next].edge.low == dot {
      WeightedEdge { edge, weight } = edges[next]
      depth_below = if slot == 0 { 0 } else { active[slot - 1].depth_above }
      depth_above = depth_below + weight
      if depth_below <= 0 < depth_above { borders.push(Border { from: edge.low, to: edge.high }) }
      if depth_above <= 0 < depth_below { borders.push(Border { from: edge.high, to: edge.low }) }
      active.insert(slot, ActiveEdge { edge, depth_above })
      slot += 1
      next += 1
    }
  }

  borders
}

// Edges that start at the same dot go from bottom to top.
fn starts_before(a: Edge, b: Edge) -> Bool {
  if a.low == b.low { side(a.low, a.high, b.high) > 0 } else { a.low < b.low }
}

// Walks along the borders, and cuts off a ring whenever the walk meets itself. So no ring has the
// same corner twice.
fn join_into_rings(borders: [Border]) -> List<Ring> {
  var exits = Map<Dot, List<Dot>>()
  for border in borders { exits.get_or_insert(border.from, []).push(border.to) }

  var rings = List<Ring>(), walk = List<Dot>(), walked = Set<Dot>()
  for border in borders {
    var here = border.from
    while exits.get_or_insert(here, []).pop() is some(next) {
      walk.push(here)
      walked.add(here)
      if walked.has(next) {
        ring = walk.split_off(walk.find_last_where(dot => dot == next) else panic("it was walked"))
        for dot in ring { _ = walked.swap_remove(dot) }
        rings.push(ring)
      }

      here = next
    }

    if not walk.is_empty() { panic("as many borders leave each dot as reach it") }
  }

  rings
}

fn without_straight_corners(ring: Ring) -> Ring {
  var corners = List<Dot>()
  for index, dot in ring {
    before = ring[(index + ring.size - 1) % ring.size]
    if side(before, dot, ring[(index + 1) % ring.size]) != 0 { corners.push(dot) }
  }

  corners
}

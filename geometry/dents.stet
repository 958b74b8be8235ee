// Fills in the dents that rounding leaves in a ring.
//
// An edge along an axis stays straight on the grid, but a slanted one wavers with each corner
// that's rounded to it. Bumps are left as they are, since cutting ground away could break a thin
// strip.

import ./error_budget { deepest_dent }
import ./grid { Dot, Ring, side }
import ./segment { Segment }

// A corner that stays so far, and a bound on how deep the dents are in the edge that leads to it.
data Corner { dot: Dot, depth: F64 }

// The ring has its ground on the left. The result covers all of that ground, but may cross itself.
pub fn without_dents(ring: Ring) -> Ring {
  if ring.is_empty() { return [] }

  var corners: List<Corner> = [Corner { dot: ring[0], depth: 0.0 }]
  for index in 1..=ring.size {
    var next = Corner { dot: ring[index % ring.size], depth: 0.0 }
    while corners.size >= 2 {
      (before, last) = (corners[corners.size - 2].dot, corners[corners.size - 1])
      if side(before, last.dot, next.dot) > 0 { break }

      across = Segment { start: before.to_point(), end: next.dot.to_point() }
      depth = max(last.depth, next.depth) + across.distance_to(last.dot.to_point())
      if depth > deepest_dent { break }
      _ = corners.pop()
      next.depth = depth
    }

    corners.push(next)
  }

  // The last corner is the first again.
  corners[..corners.size - 1].map(corner => corner.dot)
}

// The ground that units sweep.
//
// Between two steps, that's a unit's outline at the first, and the strip that each of its edges
// passes over. A convex hull of the two poses would be simpler, but it fills in concave outlines,
// and claims a wedge of ground on the inside of each turn.

import ../geometry/grid { Dot, Ring, crossing, double_area, side }
import ../geometry/plane { Point }
import ../geometry/segment { Segment }
import ../geometry/union { union_of_parts }
import ../motion/chain { Pose, Unit }
import ../motion/stepper { Step }
import ./ground { Ground, ground_of }
import ./padding { padding_for }

// In grid spacings, so it's at most half the tolerance.
const widest_crack = 16.0

// In grid spacings, so it's at most an eighth of the tolerance.
const least_thickness = 4.0

// Returns the ground that the units in `first..last` sweep between them.
pub fn swept_ground(units: [Unit], steps: [Step], first: Int, last: Int, tolerance: F64) -> Ground {
  spacing = grid_spacing(tolerance)
  rings = union_of_parts(first, last, unit => {
    swept_rings(counterclockwise(units[unit].outline), steps.map(step => step.poses[unit]), spacing)
  })

  ground_of(rings, spacing)
}

// Each level of unions may move an edge by up to one spacing, so that's well below the tolerance.
// It's a power of two, so that scaling by it is exact.
fn grid_spacing(tolerance: F64) -> F64 { 1.0.ldexp(tolerance.frexp().1 - 6) }

fn counterclockwise(outline: [Point]) -> List<Point> {
  var area = 0.0
  for index in 2..outline.size {
    area += (outline[index - 1] - outline[0]).cross(outline[index] - outline[0])
  }

  if area < 0.0 { outline.reversed() } else { copy outline }
}

fn swept_rings(outline: [Point], poses: [Pose], spacing: F64) -> List<Ring> {
  parts = [copy outline] + padding_for(outline, least_thickness * spacing)

  // The last pose moves to itself, so that a run of one step covers where it stands.
  rings = union_of_parts(0, poses.size, index => {
    next = min(index + 1, poses.size - 1)
    parts.flat_map(part => {
      pieces_of_move(body_at(poses[index], part, spacing), body_at(poses[next], part, spacing))
    })
  })

  rings.filter(ring => not is_crack(ring))
}

fn body_at(pose: Pose, outline: [Point], spacing: F64) -> Ring {
  outline.map(corner => Dot.nearest(pose.to_ground(corner) / spacing))
}

// Rounding can cut a hairline hole off a narrow gap in the ground. The test is of the hole's
// greatest width, since one that's thin on average may have a real gap at its end.
fn is_crack(ring: Ring) -> Bool {
  if double_area(ring) > 0 { return false }

  corners = ring.map(dot => dot.to_point())
  tip = furthest_from(corners[0], corners)
  axis = Segment { start: tip, end: furthest_from(tip, corners) }
  corners.all(corner => axis.distance_to(corner) < widest_crack / 2.0)
}

fn furthest_from(point: Point, corners: [Point]) -> Point {
  corners.max_by(corner => (corner - point).length()) else panic("a ring has corners")
}

// Returns the body where a move starts, and two triangles for each of its edges. These share their
// corners exactly, so rounding opens no cracks between them.
fn pieces_of_move(before: Ring, after: Ring) -> List<Ring> {
  var rings = List<Ring>(), body = List<Dot>()
  for index in 0..before.size {
    // The edge moves from ab to cd.
    next = (index + 1) % before.size
    (a, b, c, d) = (before[index], before[next], after[index], after[next])
    body.push(a)
    if crossing(a, b, c, d) is some(pivot) {
      body.push(pivot)
      rings.append([triangle(a, c, pivot), triangle(b, d, pivot)])
    } else if side(a, d, b).sign() != side(a, d, c).sign() {
      rings.append([triangle(a, d, b), triangle(a, d, c)])
    } else {
      // The diagonal ad is outside the strip, so it's cut along the other one.
      rings.append([triangle(b, c, a), triangle(b, c, d)])
    }
  }

  rings.push(body)
  rings
}

// Returns a triangle that runs counterclockwise.
fn triangle(a: Dot, b: Dot, c: Dot) -> Ring {
  if side(a, b, c) > 0 { [a, b, c] } else { [a, c, b] }
}

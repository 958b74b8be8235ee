// The ground that units sweep.
//
// Between two steps, that's a unit's outline at the first, and the strip that each of its edges
// passes over. A convex hull of the two poses would be simpler, but it fills in concave outlines,
// and claims a wedge of ground on the inside of each turn.

import ../geometry/error_budget { grid_spacing, least_thickness, widest_crack }
import ../geometry/grid { Dot, Ring, crossing, double_area, side }
import ../geometry/plane { Point, seen_along }
import ../geometry/polygon { counterclockwise }
import ../geometry/segment { Segment }
import ../geometry/union { union, union_of_parts }
import ../motion/chain { Pose, Unit }
import ../motion/stepper { Step }
import ./ground { Ground, ground_of }
import ./padding { padding_for }

const moves_per_group = 4

// Returns the ground that the units in `first..last` sweep between them.
pub fn swept_ground(units: [Unit], steps: [Step], first: Int, last: Int, tolerance: F64) -> Ground {
  spacing = grid_spacing(tolerance)
  rings = union_of_parts(first, last, unit => {
    swept_rings(counterclockwise(units[unit].outline), steps.map(step => step.poses[unit]), spacing)
  })

  ground_of(rings, spacing)
}

fn swept_rings(outline: [Point], poses: [Pose], spacing: F64) -> List<Ring> {
  parts = [copy outline] + padding_for(outline, least_thickness * spacing)

  // A run of one step has no moves, but covers where it stands.
  groups = max((poses.size - 1).ceil_div(moves_per_group), 1)
  rings = union_of_parts(0, groups, group => {
    first = group * moves_per_group
    rings_of_moves(parts, poses[first..min(first + moves_per_group + 1, poses.size)], spacing)
  })

  rings.filter(ring => not is_crack(ring))
}

// Returns the ground of a few moves. On a long one, many corners of an outline may go along the
// same line. If that were slanted, rounding would make all their tracks cross each other. So this
// works on a grid that's turned to lie along the longest move, and turns only the result back.
fn rings_of_moves(parts: [List<Point>], poses: [Pose], spacing: F64) -> List<Ring> {
  way = way_of_longest_move(poses)
  turned = poses.map(pose => Pose {
    ..pose,
    axle: seen_along(pose.axle, way),
    direction: seen_along(pose.direction, way),
  })

  // The last pose moves to itself, since a move's pieces only have the body where it starts.
  var pieces = List<Ring>()
  for part in parts {
    bodies = turned.map(pose => body_at(pose, part, spacing))
    for index, body in bodies {
      pieces.append(pieces_of_move(body, bodies[min(index + 1, bodies.size - 1)]))
    }
  }

  union(pieces).map(ring => ring.map(dot => Dot.nearest(dot.to_point().rotate(way))))
}

fn way_of_longest_move(poses: [Pose]) -> Point {
  var way = poses[0].direction, longest = 0.0
  for index in 1..poses.size {
    length = (poses[index].axle - poses[index - 1].axle).length()
    if length > longest { (way, longest) = (poses[index].direction, length) }
  }

  way
}

fn body_at(pose: Pose, outline: [Point], spacing: F64) -> Ring {
  outline.map(corner => Dot.nearest(pose.to_ground(corner) / spacing))
}

// Rounding can cut a hairline hole off a narrow gap in the ground. The test is of the hole's
// greatest width, since one that's thin on average may have a real gap at its end.
fn is_crack(ring: Ring) -> Bool {
  if double_area(ring) > 0 { return false }

  corners = ring.map(dot => dot.to_point())
  tip = furthest_from(corners[0], corners)
  axis = Segment { start: tip, end: furthest_from(tip, corners) }
  corners.all(corner => axis.distance_to(corner) < widest_crack / 2.0)
}

fn furthest_from(point: Point, corners: [Point]) -> Point {
  corners.max_by(corner => (corner - point).length()) else panic("a ring has corners")
}

// Returns the body where a move starts, and two triangles for each of its edges. These share their
// corners exactly, so rounding opens no cracks between them.
fn pieces_of_move(before: Ring, after: Ring) -> List<Ring> {
  var rings = List<Ring>(), body = List<Dot>()
  for index in 0..before.size {
    // The edge moves from ab to cd.
    next = (index + 1) % before.size
    (a, b, c, d) = (before[index], before[next], after[index], after[next])
    body.push(a)
    if crossing(a, b, c, d) is some(pivot) {
      body.push(pivot)
      rings.append([triangle(a, c, pivot), triangle(b, d, pivot)])
    } else if side(a, d, b).sign() != side(a, d, c).sign() {
      rings.append([triangle(a, d, b), triangle(a, d, c)])
    } else {
      // The diagonal ad is outside the strip, so it's cut along the other one.
      rings.append([triangle(b, c, a), triangle(b, c, d)])
    }
  }

  rings.push(body)
  rings
}

// Returns a triangle that runs counterclockwise.
fn triangle(a: Dot, b: Dot, c: Dot) -> Ring {
  if side(a, b, c) > 0 { [a, b, c] } else { [a, c, b] }
}

// Checks what the caller gives a run.

import math { pi }
import ../geometry/grid { Dot, Ring, double_area }
import ../geometry/plane { Point, is_within }
import ../geometry/snap { has_more_crossings_than }
import ../geometry/union { union }
import ../problem { Problem, longest, shortest }
import ./chain { Unit }

pub fn check_path(path: [Point]) fails Problem {
  claim succeeds == every point in path { is_within(point, 1e20) }

  if path.find_where(point => not is_in_range(point)) is some(index) { fail :bad_point(index) }
}

// Each test is written so that a NaN fails it.
pub fn check_units(units: [Unit]) fails Problem {
  claim if succeeds {
    every unit in units { unit.is_ordinary() }
  }

  for index, unit in units {
    if not (shortest <= unit.axle_distance <= longest) { fail :bad_axle_distance(index) }
    if not (unit.hitch_offset.abs() <= longest) { fail :bad_hitch_offset(index) }
    if not unit.outline.all(is_in_range) { fail :bad_outline(index) }
    if is_twisted(unit.outline) { fail :twisted_outline(index) }
    if not unit.footprint.all(is_in_range) { fail :bad_footprint(index) }
    if is_twisted(unit.footprint) { fail :twisted_footprint(index) }

    // A larger angle was most likely given in degrees, and as a limit it would never stop a run.
    if unit.turning_limit is some(limit) and not (0.0 <= limit <= pi) {
      fail :bad_turning_limit(index)
    }

    if not (unit.start_angle.abs() <= pi) { fail :bad_start_angle(index) }
  }
}

// A finer tolerance would be lost in rounding, so no step would ever be short enough.
pub fn check_tolerance(tolerance: F64, extent: F64) fails Problem {
  finest = extent * 1e-10
  if not (finest <= tolerance <= longest) { fail :bad_tolerance(finest) }
}

pub fn check_corner_radius(radius: F64) fails Problem {
  if not (0.0 <= radius <= longest) { fail :bad_corner_radius }
}

// Returns a bound on every coordinate that any part of the chain can reach.
pub fn extent_of(path: [Point], units: [Unit]) -> F64 {
  claim if are_ordinary(path, units) { result >= 1e-20 }

  var extent = shortest, widest = 0.0
  for point in path {
    invariant if are_ordinary(path, units) { extent >= 1e-20 }

    extent = max(extent, point.max_abs_component())
  }

  for unit in units {
    invariant if are_ordinary(path, units) { extent >= 1e-20 and widest >= 0.0 }

    extent += unit.axle_distance + unit.hitch_offset.abs()
    widest = max(widest, unit.radius())
  }

  extent + widest
}

// Whether an outline goes round some ground one way and some the other, as a rectangle does if two
// of its corners are swapped. Its sweep would leave out part of the real body.
pub fn is_twisted(outline: [Point]) -> Bool {
  if outline.is_empty() { return false }

  var reach = shortest
  for corner in outline { reach = max(reach, corner.max_abs_component()) }
  ring = outline.map(corner => Dot.nearest(corner / reach * 1e11))

  // A line that goes there and back may cross itself at each corner, from rounding. One that does
  // so far more often is a tangle, whose areas could take minutes to work out.
  if has_more_crossings_than(ring.size + 1000, [ring]) { return true }

  // Rounding can twist corners that are in line, but only by a sliver of the grid's 1e22 squares.
  min(area_inside(ring), area_inside(ring.reversed())) > 1e14
}

fn area_inside(ring: Ring) -> F64 { union([ring]).sum(part => F64(double_area(part)) / 2.0) }

fn is_in_range(point: Point) -> Bool { point.x.abs() <= longest and point.y.abs() <= longest }

pub spec fn are_ordinary(path: [Point], units: [Unit]) -> Bool {
  (every point in path { is_within(point, 1e20) }) and every unit in units { unit.is_ordinary() }
}

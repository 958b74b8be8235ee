// Checks what the caller gives a run.

import math { pi }
import ../geometry/plane { Point, all_in_range, is_in_range, is_within }
import ../geometry/polygon { is_twisted }
import ../problem { Problem, longest, shortest }
import ./chain { Unit }

pub fn check_path(path: [Point]) fails Problem {
  claim succeeds == every point in path { is_within(point, 1e20) }

  if path.find_where(point => not is_in_range(point, longest)) is some(index) {
    fail :bad_point(index)
  }
}

// Each test is written so that a NaN fails it.
pub fn check_units(units: [Unit]) fails Problem {
  claim if succeeds {
    every unit in units { unit.is_ordinary() }
  }

  for index, unit in units {
    if not (shortest <= unit.axle_distance <= longest) { fail :bad_axle_distance(index) }
    if not (unit.hitch_offset.abs() <= longest) { fail :bad_hitch_offset(index) }
    if not all_in_range(unit.outline, longest) { fail :bad_outline(index) }
    if is_twisted(unit.outline) { fail :twisted_outline(index) }
    if not all_in_range(unit.footprint, longest) { fail :bad_footprint(index) }
    if is_twisted(unit.footprint) { fail :twisted_footprint(index) }

    // A larger angle was most likely given in degrees, and as a limit it would never stop a run.
    if unit.turning_limit is some(limit) and not (0.0 <= limit <= pi) {
      fail :bad_turning_limit(index)
    }

    if not (unit.start_angle.abs() <= pi) { fail :bad_start_angle(index) }
  }
}

// A finer tolerance would be lost in rounding, so no step would ever be short enough.
pub fn check_tolerance(tolerance: F64, extent: F64) fails Problem {
  finest = extent * 1e-10
  if not (finest <= tolerance <= longest) { fail :bad_tolerance(finest) }
}

pub fn check_corner_radius(radius: F64) fails Problem {
  if not (0.0 <= radius <= longest) { fail :bad_corner_radius }
}

// Returns a bound on every coordinate that any part of the chain can reach.
pub fn extent_of(path: [Point], units: [Unit]) -> F64 {
  claim if are_ordinary(path, units) { result >= 1e-20 }

  var extent = shortest, widest = 0.0
  for point in path {
    invariant if are_ordinary(path, units) { extent >= 1e-20 }

    extent = max(extent, point.max_abs_component())
  }

  for unit in units {
    invariant if are_ordinary(path, units) { extent >= 1e-20 and widest >= 0.0 }

    extent += unit.axle_distance + unit.hitch_offset.abs()
    widest = max(widest, unit.radius())
  }

  extent + widest
}

pub spec fn are_ordinary(path: [Point], units: [Unit]) -> Bool {
  (every point in path { is_within(point, 1e20) }) and every unit in units { unit.is_ordinary() }
}

// From the points that a caller gives to the way that the leader goes.
//
// Points are left out three times, in this order:
// 1. `remaining_points` leaves out repeats, which are within the leeway of the last point kept.
// 2. `legs_through` leaves out points that are in line within float error. The rest are corners,
//    which `sections_of` rounds.
// 3. Only if the legs have no room for their arcs, `thinned` leaves out corners that are in line
//    within the leeway, and the rest are rounded again.
//
// The last two pick their corners by `corners_of` and `corners_that_stay`, and neither can do the
// other's job. `corners_of` drops only what floats can't tell from a straight line. So it's safe on
// every path, and it keeps a chain exactly aligned on a straight. `corners_that_stay` drops real
// bends, which moves the leader, so it's only for a path that would otherwise be refused.
//
// Each stage passes on where its points were in the path as given, so a short leg knows its name.

import ../geometry/plane { Point }
import ../problem { Problem }
import ./chain { Unit }
import ./corners { sections_of }
import ./input { extent_of }
import ./legs { legs_through }
import ./repeats { remaining_points }
import ./section { Section }
import ./thinning { thinned }

pub data Way {
  sections: List<Section>,
  // How far float arithmetic may have moved a point of this scene. Smaller detail is ignored.
  float_error: F64,
}

// The input has to have passed its checks.
pub fn way_through(path: [Point], units: [Unit], tolerance: F64, corner_radius: F64) -> Way
    fails Problem {
  // A point that's this near to the last one kept, or to a leg that passes it, may be left out.
  leeway = tolerance / 4.0
  remaining = remaining_points(path, leeway)
  float_error = extent_of(remaining.points, units) * 1e-13
  legs = legs_through(remaining, float_error)
  if legs.segments.is_empty() { fail :path_has_no_length }

  sections = sections_of(legs, corner_radius, float_error) catch :leg_too_short(_) {
    sections_of(thinned(legs, leeway, float_error), corner_radius, float_error)
  }

  Way { sections, float_error }
}

// From the points that a caller gives to the way that the leader goes.
//
// Points are left out three times, in this order:
// 1. Repeats, which are within the leeway of the last point kept. See `remaining_points`.
// 2. Points that are in line, within float error. What's left are the corners, which are joined
//    into legs and rounded. See `corners_of`.
// 3. Only if those legs have no room for their arcs, corners that are in line within the leeway.
//    What's left is rounded again. That's thinning. See `corners_that_stay`.
//
// The last two look alike, but neither can do the other's job. The second moves nothing that a
// float could show, so it's always done, and it's why a chain stays exactly aligned on a straight.
// The third drops real bends, so it's a last resort before a path is refused.

import ../geometry/plane { Point }
import ../problem { Problem }
import ./chain { Unit }
import ./corners { fitted_sections }
import ./input { extent_of }
import ./legs { legs_through, start_of_leg }
import ./repeats { remaining_points }
import ./section { Section }

pub data Way {
  sections: List<Section>,
  // How far float arithmetic may have moved a point of this scene. Smaller detail is ignored.
  float_error: F64,
}

// The input has to have passed its checks.
pub fn way_through(path: [Point], units: [Unit], tolerance: F64, corner_radius: F64) -> Way
    fails Problem {
  // A point that's this near to the last one kept, or to a leg that passes it, may be left out.
  leeway = tolerance / 4.0
  remaining = remaining_points(path, leeway)
  float_error = extent_of(remaining, units) * 1e-13
  legs = legs_through(remaining, float_error)
  if legs.is_empty() { fail :path_has_no_length }

  sections = fitted_sections(legs, corner_radius, leeway, float_error) catch short {
    fail :leg_too_short(start_of_leg(path, leeway, float_error, short.leg))
  }

  Way { sections, float_error }
}

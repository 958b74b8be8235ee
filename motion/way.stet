// From the points that a caller gives to the way that the leader goes.
//
// Points are left out three times, in this order:
// 1. `remaining_points` leaves out repeats, which are within the leeway of the last point kept.
// 2. `legs_through` leaves out points that are in line within float error. The rest are corners,
//    which `sections_of` rounds.
// 3. Only if the legs have no room for their arcs, `thinned` leaves out corners that are in line
//    within the leeway, and the rest are rounded again.
//
// The last two pick their corners by `corners_of` and `corners_that_stay`, and neither can do the
// other's job. `corners_of` drops only what floats can't tell from a straight line. So it's safe on
// every path, and it keeps a chain exactly aligned on a straight. `corners_that_stay` drops real
// bends, which moves the leader, so it's only for a path that would otherwise be refused.
//
// Each stage passes on where its points were in the path as given, so a short leg knows its name.

import ../geometry/plane { Point }
import ../geometry/segment { Segment }
import ../problem { Problem }
import ./chain { Unit }
import ./corners { sections_of }
import ./input { are_ordinary, extent_of }
import ./legs { is_at_end, is_straight_path, legs_through, traces }
import ./repeats { remaining_points }
import ./section { Section, as_sections }
import ./thinning { thinned }

pub data Way {
  sections: List<Section>,
  // How far float arithmetic may have moved a point of this scene. Smaller detail is ignored.
  float_error: F64,
}

// The input has to have passed its checks.
pub fn way_through(path: [Point], units: [Unit], tolerance: F64, corner_radius: F64) -> Way
    fails Problem {
  spec points = remaining_points(path, tolerance / 4.0).points

  claim if succeeds {
    points.size >= 2 and identical(result.float_error, extent_of(points, units) * 1e-13)
  }

  claim if succeeds and are_ordinary(path, units) and tolerance >= 1e-33 {
    result.joins_ends_of(path) and every section in result.sections { section.is_ordinary() }
  }

  // With no corner to round, each section is a whole leg.
  claim if succeeds and is_straight_path(points, result.float_error) { result.sections.size == 1 }
  claim if succeeds and (corner_radius == 0.0 or is_straight_path(points, result.float_error)) {
    traces(result.chords(), points, result.float_error)
      and identical(result.sections, as_sections(result.chords()))
  }

  // A point that's this near to the last one kept, or to a leg that passes it, may be left out.
  leeway = tolerance / 4.0
  remaining = remaining_points(path, leeway)
  float_error = extent_of(remaining.points, units) * 1e-13
  legs = legs_through(remaining, float_error)
  if legs.segments.is_empty() { fail :path_has_no_length }

  // No leg is shorter than the float error, so none is too short for the proofs about floats.
  prove if are_ordinary(path, units) { legs.are_ordinary() } by { prove float_error >= 1e-34 }
  prove if are_ordinary(path, units) { float_error > 0.0 }
  prove if tolerance >= 1e-33 { leeway >= 1e-34 }

  sections = sections_of(legs, corner_radius, float_error) catch :leg_too_short(_) {
    sections_of(thinned(legs, leeway, float_error), corner_radius, float_error)
  }

  prove if corner_radius == 0.0 or legs.segments.size == 1 {
    identical(Way { sections, float_error }.chords(), legs.segments)
  }

  Way { sections, float_error }
}

// The claims are written in terms of these definitions, which are never compiled.

pub spec fn Way.chords(self) -> [Segment] { @sections.map(section => section.chord) }

spec fn Way.joins_ends_of(self, path: [Point]) -> Bool {
  not @sections.is_empty()
    and not path.is_empty()
    and identical(@sections[0].chord.start, path[0])
    and is_at_end(@sections[@sections.size - 1].chord.end, path, @float_error)
}

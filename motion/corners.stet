// Rounds a path's corners, with arcs that are tangent to its legs.

import ../geometry/plane { angle_between }
import ../geometry/segment { Segment }
import ./legs { doubles_back }
import ./move { Move }
import ./section { Section, as_sections }
import ./thinning { corners_that_stay, joined, joined_is_ordinary }

// How far arcs may overrun their leg, as a multiple of the float error. A very gentle or very sharp
// corner magnifies the error in its points. This is a tenth of the finest tolerance.
const overrun = 100.0

// An arc that's shorter would underflow when it's cut into steps. To any unit, this is a turn on
// the spot.
const shortest_arc = 1e-34

// Holds the position of the first leg that has no room for its arcs.
pub data ShortLeg { leg: Int }

// Returns the sections of the legs as they're given, if they have room for their arcs. If not, it
// first leaves out the corners that are within `leeway` of being in line.
pub fn fitted_sections(legs: [Segment], radius: F64, leeway: F64, float_error: F64) -> List<Section>
    fails ShortLeg {
  require not legs.is_empty()

  spec is_ordinary = leeway >= 1e-34
    and float_error > 0.0
    and every each_leg in legs { each_leg.is_ordinary() }

  claim if radius == 0.0 or legs.size == 1 { succeeds and identical(result, as_sections(legs)) }
  claim if succeeds { have_ends_of(result, legs) }
  claim if succeeds and is_ordinary {
    every section in result { section.is_ordinary() }
  }

  sections_of(legs, radius, float_error) catch _ {
    kept = corners_that_stay(legs, leeway, float_error)
    longer = List.filled_by(kept.size - 1, at => joined(legs, kept[at], kept[at + 1]))
    prove if is_ordinary {
      every at in 0..longer.size { longer[at].is_ordinary() }
    } by {
      prove every at in 0..longer.size { longer[at].is_ordinary() } by {
        joined_is_ordinary(legs, kept[at], kept[at + 1], leeway)
      }
    }

    sections_of(longer, radius, float_error) catch short { fail ShortLeg { leg: kept[short.leg] } }
  }
}

// Returns what's left of each leg, and the arcs between them. A leg that its arcs use up, within
// `float_error`, has no section.
fn sections_of(legs: [Segment], radius: F64, float_error: F64) -> List<Section> fails ShortLeg {
  require not legs.is_empty()

  spec is_ordinary = float_error > 0.0 and every each_leg in legs { each_leg.is_ordinary() }

  claim if radius == 0.0 or legs.size == 1 { succeeds and identical(result, as_sections(legs)) }
  claim if succeeds { have_ends_of(result, legs) }
  claim if succeeds and is_ordinary {
    every section in result { section.is_ordinary() }
  }

  if radius == 0.0 or legs.size == 1 { return legs.map(leg => Section.of_leg(leg)) }

  // The sections so far end at `here`, which is `used` along the next leg.
  var sections = List<Section>(), here = legs[0].start, used = 0.0
  for index, leg in legs {
    invariant identical(sections.first()?.chord.start else here, legs[0].start)
    invariant every section in sections {
      not section.is_whole_leg and (section.length() > 0.0 or not is_ordinary)
    }

    next = legs.get(index + 1)
    turn = if next is some(onward) { angle_between(leg.span(), onward.span()) } else { 0.0 }
    setback = radius * (turn.abs() / 2.0).tan()
    spare = leg.length() - used - setback
    is_half_turn = next is some(onward) and doubles_back(leg, onward, float_error)
    if is_half_turn or spare < -overrun * float_error { fail ShortLeg { leg: index } }

    if spare > float_error {
      chord = Segment { start: here, end: leg.point_at(leg.length() - setback) }
      sections.push(Section { chord, direction: leg.direction(), move: Move { distance: spare } })
      here = chord.end
    }

    if next is some(onward) {
      chord = Segment { start: here, end: onward.point_at(setback) }
      length = radius * turn.abs()
      move = Move { distance: if length > shortest_arc { length } else { shortest_arc }, turn }
      sections.push(Section { chord, direction: leg.direction(), move })
      here = chord.end
    }

    used = setback
  }

  // An arc that uses up the last leg may have missed its end by float error.
  sections[sections.size - 1].chord.end = legs[legs.size - 1].end
  sections
}

// The claims are written in terms of this definition, which is never compiled.

spec fn have_ends_of(sections: [Section], legs: [Segment]) -> Bool {
  not sections.is_empty()
    and not legs.is_empty()
    and identical(sections[0].chord.start, legs[0].start)
    and identical(sections[sections.size - 1].chord.end, legs[legs.size - 1].end)
}

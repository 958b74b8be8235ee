// Rounds a path's corners, with arcs that are tangent to its legs.

import ../geometry/plane { angle_between }
import ../geometry/segment { Segment }
import ../problem { Problem }
import ./legs { Legs, doubles_back }
import ./move { Move }
import ./section { Section, as_sections }

// How far arcs may overrun their leg, as a multiple of the float error. A very gentle or very sharp
// corner magnifies the error in its points. This is a tenth of the finest tolerance.
const overrun = 100.0

// An arc that's shorter would underflow when it's cut into steps. To any unit, this is a turn on
// the spot.
const shortest_arc = 1e-34

// Returns what's left of each leg, and the arcs between them. A leg that its arcs use up, within
// `float_error`, has no section. It fails at the first leg that has no room for its arcs.
pub fn sections_of(legs: Legs, radius: F64, float_error: F64) -> List<Section> fails Problem {
  require not legs.segments.is_empty()

  spec is_ordinary = float_error > 0.0 and legs.are_ordinary()

  claim if radius == 0.0 or legs.segments.size == 1 {
    succeeds and identical(result, as_sections(legs.segments))
  }

  claim if succeeds { have_ends_of(result, legs.segments) }
  claim if succeeds and is_ordinary {
    every section in result { section.is_ordinary() }
  }

  Legs { segments, starts } = legs
  if radius == 0.0 or segments.size == 1 { return segments.map(leg => Section.of_leg(leg)) }

  // The sections so far end at `here`, which is `used` along the next leg.
  var sections = List<Section>(), here = segments[0].start, used = 0.0
  for index, leg in segments {
    invariant identical(sections.first()?.chord.start else here, segments[0].start)
    invariant every section in sections {
      not section.is_whole_leg and (section.length() > 0.0 or not is_ordinary)
    }

    next = segments.get(index + 1)
    turn = if next is some(onward) { angle_between(leg.span(), onward.span()) } else { 0.0 }
    setback = radius * (turn.abs() / 2.0).tan()
    spare = leg.length() - used - setback
    is_half_turn = next is some(onward) and doubles_back(leg, onward, float_error)
    if is_half_turn or spare < -overrun * float_error { fail :leg_too_short(starts[index]) }

    if spare > float_error {
      chord = Segment { start: here, end: leg.point_at(leg.length() - setback) }
      sections.push(Section.straight(chord, leg.direction(), spare))
      here = chord.end
    }

    if next is some(onward) {
      chord = Segment { start: here, end: onward.point_at(setback) }
      length = radius * turn.abs()
      move = Move { distance: if length > shortest_arc { length } else { shortest_arc }, turn }
      sections.push(Section { chord, direction: leg.direction(), move })
      here = chord.end
    }

    used = setback
  }

  // An arc that uses up the last leg may have missed its end by float error.
  sections[sections.size - 1].chord.end = segments[segments.size - 1].end
  sections
}

// The claims are written in terms of this definition, which is never compiled.

pub spec fn have_ends_of(sections: [Section], legs: [Segment]) -> Bool {
  not sections.is_empty()
    and not legs.is_empty()
    and identical(sections[0].chord.start, legs[0].start)
    and identical(sections[sections.size - 1].chord.end, legs[legs.size - 1].end)
}

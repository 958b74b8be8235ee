// A part of the leader's way that has no corner in it, and is either straight or an arc.

part section_distance

import ../geometry/plane { Point, direction_at, is_within }
import ../geometry/segment { Segment }
import ./move { Move }

pub data Section {
  // From where it starts to where it ends.
  chord: Segment,
  // The way that the leader faces at its start. A chord may be too short to show that.
  direction: Point,
  move: Move,
  // Whether it's a leg of a path whose corners are sharp. Any other runs smoothly into the next.
  is_whole_leg: Bool = false,
}

pub fn Section.of_leg(leg: Segment) -> Section {
  move = Move { distance: leg.length() }
  Section { chord: leg, direction: leg.direction(), move, is_whole_leg: true }
}

pub fn Section.straight(chord: Segment, direction: Point, length: F64) -> Section {
  Section { chord, direction, move: Move { distance: length } }
}

pub fn Section.length(self) -> F64 { @move.distance }

pub fn Section.is_arc(self) -> Bool { @move.turn != 0.0 }

// Returns the move that goes this far along it, from anywhere.
pub fn Section.move_by(self, distance: F64) -> Move {
  Move { distance, turn: if @is_arc() { @move.turn * (distance / @length()) } else { 0.0 } }
}

// Returns the point that's this far from the start. Both ends are exact.
pub fn Section.point_at(self, along: F64) -> Point {
  claim if @is_ordinary() and 0.0 <= along <= @length() {
    @has_point(result, along) and (is_within(result, 1e21) or not @is_whole_leg)
  } by {
    prove if @is_whole_leg { identical(result, @chord.point_at(along)) }
  }

  if along == 0.0 { return @chord.start }
  if along == @length() { return @chord.end }
  if not @is_arc() { return @chord.start + @direction * along }
  @chord.start + @move_by(along).span().rotate(@direction)
}

// Returns the way that the leader faces when it's this far from the start.
pub fn Section.facing_at(self, along: F64) -> Point {
  claim if @move.turn == 0.0 { identical(result, @direction) }

  if not @is_arc() { return @direction }
  @direction.rotate(direction_at(@move_by(along).turn))
}

// The claims are written in terms of these definitions, which are never compiled.

pub spec fn Section.is_ordinary(self) -> Bool {
  if not @is_whole_leg { return @length() > 0.0 }
  @length() > 0.0 and @chord.is_ordinary() and identical(self, Section.of_leg(@chord))
}

// Whether a point is on the section, and this far from its start, within rounding. Of a section
// that isn't a whole leg, it only says where the ends are.
pub spec fn Section.has_point(self, point: Point, along: F64) -> Bool {
  if @is_whole_leg { return @chord.has_point(point, along) }
  if along == 0.0 { return identical(point, @chord.start) }
  if along == @length() { return identical(point, @chord.end) }
  0.0 < along < @length()
}

// Returns the sections of a path whose corners are sharp. It doesn't call `of_leg`, so that a slip
// there breaks a proof.
pub spec fn as_sections(legs: [Segment]) -> [Section] {
  legs.map(leg => Section {
    chord: leg,
    direction: leg.direction(),
    move: Move { distance: leg.length(), turn: 0.0 },
    is_whole_leg: true,
  })
}

pub spec fn is_one_leg(sections: [Section]) -> Bool {
  sections.size == 1 and not sections[0].is_arc()
}

pub spec fn length_of(sections: [Section]) -> F64 {
  last = sections.last() else return 0.0
  length_of(sections[..sections.size - 1]) + last.length()
}

// A part of the leader's way that has no corner in it, and is either straight or an arc.

import ../geometry/plane { Point, direction_at }
import ../geometry/segment { Segment }
import ./move { Move }

pub data Section {
  // From where it starts to where it ends.
  chord: Segment,
  // The way that the leader faces at its start. A chord may be too short to show that.
  direction: Point,
  move: Move,
  // Whether it's a leg of a path whose corners are sharp. Any other runs smoothly into the next.
  is_whole_leg: Bool = false,
}

pub fn Section.of_leg(leg: Segment) -> Section {
  move = Move { distance: leg.length() }
  Section { chord: leg, direction: leg.direction(), move, is_whole_leg: true }
}

pub fn Section.length(self) -> F64 { @move.distance }

pub fn Section.is_arc(self) -> Bool { @move.turn != 0.0 }

// Returns the move that goes this far along it, from anywhere.
pub fn Section.move_by(self, distance: F64) -> Move {
  Move { distance, turn: @move.turn * (distance / @length()) }
}

// Returns the point that's this far from the start. Both ends are exact.
pub fn Section.point_at(self, along: F64) -> Point {
  if @is_whole_leg { return @chord.point_at(along) }
  if along == 0.0 { return @chord.start }
  if along == @length() { return @chord.end }
  @chord.start + @move_by(along).span().rotate(@direction)
}

// Returns the way that the leader faces when it's this far from the start.
pub fn Section.facing_at(self, along: F64) -> Point {
  if not @is_arc() { return @direction }
  @direction.rotate(direction_at(@move_by(along).turn))
}

// Returns how many equal pieces to cut it into, for their chords to be within `precision` of it.
pub fn Section.pieces_within(self, precision: F64) -> Int {
  if not @is_arc() { return 1 }

  pieces = (@move.bow() / precision).sqrt().ceil().to_int() else panic("a section is finite")
  max(pieces, 1)
}

// The claims are written in terms of these definitions, which are never compiled.

pub spec fn Section.is_ordinary(self) -> Bool {
  @chord.is_ordinary() and identical(self, Section.of_leg(@chord))
}

// Whether a point is on the section, and this far from its start, within rounding.
pub spec fn Section.has_point(self, point: Point, along: F64) -> Bool {
  @chord.has_point(point, along)
}

// Returns the sections of a path whose corners are sharp.
pub spec fn as_sections(legs: [Segment]) -> [Section] { legs.map(leg => Section.of_leg(leg)) }

pub spec fn length_of(sections: [Section]) -> F64 {
  last = sections.last() else return 0.0
  length_of(sections[..sections.size - 1]) + last.length()
}

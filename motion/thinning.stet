// Joins the legs of a path that are all but in line, since the corners between them would take room
// from its arcs.

import math { pi }
import ../geometry/plane { Point, angle_between }
import ../geometry/segment { Segment }
import ./legs { Legs }

// The directions from `low` to `high`, as angles from `ahead`.
type Fan { ahead: Point, low: F64 = -pi / 2.0, high: F64 = pi / 2.0 }

// Leaves out the corners that are within `leeway` of being in line.
pub fn thinned(legs: Legs, leeway: F64, float_error: F64) -> Legs {
  require not legs.segments.is_empty()

  spec is_ordinary = leeway >= 1e-34 and legs.are_ordinary()

  claim not result.segments.is_empty()
    and identical(result.segments.first()?.start, legs.segments.first()?.start)
    and identical(result.segments.last()?.end, legs.segments.last()?.end)
  claim if is_ordinary { result.are_ordinary() }

  kept = corners_that_stay(legs.segments, leeway, float_error)
  segments = List.filled_by(kept.size - 1, at => joined(legs.segments, kept[at], kept[at + 1]))
  prove if is_ordinary {
    every at in 0..segments.size { segments[at].is_ordinary() }
  } by {
    prove every at in 0..segments.size { segments[at].is_ordinary() } by {
      joined_is_ordinary(legs.segments, kept[at], kept[at + 1], leeway)
    }
  }

  Legs { segments, starts: List.filled_by(segments.size, at => legs.starts[kept[at]]) }
}

// Returns the positions of the corners that stay, where corner n is the start of leg n, and the
// last is the path's end. The legs between those pass the other corners in order, and within
// `leeway`.
fn corners_that_stay(legs: [Segment], leeway: F64, float_error: F64) -> List<Int> {
  claim thins(result, legs, leeway, legs.size)

  // A longest leg may overshoot its bend, and so take room from the next one. Its end is put back
  // to the bend, if both legs still pass their corners.
  ends = ends_of_longest_legs(legs, leeway, float_error)
  var kept = copy ends
  for at in 1..ends.size - 1 {
    // Ends only move back, and one at a time, so those still to come are as they were.
    invariant kept.size == ends.size and thins(kept, legs, leeway, legs.size)
    invariant kept[at - 1] <= ends[at - 1]
    invariant every later in at..ends.size { kept[later] == ends[later] }

    (before, after) = (kept[at - 1], ends[at + 1])
    bend = bend_of(legs, ends[at - 1], ends[at], joined(legs, before, after), float_error)
    if may_join(legs, before, bend, leeway) and may_join(legs, bend, after, leeway) {
      kept[at] = bend
    }
  }

  kept
}

// Returns the corner after `from`, up to `to`, that's furthest from a segment. Corners of a regular
// curve tie, and float error mustn't choose between them.
fn bend_of(legs: [Segment], from: Int, to: Int, across: Segment, float_error: F64) -> Int {
  require 0 <= from < to < legs.size

  claim from < result <= to

  var bend = to, furthest = across.distance_to(legs[to].start)
  for corner in from + 1..to {
    offset = across.distance_to(legs[corner].start)
    if offset > furthest + float_error { (bend, furthest) = (corner, offset) }
  }

  bend
}

// Returns one leg in place of those in `from..to`.
fn joined(legs: [Segment], from: Int, to: Int) -> Segment {
  require 0 <= from < to <= legs.size

  Segment { start: legs[from].start, end: legs[to - 1].end }
}

// Each leg goes on to the furthest corner that it can. That always reaches the next real bend,
// where splitting the path at its furthest point may pick one of the many along a side. It also
// thins a curve evenly, so that the curve keeps its room.
fn ends_of_longest_legs(legs: [Segment], leeway: F64, float_error: F64) -> List<Int> {
  claim thins(result, legs, leeway, legs.size)

  var ends: List<Int> = [0], from = 0, seen = 0
  while from < legs.size {
    decreases legs.size - from

    to = furthest_end(legs, from, leeway, float_error, edit seen)
    from = if may_join(legs, from, to, leeway) { to } else { from + 1 }
    ends.push(from)
  }

  ends
}

// Whether one leg passes the corners between two others in order, and within `leeway`. Where a leg
// goes backward along it, the path doubles back.
fn may_join(legs: [Segment], from: Int, to: Int, leeway: F64) -> Bool {
  require 0 <= from < to <= legs.size

  whole = joined(legs, from, to)
  to == from + 1
    or (whole.length() > leeway and every at in from..to {
      whole.distance_to(legs[at].end) <= leeway and legs[at].span().dot(whole.span()) > 0.0
    })
}

// Finds the furthest corner that `may_join` allows, with `float_error` to spare, in one pass. Each
// leg on the way narrows the directions that the joined one may take.
//
// `seen` is how far any search has looked. Only one search looks past a corner that it can't end
// at, or a path could be made to take time as the square of its corners.
fn furthest_end(legs: [Segment], from: Int, leeway: F64, float_error: F64, edit seen: Int) -> Int {
  require 0 <= from < legs.size

  claim from < result <= legs.size

  var fan = Fan { ahead: legs[from].span() }, end = from + 1
  for to in from + 1..legs.size + 1 {
    (leg, whole) = (legs[to - 1], joined(legs, from, to))
    fan.narrow_to(leg.span(), spread: (float_error / leg.length()).acos())
    if whole.length() > leeway {
      if fan.has(whole.span()) { end = to }
      fan.narrow_to(whole.span(), spread: ((leeway - float_error) / whole.length()).asin())
    }

    if fan.low > fan.high or end < to < seen { break }
    seen = max(seen, to)
  }

  end
}

fn Fan.has(self, way: Point) -> Bool { @low <= angle_between(@ahead, way) <= @high }

// Keeps the directions that are within `spread` of `way`, which is at most a right angle.
fn Fan.narrow_to(edit self, way: Point, spread: F64) {
  angle = angle_between(@ahead, way)
  @low = max(@low, angle - spread)
  @high = min(@high, angle + spread)
}

// The claims are written in terms of this definition, which is never compiled.

// Whether legs between the kept corners go from the first to the one at `end`, and pass the others.
spec fn thins(kept: [Int], legs: [Segment], leeway: F64, end: Int) -> Bool {
  kept.first() == 0
    and kept.last() == end
    and (every corner in kept { 0 <= corner <= legs.size })
    and every at in 1..kept.size {
      kept[at - 1] < kept[at] and may_join(legs, kept[at - 1], kept[at], leeway)
    }
}

proof fn joined_is_ordinary(legs: [Segment], from: Int, to: Int, leeway: F64) {
  require 0 <= from < to <= legs.size, may_join(legs, from, to, leeway), leeway >= 1e-34
  require legs[from].is_ordinary(), legs[to - 1].is_ordinary()

  claim joined(legs, from, to).is_ordinary()
}

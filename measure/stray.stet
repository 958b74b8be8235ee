// How far a unit's axle gets from its own stretch of the lead path.
//
// The stretch moves along with the leader. Measuring to the whole path would let another pass hide
// a cut, just by lying near it.

import ../geometry/box_tree { BoxTree, Found, Query, bounds_of }
import ../geometry/plane { Point }
import ../geometry/segment { Segment }
import ../motion/chain { Unit }
import ../motion/section { Section }
import ../motion/stepper { Step }

// The furthest that the middle of a unit's axle got from its stretch of the path.
pub data Stray {
  distance: F64,
  // Where the axle was then, and how far the leader had gone.
  axle: Point,
  traveled: F64,
}

// The path that strays are measured from. It goes straight on at both ends, for as far as any
// unit's stretch does.
pub type ReferencePath {
  legs: List<Segment>,
  boxes: BoxTree,
  // How far along the path each leg starts, by the true arcs. The first is extended, so it starts
  // before 0.
  starts: List<F64>,
  // One for each unit.
  windows: List<Window>,
}

// How far a unit's stretch goes along the path, to each side of the leader.
data Window { behind: F64, ahead: F64 }

// The legs in `first..=last`, from the point `start` on the first to `end` on the last.
data Stretch { first: Int, start: Point, last: Int, end: Point }

// A place on the track, and a leg of its stretch that's hardly further from it than the greatest
// stray so far.
data Sample { axle: Point, traveled: F64, stretch: Stretch, leg: Found }

// A search along one unit's track, which may miss the greatest stray by `precision`.
type Search { path: read ReferencePath, window: Window, precision: F64, greatest: Stray }

// The run ended when the leader had gone as far as `traveled`. Each arc is cut into legs that are
// within `precision` of it.
pub fn ReferencePath.new(
  sections: [Section],
  units: [Unit],
  traveled: F64,
  precision: F64,
) -> ReferencePath {
  require not sections.is_empty()

  // A stranger chooses the lengths, so they mustn't decide how much is stored.
  claim result.starts.size <= sections.size + 2

  windows = windows_of(units)
  behind = windows.map(window => window.behind).max() else 0.0
  ahead = windows.map(window => window.ahead).max() else 0.0

  var legs = List<Segment>(), starts = List<F64>(), length = 0.0
  legs.reserve(sections.size)
  starts.reserve(sections.size)
  for section in sections {
    // No stretch reaches a later arc, and its pieces could be far more than the run's steps.
    pieces = if length <= traveled + ahead { section.pieces_within(precision) } else { 1 }
    var start = section.chord.start, along = 0.0
    for piece in 1..=pieces {
      starts.push(length + along)
      along = section.length() * (F64(piece) / F64(pieces))
      end = section.point_at(along)
      legs.push(Segment { start, end })
      start = end
    }

    length += section.length()
  }

  // The path goes on along an arc's tangent, so that takes a leg of its own.
  (first, last) = (sections[0], sections[sections.size - 1])
  if first.is_arc() {
    legs.insert(0, Segment { start: first.chord.start, end: first.chord.start })
    starts.insert(0, 0.0)
  }

  if last.is_arc() {
    legs.push(Segment { start: last.chord.end, end: last.chord.end })
    starts.push(length)
  }

  legs[0].start -= first.direction * behind
  legs[legs.size - 1].end += last.facing_at(last.length()) * ahead
  starts[0] = -behind
  boxes = BoxTree(legs.size, index => bounds_of(legs[index]))
  ReferencePath { legs, boxes, starts, windows }
}

// A unit's reach is the length of the links up to its axle, and its lead is how far that axle is
// ahead of the leader in an aligned chain.
fn windows_of(units: [Unit]) -> List<Window> {
  var windows = List<Window>(), reach = 0.0, lead = 0.0
  for unit in units {
    reach += unit.axle_distance
    lead -= unit.axle_distance
    windows.push(Window { behind: 3.0 * reach, ahead: 3.0 * max(lead, 0.0) })
    reach += unit.hitch_offset.abs()
    lead -= unit.hitch_offset
  }

  windows
}

// An axle that cuts a corner is furthest out at a sharp peak, where its nearest leg changes. That
// falls between steps, so this searches there too, and misses the peak by at most `precision`.
pub fn greatest_stray(path: ReferencePath, steps: [Step], unit: Int, precision: F64) -> Stray {
  require not steps.is_empty()

  start = Stray { distance: 0.0, axle: steps[0].poses[unit].axle, traveled: 0.0 }
  var search = Search { path, window: path.windows[unit], precision, greatest: start }

  // The steps go first, since the greatest stray among them rules out most of the moves between.
  var from = search.sample(start.axle, start.traveled, none), moves = List<(Sample, Sample)>()
  for step in steps[1..] {
    to = search.sample(step.poses[unit].axle, step.traveled, from)
    if search.may_miss_peak(from, to) { moves.push((from, to)) }
    from = to
  }

  for (first, last) in moves {
    movement = (last.axle - first.axle).length() + (last.traveled - first.traveled)
    search.between(first, last, movement)
  }

  search.greatest
}

// Legs are looked for onward from those of an earlier sample.
fn Search.sample(edit self, axle: Point, traveled: F64, earlier: Sample?) -> Sample {
  (first, start) = @path.locate(traveled - @window.behind, earlier?.stretch.first else 0)
  (last, end) = @path.locate(traveled + @window.ahead, earlier?.stretch.last else 0)
  stretch = Stretch { first, start, last, end }

  // In a steady turn every step all but ties with the greatest, and to settle each tie would take a
  // look at every leg of the stretch. The margin has to be well under the precision, or `between`
  // would halve every move.
  near_enough = @greatest.distance + @precision / 4.0
  query = Query { point: axle, first, last, near_enough }
  leg = @path.boxes.nearest(query, earlier?.leg.index else first, index => {
    @path.distance_to(stretch, index, axle)
  })

  if leg.distance > near_enough { @greatest = Stray { distance: leg.distance, axle, traveled } }
  Sample { axle, traveled, stretch, leg }
}

// Along a straight move, the distance to any one leg's part of the stretch is greatest at an end.
// That's so even if the part grows or shrinks, since the stretch moves at a steady rate.
fn Search.may_miss_peak(self, from: Sample, to: Sample) -> Bool {
  bound = min(
    max(from.leg.distance, @path.distance_to(to.stretch, from.leg.index, to.axle)),
    max(to.leg.distance, @path.distance_to(from.stretch, to.leg.index, from.axle)),
  )

  bound > @greatest.distance + @precision
}

// `movement` is how far the axle moves plus how far its stretch does, so the distance between them
// changes by no more than that. It ends the search where no one leg is near for the whole move.
fn Search.between(edit self, from: Sample, to: Sample, movement: F64) {
  if movement <= @precision or not @may_miss_peak(from, to) { return }

  middle = @sample(from.axle.mix(to.axle, 0.5), (from.traveled + to.traveled) / 2.0, from)

  // allow(may-not-terminate): each call halves `movement`, and one within `precision` returns.
  @between(from, middle, movement / 2.0)
  @between(middle, to, movement / 2.0)
}

// Returns the leg and the point that are this far along the path. That's no earlier than
// `from_leg`.
fn ReferencePath.locate(self, along: F64, from_leg: Int) -> (Int, Point) {
  var leg = from_leg
  while leg + 1 < @starts.size and @starts[leg + 1] <= along { leg += 1 }

  // The ends of a tiny arc may be the same point.
  segment = @legs[leg]
  (
    leg,
    if segment.length() == 0.0 { segment.start } else { segment.point_at(along - @starts[leg]) },
  )
}

// Returns how far a point is from one leg's part of the stretch, or infinity if it has none.
fn ReferencePath.distance_to(self, stretch: Stretch, index: Int, point: Point) -> F64 {
  if not (stretch.first <= index <= stretch.last) { return F64.infinity() }

  start = if index == stretch.first { stretch.start } else { @legs[index].start }
  end = if index == stretch.last { stretch.end } else { @legs[index].end }
  Segment { start, end }.distance_to(point)
}

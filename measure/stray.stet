// How far a unit's axle gets from its own stretch of the lead path.
//
// The stretch moves along with the leader. Measuring to the whole path would let another pass hide
// a cut, just by lying near it.

import ../geometry/box_tree { BoxTree, Found, Query }
import ../geometry/plane { Point }
import ../geometry/segment { Segment }
import ../motion/chain { Unit }
import ../motion/section { Section }
import ../motion/stepper { Step }
import ./arc { Arc }

// The furthest that the middle of a unit's axle got from its stretch of the path.
pub data Stray {
  distance: F64,
  // Where the axle was then, and how far the leader had gone.
  axle: Point,
  traveled: F64,
}

// The path that strays are measured from. It goes straight on at both ends, for as far as any
// unit's stretch does.
pub type ReferencePath {
  legs: List<Arc>,
  boxes: BoxTree,
  // How far along the path each leg starts. The first is extended, so it starts before 0.
  starts: List<F64>,
  // One for each unit.
  windows: List<Window>,
}

// How far a unit's stretch goes along the path, to each side of the leader.
data Window { behind: F64, ahead: F64 }

// The legs in `first..=last`, from the point `start` on the first to `end` on the last.
data Stretch { first: Int, start: Point, last: Int, end: Point }

// A place on the track, and a leg of its stretch that's hardly further from it than the greatest
// stray so far.
data Sample { axle: Point, traveled: F64, stretch: Stretch, leg: Found }

// A search along one unit's track, which may miss the greatest stray by `precision`.
type Search { path: read ReferencePath, window: Window, precision: F64, greatest: Stray }

pub fn ReferencePath.new(sections: [Section], units: [Unit]) -> ReferencePath {
  require not sections.is_empty()

  // A stranger chooses the lengths, so they mustn't decide how much is stored.
  claim result.legs.size == result.starts.size <= sections.size + 2

  windows = windows_of(units)
  behind = windows.map(window => window.behind).max() else 0.0
  ahead = windows.map(window => window.ahead).max() else 0.0

  var legs = sections.map(section => Arc.of(section)), starts = List<F64>(), length = 0.0
  starts.reserve(sections.size)
  for section in sections {
    starts.push(length)
    length += section.length()
  }

  // The path goes on along an arc's tangent, so that takes a leg of its own.
  (first, last) = (sections[0], sections[sections.size - 1])
  onward = last.facing_at(last.length())
  if first.is_arc() {
    chord = Segment { start: first.chord.start, end: first.chord.start }
    legs.insert(0, Arc { chord, direction: first.direction })
    starts.insert(0, 0.0)
  }

  if last.is_arc() {
    legs.push(Arc {
      chord: Segment { start: last.chord.end, end: last.chord.end },
      direction: onward,
    })

    starts.push(length)
  }

  legs[0].chord.start -= first.direction * behind
  legs[legs.size - 1].chord.end += onward * ahead
  starts[0] = -behind
  boxes = BoxTree(legs.size, index => legs[index].bounds())
  ReferencePath { legs, boxes, starts, windows }
}

// A unit's reach is the length of the links up to its axle, and its lead is how far that axle is
// ahead of the leader in an aligned chain.
fn windows_of(units: [Unit]) -> List<Window> {
  var windows = List<Window>(), reach = 0.0, lead = 0.0
  for unit in units {
    reach += unit.axle_distance
    lead -= unit.axle_distance
    windows.push(Window { behind: 3.0 * reach, ahead: 3.0 * max(lead, 0.0) })
    reach += unit.hitch_offset.abs()
    lead -= unit.hitch_offset
  }

  windows
}

// An axle that cuts a corner is furthest out at a sharp peak, where its nearest leg changes. That
// falls between steps, so this searches there too, and misses the peak by at most `precision`.
pub fn greatest_stray(path: ReferencePath, steps: [Step], unit: Int, precision: F64) -> Stray {
  require not steps.is_empty()

  start = Stray { distance: 0.0, axle: steps[0].poses[unit].axle, traveled: 0.0 }
  var search = Search { path, window: path.windows[unit], precision, greatest: start }

  // The steps go first, since the greatest stray among them rules out most of the moves between.
  var from = search.sample(start.axle, start.traveled, none), moves = List<(Sample, Sample)>()
  for step in steps[1..] {
    to = search.sample(step.poses[unit].axle, step.traveled, from)
    if search.may_miss_peak(from, to) { moves.push((from, to)) }
    from = to
  }

  for (first, last) in moves {
    movement = (last.axle - first.axle).length() + (last.traveled - first.traveled)
    search.between(first, last, movement)
  }

  search.greatest
}

// Legs are looked for onward from those of an earlier sample.
fn Search.sample(edit self, axle: Point, traveled: F64, earlier: Sample?) -> Sample {
  (first, start) = @path.locate(traveled - @window.behind, earlier?.stretch.first else 0)
  (last, end) = @path.locate(traveled + @window.ahead, earlier?.stretch.last else 0)
  stretch = Stretch { first, start, last, end }

  // In a steady turn every step all but ties with the greatest, and to settle each tie would take a
  // look at every leg of the stretch. The margin has to be well under the precision, or `between`
  // would halve every move.
  near_enough = @greatest.distance + @precision / 4.0
  query = Query { point: axle, first, last, near_enough }
  leg = @path.boxes.nearest(query, earlier?.leg.index else first, index => {
    @path.legs[index].distance_to(@path.part_of(index, stretch), axle)
  })

  if leg.distance > near_enough { @greatest = Stray { distance: leg.distance, axle, traveled } }
  Sample { axle, traveled, stretch, leg }
}

fn Search.may_miss_peak(self, from: Sample, to: Sample) -> Bool {
  limit = @greatest.distance + @precision
  not (@path.keeps_within(limit, from, to) or @path.keeps_within(limit, to, from))
}

// Whether the axle is sure to stay within `limit` of one sample's leg, all the way to the other.
//
// Take a point of that leg's part of the stretch at each sample. One that goes steadily between
// them stays in the stretch, which moves at a steady rate too. If it goes straight, as the axle
// does, they're furthest apart at an end, and an arc adds no more than its bow.
fn ReferencePath.keeps_within(self, limit: F64, sample: Sample, other: Sample) -> Bool {
  Found { index, distance } = sample.leg
  if not (other.stretch.first <= index <= other.stretch.last) { return false }

  (leg, part) = (@legs[index], @part_of(index, other.stretch))
  if leg.is_straight() { return max(distance, part.distance_to(other.axle)) <= limit }

  end = leg.nearest_to(part, other.axle)
  furthest = max(distance, (other.axle - end).length())
  if furthest > limit { return false }
  if furthest + leg.bow_of(leg.chord) <= limit { return true }

  start = leg.nearest_to(@part_of(index, sample.stretch), sample.axle)
  if furthest + leg.bow_of(Segment { start, end }) <= limit { return true }

  // Near an arc's center, the nearest point leaps about. One that stays put is as near.
  same = leg.nearest_to(part, start)
  max(distance, (other.axle - same).length()) + leg.bow_of(Segment { start, end: same }) <= limit
}

// `movement` is how far the axle moves plus how far its stretch does, so the distance between them
// changes by no more than that. It ends the search where no one leg is near for the whole move.
fn Search.between(edit self, from: Sample, to: Sample, movement: F64) {
  if movement <= @precision or not @may_miss_peak(from, to) { return }

  middle = @sample(from.axle.mix(to.axle, 0.5), (from.traveled + to.traveled) / 2.0, from)

  // allow(may-not-terminate): each call halves `movement`, and one within `precision` returns.
  @between(from, middle, movement / 2.0)
  @between(middle, to, movement / 2.0)
}

// Returns the leg and the point that are this far along the path. That's no earlier than
// `from_leg`.
fn ReferencePath.locate(self, along: F64, from_leg: Int) -> (Int, Point) {
  var leg = from_leg
  while leg + 1 < @starts.size and @starts[leg + 1] <= along { leg += 1 }
  (leg, @legs[leg].point_at(along - @starts[leg]))
}

// Returns the ends of a leg's part of a stretch that it's in.
fn ReferencePath.part_of(self, leg: Int, stretch: Stretch) -> Segment {
  Segment {
    start: if leg == stretch.first { stretch.start } else { @legs[leg].chord.start },
    end: if leg == stretch.last { stretch.end } else { @legs[leg].chord.end },
  }
}

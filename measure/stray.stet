// How far a unit's axle gets from its own stretch of the lead path.
//
// The stretch moves along with the leader. Measuring to the whole path would let another pass hide
// a cut, just by lying near it.

import ../geometry/box_tree { BoxTree, Found, Query }
import ../geometry/plane { Point }
import ../geometry/segment { Segment }
import ../motion/chain { Unit }
import ../motion/section { Section }
import ../motion/stepper { Step }

// The furthest that the middle of a unit's axle got from its stretch of the path.
pub data Stray {
  distance: F64,
  // Where the axle was then, and how far the leader had gone.
  axle: Point,
  traveled: F64,
}

// The path that strays are measured from. It goes straight on at both ends, for as far as any
// unit's stretch does.
pub type ReferencePath {
  sections: List<Section>,
  boxes: BoxTree,
  // How far along the path each section starts. The first is extended, so it starts before 0.
  starts: List<F64>,
  // One for each unit.
  windows: List<Window>,
}

// How far a unit's stretch goes along the path, to each side of the leader.
data Window { behind: F64, ahead: F64 }

// The sections in `first..=last`, from the point `start` on the first to `end` on the last.
data Stretch { first: Int, start: Point, last: Int, end: Point }

// A place on the track. `near` is a section of its stretch that's hardly further from it than the
// greatest stray so far.
data Sample { axle: Point, traveled: F64, stretch: Stretch, near: Found }

// A search along one unit's track, which may miss the greatest stray by `precision`.
type Search { path: read ReferencePath, window: Window, precision: F64, greatest: Stray }

pub fn ReferencePath.new(take way: List<Section>, units: [Unit]) -> ReferencePath {
  require not way.is_empty()

  // A stranger chooses the lengths, so they mustn't decide how much is stored.
  claim result.sections.size == result.starts.size <= (old way).size + 2

  windows = windows_of(units)
  behind = windows.map(window => window.behind).max() else 0.0
  ahead = windows.map(window => window.ahead).max() else 0.0

  // The second section starts where the leader does if the first is only a tangent.
  var starts: List<F64> = [-behind], length = if way[0].is_arc() { 0.0 } else { way[0].length() }
  sections = with_straight_ends(way, behind, ahead)
  starts.reserve(sections.size)
  for section in sections[1..] {
    starts.push(length)
    length += section.length()
  }

  boxes = BoxTree(sections.size, index => sections[index].bounds())
  ReferencePath { sections, boxes, starts, windows }
}

// Has the way go straight on, for `behind` before its start and `ahead` past its end. A straight at
// either end is made longer, and an arc is given its tangent as a section of its own.
fn with_straight_ends(take sections: List<Section>, behind: F64, ahead: F64) -> List<Section> {
  require not sections.is_empty()

  (first, last) = (sections[0], sections[sections.size - 1])
  (before, after) = (tangent_before(first, behind), tangent_after(last, ahead))
  if first.is_arc() { sections.insert(0, before) } else { sections[0] = joined(before, first) }

  end = sections.size - 1
  if last.is_arc() { sections.push(after) } else { sections[end] = joined(sections[end], after) }
  sections
}

fn tangent_before(section: Section, length: F64) -> Section {
  (end, direction) = (section.chord.start, section.direction)
  Section.straight(Segment { start: end - direction * length, end }, direction, length)
}

fn tangent_after(section: Section, length: F64) -> Section {
  (start, direction) = (section.chord.end, section.facing_at(section.length()))
  Section.straight(Segment { start, end: start + direction * length }, direction, length)
}

// Returns one straight in place of two that are in line.
fn joined(first: Section, second: Section) -> Section {
  chord = Segment { start: first.chord.start, end: second.chord.end }
  Section.straight(chord, first.direction, first.length() + second.length())
}

// A unit's reach is the length of the links up to its axle, and its lead is how far that axle is
// ahead of the leader in an aligned chain.
fn windows_of(units: [Unit]) -> List<Window> {
  var windows = List<Window>(), reach = 0.0, lead = 0.0
  for unit in units {
    reach += unit.axle_distance
    lead -= unit.axle_distance
    windows.push(Window { behind: 3.0 * reach, ahead: 3.0 * max(lead, 0.0) })
    reach += unit.hitch_offset.abs()
    lead -= unit.hitch_offset
  }

  windows
}

// An axle that cuts a corner is furthest out at a sharp peak, where its nearest section changes.
// That falls between steps, so this searches there too, and misses the peak by at most `precision`.
pub fn greatest_stray(path: ReferencePath, steps: [Step], unit: Int, precision: F64) -> Stray {
  require not steps.is_empty()

  start = Stray { distance: 0.0, axle: steps[0].poses[unit].axle, traveled: 0.0 }
  var search = Search { path, window: path.windows[unit], precision, greatest: start }

  // The steps go first, since the greatest stray among them rules out most of the moves between.
  var from = search.sample(start.axle, start.traveled, none), moves = List<(Sample, Sample)>()
  for step in steps[1..] {
    to = search.sample(step.poses[unit].axle, step.traveled, from)
    if search.may_miss_peak(from, to) { moves.push((from, to)) }
    from = to
  }

  for (first, last) in moves {
    movement = (last.axle - first.axle).length() + (last.traveled - first.traveled)
    search.between(first, last, movement)
  }

  search.greatest
}

// Sections are looked for onward from those of an earlier sample.
fn Search.sample(edit self, axle: Point, traveled: F64, earlier: Sample?) -> Sample {
  (first, start) = @path.locate(traveled - @window.behind, earlier?.stretch.first else 0)
  (last, end) = @path.locate(traveled + @window.ahead, earlier?.stretch.last else 0)
  stretch = Stretch { first, start, last, end }

  // In a steady turn every step all but ties with the greatest, and to settle each tie would take a
  // look at every section of the stretch. The margin has to be well under the precision, or
  // `between` would halve every move.
  near_enough = @greatest.distance + @precision / 4.0
  query = Query { point: axle, first, last, near_enough }
  near = @path.boxes.nearest(query, earlier?.near.index else first, index => {
    @path.sections[index].distance_to(@path.part_of(index, stretch), axle)
  })

  if near.distance > near_enough {
    @greatest = Stray { distance: near.distance, axle, traveled }
  }

  Sample { axle, traveled, stretch, near }
}

fn Search.may_miss_peak(self, from: Sample, to: Sample) -> Bool {
  limit = @greatest.distance + @precision
  not (@path.keeps_within(limit, from, to) or @path.keeps_within(limit, to, from))
}

// Whether the axle is sure to stay within `limit` of one sample's section, all the way to the
// other.
//
// Take a point of that section's part of the stretch at each sample. One that goes steadily between
// them stays in the stretch, which moves at a steady rate too. If it goes straight, as the axle
// does, they're furthest apart at an end, and an arc adds no more than its bow.
fn ReferencePath.keeps_within(self, limit: F64, sample: Sample, other: Sample) -> Bool {
  Found { index, distance } = sample.near
  if not (other.stretch.first <= index <= other.stretch.last) { return false }

  (section, part) = (@sections[index], @part_of(index, other.stretch))
  if not section.is_arc() { return max(distance, part.distance_to(other.axle)) <= limit }

  end = section.nearest_to(part, other.axle)
  furthest = max(distance, (other.axle - end).length())
  if furthest > limit { return false }
  if furthest + section.bow_of(section.chord) <= limit { return true }

  start = section.nearest_to(@part_of(index, sample.stretch), sample.axle)
  if furthest + section.bow_of(Segment { start, end }) <= limit { return true }

  // Near an arc's center, the nearest point leaps about. One that stays put is as near.
  same = section.nearest_to(part, start)
  max(distance, (other.axle - same).length()) + section.bow_of(Segment { start, end: same })
    <= limit
}

// `movement` is how far the axle moves plus how far its stretch does, so the distance between them
// changes by no more than that. It ends the search where no one section is near for the whole move.
fn Search.between(edit self, from: Sample, to: Sample, movement: F64) {
  if movement <= @precision or not @may_miss_peak(from, to) { return }

  middle = @sample(from.axle.mix(to.axle, 0.5), (from.traveled + to.traveled) / 2.0, from)

  // allow(may-not-terminate): each call halves `movement`, and one within `precision` returns.
  @between(from, middle, movement / 2.0)
  @between(middle, to, movement / 2.0)
}

// Returns the position of the section that's this far along the path, and the point on it. That
// position is no earlier than `from_index`.
fn ReferencePath.locate(self, along: F64, from_index: Int) -> (Int, Point) {
  var index = from_index
  while index + 1 < @starts.size and @starts[index + 1] <= along { index += 1 }
  (index, @sections[index].point_at(along - @starts[index]))
}

// Returns the ends of a section's part of a stretch that it's in.
fn ReferencePath.part_of(self, index: Int, stretch: Stretch) -> Segment {
  Segment {
    start: if index == stretch.first { stretch.start } else { @sections[index].chord.start },
    end: if index == stretch.last { stretch.end } else { @sections[index].chord.end },
  }
}

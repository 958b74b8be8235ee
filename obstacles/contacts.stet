// The first moment at which any unit comes within a margin of each obstacle.

import ../motion/timeline { Instant, Timeline }
import ./approach { Approach, Pair, Target }
import ./encounter { Encounter, encounter_at }
import ./obstacle { Obstacle }
import ./passage { Passage, passages_of, slice_share, slices_of }

// The margin is widened by this share of the tolerance. The computed motion may then be off by
// nearly as much either way, and a contact is still never late, nor too early.
const safety_share = 0.5

data Touch { instant: Instant, unit: Int }

// A search of one obstacle, for the earliest slice in which a gap falls to `near_enough`.
type Search { near_enough: F64, tolerance: F64, earliest: Touch? = none }

pub fn contacts(
  timeline: Timeline,
  obstacles: [Obstacle],
  margin: F64,
  tolerance: F64,
) -> List<Encounter> {
  claim if timeline.is_linked() {
    every contact in result { timeline.links(contact.step) }
  }

  // Each obstacle has just the contact that a search for it alone finds.
  claim every contact in result {
    0 <= contact.obstacle < obstacles.size
      and touch_alone(timeline, obstacles[contact.obstacle], margin, tolerance) is some(touch)
      and contact.unit == touch.unit
      and identical(contact.step, timeline.chain_at(touch.instant))
  }

  claim every index, obstacle in obstacles {
    result.count(contact => contact.obstacle == index)
      == if touch_alone(timeline, obstacle, margin, tolerance) is none { 0 } else { 1 }
  }

  passages = passages_of(timeline, 0, timeline.units.size)
  slices = slices_of(timeline, tolerance)
  var found = List<Encounter>()
  for index, obstacle in obstacles {
    if first_touch(passages, slices, obstacle, margin, tolerance) is some(touch) {
      found.push(encounter_at(timeline, touch.instant, touch.unit, obstacle, index))
    }
  }

  // The sort is stable, so a tie goes to the earlier obstacle.
  found.sort_by(contact => contact.step.traveled)
  found
}

// The units are searched from the front, and only an earlier touch takes the place of another.
fn first_touch(
  passages: [Passage],
  slices: [F64],
  obstacle: Obstacle,
  margin: F64,
  tolerance: F64,
) -> Touch? {
  target = Target(obstacle)
  var search = Search { near_enough: margin + tolerance * safety_share, tolerance }
  for passage in passages {
    approach = Approach { passage, target, slices }
    whole = approach.whole()
    if search.would_be_earliest(whole) and approach.starts_inside() {
      search.earliest = Touch { instant: whole.span.start, unit: passage.unit }
    }

    search.look_in(approach, whole)
  }

  search.earliest
}

fn Search.look_in(edit self, approach: Approach, pair: Pair) {
  if not @would_be_earliest(pair) or approach.least_gap(pair, @near_enough) > @near_enough {
    return
  }

  if approach.halves(pair) is some(halves) {
    // allow(may-not-terminate): each call halves a span or some edges, down to a slice and an edge.
    for half in halves { @look_in(approach, half) }
  } else if approach.gap_at_start(pair) <= @near_enough + @tolerance * slice_share {
    // The bound alone isn't enough, since it's loose for a small body that turns far from an
    // obstacle.
    @earliest = Touch { instant: pair.span.start, unit: approach.passage.unit }
  }
}

fn Search.would_be_earliest(self, pair: Pair) -> Bool {
  earliest = @earliest else return true
  pair.span.start.is_before(earliest.instant)
}

// The claims are written in terms of this definition, which is never compiled.
spec fn touch_alone(timeline: Timeline, obstacle: Obstacle, margin: F64, tolerance: F64) -> Touch? {
  passages = passages_of(timeline, 0, timeline.units.size)
  first_touch(passages, slices_of(timeline, tolerance), obstacle, margin, tolerance)
}

// The least gap between some units and any obstacle.

import ../motion/timeline { Instant, Timeline }
import ./approach { Approach, Pair, Target }
import ./encounter { Encounter, encounter_at }
import ./obstacle { Obstacle }
import ./passage { passages_of, slice_share, slices_of }

// The search may miss the least gap by this share of the tolerance. Without that, it would have to
// settle every tie along a wall.
const precision_share = 0.125

data Nearest { gap: F64, instant: Instant, unit: Int, obstacle: Int }

type Search { tolerance: F64, nearest: Nearest? = none }

// Returns where the units in `first..last` come nearest to an obstacle, or none if nothing can
// meet.
pub fn clearance(
  timeline: Timeline,
  first: Int,
  last: Int,
  obstacles: [Obstacle],
  tolerance: F64,
) -> Encounter? {
  claim if timeline.is_linked() and result is some(given) { timeline.links(given.step) }

  (passages, slices) = (passages_of(timeline, first, last), slices_of(timeline, tolerance))
  var search = Search { tolerance }
  for index, obstacle in obstacles {
    target = Target(obstacle)
    for passage in passages { search.add(Approach { passage, target, slices }, index) }
  }

  Nearest { instant, unit, obstacle, .. } = try search.nearest
  found = encounter_at(timeline, instant, unit, obstacles[obstacle], obstacle)

  // A collision may be found as it begins, when the chain that's drawn is still a hair short of it.
  if search.has_touched() {
    Encounter { ..found, gap: 0.0, on_unit: found.on_obstacle }
  } else {
    found
  }
}

fn Search.add(edit self, approach: Approach, obstacle: Int) {
  whole = approach.whole()
  if approach.starts_inside() {
    @offer(Nearest { gap: 0.0, instant: whole.span.start, unit: approach.passage.unit, obstacle })
  } else if approach.least_gap(whole, @gap_to_beat()) <= @gap_to_beat() {
    @look_in(approach, whole, obstacle)
  }
}

fn Search.look_in(edit self, approach: Approach, pair: Pair, obstacle: Int) {
  [first, second] = approach.halves(pair) else {
    gap = approach.gap_at_start(pair)
    return @offer(Nearest { gap, instant: pair.span.start, unit: approach.passage.unit, obstacle })
  }

  var halves = [
    (first, approach.least_gap(first, @gap_to_beat())),
    (second, approach.least_gap(second, @gap_to_beat())),
  ]

  // The nearer half goes first, since what's found there may rule out the other.
  if halves[1].1 < halves[0].1 { halves.swap(0, 1) }
  for (half, least_gap) in halves {
    // allow(may-not-terminate): each call halves a span or some edges, down to a slice and an edge.
    if least_gap <= @gap_to_beat() { @look_in(approach, half, obstacle) }
  }
}

fn Search.offer(edit self, found: Nearest) {
  if not @has_touched() and found.gap < @least_gap() { @nearest = found }
}

// However small the least gap is so far, a touch is still worth finding.
fn Search.gap_to_beat(self) -> F64 {
  if @has_touched() {
    -F64.infinity()
  } else {
    max(@least_gap() - @tolerance * precision_share, 0.0)
  }
}

// A gap is measured where a slice starts, so one this small may close within the slice.
fn Search.has_touched(self) -> Bool { @least_gap() <= @tolerance * slice_share }

fn Search.least_gap(self) -> F64 { @nearest?.gap else F64.infinity() }

// How far a unit's axle gets from the lead path.

import ../geometry/plane { Point }
import ../geometry/segment { Segment }
import ../geometry/segment_tree { Found, SegmentTree }
import ../motion/chain { Unit }
import ../motion/stepper { Step }

// The furthest that the middle of a unit's axle got from the path.
pub data Stray {
  distance: F64,
  // Where the axle was then, and how far the leader had gone.
  axle: Point,
  traveled: F64,
}

// A place on the track, and a leg that's hardly further from it than the greatest stray so far.
data Sample { axle: Point, traveled: F64, leg: Found }

// A search along one unit's track, which may miss the greatest stray by `precision`.
type Search { path: read SegmentTree, precision: F64, greatest: Stray }

// Returns the path that strays are measured from. A chain starts behind the path's first point,
// and isn't astray for that, so the first leg is extended back under it. Likewise the last leg is
// extended, if a hitch is so far forward that an axle runs ahead of the leader.
pub fn reference_path(legs: [Segment], units: [Unit]) -> SegmentTree {
  require not legs.is_empty()

  var hitch = 0.0, behind = 0.0, ahead = 0.0
  for unit in units {
    axle = hitch + unit.axle_distance
    behind = max(behind, axle)
    ahead = max(ahead, -axle)
    hitch = axle + unit.hitch_offset
  }

  var extended = copy legs
  last = legs.size - 1
  extended[0].start -= legs[0].direction() * behind
  extended[last].end += legs[last].direction() * ahead
  SegmentTree(extended)
}

// An axle that cuts a corner is furthest out at a sharp peak, where its nearest leg changes. That
// falls between steps, so this searches there too, and misses the peak by at most `precision`.
pub fn greatest_stray(path: SegmentTree, steps: [Step], unit: Int, precision: F64) -> Stray {
  require not steps.is_empty()

  start = Stray { distance: 0.0, axle: steps[0].poses[unit].axle, traveled: 0.0 }
  var search = Search { path, precision, greatest: start }, samples = List<Sample>()
  for step in steps {
    guess = samples.last()?.leg.index else 0
    samples.push(search.sample(step.poses[unit].axle, step.traveled, guess))
  }

  for index in 1..samples.size { search.between(samples[index - 1], samples[index]) }
  search.greatest
}

fn Search.sample(edit self, axle: Point, traveled: F64, guess: Int) -> Sample {
  // In a steady turn every step all but ties with the greatest, and to settle each tie would take a
  // look at every lap. The margin has to be less than the precision, or `between` wouldn't end.
  near_enough = @greatest.distance + @precision / 4.0
  leg = @path.nearest(axle, near_enough, guess)
  if leg.distance > near_enough { @greatest = Stray { distance: leg.distance, axle, traveled } }
  Sample { axle, traveled, leg }
}

fn Search.between(edit self, from: Sample, to: Sample) {
  // Along a straight move, the distance to any one leg is greatest at an end.
  bound = min(
    max(from.leg.distance, @path.segments[from.leg.index].distance_to(to.axle)),
    max(to.leg.distance, @path.segments[to.leg.index].distance_to(from.axle)),
  )

  if bound <= @greatest.distance + @precision { return }

  middle = @sample(from.axle.mix(to.axle, 0.5), (from.traveled + to.traveled) / 2.0, from.leg.index)

  // allow(may-not-terminate): each call halves the move, and one far under `precision` returns.
  @between(from, middle)
  @between(middle, to)
}

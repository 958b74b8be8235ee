// How far a unit's axle gets from the lead path.

import ../geometry/plane { Point }
import ../geometry/segment { Segment }
import ../geometry/segment_tree { Found, SegmentTree }
import ../motion/chain { Unit }
import ../motion/stepper { Step }

// The furthest that the middle of a unit's axle got from the path.
pub data Stray {
  distance: F64,
  // Where the axle was then, and how far the leader had gone.
  axle: Point,
  traveled: F64,
}

// A place on the track, and a leg that's no further from it than the greatest stray so far.
data Sample { axle: Point, traveled: F64, leg: Found }

// Returns the path that strays are measured from. A chain starts behind the path's first point,
// and isn't astray for that, so the first leg is extended back under it. Likewise the last leg is
// extended, if a hitch is so far forward that an axle runs ahead of the leader.
pub fn reference_path(legs: [Segment], units: [Unit]) -> SegmentTree {
  require not legs.is_empty()

  var hitch = 0.0, behind = 0.0, ahead = 0.0
  for unit in units {
    axle = hitch + unit.axle_distance
    behind = max(behind, axle)
    ahead = max(ahead, -axle)
    hitch = axle + unit.hitch_offset
  }

  var extended = copy legs
  last = legs.size - 1
  extended[0].start -= legs[0].direction() * behind
  extended[last].end += legs[last].direction() * ahead
  SegmentTree(extended)
}

// An axle that cuts a corner is furthest out at a sharp peak, where its nearest leg changes. That
// falls between steps, so this searches there too, and misses the peak by at most `precision`.
pub fn greatest_stray(path: SegmentTree, steps: [Step], unit: Int, precision: F64) -> Stray {
  require not steps.is_empty()

  var greatest = Stray { distance: 0.0, axle: steps[0].poses[unit].axle, traveled: 0.0 }
  samples = steps.map(step => sample(path, step.poses[unit].axle, step.traveled, edit greatest))
  for index in 1..samples.size {
    search_between(path, samples[index - 1], samples[index], precision, edit greatest)
  }

  greatest
}

fn sample(path: SegmentTree, axle: Point, traveled: F64, edit greatest: Stray) -> Sample {
  leg = path.nearest(axle, near_enough: greatest.distance)
  if leg.distance > greatest.distance {
    greatest = Stray { distance: leg.distance, axle, traveled }
  }

  Sample { axle, traveled, leg }
}

fn search_between(
  path: SegmentTree,
  from: Sample,
  to: Sample,
  precision: F64,
  edit greatest: Stray,
) {
  // Along a straight move, the distance to any one leg is greatest at an end.
  bound = min(
    max(from.leg.distance, path.segments[from.leg.index].distance_to(to.axle)),
    max(to.leg.distance, path.segments[to.leg.index].distance_to(from.axle)),
  )

  if bound <= greatest.distance + precision { return }

  middle =
    sample(path, from.axle.mix(to.axle, 0.5), (from.traveled + to.traveled) / 2.0, edit greatest)

  // allow(may-not-terminate): each call halves the move, and one shorter than `precision` returns.
  search_between(path, from, middle, precision, edit greatest)
  search_between(path, middle, to, precision, edit greatest)
}

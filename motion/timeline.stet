// The chain at any moment of a run, between steps too.

import ../geometry/plane { direction_at }
import ./chain { Unit, is_linked, place }
import ./drag { stride }
import ./move { Move }
import ./stepper { Step }

// The moment that's this share of the way from a step to the next.
pub data Instant { step: Int, share: F64 }

pub fn Instant.is_before(self, other: Instant) -> Bool {
  @step < other.step or (@step == other.step and @share < other.share)
}

// A finished run. `moves` has how the leader goes from each step to the next.
pub data Timeline { units: [Unit], steps: [Step], moves: [Move] }

// This drags the chain on from the step before. Mixing two steps' poses would shorten the links,
// and mixing their hitch angles would add up errors along a long chain.
pub fn Timeline.chain_at(self, instant: Instant) -> Step {
  require not @units.is_empty()

  claim if @is_linked() { @links(result) }

  from = @steps[instant.step]
  if instant.share == 0.0 { return from }

  to = @steps[instant.step + 1]
  move = @moves[instant.step].part(instant.share)
  var hitch_angles = stride(@units, from.poses.map(pose => pose.hitch_angle), move).end
  for index, unit in @units { hitch_angles[index] = unit.counted(hitch_angles[index]) }

  ahead = from.poses[0].direction_ahead()
  (leader, facing) = if move.turn == 0.0 {
    (from.leader.mix(to.leader, instant.share), ahead)
  } else {
    (from.leader + move.span().rotate(ahead), ahead.rotate(direction_at(move.turn)))
  }

  Step {
    traveled: from.traveled + (to.traveled - from.traveled) * instant.share,
    leader,
    poses: place(@units, leader, facing, hitch_angles),
  }
}

// The claims are written in terms of these definitions, which are never compiled.

pub spec fn Timeline.is_linked(self) -> Bool {
  every step in @steps { @links(step) }
}

// Whether a step has one pose for each unit, with every link at its length.
pub spec fn Timeline.links(self, step: Step) -> Bool { is_linked(@units, step.leader, step.poses) }

// How a chain bends when its leader moves, straight ahead or along an arc.
//
// A unit whose hitch moves in a straight line follows a tractrix, which has an exact formula.
// That's stable for a move of any length. Only the first hitch ever moves in a line, so each is
// taken to move along its chord, and `stride` cancels most of the error in that.
//
// Everything is worked out in each unit's own frame, so the answer doesn't depend on where the
// chain is or which way it points.

import vectors { vec2 }
import ../geometry/plane { Point, direction_at }
import ./chain { Unit }
import ./move { Move }

pub data Stride {
  // The hitch angles in the middle of a move, and at its end.
  halfway: List<F64>,
  end: List<F64>,
  // About how far each unit's direction may be off in those, in radians.
  errors: List<F64>,
}

pub fn stride(units: [Unit], hitch_angles: [F64], move: Move) -> Stride {
  claim if move.turn == 0.0 and is_straight(hitch_angles) { is_straight(result.end) }

  if move.turn == 0.0 and hitch_angles.all(angle => angle == 0.0) {
    return Stride { halfway: hitch_angles, end: hitch_angles, errors: List.filled(units.size, 0.0) }
  }

  half = move.part(0.5)
  halfway = drag(units, hitch_angles, half)
  var in_two = drag(units, halfway, half), in_one = drag(units, hitch_angles, move)

  // Two half moves have a quarter of the error of a whole one, which shows how large that error is
  // (Richardson extrapolation). That's less true of a unit that's shorter than the move, so the
  // whole difference counts as an error, at every hitch from the leader to the unit.
  var total = 0.0
  for index in 0..units.size {
    difference = in_two[index] - in_one[index]
    total += difference

    // The two lists are reused for the answer, since this runs at every step.
    in_two[index] += difference / 3.0
    in_one[index] = total.abs()
  }

  Stride { halfway, end: in_two, errors: in_one }
}

pub spec fn is_straight(hitch_angles: [F64]) -> Bool {
  every angle in hitch_angles { angle == 0.0 }
}

fn drag(units: [Unit], hitch_angles: [F64], move: Move) -> List<F64> {
  var dragged = List<F64>()
  dragged.reserve(units.size)

  // How far the next hitch moves, in the frame that the unit ahead of it started in.
  var hitch_move = move.span(), turn_ahead = move.turn
  for index, unit in units {
    pull = hitch_move.rotate(direction_at(hitch_angles[index]))
    turn = tractrix_turn(pull, unit.axle_distance)
    dragged.push(hitch_angles[index] + (turn_ahead - turn))

    swing = direction_at(turn) - vec2(1.0, 0.0)
    hitch_move = pull - swing * (unit.axle_distance + unit.hitch_offset)
    turn_ahead = turn
  }

  dragged
}

// Returns how far a unit turns when its hitch moves in a straight line by `pull`, in its own frame.
// This is the rule that tan(angle / 2) shrinks by a factor of e for each axle distance, in a form
// that's accurate for short moves too.
fn tractrix_turn(pull: Point, axle_distance: F64) -> F64 {
  distance = pull.length()
  progress = (distance / (2.0 * axle_distance)).tanh()
  2.0 * (progress * pull.y).atan2(distance + progress * pull.x)
}

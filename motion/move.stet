// A move of the leader, which turns at a steady rate.

import vectors { vec2 }
import ../geometry/plane { Point, direction_at }

// It goes `distance` along a circle while it turns left by `turn`, or straight if that's 0.
pub data Move { distance: F64, turn: F64 = 0.0 }

pub fn Move.part(self, share: F64) -> Move {
  Move { distance: @distance * share, turn: @turn * share }
}

// Returns where the move ends, in the frame that the leader starts it in.
pub fn Move.span(self) -> Point {
  half_turn = @turn / 2.0
  if half_turn == 0.0 { return vec2(@distance, 0.0) }

  way = direction_at(half_turn)
  way * (@distance * (way.y / half_turn))
}

// Returns a bound on how far the move bows out from the straight line between its ends.
pub fn Move.bow(self) -> F64 { @distance * @turn.abs() / 8.0 }

import vectors { vec2 }

fn legs_of(corners: [Point]) -> List<Segment> {
  List.filled_by(corners.size - 1, at => Segment { start: corners[at], end: corners[at + 1] })
}

fn kept_of(pairs: [(F64, F64)]) -> List<Int> {
  corners_that_stay(legs_of(pairs.map(((x, y)) => vec2(x, y))), 1.0, 1e-9)
}

expect kept_of([(0.0, 0.0), (9.0, 0.9), (18.0, 0.0)]) == [0, 2]
expect kept_of([(0.0, 0.0), (9.0, 1.1), (18.0, 0.0)]) == [0, 1, 2]
expect kept_of([(0.0, 0.0), (9.0, 0.0), (8.9, 0.0), (18.0, 0.0)]) == [0, 1, 2, 3]

test "a side that's parallel to the way between the path's ends keeps only its corners" {
  u_turn = [(0.0, 0.0), (40.0, 0.0), (40.1, 8.0), (40.2, 16.0), (40.0, 24.0), (0.0, 24.0)]
  expect kept_of(u_turn) == [0, 1, 4, 5]
}

type Nudge = Int where -3 <= it <= 6

test "one pass finds the furthest corner that a leg may end at" (nudges: List<(Nudge, Nudge)>) {
  var corners: List<Point> = [vec2(0.0, 0.0), vec2(1.1, 0.03)]
  for index, (x, y) in nudges {
    // The odd lengths keep the corners from being exactly at any limit.
    step = vec2(F64(x) * 0.71 + F64(index).sin() * 0.1, F64(y - 2) * 0.23)
    corners.push(corners[corners.size - 1] + step + vec2(0.013, 0.007))
  }

  legs = legs_of(corners)
  var seen = 0
  end = furthest_end(legs, 0, 1.0, 1e-9, edit seen)
  expect may_join(legs, 0, end, 1.0)
  expect every later in end + 1..corners.size { not may_join(legs, 0, later, 1.0) }
}

type Small = Int where -4 <= it <= 4

fn dot(x: Coordinate, y: Coordinate) -> Dot { Dot { x, y } }

expect crossing(dot(0, 0), dot(4, 4), dot(0, 4), dot(4, 0)) == dot(2, 2)
expect crossing(dot(0, 0), dot(-1, -1), dot(0, -1), dot(-1, 0)) == dot(0, 0)
expect crossing(dot(0, 0), dot(4, 4), dot(2, 2), dot(4, 0)) is none
expect crossing(dot(0, 0), dot(4, 4), dot(1, 1), dot(6, 6)) is none

test "the longest edges cross without overflow" {
  far = 1 << 40
  expect crossing(dot(-far, -far), dot(far, far), dot(-far, far), dot(far, -far)) == dot(0, 0)
}

test "an edge passes through just the dots that its points round to" (run: Small, rise: Small) {
  edge = Edge { low: min(dot(0, 0), dot(run, rise)), high: max(dot(0, 0), dot(run, rise)) }

  // These edges enter and leave a square only at multiples of 1/24 of their length.
  visited =
    List.filled_by(49, at => dot((run * at + 24).floor_div(48), (rise * at + 24).floor_div(48)))
  for x in -5..=5 {
    for y in -5..=5 {
      expect edge.passes_through(dot(x, y)) == visited.has(dot(x, y))
    }
  }
}

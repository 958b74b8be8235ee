import ../geometry/rings { ring_of }

fn thin_hole(half_width: Int) -> Ring {
  ring_of([(0, 0), (500, half_width), (1000, 0), (500, -half_width)])
}

test "a hole is only a crack if it's less than half the tolerance wide" {
  tolerance = each(1e-9, 0.01, 0.0156, 1.0 / 64.0, 0.0157, 1.0, 300.0)
  for half_width in 1..100 {
    if is_crack(thin_hole(half_width)) {
      expect F64(2 * half_width) * grid_spacing(tolerance) < tolerance / 2.0
    }
  }

  expect is_crack(thin_hole(7))
}

fn swept_area(before: [(Int, Int)], after: [(Int, Int)]) -> F64 {
  pieces = pieces_of_move(ring_of(before), ring_of(after))
  ground_of(union_of_parts(0, 1, _ => pieces), 1.0).area
}

test "an edge that pivots about its middle sweeps a triangle on each side" {
  expect swept_area([(-10, 0), (10, 0)], [(-10, -4), (10, 4)]) == 40.0
}

test "an edge's strip isn't filled in where it's concave" {
  // The strip is a dart, with its notch at each of the four corners in turn.
  dart = [(0, 0), (10, 4), (20, 0), (10, 10)]
  first = each(0..4)
  corners = dart[first..] + dart[..first]
  expect swept_area(corners[..2], [corners[3], corners[2]]) == 60.0
}

test "a body that turns on the spot sweeps the ground that each corner cuts across" {
  // The square turns either way, to a diamond. All four of its edges pivot.
  square = [(-10, -10), (10, -10), (10, 10), (-10, 10)]
  diamond = each([(0, -14), (14, 0), (0, 14), (-14, 0)], [(-14, 0), (0, -14), (14, 0), (0, 14)])

  // Each tip of the diamond adds 16 to the square, and each corner cuts across another 12.
  expect swept_area(square, diamond) == 400.0 + 4.0 * (16.0 + 12.0)
}

test "rounding an edge's pivot to the grid leaves no sliver beside the body" {
  before = ring_of([(0, 0), (25, 7), (21, 30), (-6, 21)])
  after = ring_of([(1, 0), (25, 7), (18, 27), (-5, 23)])
  expect union_of_parts(0, 1, _ => pieces_of_move(before, after)).size == 1
}

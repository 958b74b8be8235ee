fn ring_of(corners: [(Int, Int)]) -> Ring { corners.map(((x, y)) => Dot { x, y }) }

fn thin_hole(half_width: Int) -> Ring {
  ring_of([(0, 0), (500, half_width), (1000, 0), (500, -half_width)])
}

test "a hole is only a crack if it's less than half the tolerance wide" {
  tolerance = each(1e-9, 0.01, 0.0156, 1.0 / 64.0, 0.0157, 1.0, 300.0)
  for half_width in 1..100 {
    if is_crack(thin_hole(half_width)) {
      expect F64(2 * half_width) * grid_spacing(tolerance) < tolerance / 2.0
    }
  }

  expect is_crack(thin_hole(7))
}

fn swept_area(before: [(Int, Int)], after: [(Int, Int)]) -> F64 {
  pieces = pieces_of_move(ring_of(before), ring_of(after))
  ground_of(union_of_parts(0, 1, _ => pieces), 1.0).area
}

test "an edge that pivots about its middle sweeps a triangle on each side" {
  expect swept_area([(-10, 0), (10, 0)], [(-10, -4), (10, 4)]) == 40.0
}

test "an edge's strip isn't filled in where it's concave" {
  // The strip is a dart, with its notch at each of the four corners in turn.
  dart = [(0, 0), (10, 4), (20, 0), (10, 10)]
  first = each(0..4)
  corners = dart[first..] + dart[..first]
  expect swept_area(corners[..2], [corners[3], corners[2]]) == 60.0
}

import ./grid { double_area }
import ./rings { ring_of }

// A block whose bottom edge goes by a point at this height.
fn dented(height: Int) -> Ring { ring_of([(0, 0), (50, height), (90, 0), (90, 9), (0, 9)]) }

expect without_dents(dented(1)) == ring_of([(0, 0), (90, 0), (90, 9), (0, 9)])
expect without_dents(dented(2)) == dented(2)
expect without_dents(dented(-1)) == dented(-1)

test "a slanted edge loses corners faster than a union of four such edges gains them" {
  slope = each(0.001, 0.4227, 0.7625, 0.999)
  edge = List.filled_by(10_000, at => {
    x = at * 977 + at * at % 89
    Dot { x, y: (F64(x) * slope).round().to_int() else panic("it's finite") }
  })

  expect without_dents(edge + [Dot { x: 0, y: 1_000_000 }]).size < edge.size / 4
}

type Small = Int where 0 <= it <= 5

test "no ground is cut away, and each corner that goes is near to the edge that passes it" (
  heights: List<Small>,
) {
  ring = List.filled_by(heights.size, at => Dot { x: 3 * at, y: heights[at] })
    + ring_of([(3 * heights.size, 20), (-1, 20)])
  filled = without_dents(ring)
  expect filled[0] == ring[0] and double_area(filled) >= double_area(ring)
  for dot in ring[..heights.size].filter(corner => not filled.has(corner)) {
    after = try filled.find_where(corner => corner.x > dot.x)
    (from, to) = (filled[after - 1], filled[after])
    expect side(from, to, dot) >= 0
    expect Segment { start: from.to_point(), end: to.to_point() }.distance_to(dot.to_point()) <= 1.5
  }
}

test "dents don't add up along a gentle curve" {
  curve = List.filled_by(201, at => Dot { x: 100 * at, y: at * (200 - at) / 20 })
  filled = without_dents(curve + ring_of([(20_000, 900), (0, 900)]))
  for dot in curve {
    expect any at in 1..filled.size {
      Segment { start: filled[at - 1].to_point(), end: filled[at].to_point() }.distance_to(
        dot.to_point()
      ) <= 1.5
    }
  }
}

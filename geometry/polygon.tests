import vectors { vec2 }
import ./figure { Figure }

test "ground that a polygon goes round twice is enclosed by its figure, but isn't `is_inside`" {
  triangle: List<Point> = [vec2(0.0, 0.0), vec2(4.0, 0.0), vec2(0.0, 4.0)]
  (twice, spot) = (triangle + triangle, vec2(1.0, 1.0))
  expect is_inside(triangle, spot) and is_inside(triangle.reversed(), spot)
  expect not is_inside(twice, spot) and Figure.polygon(twice).encloses(spot)
}

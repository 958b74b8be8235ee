import vectors { vec2 }

const origin: Point = vec2(0.0, 0.0)
const triangle: List<Point> = [origin, vec2(1.0, 0.0), vec2(0.0, 1.0)]

// The shape is obstacle 1, after a good one and before a bad one.
fn check_second(shape: Shape) fails Problem {
  check_obstacles(
    [Shape.post(origin, 0.0), shape, :line([])].map(item => Obstacle { shape: item }),
    0.5,
  )
}

expect check_second(:line(triangle[..each(0..2)])) fails :too_few_points(1)
expect check_second(:block(triangle[..each(0..3)])) fails :too_few_points(1)
expect check_second(:post(origin, -1e-9)) fails :negative_radius(1)

test "the least of each kind is accepted" {
  shape = each(Shape.post(origin, 0.0), :line([origin, origin]), :block(List.filled(3, origin)))
  expect check_second(shape) fails :too_few_points(2)
}

fn shapes_with(number: F64) -> List<Shape> {
  [
    :post(vec2(number, 0.0), 1.0),
    :post(origin, number),
    :line([origin, vec2(0.0, -number)]),
    :block([origin, vec2(1.0, 0.0), vec2(0.0, number)]),
  ]
}

test "a number may be as much as 1e10 tolerances, and no more" {
  at = each(0..4)
  expect check_second(shapes_with(5e9)[at]) fails :too_few_points(2)
  bad = each(5.001e9, -5.001e9, F64.nan(), F64.infinity())
  expect check_second(shapes_with(bad)[at]) fails :obstacle_out_of_range(1)
}

test "a twisted block is refused wherever it stands" {
  place = each(origin, vec2(500_000.0, 5_400_000.0))
  var corners =
    [origin, vec2(1.0, 0.0), vec2(1.0, 1.0), vec2(0.0, 1.0)].map(corner => corner + place)
  expect check_second(:block(corners)) fails :too_few_points(2)
  corners.swap(1, 2)
  expect check_second(:block(corners)) fails :twisted_block(1)
}

// Returns how many corners each part has, of those that an obstacle meets.
fn met(outline: [Point], footprint: [Point], is_low: Bool) -> List<Int> {
  parts_of(Unit { axle_distance: 1.0, outline, footprint }, is_low).map(part => part.edge_count())
}

test "a low obstacle meets the footprint, or else the outline, and any other meets both" {
  expect met(triangle, [origin], is_low: true) == [1]
  expect met(triangle, [origin], is_low: false) == [1, 3]

  is_low = each(true, false)
  expect met(triangle, [], is_low) == [3] and met([], [origin], is_low) == [1]
  expect met([], [], is_low).is_empty()
}

// A region of the ground.

import ../geometry/grid { Ring, double_area }
import ../geometry/plane { Point }
import ../geometry/polygon { is_inside }

// The ground that's inside an outline but not in a hole. A polygon's last corner joins its first.
pub type Ground {
  // These run counterclockwise.
  pub readonly outlines: List<List<Point>>,
  // These run clockwise.
  pub readonly holes: List<List<Point>>,
  pub readonly area: F64,
}

// Takes the result of a union, on a grid whose dots are `spacing` apart.
pub fn ground_of(rings: [Ring], spacing: F64) -> Ground {
  var ground = Ground { outlines: [], holes: [], area: 0.0 }
  for ring in rings {
    area = F64(double_area(ring)) / 2.0 * spacing * spacing
    polygon = ring.map(dot => dot.to_point() * spacing)
    if area > 0.0 { ground.outlines.push(polygon) } else { ground.holes.push(polygon) }
    ground.area += area
  }

  ground
}

// Whether a point is on this ground. One that's right on the boundary may count either way.
pub fn Ground.covers(self, point: Point) -> Bool {
  @outlines.count(polygon => is_inside(polygon, point))
    > @holes.count(polygon => is_inside(polygon, point))
}

// Polygons, as their corners in order. The last corner joins the first.

import ./grid { Dot, Ring, double_area }
import ./plane { Point }
import ./snap { has_more_crossings_than }
import ./union { union }

// A polygon whose corners are all at the origin has no size of its own to be scaled by.
const least_reach = 1e-20

// Returns how many more times a polygon goes round a point counterclockwise than clockwise.
pub fn winding_number(polygon: [Point], point: Point) -> Int {
  var turns = 0
  for index, from in polygon {
    to = polygon[(index + 1) % polygon.size]
    side = (to - from).cross(point - from)
    if from.y <= point.y < to.y and side > 0.0 { turns += 1 }
    if to.y <= point.y < from.y and side < 0.0 { turns -= 1 }
  }

  turns
}

// Whether a polygon goes round a point an odd number of times, so that a line from the point
// crosses an odd number of its edges.
//
// `Figure.encloses` counts any number of times. It has to, since a caller's outline or block may go
// round some ground twice, and a contact there mustn't be missed. Counting odd ones is enough for
// the two that use this. A `Ground`'s polygons go round nothing twice, so both counts agree. And
// padding only adds a pad that it didn't need, on ground that the outline covers anyway.
pub fn is_inside(polygon: [Point], point: Point) -> Bool { winding_number(polygon, point) % 2 != 0 }

// Returns the same corners, reversed if they run clockwise.
pub fn counterclockwise(polygon: [Point]) -> List<Point> {
  var area = 0.0
  for index in 2..polygon.size {
    area += (polygon[index - 1] - polygon[0]).cross(polygon[index] - polygon[0])
  }

  if area < 0.0 { polygon.reversed() } else { copy polygon }
}

// Whether a polygon goes round some ground one way and some the other, as a rectangle does if two
// of its corners are swapped. Its sweep would leave out part of the real body.
pub fn is_twisted(polygon: [Point]) -> Bool {
  if polygon.is_empty() { return false }

  var reach = least_reach
  for corner in polygon { reach = max(reach, corner.max_abs_component()) }
  ring = polygon.map(corner => Dot.nearest(corner / reach * 1e11))

  // A line that goes there and back may cross itself at each corner, from rounding. One that does
  // so far more often is a tangle, whose areas could take minutes to work out.
  if has_more_crossings_than(ring.size + 1000, [ring]) { return true }

  // Rounding can twist corners that are in line, but only by a sliver of the grid's 1e22 squares.
  min(area_inside(ring), area_inside(ring.reversed())) > 1e14
}

fn area_inside(ring: Ring) -> F64 { union([ring]).sum(part => F64(double_area(part)) / 2.0) }

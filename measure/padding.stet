// Gives some thickness to the parts of an outline that have none.
//
// The grid can't hold ground that's thinner than its spacing, such as that of a pole which is towed
// along its own length. And where one move of a blade only touches the next, rounding can pull them
// apart. With some thickness, they overlap.

import vectors { vec2 }
import ../geometry/plane { Point }
import ../geometry/polygon { is_inside }

// Returns a rectangle inside each edge that has less than `thickness` of body behind it. They run
// counterclockwise, as the outline has to. An ordinary body needs none.
pub fn padding_for(outline: [Point], thickness: F64) -> List<List<Point>> {
  corners = spaced_apart(outline, thickness)
  if corners is [spot] {
    (along, across) = (vec2(thickness, 0.0), vec2(0.0, thickness))
    return [[spot + along, spot + across, spot - along, spot - across]]
  }

  var pads = List<List<Point>>()
  for index, from in corners {
    to = corners[(index + 1) % corners.size]
    length = (to - from).length()
    if length < thickness { continue }

    // An outline is thinnest next to a corner. Right at one, even a square is thin.
    inward = (to - from).perpendicular() * (thickness / length)
    share = min(4.0 * thickness / length, 0.5)
    if not [share, 1.0 - share].all(at => is_inside(outline, from.mix(to, at) + inward)) {
      pads.push([from, to, to + inward, from + inward])
    }
  }

  pads
}

// Leaves out each corner that's within `gap` of the last one that was kept.
fn spaced_apart(outline: [Point], gap: F64) -> List<Point> {
  var corners = List<Point>()
  for corner in outline {
    if corners.last() is some(last) and (corner - last).length() < gap { continue }
    corners.push(corner)
  }

  corners
}

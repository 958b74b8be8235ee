// What a chain may run into.

import ../geometry/figure { Figure }
import ../geometry/plane { Point, all_in_range, is_in_range }
import ../geometry/polygon { is_twisted }
import ../motion/chain { Unit }
import ../problem { Problem }

pub type Shape =
  // Holds its center and its radius.
  | post(Point, F64)
  // Points that are joined in order. It has no thickness and no inside, even if it closes.
  | line(List<Point>)
  // The corners of a solid polygon, in order, either way round.
  | block(List<Point>)

pub data Obstacle {
  shape: Shape,
  // Whether a body may overhang it, so that it meets only a unit's footprint.
  is_low: Bool = false,
}

// An obstacle is all the ground within its radius of its figure.
pub fn figure_of(shape: Shape) -> Figure {
  match shape {
    :post(center, _) => Figure.line([center, center])
    :line(points) => Figure.line(points)
    :block(corners) => Figure.polygon(corners)
  }
}

pub fn Obstacle.radius(self) -> F64 {
  if @shape is :post(_, radius) { radius } else { 0.0 }
}

// Returns the parts of a unit that an obstacle of this height can meet, in the unit's own frame.
pub fn parts_of(unit: Unit, is_low: Bool) -> List<Figure> {
  var parts = List<Figure>()
  if not unit.footprint.is_empty() { parts.push(Figure.polygon(unit.footprint)) }
  if not unit.outline.is_empty() and (parts.is_empty() or not is_low) {
    parts.push(Figure.polygon(unit.outline))
  }

  parts
}

// Further out than 1e10 tolerances, a gap would be lost in rounding. Each test is written so that a
// NaN fails it.
pub fn check_obstacles(obstacles: [Obstacle], tolerance: F64) fails Problem {
  limit = tolerance * 1e10
  for index, obstacle in obstacles {
    match obstacle.shape {
      :post(center, radius) => {
        if not (is_in_range(center, limit) and radius.abs() <= limit) {
          fail :obstacle_out_of_range(index)
        }

        if radius < 0.0 { fail :negative_radius(index) }
      }
      :line(points) => {
        if points.size < 2 { fail :too_few_points(index) }
        if not all_in_range(points, limit) { fail :obstacle_out_of_range(index) }
      }
      :block(corners) => {
        if corners.size < 3 { fail :too_few_points(index) }
        if not all_in_range(corners, limit) { fail :obstacle_out_of_range(index) }

        // A twist is judged against the distance from the origin, where it would be lost on a map.
        if is_twisted(corners.map(corner => corner - corners[0])) { fail :twisted_block(index) }
      }
    }
  }
}

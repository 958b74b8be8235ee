// Points, lines and solid polygons, and where two of them are nearest.

import ./plane { Point }
import ./polygon { winding_number }
import ./segment { Segment }

// Points that are joined in order. A solid figure ends where it starts, and has an inside.
pub type Figure { pub readonly points: List<Point>, is_solid: Bool } where points.size >= 2

pub fn Figure.line(take points: List<Point>) -> Figure {
  require points.size >= 2

  Figure { points, is_solid: false }
}

// With one corner that's just a point, and with two it's a line.
pub fn Figure.polygon(corners: [Point]) -> Figure {
  require not corners.is_empty()

  Figure { points: corners + [corners[0]], is_solid: true }
}

pub fn Figure.map(self, move: fn(Point) -> Point) -> Figure {
  Figure { points: @points.map(move), is_solid: @is_solid }
}

pub fn Figure.edge_count(self) -> Int { @points.size - 1 }

pub fn Figure.edge(self, index: Int) -> Segment {
  Segment { start: @points[index], end: @points[index + 1] }
}

// Ground that a polygon goes round twice is inside it too, as it is when that's swept. A point
// that's right on an edge may count either way.
pub fn Figure.encloses(self, point: Point) -> Bool {
  @is_solid and winding_number(@points, point) != 0
}

pub fn Figure.is_crossed_by(self, segment: Segment) -> Bool {
  for index in 0..@edge_count() {
    if @edge(index).crossing(segment) is not none { return true }
  }

  false
}

// Returns the least distance from any edge to a segment, even if that's inside the figure.
pub fn Figure.gap_from_edges(self, segment: Segment) -> F64 {
  var gap = F64.infinity()
  for index in 0..@edge_count() { gap = min(gap, @edge(index).gap_to(segment)) }
  gap
}

// Returns the shortest segment from a point of this figure to a point of the other. If they
// overlap, both its ends are at a point that they share.
pub fn Figure.bridge_to(self, other: Figure) -> Segment {
  // Unless their edges meet, one point tells whether all of a figure is inside the other.
  if @encloses(other.points[0]) {
    return Segment { start: other.points[0], end: other.points[0] }
  }

  if other.encloses(@points[0]) { return Segment { start: @points[0], end: @points[0] } }

  var shortest = Segment { start: @points[0], end: other.points[0] }
  for index in 0..@edge_count() {
    for other_index in 0..other.edge_count() {
      bridge = @edge(index).bridge_to(other.edge(other_index))
      if bridge.span().length_squared() < shortest.span().length_squared() { shortest = bridge }
    }
  }

  shortest
}

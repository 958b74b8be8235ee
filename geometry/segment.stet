// Straight line segments.

import ./plane { Point }

pub data Segment { start: Point, end: Point }

pub fn Segment.span(self) -> Point { @end - @start }

pub fn Segment.length(self) -> F64 { @span().length() }

pub fn Segment.direction(self) -> Point { @span() / @length() }

pub fn Segment.distance_to(self, point: Point) -> F64 {
  span = @span()
  offset = point - @start
  if offset.dot(span) <= 0.0 { return offset.length() }
  if (point - @end).dot(span) >= 0.0 { return (point - @end).length() }
  span.cross(offset).abs() / span.length()
}

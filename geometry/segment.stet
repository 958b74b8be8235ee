// Straight line segments.

import ./plane { Point, is_within }

pub data Segment { start: Point, end: Point }

pub fn Segment.span(self) -> Point { @end - @start }

pub fn Segment.length(self) -> F64 { @span().length() }

pub fn Segment.direction(self) -> Point { @span() / @length() }

// Returns the point that's this far from the start. Both ends are exact.
pub fn Segment.point_at(self, along: F64) -> Point {
  claim if @is_ordinary() and 0.0 <= along <= @length() {
    @has_point(result, along) and is_within(result, 1e21)
  } by {
    rounding_part_way(@start.x, @end.x, along, @length())
    rounding_part_way(@start.y, @end.y, along, @length())
  }

  if along == 0.0 { return @start }
  if along == @length() { return @end }
  @start + @direction() * along
}

pub fn Segment.distance_to(self, point: Point) -> F64 {
  span = @span()
  offset = point - @start
  if offset.dot(span) <= 0.0 { return offset.length() }
  if (point - @end).dot(span) >= 0.0 { return (point - @end).length() }
  span.cross(offset).abs() / span.length()
}

// The claims are written in terms of these definitions, which are never compiled.

// Whether its numbers are far from those where a float overflows or loses precision.
pub spec fn Segment.is_ordinary(self) -> Bool {
  opaque

  is_within(@start, 1e20) and is_within(@end, 1e20) and 1e-34 <= @length() <= 1e21
}

// Whether a point is on the segment, and this far from its start, within rounding.
pub spec fn Segment.has_point(self, point: Point, along: F64) -> Bool {
  if along == 0.0 { return identical(point, @start) }
  if along == @length() { return identical(point, @end) }
  0.0 < along < @length()
    and is_part_way(point.x, @start.x, @end.x, along / @length())
    and is_part_way(point.y, @start.y, @end.y, along / @length())
}

spec fn is_part_way(number: F64, from: F64, to: F64, share: F64) -> Bool {
  (number - (from + (to - from) * share)).abs() <= 1e-14 * max(max(from.abs(), to.abs()), 1e-20)
}

proof fn rounding_part_way(from: F64, to: F64, along: F64, length: F64) {
  require from.abs() <= 1e20, to.abs() <= 1e20, 1e-34 <= length <= 1e21, 0.0 <= along <= length

  claim is_part_way(from + (to - from) / length * along, from, to, along / length)
  claim (from + (to - from) / length * along).abs() <= 1e21

  share = along / length
  span = to - from
  size = max(max(from.abs(), to.abs()), 1e-20)
  prove 0.0 <= share <= 1.001
  prove span.abs() <= 2.001 * size
  prove (span * share).abs() <= 2.01 * size
  prove (span / length * along).abs() <= 2.01 * size
  prove (span / length * along - span * share).abs() <= 2e-15 * size
  close_sums(from, span / length * along, span * share, size)
}

proof fn close_sums(start: F64, a: F64, b: F64, size: F64) {
  require 1e-20 <= size <= 1e20, start.abs() <= size, b.abs() <= 2.01 * size
  require a.abs() <= 2.01 * size, (a - b).abs() <= 2e-15 * size

  claim ((start + a) - (start + b)).abs() <= 1e-14 * size
}

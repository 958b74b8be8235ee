// Straight line segments.

import ./plane { Point, is_within }

pub data Segment { start: Point, end: Point }

pub fn Segment.span(self) -> Point { @end - @start }

pub fn Segment.length(self) -> F64 { @span().length() }

pub fn Segment.direction(self) -> Point { @span() / @length() }

// Returns the point that's this far from the start. Both ends are exact.
pub fn Segment.point_at(self, along: F64) -> Point {
  claim if @is_ordinary() and 0.0 <= along <= @length() {
    @has_point(result, along) and is_within(result, 1e21)
  } by {
    rounding_part_way(@start.x, @end.x, along, @length())
    rounding_part_way(@start.y, @end.y, along, @length())
  }

  if along == 0.0 { return @start }
  if along == @length() { return @end }
  @start + @direction() * along
}

pub fn Segment.distance_to(self, point: Point) -> F64 {
  span = @span()
  offset = point - @start
  if offset.dot(span) <= 0.0 { return offset.length() }
  if (point - @end).dot(span) >= 0.0 { return (point - @end).length() }
  span.cross(offset).abs() / span.length()
}

// Returns how far along the segment its nearest point to this one is, from 0 to 1.
pub fn Segment.share_nearest(self, point: Point) -> F64 {
  (along, whole) = ((point - @start).dot(@span()), @span().length_squared())
  if along <= 0.0 { 0.0 } else if along >= whole { 1.0 } else { along / whole }
}

pub fn Segment.nearest_to(self, point: Point) -> Point { @start.mix(@end, @share_nearest(point)) }

// Returns the point where another segment crosses this one, or none if they only touch or don't
// meet.
pub fn Segment.crossing(self, other: Segment) -> Point? {
  (start_side, end_side) = (other.side_of(@start), other.side_of(@end))
  if start_side * end_side >= 0.0 or @side_of(other.start) * @side_of(other.end) >= 0.0 {
    return none
  }

  // If the two are in line, their sides are just rounding, and they may be far apart.
  point = @start.mix(@end, start_side / (start_side - end_side))
  float_error = 1e-14 * (point.max_abs_component() + @length() + other.length())
  if other.distance_to(point) <= float_error { point } else { none }
}

// It's positive to the left of the segment's line, and negative to the right.
fn Segment.side_of(self, point: Point) -> F64 { @span().cross(point - @start) }

// Returns the least distance between two segments.
pub fn Segment.gap_to(self, other: Segment) -> F64 {
  if @crossing(other) is not none { return 0.0 }

  min(
    min(@distance_to(other.start), @distance_to(other.end)),
    min(other.distance_to(@start), other.distance_to(@end)),
  )
}

// Returns the shortest segment from a point of this one to a point of the other.
pub fn Segment.bridge_to(self, other: Segment) -> Segment {
  if @crossing(other) is some(point) { return Segment { start: point, end: point } }

  bridges = [
    Segment { start: @start, end: other.nearest_to(@start) },
    Segment { start: @end, end: other.nearest_to(@end) },
    Segment { start: @nearest_to(other.start), end: other.start },
    Segment { start: @nearest_to(other.end), end: other.end },
  ]

  bridges.min_by(bridge => bridge.span().length_squared()) else panic("there are four")
}

// The claims are written in terms of these definitions, which are never compiled.

// Whether its numbers are far from those where a float overflows or loses precision.
pub spec fn Segment.is_ordinary(self) -> Bool {
  opaque

  is_within(@start, 1e20) and is_within(@end, 1e20) and 1e-34 <= @length() <= 1e21
}

// Whether a point is on the segment, and this far from its start, within rounding.
pub spec fn Segment.has_point(self, point: Point, along: F64) -> Bool {
  if along == 0.0 { return identical(point, @start) }
  if along == @length() { return identical(point, @end) }
  0.0 < along < @length()
    and is_part_way(point.x, @start.x, @end.x, along / @length())
    and is_part_way(point.y, @start.y, @end.y, along / @length())
}

spec fn is_part_way(number: F64, from: F64, to: F64, share: F64) -> Bool {
  (number - (from + (to - from) * share)).abs() <= 1e-14 * max(max(from.abs(), to.abs()), 1e-20)
}

proof fn rounding_part_way(from: F64, to: F64, along: F64, length: F64) {
  require from.abs() <= 1e20, to.abs() <= 1e20, 1e-34 <= length <= 1e21, 0.0 <= along <= length

  claim is_part_way(from + (to - from) / length * along, from, to, along / length)
  claim (from + (to - from) / length * along).abs() <= 1e21

  share = along / length
  span = to - from
  size = max(max(from.abs(), to.abs()), 1e-20)
  prove 0.0 <= share <= 1.001
  prove span.abs() <= 2.001 * size
  prove (span * share).abs() <= 2.01 * size
  prove (span / length * along).abs() <= 2.01 * size
  prove (span / length * along - span * share).abs() <= 2e-15 * size
  close_sums(from, span / length * along, span * share, size)
}

proof fn close_sums(start: F64, a: F64, b: F64, size: F64) {
  require 1e-20 <= size <= 1e20, start.abs() <= size, b.abs() <= 2.01 * size
  require a.abs() <= 2.01 * size, (a - b).abs() <= 2e-15 * size

  claim ((start + a) - (start + b)).abs() <= 1e-14 * size
}

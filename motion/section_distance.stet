// How near a section is to a point, which is what a stray measures.
//
// An arc is under half a turn. Nothing here works out its center, which may be so far away that it
// would swamp the rest.

part of section

import vectors { vec2 }
import ../geometry/box_tree { Bounds, bounds_of }

pub fn Section.bounds(self) -> Bounds {
  Bounds { low, high } = bounds_of(@chord)
  margin = vec2(1.0, 1.0) * @bow_of(@chord)
  Bounds { low: low - margin, high: high + margin }
}

// Each `part` below is the chord between two points of the section, and stands for all of the
// section between them. A stray measures several times a step, so the first two are inlined.

pub inline fn Section.distance_to(self, part: Segment, point: Point) -> F64 {
  if not @is_arc() { return part.distance_to(point) }
  (point - @nearest_to(part, point)).length()
}

pub inline fn Section.nearest_to(self, part: Segment, point: Point) -> Point {
  // `outward` is from the center to the point, times the curvature.
  (offset, left) = (point - @chord.start, @direction.perpendicular())
  outward = offset * @curvature() - left
  is_abreast = @how_far_past(part.start, point) > 0.0 and @how_far_past(part.end, point) < 0.0
  if is_abreast and outward.length_squared() > 0.0 {
    radii = outward.length()
    excess = @curvature() * offset.length_squared() - 2.0 * offset.dot(left)
    return point - outward * (excess / (radii * (1.0 + radii)))
  }

  is_nearer_start = (point - part.start).length_squared() <= (point - part.end).length_squared()
  if is_nearer_start { part.start } else { part.end }
}

// Returns a bound on how far apart two points get, if one goes steadily along the part and the
// other along its chord.
pub fn Section.bow_of(self, part: Segment) -> F64 {
  // The bow is an eighth of the curvature times the square of the arc's length. That square is up
  // to 2.47 times the chord's, for a half turn. A tiny arc's ends may be rounded further apart.
  squared = part.span().length_squared()
  squared * (1.0 + 0.37 * min(squared * @curvature() * @curvature(), 4.0)) * @curvature().abs()
    / 8.0
}

// Returns how far a point is ahead of a place on the section, the way that it goes there.
fn Section.how_far_past(self, place: Point, point: Point) -> F64 {
  (point - place).dot(@direction + (place - @chord.start).perpendicular() * @curvature())
}

// Returns how fast it turns left, in radians for each unit of length.
fn Section.curvature(self) -> F64 {
  if @is_arc() { @move.turn / @length() } else { 0.0 }
}

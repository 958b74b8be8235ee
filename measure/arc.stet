// A part of the path that strays are measured from: an arc of under half a turn, or a straight
// line.
//
// Nothing here works out an arc's center, which may be so far away that it would swamp the rest.

import vectors { vec2 }
import ../geometry/box_tree { Bounds, bounds_of }
import ../geometry/plane { Point }
import ../geometry/segment { Segment }
import ../motion/move { Move }
import ../motion/section { Section }

pub data Arc {
  chord: Segment,
  // The way that it leaves its start.
  direction: Point,
  // How fast it turns left, in radians for each unit of length.
  curvature: F64 = 0.0,
}

pub fn Arc.of(section: Section) -> Arc {
  curvature = section.move.turn / section.length()
  Arc { chord: section.chord, direction: section.direction, curvature }
}

pub fn Arc.is_straight(self) -> Bool { @curvature == 0.0 }

pub fn Arc.point_at(self, along: F64) -> Point {
  @chord.start + Move { distance: along, turn: @curvature * along }.span().rotate(@direction)
}

pub fn Arc.bounds(self) -> Bounds {
  Bounds { low, high } = bounds_of(@chord)
  margin = vec2(1.0, 1.0) * @bow_of(@chord)
  Bounds { low: low - margin, high: high + margin }
}

// Each `part` below is the chord between two points of the arc, and stands for the arc between
// them.

pub fn Arc.distance_to(self, part: Segment, point: Point) -> F64 {
  if @is_straight() { return part.distance_to(point) }
  (point - @nearest_to(part, point)).length()
}

pub fn Arc.nearest_to(self, part: Segment, point: Point) -> Point {
  // `outward` is from the center to the point, times the curvature.
  (offset, left) = (point - @chord.start, @direction.perpendicular())
  outward = offset * @curvature - left
  is_abreast = @how_far_past(part.start, point) > 0.0 and @how_far_past(part.end, point) < 0.0
  if is_abreast and outward.length_squared() > 0.0 {
    radii = outward.length()
    excess = @curvature * offset.length_squared() - 2.0 * offset.dot(left)
    return point - outward * (excess / (radii * (1.0 + radii)))
  }

  is_nearer_start = (point - part.start).length_squared() <= (point - part.end).length_squared()
  if is_nearer_start { part.start } else { part.end }
}

// Returns a bound on how far apart two points get, if one goes steadily along the part and the
// other along its chord.
pub fn Arc.bow_of(self, part: Segment) -> F64 {
  // The bow is an eighth of the curvature times the square of the arc's length. That square is up
  // to 2.47 times the chord's, for a half turn. A tiny arc's ends may be rounded further apart.
  squared = part.span().length_squared()
  squared * (1.0 + 0.37 * min(squared * @curvature * @curvature, 4.0)) * @curvature.abs() / 8.0
}

// Returns how far a point is ahead of a place on the arc, the way that the arc goes there.
fn Arc.how_far_past(self, place: Point, point: Point) -> F64 {
  (point - place).dot(@direction + (place - @chord.start).perpendicular() * @curvature)
}

// How near a body comes to a segment, while each of its points moves in a straight line.

import vectors { vec2 }
import ../geometry/figure { Figure }
import ../geometry/plane { Point }
import ../geometry/segment { Segment }

// Where a unit stands. Partway through a glide that turns, the direction is shorter than 1, and the
// body is smaller by as much.
pub data Frame { axle: Point, direction: Point }

// A move in which each point of a unit goes straight from where one frame has it to the other.
pub data Glide { from: Frame, to: Frame }

pub fn Glide.at(self, share: F64) -> Frame {
  Frame {
    axle: @from.axle.mix(@to.axle, share),
    direction: @from.direction.mix(@to.direction, share),
  }
}

pub fn Glide.track(self) -> Segment { Segment { start: @from.axle, end: @to.axle } }

// Returns a bound on how far any point within `radius` of the axle moves.
pub fn Glide.movement(self, radius: F64) -> F64 {
  @track().length() + (@to.direction - @from.direction).length() * radius
}

// Returns a bound that the gap between a part and a segment never falls below. It's exact if the
// glide doesn't turn, and halving the glide quarters its error.
//
// Two shapes that start apart are nearest at a corner of one of them. So this follows the part's
// corners over the ground, and the segment's ends through the unit's frame.
pub fn Glide.least_gap(self, part: Figure, segment: Segment) -> F64 {
  at_first = @from.view_of(segment)
  if part.encloses(at_first.start) or part.is_crossed_by(at_first) { return 0.0 }

  at_last = @to.view_of(segment)
  var gap = @least_gap_to_point(part, Segment { start: at_first.start, end: at_last.start })
  if segment.start == segment.end { return gap }

  gap = min(gap, @least_gap_to_point(part, Segment { start: at_first.end, end: at_last.end }))
  for corner in part.points[1..] {
    trail = Segment { start: @from.to_ground(corner), end: @to.to_ground(corner) }
    gap = min(gap, trail.gap_to(segment))
  }

  gap
}

// `trail` joins the first and last places where the unit sees a fixed point. Between them it sees
// an arc, which is never further from that line than `bow`, on the ground.
fn Glide.least_gap_to_point(self, part: Figure, trail: Segment) -> F64 {
  directions = Segment { start: @from.direction, end: @to.direction }
  least_scale = directions.distance_to(vec2(0.0, 0.0))
  bow = directions.length() * trail.length() / 4.0
  part.gap_from_edges(trail) * least_scale - bow
}

pub fn Frame.to_ground(self, point: Point) -> Point { @axle + point.rotate(@direction) }

// Returns where a segment on the ground lies in this frame.
fn Frame.view_of(self, segment: Segment) -> Segment {
  back = vec2(@direction.x, -@direction.y) / @direction.length_squared()
  Segment { start: (segment.start - @axle).rotate(back), end: (segment.end - @axle).rotate(back) }
}

// The leader's path, as straight legs.

import ../geometry/plane { Point }
import ../geometry/segment { Segment }

// Joins the points into legs, and ignores any detail that's smaller than `rounding`.
//
// Such detail would do harm. Where an arc meets a line, two points that are meant to be the same
// can make a tiny leg that points backward, and folds the first hitch. And a chain whose hitches
// are far behind its axles magnifies the wobble in points that are meant to be in line.
pub fn legs_through(points: [Point], rounding: F64) -> List<Segment> {
  claim result.size <= max(points.size - 1, 0)

  distinct = without_repeats(points, rounding)
  var legs = List<Segment>(), first = 0
  for last in 1..distinct.size {
    if last + 1 < distinct.size and is_in_line(distinct[first..last + 2], rounding) { continue }
    legs.push(Segment { start: distinct[first], end: distinct[last] })
    first = last
  }

  legs
}

fn without_repeats(points: [Point], rounding: F64) -> List<Point> {
  var distinct = List<Point>()
  for point in points {
    if distinct.last() is some(last) and (point - last).length() <= rounding { continue }
    distinct.push(point)
  }

  distinct
}

// All but the last point are known to be in line. So a corner would show at the one before it, and
// a gentle curve in the middle.
fn is_in_line(points: [Point], rounding: F64) -> Bool {
  chord = Segment { start: points[0], end: points[points.size - 1] }
  chord.distance_to(points[points.size - 2]) <= rounding
    and chord.distance_to(points[points.size / 2]) <= rounding
}

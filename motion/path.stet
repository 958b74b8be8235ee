// The leader's path, as straight legs.

import ../geometry/plane { Point }
import ../geometry/segment { Segment }

// Joins the points into legs, and ignores any detail that's smaller than `rounding`.
//
// Such detail would do harm. Where an arc meets a line, two points that are meant to be the same
// can make a tiny leg that points backward, and folds the first hitch. And a chain whose hitches
// are far behind its axles magnifies the wobble in points that are meant to be in line.
pub fn legs_through(points: [Point], rounding: F64) -> List<Segment> {
  claim result.size <= max(points.size - 1, 0)

  distinct = without_repeats(points, rounding)
  var legs = List<Segment>(), first = 0
  for last in 1..distinct.size {
    if last + 1 < distinct.size {
      onward = chord(points, distinct[first], distinct[last + 1])
      if onward.distance_to(points[distinct[last]]) <= rounding { continue }
    }

    // There's no sharp corner before `last`, but there may be a gentle curve.
    while first < last {
      end = end_of_leg(points, distinct, first, last, rounding)
      legs.push(chord(points, distinct[first], distinct[end]))
      first = end
    }
  }

  legs
}

// Returns the position of each point that isn't a repeat of the last such point.
fn without_repeats(points: [Point], rounding: F64) -> List<Int> {
  var distinct = List<Int>()
  for index, point in points {
    if distinct.last() is some(last) and (point - points[last]).length() <= rounding { continue }
    distinct.push(index)
  }

  distinct
}

// Returns how far toward `last` a leg from `first` can go and still pass by every point. Both are
// positions in `distinct`, and so is the result.
fn end_of_leg(points: [Point], distinct: [Int], first: Int, last: Int, rounding: F64) -> Int {
  var end = first + 1, too_far = last + 1, trial = last
  while end + 1 < too_far {
    if is_in_line(points, distinct[first], distinct[trial], rounding) {
      end = trial
    } else {
      too_far = trial
    }

    trial = (end + too_far) / 2
  }

  end
}

fn is_in_line(points: [Point], from: Int, to: Int, rounding: F64) -> Bool {
  leg = chord(points, from, to)
  every index in from + 1..to { leg.distance_to(points[index]) <= rounding }
}

fn chord(points: [Point], from: Int, to: Int) -> Segment {
  Segment { start: points[from], end: points[to] }
}

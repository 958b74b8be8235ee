// The leader's path, as straight legs.

import ../geometry/plane { Point, is_within }
import ../geometry/segment { Segment }
import ./repeats { Remaining, are_repeats, without_repeats }

// `starts` has the position of the point that each leg starts at, in the path as it was given.
// That's how a caller is told which leg is too short.
pub data Legs { segments: List<Segment>, starts: List<Int> } where segments.size == starts.size

// Joins the points into legs, and ignores any detail that's smaller than `float_error`.
//
// Such detail would do harm, since a chain whose hitches are far behind its axles magnifies the
// wobble in points that are meant to be in line.
pub fn legs_through(remaining: Remaining, float_error: F64) -> Legs {
  claim if remaining.points.is_empty() {
    result.segments.is_empty()
  } else {
    traces(result.segments, remaining.points, float_error)
  }

  claim if is_straight_path(remaining.points, float_error) { result.segments.size <= 1 }
  claim if not result.segments.is_empty() {
    identical(result.segments[0].start, remaining.points[0])
      and is_at_end(result.segments[result.segments.size - 1].end, remaining.points, float_error)
  }

  claim if float_error >= 1e-34 and (every point in remaining.points { is_within(point, 1e20) }) {
    result.are_ordinary()
  }

  Remaining { points, positions } = remaining
  if points.is_empty() { return Legs { segments: [], starts: [] } }

  corners = corners_of(points, float_error)
  segments = List.filled_by(corners.size - 1, at => chord(points, corners[at], corners[at + 1]))

  // These are the corners that `traces` says exist.
  prove traces_by(corners, segments, points, float_error)
  Legs { segments, starts: List.filled_by(segments.size, at => positions[corners[at]]) }
}

// Whether the next leg goes back along the line of the one before it, within `float_error`.
pub fn doubles_back(leg: Segment, next: Segment, float_error: F64) -> Bool {
  leg.span().dot(next.span()) < 0.0
    and leg.span().cross(next.span()).abs() <= float_error * max(leg.length(), next.length())
}

// Returns the position of the point that each leg starts at, and then of where the last one ends.
fn corners_of(points: [Point], float_error: F64) -> List<Int> {
  require not points.is_empty()

  claim leads_to(result, points, float_error, result[result.size - 1])
  claim are_repeats(points, result[result.size - 1], points.size, float_error)
  claim if is_straight_path(points, float_error) { result.size <= 2 }

  distinct = without_repeats(points, float_error)
  var corners: List<Int> = [0], first = 0
  for last in 1..distinct.size {
    invariant 0 <= first < last and leads_to(corners, points, float_error, distinct[first])
    invariant if last == distinct.size { first == last - 1 }
    invariant if is_straight_path(points, float_error) {
      corners.size <= 2 and (last == distinct.size or (first == 0 and corners.size == 1))
    }

    if last + 1 < distinct.size {
      onward = chord(points, distinct[first], distinct[last + 1])
      if onward.distance_to(points[distinct[last]]) <= float_error { continue }
    }

    // There's no sharp corner before `last`, but there may be a gentle curve.
    while first < last {
      decreases last - first
      invariant 0 <= first <= last and leads_to(corners, points, float_error, distinct[first])
      invariant if is_straight_path(points, float_error) {
        (first == 0 and corners.size == 1) or (first == last and corners.size == 2)
      }

      first = end_of_leg(points, distinct, first, last, float_error)
      corners.push(distinct[first])
    }
  }

  corners
}

// Returns how far toward `last` a leg from `first` can go and still pass by every point. Both are
// positions in `distinct`, and so is the result.
fn end_of_leg(points: [Point], distinct: [Int], first: Int, last: Int, float_error: F64) -> Int {
  require 0 <= first < last < distinct.size

  claim first < result <= last
  claim result == first + 1 or lie_in_line(points, distinct[first], distinct[result], float_error)
  claim if lie_in_line(points, distinct[first], distinct[last], float_error) { result == last }

  var end = first + 1, too_far = last + 1, trial = last
  while end + 1 < too_far {
    decreases too_far - end
    invariant first < end < too_far <= last + 1
    invariant if end + 1 < too_far { end < trial < too_far }
    invariant if lie_in_line(points, distinct[first], distinct[last], float_error) {
      end == last or trial == last
    }

    if is_in_line(points, distinct[first], distinct[trial], float_error) {
      end = trial
    } else {
      too_far = trial
    }

    trial = (end + too_far) / 2
  }

  end
}

fn is_in_line(points: [Point], from: Int, to: Int, float_error: F64) -> Bool {
  claim result == lie_in_line(points, from, to, float_error)

  leg = chord(points, from, to)
  leg.length() > float_error
    and every index in from + 1..to { leg.distance_to(points[index]) <= float_error }
}

fn chord(points: [Point], from: Int, to: Int) -> Segment {
  Segment { start: points[from], end: points[to] }
}

// The claims are written in terms of these definitions, which are never compiled.

pub spec fn Legs.are_ordinary(self) -> Bool {
  every leg in @segments { leg.is_ordinary() }
}

pub spec fn is_at_end(point: Point, points: [Point], float_error: F64) -> Bool {
  end = points.last() else return false
  identical(point, end) or (end - point).length() <= float_error
}

// Whether the legs go from the first point to the last, through points of the path in their order,
// and pass by all the others.
pub spec fn traces(legs: [Segment], points: [Point], float_error: F64) -> Bool {
  any corners: List<Int> { traces_by(corners, legs, points, float_error) }
}

spec fn traces_by(corners: [Int], legs: [Segment], points: [Point], float_error: F64) -> Bool {
  end = corners.last() else return false
  leads_to(corners, points, float_error, end)
    and are_repeats(points, end, points.size, float_error)
    and legs.size == corners.size - 1
    and every at, leg in legs {
      identical(leg, Segment { start: points[corners[at]], end: points[corners[at + 1]] })
    }
}

// Whether legs between these corners go from the first point to the one at `end`.
spec fn leads_to(corners: [Int], points: [Point], float_error: F64, end: Int) -> Bool {
  corners.first() == 0
    and corners.last() == end
    and (every corner in corners { 0 <= corner < points.size })
    and every at in 0..corners.size - 1 {
      is_leg(points, corners[at], corners[at + 1], float_error)
    }
}

// Whether a leg may join two points. It isn't tiny, and passes by all the points between them.
spec fn is_leg(points: [Point], from: Int, to: Int, float_error: F64) -> Bool {
  0 <= from < to < points.size
    and not ((points[to] - points[from]).length() <= float_error)
    and (are_repeats(points, from, to, float_error) or lie_in_line(points, from, to, float_error))
}

// Whether two points are apart, and those between them are on the segment that joins them.
spec fn lie_in_line(points: [Point], from: Int, to: Int, float_error: F64) -> Bool {
  start = points.get(from) else return false
  end = points.get(to) else return false
  (end - start).length() > float_error and every index in from + 1..to {
    Segment { start, end }.distance_to(points[index]) <= float_error
  }
}

// Whether each point is on the way from the first to any later one, within `float_error`.
pub spec fn is_straight_path(points: [Point], float_error: F64) -> Bool {
  every to in 2..points.size {
    are_repeats(points, 0, to, float_error) or lie_in_line(points, 0, to, float_error)
  }
}

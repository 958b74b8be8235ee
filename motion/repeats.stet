// The points of a path that aren't repeats.

import ../geometry/plane { Point }

// Some points of a path, and the position that each has in the path as it was given.
pub data Remaining { points: List<Point>, positions: List<Int> } where points.size == positions.size

// Leaves out each point that's within `leeway` of the last one kept. Where two pieces of a path
// don't quite meet, the tiny leg between them could point any way, and fold the first hitch.
pub fn remaining_points(path: [Point], leeway: F64) -> Remaining {
  claim if path.is_empty() {
    result.points.is_empty()
  } else {
    remain_of(result.points, path, leeway)
  }

  var positions = without_repeats(path, leeway)

  // If the path's last point is a repeat, it takes the place of the point that it repeats.
  if not path.is_empty() { positions[positions.size - 1] = path.size - 1 }
  Remaining { points: positions.map(at => path[at]), positions }
}

// Returns the position of each point that's further than `distance` from the last such point.
pub fn without_repeats(points: [Point], distance: F64) -> List<Int> {
  claim leaves_out_repeats(result, points, points.size, distance)

  var distinct = List<Int>()
  for index, point in points {
    if distinct.last() is some(last) and (point - points[last]).length() <= distance { continue }
    distinct.push(index)
  }

  distinct
}

// The claims are written in terms of these definitions, which are never compiled.

// Whether the points in `from..to` are all within `distance` of the first of them.
pub spec fn are_repeats(points: [Point], from: Int, to: Int, distance: F64) -> Bool {
  0 <= from < to <= points.size
    and every index in from + 1..to { (points[index] - points[from]).length() <= distance }
}

// Whether `distinct` has the positions of the first `count` points, apart from repeats.
spec fn leaves_out_repeats(distinct: [Int], points: [Point], count: Int, distance: F64) -> Bool {
  last = distinct.last() else return count == 0
  distinct[0] == 0
    and (every at in distinct { 0 <= at < count })
    and (every a in 0..distinct.size {
      every b in a + 1..distinct.size { distinct[a] < distinct[b] }
    })
    and (every at in 1..distinct.size {
      is_next_kept(points, distinct[at - 1], distinct[at], distance)
    })
    and are_repeats(points, last, count, distance)
}

// Whether the point at `to` is the first since the one at `from` that doesn't repeat it.
spec fn is_next_kept(points: [Point], from: Int, to: Int, distance: F64) -> Bool {
  are_repeats(points, from, to, distance)
    and to < points.size
    and not ((points[to] - points[from]).length() <= distance)
}

// Whether these are the points that aren't repeats, with the path's last point in the last place.
pub spec fn remain_of(remaining: [Point], points: [Point], distance: F64) -> Bool {
  any kept: List<Int> { remain_by(kept, remaining, points, distance) }
}

spec fn remain_by(kept: [Int], remaining: [Point], points: [Point], distance: F64) -> Bool {
  leaves_out_repeats(kept, points, points.size, distance)
    and remaining.size == kept.size
    and identical(remaining.last(), points.last())
    and every at in 0..kept.size - 1 { identical(remaining[at], points[kept[at]]) }
}

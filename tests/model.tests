// A slow, plain model of a chain. It integrates each unit's heading in small fixed steps, straight
// from the rule that an axle has no sideways speed, and calls none of the package's code.
import tow { Point, Unit, point }

pub data Snapshot {
  traveled: F64,
  headings: List<F64>,
  leader: Point,
  axles: List<Point>,
  hitch_angles: List<F64>,
}

// A part of the leader's way. It's an arc round `center` if it turns, and straight otherwise.
pub data Piece { start: Point, forward: Point, length: F64, turn: F64 = 0.0, center: Point? = none }

pub fn pieces_of(path: [Point], radius: F64) -> List<Piece> {
  var pieces = List<Piece>()
  for at in 0..path.size - 1 {
    leg = path[at + 1] - path[at]
    forward = leg / leg.length()
    (from, to) = (radius * room_at(path, at), leg.length() - radius * room_at(path, at + 1))
    pieces.push(Piece { start: path[at] + forward * from, forward, length: max(to - from, 0.0) })

    turn = turn_at(path, at + 1)
    if radius > 0.0 and turn != 0.0 {
      start = path[at] + forward * to
      center = start + forward.perpendicular() * radius.copysign(turn)
      pieces.push(Piece { start, forward, length: radius * turn.abs(), turn, center })
    }
  }

  pieces
}

// Returns the greatest corner radius that each leg has room for.
pub fn greatest_radii(path: [Point]) -> List<F64> {
  List.filled_by(path.size - 1, at => {
    (path[at + 1] - path[at]).length() / (room_at(path, at) + room_at(path, at + 1))
  })
}

// Returns how much of each leg a corner takes, for a radius of 1.
fn room_at(path: [Point], at: Int) -> F64 { (turn_at(path, at) / 2.0).tan().abs() }

fn turn_at(path: [Point], at: Int) -> F64 {
  if at == 0 or at == path.size - 1 { return 0.0 }
  (before, after) = (path[at] - path[at - 1], path[at + 1] - path[at])
  before.cross(after).atan2(before.dot(after))
}

pub fn Piece.point_at(self, along: F64) -> Point {
  center = @center else return @start + @forward * along
  center + (@start - center).rotate(toward(@turned_at(along)))
}

fn Piece.turned_at(self, along: F64) -> F64 {
  if @turn == 0.0 { 0.0 } else { @turn * along / @length }
}

// Returns how far a spot is from the part that's from `low` to `high` along the piece.
fn Piece.distance_to(self, spot: Point, low: F64, high: F64) -> F64 {
  abreast = if @center is some(center) {
    (from, to) = (@start - center, spot - center)
    from.cross(to).atan2(from.dot(to)) / @turn * @length
  } else {
    (spot - @start).dot(@forward)
  }

  min(
    (@point_at(abreast.clamp(low, high)) - spot).length(),
    min((@point_at(low) - spot).length(), (@point_at(high) - spot).length()),
  )
}

// Returns the chain at least every `spacing` along the path and every 0.02 radians round an arc,
// and on both sides of each corner. It stops when the leader has gone as far as `until`.
pub fn snapshots(
  path: [Point],
  units: [Unit],
  spacing: F64,
  until: F64 = F64.infinity(),
  radius: F64 = 0.0,
) -> List<Snapshot> {
  var course = course_of(path[1] - path[0]), headings = List<F64>()
  for unit in units {
    headings.push((headings.last() else course) - unit.start_angle)
  }

  var all = List<Snapshot>(), before = 0.0
  for piece in pieces_of(path, radius) {
    if before > until { break }

    course += course_of(piece.forward.rotate(toward(-course)))
    length = min(until - before, piece.length)
    turn = piece.turned_at(length)
    ticks = max(max(length / spacing, turn.abs() / 0.02).ceil(), 1.0).to_int()
      else panic("a path is finite")
    for tick in 0..=ticks {
      if tick > 0 {
        headings = runge_kutta(units, course, turn / F64(ticks), headings, length / F64(ticks))
        course += turn / F64(ticks)
      }

      along = length * (F64(tick) / F64(ticks))
      leader = piece.point_at(along)
      all.push(Snapshot {
        traveled: before + along,
        headings,
        leader,
        axles: axles_of(units, leader, headings),
        hitch_angles: List.filled_by(
          units.size,
          at => (headings.get(at - 1) else course) - headings[at],
        ),
      })
    }

    before += piece.length
  }

  all
}

// Returns the points of a path that a run follows.
pub fn remaining_points(path: [Point], tolerance: F64) -> List<Point> {
  var kept: List<Point> = [path[0]]
  for index in 1..path.size {
    if (path[index] - kept[kept.size - 1]).length() > tolerance / 4.0 {
      kept.push(path[index])
    } else if index == path.size - 1 {
      kept[kept.size - 1] = path[index]
    }
  }

  kept
}

// Returns the positions of the points that stay, if a path has no room for its arcs as it's given.
pub fn points_that_stay(path: [Point], tolerance: F64) -> List<Int> {
  var kept: List<Int> = [0]
  while kept.last() is some(from) and from < path.size - 1 {
    var furthest = from + 1
    for to in from + 2..path.size {
      if is_all_but_straight(path[from..to + 1], tolerance) { furthest = to }
    }

    kept.push(furthest)
  }

  // Each leg's end goes back to the point of that leg where the path bends most, if it can.
  ends = copy kept
  for at in 1..ends.size - 1 {
    (before, after) = (kept[at - 1], ends[at + 1])
    across = pieces_of([path[before], path[after]], 0.0)[0]
    offsets = path.map(spot => across.distance_to(spot, 0.0, across.length))
    var bend = ends[at]
    for other in ends[at - 1] + 1..ends[at] {
      if offsets[other] > offsets[bend] + 1e-11 { bend = other }
    }

    if is_all_but_straight(path[before..bend + 1], tolerance)
        and is_all_but_straight(path[bend..after + 1], tolerance) {
      kept[at] = bend
    }
  }

  kept
}

// Whether the points all go onward along the leg from the first to the last, and keep near to it.
fn is_all_but_straight(points: [Point], tolerance: F64) -> Bool {
  forward = toward(course_of(points[points.size - 1] - points[0]))
  every at in 1..points.size {
    forward.dot(points[at] - points[at - 1]) > 0.0
      and forward.cross(points[at] - points[0]).abs() <= tolerance / 4.0
  }
}

// Returns how far a spot is from a unit's own stretch of the path, when the leader has gone as far
// as `traveled`.
pub fn distance_to_stretch(
  pieces: [Piece],
  units: [Unit],
  unit: Int,
  traveled: F64,
  spot: Point,
) -> F64 {
  own = units[unit].axle_distance
  reach = own + units[..unit].sum(ahead => ahead.axle_distance + ahead.hitch_offset.abs())
  lead = -own - units[..unit].sum(ahead => ahead.axle_distance + ahead.hitch_offset)
  (from, to) = (traveled - 3.0 * reach, traveled + 3.0 * max(lead, 0.0))

  var nearest = F64.infinity(), before = 0.0
  for index, piece in pieces {
    // The part of this piece that's in the stretch. The first and last pieces go straight on.
    low = if index == 0 { from - before } else { max(from - before, 0.0) }
    high = if index == pieces.size - 1 { to - before } else { min(to - before, piece.length) }
    if low <= high { nearest = min(nearest, piece.distance_to(spot, low, high)) }
    before += piece.length
  }

  nearest
}

pub fn toward(heading: F64) -> Point { point(heading.cos(), heading.sin()) }

fn course_of(span: Point) -> F64 { span.y.atan2(span.x) }

fn axles_of(units: [Unit], leader: Point, headings: [F64]) -> List<Point> {
  var hitch = leader, axles = List<Point>()
  for index, unit in units {
    axles.push(hitch - toward(headings[index]) * unit.axle_distance)
    hitch -= toward(headings[index]) * (unit.axle_distance + unit.hitch_offset)
  }

  axles
}

// Each unit turns just fast enough to cancel its hitch's sideways speed at the axle.
fn turn_rates(units: [Unit], course: F64, headings: [F64]) -> List<F64> {
  var velocity = toward(course), rates = List<F64>()
  for index, unit in units {
    left = toward(headings[index]).perpendicular()
    rate = velocity.dot(left) / unit.axle_distance
    rates.push(rate)
    velocity -= left * (rate * (unit.axle_distance + unit.hitch_offset))
  }

  rates
}

// The leader's course changes by `turn` on the way.
fn runge_kutta(units: [Unit], course: F64, turn: F64, headings: [F64], distance: F64) -> List<F64> {
  a = turn_rates(units, course, headings)
  b = turn_rates(units, course + turn / 2.0, nudged(headings, a, distance / 2.0))
  c = turn_rates(units, course + turn / 2.0, nudged(headings, b, distance / 2.0))
  d = turn_rates(units, course + turn, nudged(headings, c, distance))
  nudged(
    headings,
    List.filled_by(units.size, i => a[i] + 2.0 * (b[i] + c[i]) + d[i]),
    distance / 6.0,
  )
}

fn nudged(headings: [F64], rates: [F64], distance: F64) -> List<F64> {
  List.filled_by(headings.size, index => headings[index] + rates[index] * distance)
}

// A slow, plain model of a chain. It integrates each unit's heading in small fixed steps, straight
// from the rule that an axle has no sideways speed, and calls none of the package's code.
import tow { Point, Unit, point }

pub data Snapshot {
  traveled: F64,
  headings: List<F64>,
  leader: Point,
  axles: List<Point>,
  hitch_angles: List<F64>,
}

// Returns the chain at least every `spacing` along the path, and on both sides of each corner.
// It stops when the leader has gone as far as `until`.
pub fn snapshots(
  path: [Point],
  units: [Unit],
  spacing: F64,
  until: F64 = F64.infinity(),
) -> List<Snapshot> {
  var course = course_of(path[1] - path[0]), headings = List<F64>()
  for unit in units {
    headings.push((headings.last() else course) - unit.start_angle)
  }

  var all = List<Snapshot>(), before = 0.0
  for index in 1..path.size {
    if before > until { break }

    leg = path[index] - path[index - 1]
    course += course_of(leg.rotate(toward(-course)))
    span = leg * min((until - before) / leg.length(), 1.0)
    ticks = max((span.length() / spacing).ceil(), 1.0).to_int() else panic("a path is finite")
    for tick in 0..=ticks {
      if tick > 0 {
        headings = runge_kutta(units, course, headings, span.length() / F64(ticks))
      }

      share = F64(tick) / F64(ticks)
      leader = path[index - 1] + span * share
      all.push(Snapshot {
        traveled: before + span.length() * share,
        headings,
        leader,
        axles: axles_of(units, leader, headings),
        hitch_angles: List.filled_by(
          units.size,
          at => (headings.get(at - 1) else course) - headings[at],
        ),
      })
    }

    before += leg.length()
  }

  all
}

// Returns the points of a path that a run follows.
pub fn remaining_points(path: [Point], tolerance: F64) -> List<Point> {
  var kept: List<Point> = [path[0]]
  for index in 1..path.size {
    if (path[index] - kept[kept.size - 1]).length() > tolerance / 4.0 {
      kept.push(path[index])
    } else if index == path.size - 1 {
      kept[kept.size - 1] = path[index]
    }
  }

  kept
}

// Returns how far a spot is from a unit's own stretch of the path, when the leader has gone as far
// as `traveled`.
pub fn distance_to_stretch(
  path: [Point],
  units: [Unit],
  unit: Int,
  traveled: F64,
  spot: Point,
) -> F64 {
  own = units[unit].axle_distance
  reach = own + units[..unit].sum(ahead => ahead.axle_distance + ahead.hitch_offset.abs())
  lead = -own - units[..unit].sum(ahead => ahead.axle_distance + ahead.hitch_offset)
  (from, to) = (traveled - 3.0 * reach, traveled + 3.0 * max(lead, 0.0))

  var nearest = F64.infinity(), before = 0.0
  for index in 1..path.size {
    span = path[index] - path[index - 1]
    length = span.length()

    // The part of this piece that's in the stretch. The first and last pieces go straight on.
    low = if index == 1 { from - before } else { max(from - before, 0.0) }
    high = if index == path.size - 1 { to - before } else { min(to - before, length) }
    if low <= high {
      along = ((spot - path[index - 1]).dot(span) / length).clamp(low, high)
      nearest = min(nearest, (path[index - 1] + span * (along / length) - spot).length())
    }

    before += length
  }

  nearest
}

pub fn toward(heading: F64) -> Point { point(heading.cos(), heading.sin()) }

fn course_of(span: Point) -> F64 { span.y.atan2(span.x) }

fn axles_of(units: [Unit], leader: Point, headings: [F64]) -> List<Point> {
  var hitch = leader, axles = List<Point>()
  for index, unit in units {
    axles.push(hitch - toward(headings[index]) * unit.axle_distance)
    hitch -= toward(headings[index]) * (unit.axle_distance + unit.hitch_offset)
  }

  axles
}

// Each unit turns just fast enough to cancel its hitch's sideways speed at the axle.
fn turn_rates(units: [Unit], course: F64, headings: [F64]) -> List<F64> {
  var velocity = toward(course), rates = List<F64>()
  for index, unit in units {
    left = toward(headings[index]).perpendicular()
    rate = velocity.dot(left) / unit.axle_distance
    rates.push(rate)
    velocity -= left * (rate * (unit.axle_distance + unit.hitch_offset))
  }

  rates
}

fn runge_kutta(units: [Unit], course: F64, headings: [F64], distance: F64) -> List<F64> {
  a = turn_rates(units, course, headings)
  b = turn_rates(units, course, nudged(headings, a, distance / 2.0))
  c = turn_rates(units, course, nudged(headings, b, distance / 2.0))
  d = turn_rates(units, course, nudged(headings, c, distance))
  nudged(
    headings,
    List.filled_by(units.size, i => a[i] + 2.0 * (b[i] + c[i]) + d[i]),
    distance / 6.0,
  )
}

fn nudged(headings: [F64], rates: [F64], distance: F64) -> List<F64> {
  List.filled_by(headings.size, index => headings[index] + rates[index] * distance)
}

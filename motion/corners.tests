import math { pi }
import vectors { vec2 }
import ../geometry/plane { Point, direction_at }
import ./legs { legs_through }
import ./repeats { remaining_points }

const street: List<Point> = [vec2(0.0, 0.0), vec2(32.0, 0.0), vec2(32.0, 42.0)]

fn legs_of(points: [Point]) -> Legs { legs_through(remaining_points(points, 0.0), 1e-11) }

fn rounded(points: [Point], radius: F64) -> List<Section> {
  sections_of(legs_of(points), radius, 1e-11)
}

fn expect_near(found: Point, expected: Point) { expect (found - expected).length() < 1e-13 }

test "a corner becomes an arc that's tangent to both legs, to either side" {
  side = each(1.0, -1.0)
  sections = rounded(street.map(corner => vec2(corner.x, corner.y * side)), 12.0)
  [before, arc, after] = sections else panic("there are three sections")
  expect before.length().is_near(20.0, 1e-13) and after.length().is_near(30.0, 1e-13)
  expect arc.move == Move { distance: 6.0 * pi, turn: side * pi / 2.0 }
  expect before.chord.end == arc.chord.start and arc.chord.end == after.chord.start
  expect_near(before.point_at(7.0), vec2(7.0, 0.0))
  expect_near(after.point_at(7.0), vec2(32.0, 19.0 * side))

  angle = each(0.0, 0.3, 1.0, pi / 2.0)
  expect_near(arc.facing_at(12.0 * angle), direction_at(angle * side))
  expect_near(
    arc.point_at(12.0 * angle),
    vec2(20.0 + 12.0 * angle.sin(), side * 12.0 * (1.0 - angle.cos())),
  )
}

test "with no radius, or no corner, each leg is a section" {
  (points, radius) = each((street, 0.0), (street[..2], 1e20))
  expect rounded(points, radius) == legs_of(points).segments.map(leg => Section.of_leg(leg))
}

test "arcs that use up their legs meet each other, and the ends of the path" {
  points = [vec2(0.0, 0.0), vec2(12.0, 0.0), vec2(12.0, 24.0), vec2(0.0, 24.0)]
  sections = rounded(points, 12.0 + each(-1e-12, 0.0, 1e-10))
  [first, second] = sections else panic("there are just the two arcs")
  expect first.point_at(0.0) == points[0] and second.point_at(second.length()) == points[3]
  expect first.chord.end == second.chord.start
}

test "the first leg that's too short is named" {
  points = street + [vec2(12.0, 42.0)]
  (radius, leg) = each((20.001, 2), (21.001, 1), (32.001, 0))
  expect rounded(points, radius) fails :leg_too_short(found) and found == leg
}

test "no leg is long enough for a half turn" {
  points = [vec2(0.0, 0.0), vec2(50.0, 0.0), vec2(30.0, each(0.0, 1e-12, -1e-12))]
  expect rounded(points, each(1.0, 1e-300)) fails :leg_too_short(0)
}

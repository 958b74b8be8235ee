// Exact geometry on whole-number coordinates. Swept ground is made of many edges that nearly
// coincide, and floats would give answers about those that contradict each other.

import vectors { vec2 }
import ./plane { Point }
import ./segment { Segment }

// In this range, the product of three differences fits in an i128.
pub type Coordinate = Int where -(1 << 40) <= it <= 1 << 40

// A grid point. They're ordered by x, and then by y.
pub data Dot { x: Coordinate, y: Coordinate }

pub Dot is Ordered

// A closed polygon, whose last corner joins its first.
pub type Ring = List<Dot>

// The line between two dots, of which `low` is the earlier in their order.
pub data Edge { low: Dot, high: Dot }

pub fn Dot.nearest(point: Point) -> Dot { Dot { x: rounded(point.x), y: rounded(point.y) } }

fn rounded(number: F64) -> Coordinate {
  number.round().to_int(-(1 << 40), 1 << 40) else panic("the grid is coarse enough for the run")
}

pub fn Dot.to_point(self) -> Point { vec2(F64(@x), F64(@y)) }

// Returns twice the area of a triangle. It's positive if `c` is left of the line from `a` to `b`.
pub fn side(a: Dot, b: Dot, c: Dot) -> i128 {
  i128(b.x - a.x) * (c.y - a.y) - i128(b.y - a.y) * (c.x - a.x)
}

// Returns the dot nearest to where ab crosses cd, or none if they only touch, or don't meet.
pub fn crossing(a: Dot, b: Dot, c: Dot, d: Dot) -> Dot? {
  (a_side, b_side) = (side(c, d, a), side(c, d, b))
  if a_side.sign() * b_side.sign() >= 0 or side(a, b, c).sign() * side(a, b, d).sign() >= 0 {
    return none
  }

  (part, whole) = (a_side.abs(), a_side.abs() + b_side.abs())
  Dot { x: part_way(a.x, b.x, part, whole), y: part_way(a.y, b.y, part, whole) }
}

// A half rounds up, to match the squares in `passes_through`.
fn part_way(from: Coordinate, to: Coordinate, part: i128, whole: i128) -> Coordinate {
  from + Int((2 * part * (to - from) + whole).floor_div(2 * whole))
}

pub fn Edge.to_segment(self) -> Segment {
  Segment { start: @low.to_point(), end: @high.to_point() }
}

// Whether any point of the edge rounds to this dot. Those points make a square around the dot,
// which has its lower and left sides but not the others.
pub fn Edge.passes_through(self, dot: Dot) -> Bool {
  if not (@low.x <= dot.x <= @high.x and min(@low.y, @high.y) <= dot.y <= max(@low.y, @high.y)) {
    return false
  }

  (run, rise) = (@high.x - @low.x, @high.y - @low.y)
  offset = 2 * side(@low, @high, dot)
  touches_lower_left_corner = offset == run - rise
  offset.abs() < run + rise.abs() or touches_lower_left_corner
}

// Returns twice the area inside a ring. It's negative if the ring runs clockwise.
pub fn double_area(ring: [Dot]) -> i128 {
  var area: i128 = 0
  for index in 2..ring.size { area += side(ring[0], ring[index - 1], ring[index]) }
  area
}

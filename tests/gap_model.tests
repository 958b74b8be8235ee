// A slow, plain model of the gap between a unit and an obstacle. It calls none of the package's
// code.
import math { pi }
import tow { Obstacle, Point, Unit }

// All the ground that's within `radius` of some edges, and what they go round if it's solid.
pub data Region { edges: List<(Point, Point)>, is_solid: Bool, radius: F64 = 0.0 }

pub fn region_of(obstacle: Obstacle) -> Region {
  match obstacle.shape {
    :post(center, radius) => Region { edges: [(center, center)], is_solid: false, radius }
    :line(points) => Region { edges: polygon(points).edges[..points.size - 1], is_solid: false }
    :block(corners) => polygon(corners)
  }
}

// Returns the parts of a unit that an obstacle meets, where they stand.
pub fn bodies_of(unit: Unit, is_low: Bool, axle: Point, direction: Point) -> List<Region> {
  outline = if is_low and not unit.footprint.is_empty() { List<Point>() } else { unit.outline }
  [outline, unit.footprint]
    .filter(corners => not corners.is_empty())
    .map(corners => polygon(corners.map(corner => axle + corner.rotate(direction))))
}

pub fn Region.gap_to(self, other: Region) -> F64 {
  var gap = F64.infinity()
  for (a, b) in @edges {
    for (c, d) in other.edges {
      if are_apart(a, b, c, d) and are_apart(c, d, a, b) { return 0.0 }
    }
  }

  for (from, to) in [(self, other), (other, self)] {
    for (a, b) in from.edges {
      gap = min(gap, min(to.distance_to(a), to.distance_to(b)) - from.radius)
    }
  }

  max(gap, 0.0)
}

pub fn Region.distance_to(self, spot: Point) -> F64 {
  var nearest = F64.infinity(), angle = 0.0
  for (a, b) in @edges {
    (from, to) = (a - spot, b - spot)
    share = if a == b { 0.0 } else { (from.dot(a - b) / (a - b).length_squared()).clamp(0.0, 1.0) }
    nearest = min(nearest, from.mix(to, share).length())
    if @is_solid { angle += from.cross(to).atan2(from.dot(to)) }
  }

  // From inside, the edges go all the way round.
  if angle.abs() > pi { 0.0 } else { max(nearest - @radius, 0.0) }
}

fn polygon(corners: [Point]) -> Region {
  edges = List.filled_by(corners.size, at => (corners[at], corners[(at + 1) % corners.size]))
  Region { edges, is_solid: true }
}

// Whether c and d are on opposite sides of the line through a and b.
fn are_apart(a: Point, b: Point, c: Point, d: Point) -> Bool {
  (b - a).cross(c - a) * (b - a).cross(d - a) < 0.0
}

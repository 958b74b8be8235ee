// Finds shapes by where they are, with a tree of bounding boxes.
//
// Each node covers a range of the shapes, so it's fast when neighbors in their order are neighbors
// on the ground, as they are along a path or around a polygon.

import vectors { vec2 }
import ./plane { Point }
import ./segment { Segment }

pub type BoxTree { count: Int, boxes: List<Bounds> } where count >= 1

// A shape's position, and how far away it is.
pub data Found { index: Int, distance: F64 }

// A search of the shapes in `first..=last`, which settles for any that's within `near_enough`.
pub data Query { point: Point, first: Int, last: Int, near_enough: F64 }

pub data Bounds { low: Point, high: Point }

// The shapes in `from..to`, whose box is at `box`. A node's box comes just before its children's.
data Node { box: Int, from: Int, to: Int } where 0 <= from < to

pub fn BoxTree.new(count: Int, box_of: fn(Int) -> Bounds) -> BoxTree {
  require count >= 1

  unset = Bounds { low: vec2(0.0, 0.0), high: vec2(0.0, 0.0) }
  var tree = BoxTree { count, boxes: List.filled(2 * count - 1, unset) }
  tree.fit_boxes(tree.root(), box_of)
  tree
}

// Returns the shape that's nearest to a point, by `distance_to`. It looks around the one at `guess`
// first, since the boxes are little help where one lap is inside another.
pub fn BoxTree.nearest(self, query: Query, guess: Int, distance_to: fn(Int) -> F64) -> Found {
  var best = walk_toward(query, guess.clamp(query.first, query.last), distance_to)
  if best.distance > query.near_enough { @find_nearer(@root(), query, edit best, distance_to) }
  best
}

// Goes along the shapes from the one at `start`, for as long as that gets nearer to the point.
fn walk_toward(query: Query, start: Int, distance_to: fn(Int) -> F64) -> Found {
  var best = Found { index: start, distance: distance_to(start) }
  for way in [1, -1] {
    while query.first <= best.index + way <= query.last {
      distance = distance_to(best.index + way)
      if not (distance < best.distance) { break }
      best = Found { index: best.index + way, distance }
    }

    // The way back has been measured, and only leads further off.
    if best.index != start { break }
  }

  best
}

fn BoxTree.find_nearer(
  self,
  node: Node,
  query: Query,
  edit best: Found,
  distance_to: fn(Int) -> F64,
) {
  claim terminates
  decreases node.to - node.from

  if node.to <= query.first or node.from > query.last { return }
  if node.is_leaf() {
    distance = distance_to(node.from)
    if distance < best.distance { best = Found { index: node.from, distance } }
    return
  }

  [first, second] = node.children()
  var children = [
    (first, @boxes[first.box].distance_to(query.point)),
    (second, @boxes[second.box].distance_to(query.point)),
  ]

  // The nearer box goes first, since what's found there may rule out the other.
  if children[1].1 < children[0].1 { children.swap(0, 1) }
  for (child, distance) in children {
    if distance < best.distance and best.distance > query.near_enough {
      @find_nearer(child, query, edit best, distance_to)
    }
  }
}

// Calls `visit` with the position of each shape whose box touches this one.
pub fn BoxTree.each_near(self, bounds: Bounds, visit: fn(Int)) {
  @visit_within(@root(), bounds, visit)
}

fn BoxTree.visit_within(self, node: Node, bounds: Bounds, visit: fn(Int)) {
  claim terminates
  decreases node.to - node.from

  if not @boxes[node.box].touches(bounds) { return }
  if node.is_leaf() { return visit(node.from) }
  for child in node.children() { @visit_within(child, bounds, visit) }
}

fn BoxTree.root(self) -> Node { Node { box: 0, from: 0, to: @count } }

fn BoxTree.fit_boxes(edit self, node: Node, box_of: fn(Int) -> Bounds) {
  claim terminates
  decreases node.to - node.from

  if node.is_leaf() {
    @boxes[node.box] = box_of(node.from)
    return
  }

  [first, second] = node.children()
  @fit_boxes(first, box_of)
  @fit_boxes(second, box_of)
  @boxes[node.box] = @boxes[first.box].joined(@boxes[second.box])
}

fn Node.is_leaf(self) -> Bool { @to - @from == 1 }

fn Node.children(self) -> [Node; 2] {
  middle = @from + (@to - @from) / 2
  [
    Node { box: @box + 1, from: @from, to: middle },
    Node { box: @box + 2 * (middle - @from), from: middle, to: @to },
  ]
}

pub fn bounds_of(segment: Segment) -> Bounds {
  Bounds { low: segment.start.min(segment.end), high: segment.start.max(segment.end) }
}

fn Bounds.joined(self, other: Bounds) -> Bounds {
  Bounds { low: @low.min(other.low), high: @high.max(other.high) }
}

fn Bounds.touches(self, other: Bounds) -> Bool {
  @low.x <= other.high.x
    and other.low.x <= @high.x
    and @low.y <= other.high.y
    and other.low.y <= @high.y
}

fn Bounds.distance_to(self, point: Point) -> F64 { (point - point.max(@low).min(@high)).length() }

// Finds segments by where they are, with a tree of bounding boxes.
//
// Each node covers a range of the list, so it's fast when neighbors in the list are neighbors on
// the ground, as they are along a path or around a polygon.

import vectors { vec2 }
import ./plane { Point }
import ./segment { Segment }

pub type SegmentTree { pub readonly segments: List<Segment>, boxes: List<Bounds> }

// A segment's position in the list, and how far away it is.
pub data Found { index: Int, distance: F64 }

// The segments in `first..=last`, from the point `start` on the first to `end` on the last.
pub data Stretch { first: Int, start: Point, last: Int, end: Point }

data Bounds { low: Point, high: Point }

// The segments in `from..to`, whose box is at `box`. A node's box comes just before its children's.
data Node { box: Int, from: Int, to: Int } where 0 <= from < to

pub fn SegmentTree.new(take segments: List<Segment>) -> SegmentTree {
  require not segments.is_empty()

  unset = Bounds { low: vec2(0.0, 0.0), high: vec2(0.0, 0.0) }
  boxes = List.filled(2 * segments.size - 1, unset)
  var tree = SegmentTree { segments, boxes }
  tree.fit_boxes(tree.root())
  tree
}

// Returns the segment whose part of the stretch is nearest to a point, but settles for any that's
// within `near_enough`. It looks around the one at `guess` first, since the boxes are little help
// where one lap is inside another.
pub fn SegmentTree.nearest(
  self,
  stretch: Stretch,
  point: Point,
  near_enough: F64,
  guess: Int,
) -> Found {
  var best = @walk_toward(stretch, point, guess)
  if best.distance > near_enough {
    @find_nearer(@root(), stretch, point, near_enough, edit best)
  }

  best
}

// Returns how far a point is from one segment's part of the stretch, or infinity if it has none.
pub fn SegmentTree.distance_to(self, stretch: Stretch, index: Int, point: Point) -> F64 {
  if not (stretch.first <= index <= stretch.last) { return F64.infinity() }

  start = if index == stretch.first { stretch.start } else { @segments[index].start }
  end = if index == stretch.last { stretch.end } else { @segments[index].end }
  Segment { start, end }.distance_to(point)
}

// Goes along the stretch from the segment at `start`, for as long as that gets nearer to the point.
fn SegmentTree.walk_toward(self, stretch: Stretch, point: Point, start: Int) -> Found {
  var best = Found { index: start, distance: @distance_to(stretch, start, point) }
  for way in [1, -1] {
    loop {
      distance = @distance_to(stretch, best.index + way, point)
      if not (distance < best.distance) { break }
      best = Found { index: best.index + way, distance }
    }
  }

  best
}

fn SegmentTree.find_nearer(
  self,
  node: Node,
  stretch: Stretch,
  point: Point,
  near_enough: F64,
  edit best: Found,
) {
  claim terminates
  decreases node.to - node.from

  if node.to <= stretch.first or node.from > stretch.last { return }
  if node.is_leaf() {
    distance = @distance_to(stretch, node.from, point)
    if distance < best.distance { best = Found { index: node.from, distance } }
    return
  }

  [first, second] = node.children()
  var children = [
    (first, @boxes[first.box].distance_to(point)),
    (second, @boxes[second.box].distance_to(point)),
  ]

  // The nearer box goes first, since what's found there may rule out the other.
  if children[1].1 < children[0].1 { children.swap(0, 1) }
  for (child, distance) in children {
    if distance < best.distance and best.distance > near_enough {
      @find_nearer(child, stretch, point, near_enough, edit best)
    }
  }
}

// Calls `visit` with the position of each segment whose box touches this segment's box.
pub fn SegmentTree.each_near(self, segment: Segment, visit: fn(Int)) {
  @visit_within(@root(), bounds_of(segment), visit)
}

fn SegmentTree.visit_within(self, node: Node, bounds: Bounds, visit: fn(Int)) {
  claim terminates
  decreases node.to - node.from

  if not @boxes[node.box].touches(bounds) { return }
  if node.is_leaf() { return visit(node.from) }
  for child in node.children() { @visit_within(child, bounds, visit) }
}

fn SegmentTree.root(self) -> Node { Node { box: 0, from: 0, to: @segments.size } }

fn SegmentTree.fit_boxes(edit self, node: Node) {
  claim terminates
  decreases node.to - node.from

  if node.is_leaf() {
    @boxes[node.box] = bounds_of(@segments[node.from])
    return
  }

  [first, second] = node.children()
  @fit_boxes(first)
  @fit_boxes(second)
  @boxes[node.box] = @boxes[first.box].joined(@boxes[second.box])
}

fn Node.is_leaf(self) -> Bool { @to - @from == 1 }

fn Node.children(self) -> [Node; 2] {
  middle = @from + (@to - @from) / 2
  [
    Node { box: @box + 1, from: @from, to: middle },
    Node { box: @box + 2 * (middle - @from), from: middle, to: @to },
  ]
}

fn bounds_of(segment: Segment) -> Bounds {
  Bounds { low: segment.start.min(segment.end), high: segment.start.max(segment.end) }
}

fn Bounds.joined(self, other: Bounds) -> Bounds {
  Bounds { low: @low.min(other.low), high: @high.max(other.high) }
}

fn Bounds.touches(self, other: Bounds) -> Bool {
  @low.x <= other.high.x
    and other.low.x <= @high.x
    and @low.y <= other.high.y
    and other.low.y <= @high.y
}

fn Bounds.distance_to(self, point: Point) -> F64 { (point - point.max(@low).min(@high)).length() }

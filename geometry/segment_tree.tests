fn point_of(pair: [i8; 2]) -> Point { vec2(F64(pair[0]), F64(pair[1])) }

fn segment_of(ends: [[i8; 2]; 2]) -> Segment {
  Segment { start: point_of(ends[0]), end: point_of(ends[1]) }
}

test "the nearest segment is the one that a full search finds" (
  all_ends: List<[[i8; 2]; 2]>,
  at: [i8; 2],
  near_enough: u8,
  guess: u8,
) {
  segments = all_ends.map(segment_of)
  point = point_of(at)
  nearest = segments.min_by(segment => segment.distance_to(point)) else return
  found = SegmentTree(segments).nearest(point, F64(near_enough), Int(guess) % segments.size)
  expect found.distance == segments[found.index].distance_to(point)
  expect found.distance <= max(nearest.distance_to(point) + 1e-12, F64(near_enough))
}

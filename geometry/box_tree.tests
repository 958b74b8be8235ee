fn point_of(pair: [i8; 2]) -> Point { vec2(F64(pair[0]), F64(pair[1])) }

fn segment_of(ends: [[i8; 2]; 2]) -> Segment {
  Segment { start: point_of(ends[0]), end: point_of(ends[1]) }
}

test "the nearest segment of a stretch is the one that a full search finds" (
  all_ends: List<[[i8; 2]; 2]>,
  cuts: [(u8, u8); 2],
  at: [i8; 2],
  near_enough: u8,
  guess: u8,
) {
  if all_ends.is_empty() { return }

  segments = all_ends.map(segment_of)
  places = cuts.map(((index, share)) => (Int(index) % segments.size, F64(share) / 255.0)).sorted()
  [(first, from), (last, to)] = places else panic("there are two cuts")
  start = segments[first].start.mix(segments[first].end, from)
  end = segments[last].start.mix(segments[last].end, to)
  var parts = copy segments[first..last + 1]
  parts[0].start = start
  parts[last - first].end = end

  point = point_of(at)
  nearest = try parts.min_by(part => part.distance_to(point))
  query = Query { point, first, last, near_enough: F64(near_enough) }
  tree = BoxTree(segments.size, index => bounds_of(segments[index]))
  found = tree.nearest(
    query,
    Int(guess) % segments.size,
    index => parts[index - first].distance_to(point),
  )
  expect found.distance == parts[found.index - first].distance_to(point)
  expect found.distance <= max(nearest.distance_to(point) + 1e-12, F64(near_enough))
}

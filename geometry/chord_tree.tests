test "each chord has the slack of its own points, and the leaves join each point to the next" (
  heights: List<u8>,
) {
  if heights.size < 2 { return }

  tree = ChordTree(heights.size - 1, (_, _, index) => F64(heights[index]))
  var chords: List<Chord> = [tree.root()], reached = 0
  while chords.pop() is some(chord) {
    expect chord.from == reached
    expect chord.slack == F64(heights[chord.from + 1..chord.to].max() else 0)
    if chord.is_leaf() { reached = chord.to } else { chords.append(tree.halves(chord).reversed()) }
  }

  expect reached == heights.size - 1
}

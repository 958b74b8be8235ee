// Stands in for a long row of points with a few chords, each of which can be halved for more
// detail.
//
// Halving a smooth curve's chord quarters its slack, but only halves its bounding box. So these can
// tell that a long wall stays just clear of a long road, which boxes can't.

// Each chord's slack is kept at its middle, which no other chord shares.
pub type ChordTree { slacks: List<F64> }

// None of the points in `from..=to` is further than `slack` from the chord between those two.
pub data Chord { from: Int, to: Int, slack: F64 } where 0 <= from < to

// The points are numbered `0..=last`. `offset(from, to, index)` returns how far the one at `index`
// is from the chord between the other two.
pub fn ChordTree.new(last: Int, offset: fn(Int, Int, Int) -> F64) -> ChordTree {
  require last >= 1

  var tree = ChordTree { slacks: List.filled(last + 1, 0.0) }
  tree.fit(0, last, offset)
  tree
}

pub fn ChordTree.root(self) -> Chord { @chord(0, @slacks.size - 1) }

pub fn ChordTree.halves(self, chord: Chord) -> [Chord; 2] {
  require not chord.is_leaf()

  middle = middle_of(chord.from, chord.to)
  [@chord(chord.from, middle), @chord(middle, chord.to)]
}

// Whether it joins two neighbors.
pub fn Chord.is_leaf(self) -> Bool { @to - @from == 1 }

fn ChordTree.chord(self, from: Int, to: Int) -> Chord {
  Chord { from, to, slack: if to - from == 1 { 0.0 } else { @slacks[middle_of(from, to)] } }
}

fn ChordTree.fit(edit self, from: Int, to: Int, offset: fn(Int, Int, Int) -> F64) {
  require 0 <= from < to

  decreases to - from

  if to - from == 1 { return }

  middle = middle_of(from, to)
  for index in from + 1..to {
    @slacks[middle] = max(@slacks[middle], offset(from, to, index))
  }

  @fit(from, middle, offset)
  @fit(middle, to, offset)
}

fn middle_of(from: Int, to: Int) -> Int { from + (to - from) / 2 }

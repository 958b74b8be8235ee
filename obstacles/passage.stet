// One unit's way through a run, as spans of time that can be halved.
//
// Between steps, each point of the unit is taken to move in a straight line. The steps are short
// enough for that to be within about a quarter of the tolerance of the true motion.

import ../geometry/chord_tree { Chord, ChordTree }
import ../geometry/figure { Figure }
import ../motion/stepper { Step }
import ../motion/timeline { Instant, Timeline }
import ./glide { Frame, Glide }
import ./obstacle { parts_of }

// A slice is a span in which nothing in the chain moves by more than this share of the tolerance.
pub const slice_share = 1.0 / 64.0

pub type Passage {
  pub readonly unit: Int,
  pub readonly radius: F64,
  low_parts: List<Figure>,
  all_parts: List<Figure>,
  // One for each step. The last is there twice, so that a run of one step has a move.
  frames: List<Frame>,
  chords: ChordTree,
}

// Either some whole moves, or a `share` of one. All through it, the unit is within the slack of
// `steps` of somewhere on `glide`.
pub data Span { steps: Chord, start: Instant, share: F64, glide: Glide }

// Returns the passage of each unit in `first..last` that has an outline or a footprint.
pub fn passages_of(timeline: Timeline, first: Int, last: Int) -> List<Passage> {
  var passages = List<Passage>()
  for unit in first..last {
    if not parts_of(timeline.units[unit], is_low: false).is_empty() {
      passages.push(Passage(timeline, unit))
    }
  }

  passages
}

fn Passage.new(timeline: Timeline, unit: Int) -> Passage {
  var frames = timeline.steps.map(step => frame_of(step, unit))
  frames.push(frames[frames.size - 1])

  radius = timeline.units[unit].radius()
  chords = ChordTree(frames.size - 1, (from, to, index) => {
    glide = Glide { from: frames[from], to: frames[to] }
    nearest = glide.at(glide.track().share_nearest(frames[index].axle))
    Glide { from: nearest, to: frames[index] }.movement(radius)
  })

  Passage {
    unit,
    radius,
    low_parts: parts_of(timeline.units[unit], is_low: true),
    all_parts: parts_of(timeline.units[unit], is_low: false),
    frames,
    chords,
  }
}

// Returns the greatest share of each move that's a slice. All units use the same slices, so that
// those which meet an obstacle together tie exactly.
pub fn slices_of(timeline: Timeline, tolerance: F64) -> List<F64> {
  radii = timeline.units.map(unit => unit.radius())
  List.filled_by(timeline.steps.size, index => {
    (from, to) = (timeline.steps[index], timeline.steps[min(index + 1, timeline.steps.size - 1)])
    var movement = tolerance * slice_share
    for unit, radius in radii {
      glide = Glide { from: frame_of(from, unit), to: frame_of(to, unit) }
      movement = max(movement, glide.movement(radius))
    }

    tolerance * slice_share / movement
  })
}

pub fn Passage.parts(self, is_low: Bool) -> [Figure] {
  if is_low { @low_parts } else { @all_parts }
}

pub fn Passage.whole(self) -> Span { @span_of(@chords.root()) }

// The earlier half comes first.
pub fn Passage.halves(self, span: Span) -> [Span; 2] {
  if not span.steps.is_leaf() {
    [first, second] = @chords.halves(span.steps)
    return [@span_of(first), @span_of(second)]
  }

  (share, middle) = (span.share / 2.0, span.glide.at(0.5))
  halfway = Instant { ..span.start, share: span.start.share + share }
  [
    Span { ..span, share, glide: Glide { ..span.glide, to: middle } },
    Span { ..span, start: halfway, share, glide: Glide { ..span.glide, from: middle } },
  ]
}

pub fn Span.is_slice(self, slices: [F64]) -> Bool {
  @steps.is_leaf() and @share <= slices[@steps.from]
}

fn Passage.span_of(self, steps: Chord) -> Span {
  glide = Glide { from: @frames[steps.from], to: @frames[steps.to] }
  Span { steps, start: Instant { step: steps.from, share: 0.0 }, share: 1.0, glide }
}

fn frame_of(step: Step, unit: Int) -> Frame {
  Frame { axle: step.poses[unit].axle, direction: step.poses[unit].direction }
}

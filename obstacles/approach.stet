// How near one unit comes to one obstacle.
//
// A search starts with the whole run and the whole obstacle, and halves one or the other wherever a
// bound on their gap doesn't rule it out. The bounds cover every moment, so nothing slips between
// samples.

import ../geometry/chord_tree { Chord, ChordTree }
import ../geometry/figure { Figure }
import ../geometry/segment { Segment }
import ./glide { Glide }
import ./obstacle { Obstacle, figure_of }
import ./passage { Passage, Span }

// An obstacle that's ready to be searched.
pub type Target {
  pub readonly figure: Figure,
  pub readonly radius: F64,
  pub readonly is_low: Bool,
  chords: ChordTree,
}

pub fn Target.new(obstacle: Obstacle) -> Target {
  figure = figure_of(obstacle.shape)
  chords = ChordTree(figure.edge_count(), (from, to, index) => {
    Segment { start: figure.points[from], end: figure.points[to] }.distance_to(figure.points[index])
  })

  Target { figure, radius: obstacle.radius(), is_low: obstacle.is_low, chords }
}

pub data Approach { passage: read Passage, target: read Target, slices: [F64] }

// Some of the run, and some of the obstacle's edges.
pub data Pair { span: Span, edges: Chord }

pub fn Approach.whole(self) -> Pair {
  Pair { span: @passage.whole(), edges: @target.chords.root() }
}

// Whether a part of the unit starts inside a block. Later it can only get there across an edge, so
// the rest of a search looks at nothing but edges.
pub fn Approach.starts_inside(self) -> Bool {
  start = @passage.whole().glide.from
  @parts().any(part => @target.figure.encloses(start.to_ground(part.points[0])))
}

// Halves whichever has more slack, and returns none for one slice and one edge. The half that the
// unit is likely to reach first comes first.
pub fn Approach.halves(self, pair: Pair) -> [Pair; 2]? {
  Pair { span, edges } = pair
  if edges.slack <= span.steps.slack and not span.is_slice(@slices) {
    [first, second] = @passage.halves(span)
    return [Pair { span: first, edges }, Pair { span: second, edges }]
  }

  if edges.is_leaf() { return none }

  var halves = @target.chords.halves(edges)
  if @segment_of(edges).span().dot(span.glide.track().span()) < 0.0 { halves.swap(0, 1) }
  [Pair { span, edges: halves[0] }, Pair { span, edges: halves[1] }]
}

// Returns a bound that a pair's gap never falls below. It settles for a rough one if that's over
// `far_enough`.
pub fn Approach.least_gap(self, pair: Pair, far_enough: F64) -> F64 {
  segment = @segment_of(pair.edges)
  slack = pair.span.steps.slack + pair.edges.slack + @target.radius
  rough = pair.span.glide.track().gap_to(segment) - @passage.radius - slack
  if rough > far_enough { return rough }

  max(rough, @gap_over(pair.span.glide, segment) - slack)
}

// Returns the gap to a pair's one edge, when its span starts. It's negative inside a post.
pub fn Approach.gap_at_start(self, pair: Pair) -> F64 {
  standing = Glide { from: pair.span.glide.from, to: pair.span.glide.from }
  @gap_over(standing, @segment_of(pair.edges)) - @target.radius
}

fn Approach.gap_over(self, glide: Glide, segment: Segment) -> F64 {
  var gap = F64.infinity()
  for part in @parts() { gap = min(gap, glide.least_gap(part, segment)) }
  gap
}

fn Approach.parts(self) -> [Figure] { @passage.parts(@target.is_low) }

fn Approach.segment_of(self, edges: Chord) -> Segment {
  Segment { start: @target.figure.points[edges.from], end: @target.figure.points[edges.to] }
}

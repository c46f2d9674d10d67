// Places, spans and blocks, in the ship's own axes.
import ./outline { Point }

// A place on the ship, in meters: x forward, y to starboard and z up from the baseline.
pub data Place { x: F64, y: F64, z: F64 }

pub data Span { low: F64, high: F64 }

pub fn Span.size(self) -> F64 { @high - @low }

pub fn Span.middle(self) -> F64 { (@low + @high) / 2.0 }

pub fn Span.around(values: [F64]) -> Span {
  require not values.is_empty()

  var span = Span { low: values[0], high: values[0] }
  for value in values {
    span = Span { low: min(span.low, value), high: max(span.high, value) }
  }

  span
}

// Its size is negative if the two don't meet.
fn Span.overlap(self, other: Span) -> Span {
  Span { low: max(@low, other.low), high: min(@high, other.high) }
}

pub fn Span.union(self, other: Span) -> Span {
  Span { low: min(@low, other.low), high: max(@high, other.high) }
}

// What the two have in common, or else what parts them.
fn Span.between(self, other: Span) -> Span {
  common = @overlap(other)
  Span.around([common.low, common.high])
}

// What's left on each side of a span that's inside this one.
fn Span.without(self, inner: Span) -> List<Span> {
  [Span { low: @low, high: inner.low }, Span { low: inner.high, high: @high }].filter(
    span => span.size() > 0.0
  )
}

// A block with its sides square to the ship's axes.
pub data Block { x: Span, y: Span, z: Span }

// Returns none if the blocks are apart or only touch.
pub fn Block.overlap(self, other: Block) -> Block? {
  (x, y, z) = (@x.overlap(other.x), @y.overlap(other.y), @z.overlap(other.z))
  if x.size() > 0.0 and y.size() > 0.0 and z.size() > 0.0 { Block { x, y, z } } else { none }
}

// What's left of the block once another is taken out of it.
pub fn Block.without(self, other: Block) -> List<Block> {
  hole = @overlap(other) else return [self]
  (ends, sides, layers) = (@x.without(hole.x), @y.without(hole.y), @z.without(hole.z))
  ends.map(x => Block { ..self, x })
    + sides.map(y => Block { x: hole.x, y, z: @z })
    + layers.map(z => Block { ..hole, z })
}

// The space between two blocks that face each other.
pub fn Block.gap_to(self, other: Block) -> Block {
  Block { x: @x.between(other.x), y: @y.between(other.y), z: @z.between(other.z) }
}

// The two opposite corners of its cross-section.
pub fn Block.corners(self) -> (Point, Point) {
  (Point { y: @y.low, z: @z.low }, Point { y: @y.high, z: @z.high })
}

pub fn Block.middle(self) -> Place { Place { x: @x.middle(), y: @y.middle(), z: @z.middle() } }

// No place in the block is farther than this from `place`.
pub fn Block.reach_from(self, place: Place) -> F64 {
  to_middle = (@x.middle() - place.x).hypot(@y.middle() - place.y).hypot(@z.middle() - place.z)
  to_middle + @x.size().hypot(@y.size()).hypot(@z.size()) / 2.0
}

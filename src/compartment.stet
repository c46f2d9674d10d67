// Watertight compartments: which of them adjoin, and what's left of the hull when they flood.
import ./body { Body }
import ./space { Block, Span }

// The part of the hull that's inside a block. Its permeability is the share that water can fill.
pub data Compartment { name: Text, block: Block, permeability: F64 }

// Compartments whose walls are drawn up to this many meters apart still share one bulkhead.
const wall_thickness = 0.05

// From this many meters, a gap between two compartments is taken to be meant.
const clearly_apart = 0.5

pub fn is_in_hull(hull: Body, block: Block) -> Bool {
  hull.volume_within(block) > body.negligible_volume
}

// Whether two blocks have some of the hull in common.
pub fn overlap(hull: Body, one: Block, other: Block) -> Bool {
  one.overlap(other) is some(common) and is_in_hull(hull, common)
}

type Axis = x | y | z

fn Axis.width(self, block: Block) -> F64 {
  match self {
    :x => block.x.size()
    :y => block.y.size()
    :z => block.z.size()
  }
}

// Whether two compartments share a bulkhead or a deck inside the hull. An edge isn't enough.
pub fn adjoin(hull: Body, one: Compartment, other: Compartment, among: [Compartment]) -> Bool {
  Axis.all.any(axis => meet_across(hull, one.block, other.block, axis, wall_thickness))
    and not is_filled(hull, one.block.gap_to(other.block), among)
}

// The millimeters of empty hull that keep two compartments from adjoining, if that's so little that
// it may be a slip.
pub fn narrow_gap(hull: Body, one: Block, other: Block, among: [Compartment]) -> F64? {
  gap = one.gap_to(other)
  for axis in Axis.all {
    width = axis.width(gap)
    if rounded_millimeters(wall_thickness)
          < rounded_millimeters(width)
          < rounded_millimeters(clearly_apart)
        and meet_across(hull, one, other, axis, width)
        and is_in_hull(hull, gap)
        and not among.any(compartment => overlap(hull, compartment.block, gap)) {
      return rounded_millimeters(width)
    }
  }

  none
}

// A half rounds up, even if subtracting has left it a hair short.
fn rounded_millimeters(length: F64) -> F64 { (length * 1000.0 + 1e-6).round() }

// Whether each block reaches some of the other's hull, through a wall that's square to the axis.
// Their sides of that wall may be drawn apart or past each other, by up to its thickness.
fn meet_across(hull: Body, one: Block, other: Block, axis: Axis, wall: F64) -> Bool {
  reach = wall + 0.001  // This goes a millimeter into whatever is beyond.
  axis.width(one.gap_to(other)) <= reach
    and overlap(hull, thickened(one, axis, reach), other)
    and overlap(hull, one, thickened(other, axis, reach))
}

// Whether there are compartments in a gap, and they take up all of the hull that's there. A
// sliver that's too small to count as an overlap fills nothing.
fn is_filled(hull: Body, gap: Block, compartments: [Compartment]) -> Bool {
  parts = compartments.filter_map(compartment => compartment.block.overlap(gap))
  var left_over: List<Block> = [gap]
  for part in parts { left_over = left_over.flat_map(block => block.without(part)) }
  parts.any(part => is_in_hull(hull, part)) and not left_over.any(block => is_in_hull(hull, block))
}

// Reaches further at both ends of an axis.
fn thickened(block: Block, axis: Axis, reach: F64) -> Block {
  match axis {
    :x => Block { ..block, x: widened(block.x, reach) }
    :y => Block { ..block, y: widened(block.y, reach) }
    :z => Block { ..block, z: widened(block.z, reach) }
  }
}

fn widened(span: Span, reach: F64) -> Span {
  Span { low: span.low - reach, high: span.high + reach }
}

// The method of lost buoyancy: a flooded space is part of the sea, and adds no weight.
pub fn flood(hull: Body, flooded: [Compartment]) -> Body {
  var remaining = copy hull
  for compartment in flooded {
    remaining.subtract(compartment.block, compartment.permeability)
  }

  remaining
}

// Watertight compartments: which of them adjoin, and what's left of the hull when they flood.
import ./body { Block, Body, Span }

// The part of the hull that's inside a block. Its permeability is the share that water can fill.
pub data Compartment { name: Text, block: Block, permeability: F64 }

// Compartments whose walls are drawn up to this many meters apart still share one bulkhead.
const wall_thickness = 0.05

pub fn is_in_hull(hull: Body, block: Block) -> Bool {
  hull.volume_within(block) > body.negligible_volume
}

// Whether two blocks have some of the hull in common.
pub fn overlap(hull: Body, one: Block, other: Block) -> Bool {
  one.overlap(other) is some(common) and is_in_hull(hull, common)
}

type Axis = x | y | z

// Whether two compartments share a bulkhead or a deck inside the hull. An edge isn't enough.
pub fn adjoin(hull: Body, one: Compartment, other: Compartment, among: [Compartment]) -> Bool {
  are_close = Axis.all.any(axis => {
    overlap(hull, thickened(one.block, axis), other.block)
      and overlap(hull, one.block, thickened(other.block, axis))
  })

  are_close and not is_filled(hull, one.block.gap_to(other.block), among)
}

// Whether there are compartments in a gap, and they take up all of the hull that's there.
fn is_filled(hull: Body, gap: Block, compartments: [Compartment]) -> Bool {
  parts = compartments.filter_map(compartment => compartment.block.overlap(gap))
  left_over = hull.volume_within(gap) - parts.sum(part => hull.volume_within(part))
  not parts.is_empty() and left_over <= body.negligible_volume
}

// Reaches through the walls at both ends of an axis, and a millimeter into whatever is beyond.
fn thickened(block: Block, axis: Axis) -> Block {
  match axis {
    :x => Block { ..block, x: widened(block.x) }
    :y => Block { ..block, y: widened(block.y) }
    :z => Block { ..block, z: widened(block.z) }
  }
}

fn widened(span: Span) -> Span {
  reach = wall_thickness + 0.001
  Span { low: span.low - reach, high: span.high + reach }
}

// The method of lost buoyancy: a flooded space is part of the sea, and the ship weighs the same.
pub fn flood(hull: Body, flooded: [Compartment]) -> Body {
  var remaining = copy hull
  for compartment in flooded {
    remaining.subtract(compartment.block, compartment.permeability)
  }

  remaining
}

// A solid made of cross-sections, and the part of it that lies under a trial waterline.
import ./outline { Outline, Point }
import ./plate { Depths, Edge, Pieces, Plate, Ramp }
import ./roots { Search }
import ./sample { Sample }
import ./space { Block, Place, Span }

part patch, plating, prism, water

pub data Section { x: F64, outline: Outline }

// A volume as small as this cubic millimeter may be nothing but rounding.
pub const negligible_volume = 1e-9

// The hull between two neighboring sections at different x. It isn't blended if they're joined, or
// if they're the same.
pub data Stretch { x: Span, is_blended: Bool }

// Each stretch is either prisms or plating. What's taken away is more of them, with a negative
// share.
pub type Body {
  prisms: List<Prism>,
  platings: List<Plating>,
  pub readonly bounds: Block,
  pub readonly stretches: List<Stretch> = [],
}

// The sections run from aft to fore. Two at the same x make a step, as at the end of a deckhouse.
pub fn Body.of(sections: [Section]) -> Body {
  var prisms = List<Prism>(), plates = List<Plate>(), stretches = List<Stretch>()
  for i in 1..sections.size {
    (behind, ahead) = (sections[i - 1], sections[i])
    (aft, fore) = (behind.x, ahead.x)
    if not (aft < fore) { continue }

    x = Span { low: aft, high: fore }

    // Prisms are exact for an outline that doesn't change.
    if behind.outline != ahead.outline
        and behind.outline.joined_to(ahead.outline) is some((from, to)) {
      plates += plates_between(aft, fore, from, to)
      stretches.push(Stretch { x, is_blended: false })
    } else {
      prisms.push(Prism(behind.outline, aft, fore, 1.0, 0.0))
      prisms.push(Prism(ahead.outline, aft, fore, 0.0, 1.0))
      stretches.push(Stretch { x, is_blended: not behind.outline.is_same_as(ahead.outline) })
    }
  }

  points = sections.flat_map(section => section.outline.points)
  bounds = Block {
    x: Span.around(sections.map(section => section.x)),
    y: Span.around(points.map(point => point.y)),
    z: Span.around(points.map(point => point.z)),
  }

  Body {
    prisms,
    platings: if Plating.of(plates, 1.0) is some(plating) { [plating] } else { [] },
    bounds,
    stretches,
  }
}

pub fn Body.volume(self) -> F64 {
  var volume = 0.0
  for prism in @prisms { volume += prism.volume() }
  volume + @platings.sum(plating => plating.volume())
}

// How much of it may be misplaced, where a compartment was cut from twisted plating.
pub fn Body.stray_volume(self) -> F64 { @platings.sum(plating => plating.stray_volume()) }

// The volume of the part that's inside a block.
pub fn Body.volume_within(self, block: Block) -> F64 { @within(block, 1.0, :slices).volume() }

// The part that's inside a block, as a body of its own.
//
// It's cut in stairs, since a tank is cut once and then clipped again and again as its liquid finds
// its level. In slices, a ship with slack tanks took several times as long.
pub fn Body.part_within(self, block: Block) -> Body {
  Body { ..@within(block, 1.0, :stairs), bounds: @bounds.overlap(block) else block }
}

// Takes away a share of the part that's inside a block.
//
// It's cut in slices, which make fewer pieces, and flooding cuts afresh for each case at each KG.
// Giving this and `part_within` the same cut would change the last digits of some reports.
pub fn Body.subtract(edit self, block: Block, share: F64) {
  Body { prisms, platings, .. } = take @within(block, -share, :slices)
  @prisms.append(prisms)
  @platings.append(platings)
}

fn Body.within(self, block: Block, share: F64, kind: Pieces) -> Body {
  Body {
    prisms: @prisms.filter_map(prism => prism.within(block, share)),
    platings: @platings.filter_map(plating => plating.within(block, share, kind)),
    bounds: block,
  }
}

// Clips the body against a waterline: its prisms edge by edge, and its plating plate by plate.
pub fn Body.immerse(self, water: Waterline) -> Immersion {
  var immersion = Immersion {}
  for prism in @prisms { immersion.add_prism(prism, water) }
  for plating in @platings { immersion.add_plating(plating, water) }
  immersion
}

// Raises or lowers a waterline until this volume is under it, or all of the body if that's less.
// Rounding may keep it from coming within the tolerance, so the caller has to check the answer.
pub fn Body.fill_to(self, volume: F64, tolerance: F64, edit water: Waterline) -> Immersion {
  reach = @bounds.reach_from(water.axes.origin) * (1.0 + water.slope.abs())
  search = Search {
    start: water.level.clamp(-reach, reach),
    reach,
    longest_step: reach / 8.0,
    tolerance,
  }

  // The last trial is the answer.
  var immersion = Immersion {}
  _ = roots.rising_zero(search, level => {
    water.level = level
    immersion = @immerse(water)
    Sample { value: immersion.displaced.volume - volume, slope: immersion.plane.area }
  })

  immersion
}

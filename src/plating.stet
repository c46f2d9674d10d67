// The joined stretches of a body, and the part of them that lies under a trial waterline.
part of body

// Plates that close up around each cross-section. What they enclose counts for a share.
data Plating { plates: List<Plate>, share: F64, corner: Place, whole: Patch }

// Returns none if there are no plates.
fn Plating.of(plates: [Plate], share: F64) -> Plating? {
  // Measured from one of its own corners, plating that's pressed flat on a wall has no volume at
  // all.
  first = try plates.first()
  corner = Place { x: first.aft, y: first.behind.from.y, z: first.behind.from.z }
  Plating { plates: copy plates, share, corner, whole: Patch.of(plates, 0, plates.size, corner) }
}

// One plate for each edge of two outlines, whose points are listed in step.
fn plates_between(aft: F64, fore: F64, behind: [Point], ahead: [Point]) -> List<Plate> {
  require behind.size == ahead.size

  plates = List.filled_by(behind.size, i => {
    next = (i + 1) % behind.size
    Plate {
      aft,
      fore,
      behind: Edge { from: behind[i], to: behind[next] },
      ahead: Edge { from: ahead[i], to: ahead[next] },
    }
  })

  plates.filter(plate => plate.has_area())
}

fn Plating.volume(self) -> F64 { @share * @whole.side.y }

fn Plating.stray_volume(self) -> F64 {
  @share.abs() * @plates.sum(plate => plate.stray * (plate.fore - plate.aft))
}

fn Plating.within(self, block: Block, share: F64, kind: Pieces) -> Plating? {
  (low, high) = block.corners()
  plates = @plates.flat_map(plate => plate.within(block.x.low, block.x.high, low, high, kind))
  Plating.of(plates, share * @share)
}

fn Immersion.add_plating(edit self, plating: Plating, water: Waterline) {
  var drowned = Shadow {}
  @add_patch(plating, plating.whole, water, edit drowned)
  @displaced.add_shadow(drowned, plating.corner, plating.share, water.axes)
}

// Clips the plates that are at the surface, and leaves those that are under it to `drowned`.
fn Immersion.add_patch(
  edit self,
  plating: Plating,
  patch: Patch,
  water: Waterline,
  edit drowned: Shadow,
) {
  (axes, bounds) = (water.axes, patch.bounds)
  depth = water.level_at(bounds.x.middle()) - axes.turn(bounds.y.middle(), bounds.z.middle()).v
  height = bounds.x.size() * water.slope.abs()
    + bounds.y.size() * axes.sin_heel.abs()
    + bounds.z.size() * axes.cos_heel.abs()

  // The margin keeps rounding from hiding a corner that's exactly at the surface.
  reach = height / 2.0 + 1e-6
  if depth < -reach { return }
  if depth > reach {
    drowned = drowned.plus(patch.side, axes.cos_heel).plus(patch.plan, -axes.sin_heel)
  } else if patch.halves.is_empty() {
    @add_plate(Heeled.of(plating.plates[patch.first], plating.share, axes), water)
  } else {
    for half in patch.halves { @add_patch(plating, half, water, edit drowned) }
  }
}

// A plate in a waterline's axes.
data Heeled { x: Ramp, from: Seam, to: Seam, share: F64 }

data Seam { u: Ramp, v: Ramp }

fn Heeled.of(plate: Plate, share: F64, axes: Axes) -> Heeled {
  Heeled {
    x: Ramp { aft: plate.aft - axes.origin.x, fore: plate.fore - axes.origin.x },
    from: Seam.of(plate.behind.from, plate.ahead.from, axes),
    to: Seam.of(plate.behind.to, plate.ahead.to, axes),
    share,
  }
}

fn Seam.of(behind: Point, ahead: Point, axes: Axes) -> Seam {
  (aft, fore) = (axes.turn(behind.y, behind.z), axes.turn(ahead.y, ahead.z))
  Seam { u: Ramp { aft: aft.u, fore: fore.u }, v: Ramp { aft: aft.v, fore: fore.v } }
}

fn Seam.at(self, along: F64) -> Turned { Turned { u: @u.at(along), v: @v.at(along) } }

fn Seam.depth(self, levels: Ramp) -> Ramp {
  Ramp { aft: levels.aft - @v.aft, fore: levels.fore - @v.fore }
}

// Four-point Gauss quadrature. Three are exact for a flat plate, and the fourth is for twist.
const plate_points = [
  (0.06943184420297371, 0.17392742256872693),
  (0.33000947820757187, 0.32607257743127307),
  (0.6699905217924281, 0.32607257743127307),
  (0.9305681557970263, 0.17392742256872693),
]

// Gives `add` each sample's place along the plate, and the length that the sample counts for.
inline fn Heeled.integrate(self, start: F64, end: F64, add: fn(F64, F64)) {
  length = (end - start).abs() * (@x.fore - @x.aft) * @share
  for (fraction, weight) in plate_points { add(start + (end - start) * fraction, length * weight) }
}

fn Immersion.add_plate(edit self, plate: Heeled, water: Waterline) {
  levels = Ramp {
    aft: water.level + water.slope * plate.x.aft,
    fore: water.level + water.slope * plate.x.fore,
  }

  depths = Depths { from: plate.from.depth(levels), to: plate.to.depth(levels) }
  for (start, end) in depths.lengths() {
    if start == end { continue }
    middle = (start + end) / 2.0
    match (depths.from.at(middle) > 0.0, depths.to.at(middle) > 0.0) {
      (true, true) => @displaced.add_drowned(plate, start, end)
      (true, false) => @add_at_surface(plate, depths, start, end, 1.0)
      (false, true) => @add_at_surface(plate, depths, start, end, -1.0)
      (false, false) => {}
    }
  }
}

fn Displaced.add_drowned(edit self, plate: Heeled, start: F64, end: F64) {
  plate.integrate(start, end, (along, length) => {
    @add(plate.x.at(along), length, Strip.beside(plate.from.at(along), plate.to.at(along)))
  })
}

// Adds a length of plate that has one seam under water. `sign` is 1 if its edge rises from that.
//
// On a flat plate the waterline is straight, and the quadrature is exact. On a twisted one it bends
// most where the seams' depths are closest, so the steps shorten that way. Each takes a third off
// the spread, which keeps the error to a few millionths.
fn Immersion.add_at_surface(
  edit self,
  plate: Heeled,
  depths: Depths,
  start: F64,
  end: F64,
  sign: F64,
) {
  (wide, narrow) = if depths.spread_at(start) < depths.spread_at(end) {
    (end, start)
  } else {
    (start, end)
  }

  (widest, narrowest) = (depths.spread_at(wide), depths.spread_at(narrow))
  var reached = wide, spread = widest / 1.5
  while spread > max(narrowest, 1e-6 * widest) {
    next = narrow + (wide - narrow) * (spread - narrowest) / (widest - narrowest)
    @add_step(plate, depths, reached, next, sign)
    reached = next
    spread /= 1.5
  }

  @add_step(plate, depths, reached, narrow, sign)
}

fn Immersion.add_step(edit self, plate: Heeled, depths: Depths, start: F64, end: F64, sign: F64) {
  plate.integrate(start, end, (along, length) => {
    (from, to, share) = (plate.from.at(along), plate.to.at(along), depths.share_at(along))
    surface = Turned { u: from.u + (to.u - from.u) * share, v: from.v + (to.v - from.v) * share }
    x = plate.x.at(along)
    @displaced.add(x, sign * length, Strip.beside(if sign > 0.0 { from } else { to }, surface))
    @plane.add(x, sign * length, surface.u)
  })
}

// A solid made of cross-sections, and the part of it that lies under a trial waterline.
import ./outline { Outline, Point }
import ./plate { Depths, Edge, Pieces, Plate, Ramp }
import ./roots { Sample, Search }
import ./space { Block, Place, Span }

part patch, plating

pub data Section { x: F64, outline: Outline }

// One outline drawn out along the ship. It counts for a share of its area, which changes evenly
// from one end to the other. Where two sections are blended, one's prism fades out as the other's
// fades in.
data Prism {
  outline: Outline,
  runs: List<Run>,
  aft: F64,
  fore: F64,
  aft_share: F64,
  fore_share: F64,
}

fn Prism.new(outline: Outline, aft: F64, fore: F64, aft_share: F64, fore_share: F64) -> Prism {
  Prism { outline, runs: runs_of(outline), aft, fore, aft_share, fore_share }
}

fn Prism.share_at(self, x: F64) -> F64 {
  @aft_share + (@fore_share - @aft_share) * (x - @aft) / (@fore - @aft)
}

// A volume as small as this cubic millimeter may be nothing but rounding.
pub const negligible_volume = 1e-9

// The hull between two neighboring sections at different x. It isn't blended if they're joined, or
// if they're the same.
pub data Stretch { x: Span, is_blended: Bool }

pub type Body {
  prisms: List<Prism>,
  platings: List<Plating>,
  pub readonly bounds: Block,
  pub readonly stretches: List<Stretch> = [],
}

// The sections run from aft to fore. Two at the same x make a step, as at the end of a deckhouse.
pub fn Body.of(sections: [Section]) -> Body {
  var prisms = List<Prism>(), plates = List<Plate>(), stretches = List<Stretch>()
  for i in 1..sections.size {
    (behind, ahead) = (sections[i - 1], sections[i])
    (aft, fore) = (behind.x, ahead.x)
    if not (aft < fore) { continue }

    x = Span { low: aft, high: fore }

    // Prisms are exact for an outline that doesn't change.
    if behind.outline != ahead.outline
        and behind.outline.joined_to(ahead.outline) is some((from, to)) {
      plates += plates_between(aft, fore, from, to)
      stretches.push(Stretch { x, is_blended: false })
    } else {
      prisms.push(Prism(behind.outline, aft, fore, 1.0, 0.0))
      prisms.push(Prism(ahead.outline, aft, fore, 0.0, 1.0))
      stretches.push(Stretch { x, is_blended: not behind.outline.is_same_as(ahead.outline) })
    }
  }

  points = sections.flat_map(section => section.outline.points)
  bounds = Block {
    x: Span.around(sections.map(section => section.x)),
    y: Span.around(points.map(point => point.y)),
    z: Span.around(points.map(point => point.z)),
  }

  Body {
    prisms,
    platings: if Plating.of(plates, 1.0) is some(plating) { [plating] } else { [] },
    bounds,
    stretches,
  }
}

pub fn Body.volume(self) -> F64 {
  var volume = 0.0
  for prism in @prisms {
    share = (prism.aft_share + prism.fore_share) / 2.0
    volume += prism.outline.area() * (prism.fore - prism.aft) * share
  }

  volume + @platings.sum(plating => plating.volume())
}

// How much of it may be misplaced, where a compartment was cut from twisted plating.
pub fn Body.stray_volume(self) -> F64 { @platings.sum(plating => plating.stray_volume()) }

// The volume of the part that's inside a block.
pub fn Body.volume_within(self, block: Block) -> F64 { @within(block, 1.0).volume() }

// The part that's inside a block, as a body of its own that's quick to clip.
pub fn Body.part_within(self, block: Block) -> Body {
  Body { ..@within(block, 1.0, :stairs), bounds: @bounds.overlap(block) else block }
}

// Takes away a share of the part that's inside a block.
pub fn Body.subtract(edit self, block: Block, share: F64) {
  Body { prisms, platings, .. } = take @within(block, -share)
  @prisms.append(prisms)
  @platings.append(platings)
}

fn Body.within(self, block: Block, share: F64, kind: Pieces = :slices) -> Body {
  Body {
    prisms: @prisms_within(block, share),
    platings: @platings.filter_map(plating => plating.within(block, share, kind)),
    bounds: block,
  }
}

fn Body.prisms_within(self, block: Block, share: F64) -> List<Prism> {
  (low, high) = block.corners()
  var parts = List<Prism>()
  for prism in @prisms {
    (aft, fore) = (max(prism.aft, block.x.low), min(prism.fore, block.x.high))
    if aft < fore {
      part = prism.outline.within(low, high)
      parts.push(Prism(part, aft, fore, share * prism.share_at(aft), share * prism.share_at(fore)))
    }
  }

  parts
}

// Axes that heel with the water and not with the ship: x is still along the ship, u is level and to
// starboard, and v is upward in the plane of a section.
pub data Axes { origin: Place, sin_heel: F64, cos_heel: F64 }

// The heel is in degrees, and positive with the starboard side down.
pub fn Axes.heeled(origin: Place, heel: F64) -> Axes {
  Axes { origin, sin_heel: heel.to_radians().sin(), cos_heel: heel.to_radians().cos() }
}

pub data Turned { u: F64, v: F64 }

pub fn Axes.turn(self, y: F64, z: F64) -> Turned {
  (across, up) = (y - @origin.y, z - @origin.z)
  Turned { u: across * @cos_heel + up * @sin_heel, v: up * @cos_heel - across * @sin_heel }
}

// The water's surface, which is at v = level + slope * x. A positive slope puts the bow down.
pub data Waterline { axes: Axes, level: F64, slope: F64 }

// Here x is the ship's own, and isn't measured from the origin of the axes.
pub fn Waterline.level_at(self, x: F64) -> F64 { @level + @slope * (x - @axes.origin.x) }

// The place on the surface at this x and u, in its own axes.
pub fn Waterline.place_at(self, x: F64, u: F64) -> Place {
  (Axes { origin, sin_heel, cos_heel }, v) = (@axes, @level + @slope * x)
  Place {
    x: origin.x + x,
    y: origin.y + u * cos_heel - v * sin_heel,
    z: origin.z + u * sin_heel + v * cos_heel,
  }
}

// The volume under water and its first moments, in the waterline's axes.
pub data Displaced { volume: F64 = 0.0, x: F64 = 0.0, u: F64 = 0.0, v: F64 = 0.0 }

// The area that the surface cuts, projected on x and u, and its first and second moments.
pub data Waterplane {
  area: F64 = 0.0,
  x: F64 = 0.0,
  u: F64 = 0.0,
  xx: F64 = 0.0,
  xu: F64 = 0.0,
  uu: F64 = 0.0,
}

// A waterplane's second moments about its own center.
pub data Inertia {
  center_x: F64 = 0.0,
  center_u: F64 = 0.0,
  xx: F64 = 0.0,
  xu: F64 = 0.0,
  uu: F64 = 0.0,
}

pub fn Waterplane.inertia(self) -> Inertia {
  if @area <= 0.0 { return Inertia {} }
  Inertia {
    center_x: @x / @area,
    center_u: @u / @area,
    xx: @xx - @x * @x / @area,
    xu: @xu - @x * @u / @area,
    uu: @uu - @u * @u / @area,
  }
}

pub data Immersion { displaced: Displaced = Displaced {}, plane: Waterplane = Waterplane {} }

// Clips every section against the waterline.
//
// By Green's theorem, a section's area and moments are sums over its edges, of the strip between
// each edge and the v axis. The cut along the surface is level and adds nothing, so it's enough to
// shorten each edge to its wet part.
pub fn Body.immerse(self, water: Waterline) -> Immersion {
  var immersion = Immersion {}
  for prism in @prisms { immersion.add_prism(prism, water) }
  for plating in @platings { immersion.add_plating(plating, water) }
  immersion
}

// Raises or lowers a waterline until this volume is under it, or all of the body if that's less.
// Rounding may keep it from coming within the tolerance, so the caller has to check the answer.
pub fn Body.fill_to(self, volume: F64, tolerance: F64, edit water: Waterline) -> Immersion {
  reach = @bounds.reach_from(water.axes.origin) * (1.0 + water.slope.abs())
  search = Search {
    start: water.level.clamp(-reach, reach),
    reach,
    longest_step: reach / 8.0,
    tolerance,
  }

  // The last trial is the answer.
  var immersion = Immersion {}
  _ = roots.rising_zero(search, level => {
    water.level = level
    immersion = @immerse(water)
    Sample { value: immersion.displaced.volume - volume, slope: immersion.plane.area }
  })

  immersion
}

fn Immersion.add_prism(edit self, prism: Prism, water: Waterline) {
  ends = (water.level_at(prism.aft), water.level_at(prism.fore))
  (shallowest, deepest) = (min(ends.0, ends.1), max(ends.0, ends.1))

  var drowned = Strip {}
  for run in prism.runs {
    height = water.axes.turn(run.center.y, run.center.z).v
    if height - run.radius > deepest { continue }
    if height + run.radius < shallowest {
      drowned = drowned.plus(run.strip(water.axes))
      continue
    }

    var from = water.axes.turn(run.points[0].y, run.points[0].z)
    for point in run.points[1..] {
      to = water.axes.turn(point.y, point.z)
      if from.v < shallowest and to.v < shallowest {
        drowned = drowned.plus(Strip.beside(from, to))
      } else if (from.v < deepest or to.v < deepest) and from.v != to.v {
        @add_edge_at_surface(prism, water, from, to)
      }

      from = to
    }
  }

  integrate(prism, water, prism.aft, prism.fore, (x, length) => @displaced.add(x, length, drowned))
}

// Along a trimmed prism, one edge may be dry, then partly wet, and then wholly under water.
fn Immersion.add_edge_at_surface(
  edit self,
  prism: Prism,
  water: Waterline,
  from: Turned,
  to: Turned,
) {
  (low, high, sign) = if from.v < to.v { (from, to, 1.0) } else { (to, from, -1.0) }
  (shallow_end, deep_end) = if water.slope < 0.0 {
    (prism.fore, prism.aft)
  } else {
    (prism.aft, prism.fore)
  }

  wetted_at = where_water_reaches(water, low.v, shallow_end, deep_end)
  covered_at = if high.v < water.level_at(deep_end) {
    where_water_reaches(water, high.v, shallow_end, deep_end)
  } else {
    deep_end
  }

  integrate(prism, water, wetted_at, covered_at, (x, length) => {
    // Rounding can put the surface just off an edge that's almost level.
    v = (water.level + water.slope * x).clamp(low.v, high.v)
    u = low.u + (high.u - low.u) * (v - low.v) / (high.v - low.v)
    @displaced.add(x, sign * length, Strip.beside(low, Turned { u, v }))
    @plane.add(x, sign * length, u)
  })

  integrate(prism, water, covered_at, deep_end, (x, length) => {
    @displaced.add(x, length, Strip.beside(from, to))
  })
}

// The first x, from the shallow end, at which the water is as high as v. At the deep end it's
// higher.
fn where_water_reaches(water: Waterline, v: F64, shallow_end: F64, deep_end: F64) -> F64 {
  (shallowest, deepest) = (water.level_at(shallow_end), water.level_at(deep_end))
  if v <= shallowest { return shallow_end }
  shallow_end + (deep_end - shallow_end) * (v - shallowest) / (deepest - shallowest)
}

// Three-point Gauss quadrature. It's exact here, as nothing that's summed is above degree four in
// x.
const gauss_points = [
  (0.5 - 0.15.sqrt(), 5.0 / 18.0),
  (0.5, 8.0 / 18.0),
  (0.5 + 0.15.sqrt(), 5.0 / 18.0),
]

// Gives `add` each sample's x in the waterline's axes, and the length that the sample counts for.
inline fn integrate(prism: Prism, water: Waterline, from: F64, to: F64, add: fn(F64, F64)) {
  if from == to { return }
  for (fraction, weight) in gauss_points {
    x = from + (to - from) * fraction
    add(x - water.axes.origin.x, (to - from).abs() * weight * prism.share_at(x))
  }
}

// The area between an edge and the v axis, and its first moments.
data Strip { area: F64 = 0.0, u: F64 = 0.0, v: F64 = 0.0 }

fn Strip.beside(from: Turned, to: Turned) -> Strip {
  rise = to.v - from.v
  Strip {
    area: rise * (from.u + to.u) / 2.0,
    u: rise * (from.u * from.u + from.u * to.u + to.u * to.u) / 6.0,
    v: rise * (from.u * (2.0 * from.v + to.v) + to.u * (from.v + 2.0 * to.v)) / 6.0,
  }
}

fn Strip.plus(self, other: Strip) -> Strip {
  Strip { area: @area + other.area, u: @u + other.u, v: @v + other.v }
}

// Consecutive edges of an outline, inside a circle. Most runs are wholly dry or wholly under water,
// and then their edges needn't be visited. `bulge` is the area between the edges and their chord,
// with its moments about the circle's center when upright.
data Run { points: List<Point>, center: Point, radius: F64, bulge: Strip }

fn runs_of(outline: Outline) -> List<Run> {
  edges = outline.points.size
  if edges == 0 { return [] }
  closed = outline.points + [outline.points[0]]
  length = edges.isqrt()
  List.filled_by(
    edges.ceil_div(length),
    i => Run.of(closed[i * length..min((i + 1) * length, edges) + 1]),
  )
}

fn Run.of(points: [Point]) -> Run {
  require points.size >= 2

  (first, last) = (points[0], points[points.size - 1])
  center = Point { y: (first.y + last.y) / 2.0, z: (first.z + last.z) / 2.0 }
  var radius = 0.0, bulge = Strip {}, from = Turned { u: last.y - center.y, v: last.z - center.z }
  for point in points {
    to = Turned { u: point.y - center.y, v: point.z - center.z }
    radius = max(radius, to.u.hypot(to.v))
    bulge = bulge.plus(Strip.beside(from, to))
    from = to
  }

  // The margin keeps rounding from hiding a corner that's exactly at the surface.
  Run { points: copy points, center, radius: radius + 1e-6, bulge }
}

// The sum of the strips beside all of its edges.
fn Run.strip(self, axes: Axes) -> Strip {
  (first, last) = (@points[0], @points[@points.size - 1])
  center = axes.turn(@center.y, @center.z)
  Strip.beside(axes.turn(first.y, first.z), axes.turn(last.y, last.z)).plus(Strip {
    area: @bulge.area,
    u: @bulge.area * center.u + @bulge.u * axes.cos_heel + @bulge.v * axes.sin_heel,
    v: @bulge.area * center.v + @bulge.v * axes.cos_heel - @bulge.u * axes.sin_heel,
  })
}

fn Displaced.add(edit self, x: F64, length: F64, strip: Strip) {
  @volume += length * strip.area
  @x += length * strip.area * x
  @u += length * strip.u
  @v += length * strip.v
}

// Adds the surface between the x axis and u.
fn Waterplane.add(edit self, x: F64, length: F64, u: F64) {
  area = length * u
  @area += area
  @x += area * x
  @u += area * u / 2.0
  @xx += area * x * x
  @xu += area * x * u / 2.0
  @uu += area * u * u / 3.0
}

// The blended and unchanging stretches of a body, and the part of them that lies under a trial
// waterline.
part of body

// One outline drawn out along the ship. It counts for a share of its area, which changes evenly
// from one end to the other. Where two sections are blended, one's prism fades out as the other's
// fades in.
data Prism {
  outline: Outline,
  runs: List<Run>,
  aft: F64,
  fore: F64,
  aft_share: F64,
  fore_share: F64,
}

fn Prism.new(outline: Outline, aft: F64, fore: F64, aft_share: F64, fore_share: F64) -> Prism {
  Prism { outline, runs: runs_of(outline), aft, fore, aft_share, fore_share }
}

fn Prism.share_at(self, x: F64) -> F64 {
  @aft_share + (@fore_share - @aft_share) * (x - @aft) / (@fore - @aft)
}

fn Prism.volume(self) -> F64 {
  share = (@aft_share + @fore_share) / 2.0
  @outline.area() * (@fore - @aft) * share
}

fn Prism.within(self, block: Block, share: F64) -> Prism? {
  (aft, fore) = (max(@aft, block.x.low), min(@fore, block.x.high))
  if not (aft < fore) { return none }
  (low, high) = block.corners()
  Prism(@outline.within(low, high), aft, fore, share * @share_at(aft), share * @share_at(fore))
}

fn Immersion.add_prism(edit self, prism: Prism, water: Waterline) {
  ends = (water.level_at(prism.aft), water.level_at(prism.fore))
  (shallowest, deepest) = (min(ends.0, ends.1), max(ends.0, ends.1))

  var drowned = Strip {}
  for run in prism.runs {
    height = water.axes.turn(run.center.y, run.center.z).v
    if height - run.radius > deepest { continue }
    if height + run.radius < shallowest {
      drowned = drowned.plus(run.strip(water.axes))
      continue
    }

    var from = water.axes.turn(run.points[0].y, run.points[0].z)
    for point in run.points[1..] {
      to = water.axes.turn(point.y, point.z)
      if from.v < shallowest and to.v < shallowest {
        drowned = drowned.plus(Strip.beside(from, to))
      } else if (from.v < deepest or to.v < deepest) and from.v != to.v {
        @add_edge_at_surface(prism, water, from, to)
      }

      from = to
    }
  }

  integrate(prism, water, prism.aft, prism.fore, (x, length) => @displaced.add(x, length, drowned))
}

// Along a trimmed prism, one edge may be dry, then partly wet, and then wholly under water.
fn Immersion.add_edge_at_surface(
  edit self,
  prism: Prism,
  water: Waterline,
  from: Turned,
  to: Turned,
) {
  (low, high, sign) = if from.v < to.v { (from, to, 1.0) } else { (to, from, -1.0) }
  (shallow_end, deep_end) = if water.slope < 0.0 {
    (prism.fore, prism.aft)
  } else {
    (prism.aft, prism.fore)
  }

  wetted_at = where_water_reaches(water, low.v, shallow_end, deep_end)
  covered_at = if high.v < water.level_at(deep_end) {
    where_water_reaches(water, high.v, shallow_end, deep_end)
  } else {
    deep_end
  }

  integrate(prism, water, wetted_at, covered_at, (x, length) => {
    // Rounding can put the surface just off an edge that's almost level.
    v = (water.level + water.slope * x).clamp(low.v, high.v)
    u = low.u + (high.u - low.u) * (v - low.v) / (high.v - low.v)
    @displaced.add(x, sign * length, Strip.beside(low, Turned { u, v }))
    @plane.add(x, sign * length, u)
  })

  integrate(prism, water, covered_at, deep_end, (x, length) => {
    @displaced.add(x, length, Strip.beside(from, to))
  })
}

// The first x, from the shallow end, at which the water is as high as v. At the deep end it's
// higher.
fn where_water_reaches(water: Waterline, v: F64, shallow_end: F64, deep_end: F64) -> F64 {
  (shallowest, deepest) = (water.level_at(shallow_end), water.level_at(deep_end))
  if v <= shallowest { return shallow_end }
  shallow_end + (deep_end - shallow_end) * (v - shallowest) / (deepest - shallowest)
}

// Gives `add` each sample's x in the waterline's axes, and the length that the sample counts for.
inline fn integrate(prism: Prism, water: Waterline, from: F64, to: F64, add: fn(F64, F64)) {
  if from == to { return }
  for (fraction, weight) in gauss_points {
    x = from + (to - from) * fraction
    add(x - water.axes.origin.x, (to - from).abs() * weight * prism.share_at(x))
  }
}

// Consecutive edges of an outline, inside a circle. Most runs are wholly dry or wholly under water,
// and then their edges needn't be visited. `bulge` is the area between the edges and their chord,
// with its moments about the circle's center when upright.
data Run { points: List<Point>, center: Point, radius: F64, bulge: Strip }

fn runs_of(outline: Outline) -> List<Run> {
  edges = outline.points.size
  if edges == 0 { return [] }
  closed = outline.points + [outline.points[0]]
  length = edges.isqrt()
  List.filled_by(
    edges.ceil_div(length),
    i => Run.of(closed[i * length..min((i + 1) * length, edges) + 1]),
  )
}

fn Run.of(points: [Point]) -> Run {
  require points.size >= 2

  (first, last) = (points[0], points[points.size - 1])
  center = Point { y: (first.y + last.y) / 2.0, z: (first.z + last.z) / 2.0 }
  var radius = 0.0, bulge = Strip {}, from = Turned { u: last.y - center.y, v: last.z - center.z }
  for point in points {
    to = Turned { u: point.y - center.y, v: point.z - center.z }
    radius = max(radius, to.u.hypot(to.v))
    bulge = bulge.plus(Strip.beside(from, to))
    from = to
  }

  // The margin keeps rounding from hiding a corner that's exactly at the surface.
  Run { points: copy points, center, radius: radius + 1e-6, bulge }
}

// The sum of the strips beside all of its edges.
fn Run.strip(self, axes: Axes) -> Strip {
  (first, last) = (@points[0], @points[@points.size - 1])
  center = axes.turn(@center.y, @center.z)
  Strip.beside(axes.turn(first.y, first.z), axes.turn(last.y, last.z)).plus(Strip {
    area: @bulge.area,
    u: @bulge.area * center.u + @bulge.u * axes.cos_heel + @bulge.v * axes.sin_heel,
    v: @bulge.area * center.v + @bulge.v * axes.cos_heel - @bulge.u * axes.sin_heel,
  })
}

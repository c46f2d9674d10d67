// Groups of plates. Most are wholly dry or wholly under water, and then their plates needn't be
// visited.
part of body

// Consecutive plates from `first` on, with their shadows as seen from the side and from above. It
// has two halves unless it's a single plate.
data Patch { first: Int, bounds: Block, side: Shadow, plan: Shadow, halves: List<Patch> = [] }

// The shadows are measured from `corner`.
fn Patch.of(plates: [Plate], first: Int, end: Int, corner: Place) -> Patch {
  require 0 <= first < end <= plates.size

  if end - first == 1 { return Patch.of_plate(plates[first], first, corner) }
  middle = (first + end) / 2
  (one, other) = (Patch.of(plates, first, middle, corner), Patch.of(plates, middle, end, corner))
  Patch {
    first,
    bounds: Block {
      x: one.bounds.x.union(other.bounds.x),
      y: one.bounds.y.union(other.bounds.y),
      z: one.bounds.z.union(other.bounds.z),
    },
    side: one.side.plus(other.side),
    plan: one.plan.plus(other.plan),
    halves: [one, other],
  }
}

fn Patch.of_plate(plate: Plate, first: Int, corner: Place) -> Patch {
  var side = Shadow {}, plan = Shadow {}
  for (along, length_share) in gauss_points {
    Edge { from, to } = plate.edge_at(along)
    for (across, breadth_share) in gauss_points {
      point = from.toward(to, across)
      sample = Shadow.at(plate.x_at(along) - corner.x, point.y - corner.y, point.z - corner.z)
      length = (plate.fore - plate.aft) * length_share * breadth_share
      side = side.plus(sample, length * (to.z - from.z))
      plan = plan.plus(sample, length * (to.y - from.y))
    }
  }

  points = [plate.behind.from, plate.behind.to, plate.ahead.from, plate.ahead.to]
  bounds = Block {
    x: Span { low: plate.aft, high: plate.fore },
    y: Span.around(points.map(point => point.y)),
    z: Span.around(points.map(point => point.z)),
  }

  Patch { first, bounds, side, plan }
}

// The signed area that plates cover when they're seen from one direction, and its moments.
data Shadow {
  area: F64 = 0.0,
  x: F64 = 0.0,
  y: F64 = 0.0,
  z: F64 = 0.0,
  xy: F64 = 0.0,
  xz: F64 = 0.0,
  yy: F64 = 0.0,
  yz: F64 = 0.0,
  zz: F64 = 0.0,
}

// A unit of area at one place.
fn Shadow.at(x: F64, y: F64, z: F64) -> Shadow {
  Shadow { area: 1.0, x, y, z, xy: x * y, xz: x * z, yy: y * y, yz: y * z, zz: z * z }
}

fn Shadow.plus(self, other: Shadow, times: F64 = 1.0) -> Shadow {
  Shadow {
    area: @area + times * other.area,
    x: @x + times * other.x,
    y: @y + times * other.y,
    z: @z + times * other.z,
    xy: @xy + times * other.xy,
    xz: @xz + times * other.xz,
    yy: @yy + times * other.yy,
    yz: @yz + times * other.yz,
    zz: @zz + times * other.zz,
  }
}

// Adds the strips beside plates that are under water, from their shadow as seen along the u axis.
// Those are its moments of u, x * u, u * u / 2 and u * v.
fn Displaced.add_shadow(edit self, shadow: Shadow, corner: Place, share: F64, axes: Axes) {
  (sin, cos) = (axes.sin_heel, axes.cos_heel)
  (u, v) = (cos * shadow.y + sin * shadow.z, cos * shadow.z - sin * shadow.y)
  xu = cos * shadow.xy + sin * shadow.xz
  uu = cos * cos * shadow.yy + 2.0 * cos * sin * shadow.yz + sin * sin * shadow.zz
  uv = (cos * cos - sin * sin) * shadow.yz + cos * sin * (shadow.zz - shadow.yy)

  // So far they're measured from the corner, and not from the origin of the axes.
  offset = axes.turn(corner.y, corner.z)
  volume = u + offset.u * shadow.area
  @volume += share * volume
  @x += share * (xu + offset.u * shadow.x + (corner.x - axes.origin.x) * volume)
  @u += share * (uu + offset.u * (u + volume)) / 2.0
  @v += share * (uv + offset.u * v + offset.v * volume)
}

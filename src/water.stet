// The water's axes and surface, and the sums that prisms and plating add their wet parts to.
part of body

// Axes that heel with the water and not with the ship: x is still along the ship, u is level and to
// starboard, and v is upward in the plane of a section.
pub data Axes { origin: Place, sin_heel: F64, cos_heel: F64 }

// The heel is in degrees, and positive with the starboard side down.
pub fn Axes.heeled(origin: Place, heel: F64) -> Axes {
  Axes { origin, sin_heel: heel.to_radians().sin(), cos_heel: heel.to_radians().cos() }
}

pub data Turned { u: F64, v: F64 }

pub fn Axes.turn(self, y: F64, z: F64) -> Turned {
  (across, up) = (y - @origin.y, z - @origin.z)
  Turned { u: across * @cos_heel + up * @sin_heel, v: up * @cos_heel - across * @sin_heel }
}

// The water's surface, which is at v = level + slope * x. A positive slope puts the bow down.
pub data Waterline { axes: Axes, level: F64, slope: F64 }

// Here x is the ship's own, and isn't measured from the origin of the axes.
pub fn Waterline.level_at(self, x: F64) -> F64 { @level + @slope * (x - @axes.origin.x) }

// The place on the surface at this x and u, in its own axes.
pub fn Waterline.place_at(self, x: F64, u: F64) -> Place {
  (Axes { origin, sin_heel, cos_heel }, v) = (@axes, @level + @slope * x)
  Place {
    x: origin.x + x,
    y: origin.y + u * cos_heel - v * sin_heel,
    z: origin.z + u * sin_heel + v * cos_heel,
  }
}

pub data Immersion { displaced: Displaced = Displaced {}, plane: Waterplane = Waterplane {} }

// The volume under water and its first moments, in the waterline's axes.
pub data Displaced { volume: F64 = 0.0, x: F64 = 0.0, u: F64 = 0.0, v: F64 = 0.0 }

fn Displaced.add(edit self, x: F64, length: F64, strip: Strip) {
  @volume += length * strip.area
  @x += length * strip.area * x
  @u += length * strip.u
  @v += length * strip.v
}

// The area that the surface cuts, projected on x and u, and its first and second moments.
pub data Waterplane {
  area: F64 = 0.0,
  x: F64 = 0.0,
  u: F64 = 0.0,
  xx: F64 = 0.0,
  xu: F64 = 0.0,
  uu: F64 = 0.0,
}

// Adds the surface between the x axis and u.
fn Waterplane.add(edit self, x: F64, length: F64, u: F64) {
  area = length * u
  @area += area
  @x += area * x
  @u += area * u / 2.0
  @xx += area * x * x
  @xu += area * x * u / 2.0
  @uu += area * u * u / 3.0
}

// A waterplane's second moments about its own center.
pub data Inertia {
  center_x: F64 = 0.0,
  center_u: F64 = 0.0,
  xx: F64 = 0.0,
  xu: F64 = 0.0,
  uu: F64 = 0.0,
}

pub fn Waterplane.inertia(self) -> Inertia {
  if @area <= 0.0 { return Inertia {} }
  Inertia {
    center_x: @x / @area,
    center_u: @u / @area,
    xx: @xx - @x * @x / @area,
    xu: @xu - @x * @u / @area,
    uu: @uu - @u * @u / @area,
  }
}

// The area between an edge and the v axis, and its first moments.
//
// By Green's theorem, a cross-section's area and moments are the sums of these over its edges. The
// cut along the surface is level and adds nothing, so it's enough to shorten each edge to its wet
// part.
data Strip { area: F64 = 0.0, u: F64 = 0.0, v: F64 = 0.0 }

fn Strip.beside(from: Turned, to: Turned) -> Strip {
  rise = to.v - from.v
  Strip {
    area: rise * (from.u + to.u) / 2.0,
    u: rise * (from.u * from.u + from.u * to.u + to.u * to.u) / 6.0,
    v: rise * (from.u * (2.0 * from.v + to.v) + to.u * (from.v + 2.0 * to.v)) / 6.0,
  }
}

fn Strip.plus(self, other: Strip) -> Strip {
  Strip { area: @area + other.area, u: @u + other.u, v: @v + other.v }
}

// Three-point Gauss quadrature. It's exact for a prism and for a plate's shadow, as nothing that's
// summed there is above degree four.
const gauss_points = [
  (0.5 - 0.15.sqrt(), 5.0 / 18.0),
  (0.5, 8.0 / 18.0),
  (0.5 + 0.15.sqrt(), 5.0 / 18.0),
]

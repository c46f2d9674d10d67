// A compartment that holds liquid, and where that lies as the ship heels and trims.
import ./body { Axes, Body, Displaced, Immersion, Inertia, Waterline }
import ./compartment { Compartment }
import ./space { Place }

// The density is in t/m3, and the fill is the share of a tank's capacity that's liquid.
pub data Liquid { density: F64, fill: F64 }

pub data Tank {
  // Its compartment's.
  name: Text,
  // The part of the hull that it takes up, and the volume of that.
  space: Body,
  volume: F64,
  fill: F64,
  // The tonnes in each cubic meter under the surface, of which the liquid fills only a share.
  density: F64,
  // The same, as a multiple of the sea's.
  relative_density: F64,
  // Where the liquid's center is at no heel and no trim.
  center: Place,
}

// Returns none if it would hold nothing.
pub fn Tank.of(hull: Body, room: Compartment, liquid: Liquid, water_density: F64) -> Tank? {
  claim if result is some(tank) {
    tank.name == room.name
      and identical(tank.fill, liquid.fill)
      and identical(tank.volume, tank.space.volume())
      and tank.mass() > 0.0
  }

  space = hull.part_within(room.block)
  (volume, density) = (space.volume(), liquid.density * room.permeability)
  if not (volume > body.negligible_volume and density * (liquid.fill * volume) > 0.0) {
    return none
  }

  // Rounding would lose the center of a mere film, so that's placed as a trace would be.
  lying = level_with(space, max(liquid.fill * volume, trace_in(space))).displaced
  middle = space.bounds.middle()
  center = Place {
    x: middle.x + lying.x / lying.volume,
    y: middle.y + lying.u / lying.volume,
    z: middle.z + lying.v / lying.volume,
  }

  Tank {
    name: room.name,
    space,
    volume,
    fill: liquid.fill,
    density,
    relative_density: density / water_density,
    center,
  }
}

// A volume that's too small to show in any figure, but is more than rounding.
fn trace_in(space: Body) -> F64 { max(1e-9 * space.volume(), body.negligible_volume) }

// Fills a space at no heel and no trim. The moments are about the middle of its bounds.
fn level_with(space: Body, volume: F64) -> Immersion {
  var surface = Waterline { axes: Axes.heeled(space.bounds.middle(), 0.0), level: 0.0, slope: 0.0 }
  space.fill_to(volume, 1e-4 * trace_in(space), edit surface)
}

pub fn Tank.is_full(self) -> Bool { @fill == 1.0 }

// How much of its space is under the liquid's surface.
pub fn Tank.wet_volume(self) -> F64 { @fill * @volume }

pub fn Tank.mass(self) -> F64 { @density * @wet_volume() }

// The cubic meters of the sea that weigh as much as its liquid.
pub fn Tank.displacement(self) -> F64 { @relative_density * @wet_volume() }

// In tonne-meters, at no heel and no trim. A surface jumps at a ledge, so exactly there, rounding
// could decide its size. This is the greater of the moments with a trace less and a trace more.
pub fn Tank.free_surface_moment(self) -> F64 {
  if @is_full() { return 0.0 }
  less = level_with(@space, @wet_volume() - trace_in(@space))
  more = level_with(@space, @wet_volume() + trace_in(@space))
  @density * max(less.plane.inertia().uu, more.plane.inertia().uu)
}

// The plane through a place that's parallel to the sea. Its axes start at the liquid's center, so
// the moments of what's under it say how far the liquid has shifted.
pub fn Tank.surface(self, sea: Waterline, through: Place) -> Waterline {
  claim identical(result.slope, sea.slope)
    and identical(result.axes.sin_heel, sea.axes.sin_heel)
    and identical(result.axes.cos_heel, sea.axes.cos_heel)

  axes = Axes { ..sea.axes, origin: @center }
  level = axes.turn(through.y, through.z).v - sea.slope * (through.x - @center.x)
  Waterline { axes, level, slope: sea.slope }
}

// What's under a surface in a tank: its volume, the moments of the liquid's shift, and the inertia
// of the surface.
pub data Pool { displaced: Displaced, inertia: Inertia }

// The liquid, if its surface is through this place.
pub fn Tank.pool(self, sea: Waterline, through: Place) -> Pool {
  surface = @surface(sea, through)
  @topped_up(surface, @space.immerse(surface))
}

// Lets the liquid find its level, starting from a place that's near its surface. That's then moved
// to the surface's center, about which it can turn and nearly keep its volume.
pub fn Tank.settle(self, sea: Waterline, edit through: Place) -> Pool {
  var surface = @surface(sea, through)
  liquid = @space.fill_to(@wet_volume(), @tolerance(), edit surface)
  pool = @topped_up(surface, liquid)
  through = surface.place_at(pool.inertia.center_x, pool.inertia.center_u)
  pool
}

// How near the search for a level has to come. A little liquid or a little air needs more care.
fn Tank.tolerance(self) -> F64 {
  @volume * (1e-4 * min(@fill, 1.0 - @fill)).clamp(1e-13, 5e-7)
}

// The moments count what the search left over as a film on the surface, so they're those of all the
// liquid and no more. That saves a step of the search. The volume is left as it was, to be checked.
fn Tank.topped_up(self, surface: Waterline, liquid: Immersion) -> Pool {
  // A surface that's all but vanished has a center that's only rounding.
  (inertia, bounds) = (liquid.plane.inertia(), @space.bounds)
  reach = bounds.x.size() + bounds.y.size() + bounds.z.size()
  (x, u) = (inertia.center_x.clamp(-reach, reach), inertia.center_u.clamp(-reach, reach))

  (found, film) = (liquid.displaced, @wet_volume() - liquid.displaced.volume)
  Pool {
    displaced: Displaced {
      volume: found.volume,
      x: found.x + film * x,
      u: found.u + film * u,
      v: found.v + film * (surface.level + surface.slope * x),
    },
    inertia: Inertia { ..inertia, center_x: x, center_u: u },
  }
}

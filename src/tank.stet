// A compartment that holds liquid, and where that lies as the ship heels and trims.
import ./body { Axes, Body, Immersion, Place, Waterline }
import ./compartment { Compartment }

// The density is in t/m3, and the fill is the share of a tank's capacity that's liquid.
pub data Liquid { density: F64, fill: F64 }

pub data Tank {
  // Its compartment's.
  name: Text,
  // The part of the hull that it takes up, and the volume of that.
  space: Body,
  volume: F64,
  fill: F64,
  // The tonnes in each cubic meter under the surface, of which the liquid fills only a share.
  density: F64,
  // The same, as a multiple of the sea's.
  relative_density: F64,
  // Where the liquid's center is at no heel and no trim.
  center: Place,
}

// Returns none if it would hold nothing.
pub fn Tank.of(hull: Body, room: Compartment, liquid: Liquid, water_density: F64) -> Tank? {
  if liquid.fill == 0.0 or room.permeability == 0.0 { return none }

  space = hull.part_within(room.block)
  volume = space.volume()

  // Rounding would lose the center of a mere film, so that's placed as a trace would be.
  lying = level_with(space, max(liquid.fill * volume, trace_in(space))).displaced
  middle = space.bounds.middle()
  center = Place {
    x: middle.x + lying.x / lying.volume,
    y: middle.y + lying.u / lying.volume,
    z: middle.z + lying.v / lying.volume,
  }

  density = liquid.density * room.permeability
  Tank {
    name: room.name,
    space,
    volume,
    fill: liquid.fill,
    density,
    relative_density: density / water_density,
    center,
  }
}

// A volume that's too small to show in any figure, but is more than rounding.
fn trace_in(space: Body) -> F64 { max(1e-9 * space.volume(), body.negligible_volume) }

// Fills a space at no heel and no trim. The moments are about the middle of its bounds.
fn level_with(space: Body, volume: F64) -> Immersion {
  var surface = Waterline { axes: Axes.heeled(space.bounds.middle(), 0.0), level: 0.0, slope: 0.0 }
  space.fill_to(volume, 1e-4 * trace_in(space), edit surface)
}

pub fn Tank.is_full(self) -> Bool { @fill == 1.0 }

// How much of its space is under the liquid's surface.
pub fn Tank.wet_volume(self) -> F64 { @fill * @volume }

pub fn Tank.mass(self) -> F64 { @density * @wet_volume() }

// The cubic meters of the sea that weigh as much as its liquid.
pub fn Tank.displacement(self) -> F64 { @relative_density * @wet_volume() }

// In tonne-meters, at no heel and no trim. A surface jumps at a ledge, so exactly there, rounding
// could decide its size. This is the greater of the moments with a trace less and a trace more.
pub fn Tank.free_surface_moment(self) -> F64 {
  if @is_full() { return 0.0 }
  less = level_with(@space, @wet_volume() - trace_in(@space))
  more = level_with(@space, @wet_volume() + trace_in(@space))
  @density * max(less.plane.inertia().uu, more.plane.inertia().uu)
}

// The plane through a place that's parallel to the sea. Its axes start at the liquid's center, so
// the moments of what's under it say how far the liquid has shifted.
pub fn Tank.surface(self, sea: Waterline, through: Place) -> Waterline {
  axes = Axes { ..sea.axes, origin: @center }
  level = axes.turn(through.y, through.z).v - sea.slope * (through.x - @center.x)
  Waterline { axes, level, slope: sea.slope }
}

// Lets the liquid find its level, starting from a place that's near its surface. That's then moved
// to the surface's center, about which it can turn and nearly keep its volume.
pub fn Tank.settle(self, sea: Waterline, edit through: Place) -> Immersion {
  var surface = @surface(sea, through)
  liquid = @space.fill_to(@wet_volume(), 1e-10 * max(@wet_volume(), 1e-3 * @volume), edit surface)

  // A surface that's all but vanished has a center that's only rounding.
  (inertia, reach) = (liquid.plane.inertia(), @space.bounds.reach_from(@center))
  through =
    surface.place_at(inertia.center_x.clamp(-reach, reach), inertia.center_u.clamp(-reach, reach))
  liquid
}

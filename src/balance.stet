// Floats a body that's held at one angle of heel, and is free to sink and to trim.
import ./body { Axes, Body, Displaced, Immersion, Inertia, Waterline }
import ./roots { Found, Search }
import ./sample { Sample }
import ./space { Place }
import ./tank { Pool, Tank }

part tie

// The ship's weight, as the cubic meters of water that weigh the same, and its center of gravity.
// Both include the liquid in her tanks, as it lies at no heel and no trim.
pub data Load { volume: F64, center: Place, tanks: List<Tank> = [] }

// A ship that would roll or pitch past this many degrees no longer floats the right way up.
pub const steepest = 89.0

// How far a position may be from exact balance, as a share of the weight or of the hull's length.
pub const allowed_error = 1e-6

// The searches aim well inside the error that's allowed.
const target_error = 1e-10

// Rounding kept the search from a balance, which says nothing about whether the ship floats.
pub data Unsolved {}

pub data Position {
  // In degrees, and positive with the starboard side down.
  heel: F64,
  // Its axes start at the load's center.
  water: Waterline,
  // For each of the load's tanks that isn't full, a place on its liquid's surface.
  surfaces: List<Place>,
  // GZ: how far buoyancy acts to starboard of the weight, in meters.
  lever: F64,
  // How fast the lever grows with heel, in meters per radian. Upright, this is GM.
  stiffness: F64,
  pivot: Pivot,
  // On her way here she met a tie fore and aft, and could as well have pitched the other way.
  is_past_tie: Bool,
}

// As she heels further, the surface turns about the waterplane's center, which is at x and u, and
// its slope changes as she trims.
pub data Pivot { x: F64, u: F64, slope_per_radian: F64 }

// How far a place is above the surface, and how fast that grows with heel, in meters per radian.
pub fn Position.freeboard(self, place: Place) -> Sample {
  turned = @water.axes.turn(place.y, place.z)
  ahead = place.x - @water.axes.origin.x - @pivot.x
  Sample {
    value: turned.v - @water.level_at(place.x),
    slope: @pivot.u - turned.u - @pivot.slope_per_radian * ahead,
  }
}

// In degrees, and positive with the bow down.
pub fn Position.trim(self) -> F64 { @water.slope.atan().to_degrees() }

// The height above the baseline at which the water crosses the centerline.
pub fn Position.draft_at(self, x: F64) -> F64 {
  (@water.level_at(x) - @water.axes.turn(0.0, 0.0).v) / @water.axes.cos_heel
}

// The sea's push on her, less the turning effect of the liquids that have shifted. Its moments are
// about the load's center, and its inertia is the waterplane's, less that of the free surfaces.
pub data Forces { displaced: Displaced, inertia: Inertia, keeps_liquid: Bool = true }

fn Forces.of_sea(immersion: Immersion) -> Forces {
  Forces { displaced: immersion.displaced, inertia: immersion.plane.inertia() }
}

fn Forces.allow_for(edit self, tank: Tank, pool: Pool) {
  (shift, surface, weight) = (pool.displaced, pool.inertia, tank.relative_density)
  @displaced.x -= weight * shift.x
  @displaced.u -= weight * shift.u
  @displaced.v -= weight * shift.v
  @inertia.xx -= weight * surface.xx
  @inertia.xu -= weight * surface.xu
  @inertia.uu -= weight * surface.uu
  if not is_all_of(tank, shift.volume) { @keeps_liquid = false }
}

fn is_all_of(tank: Tank, wet_volume: F64) -> Bool {
  (wet_volume - tank.wet_volume()).abs() <= allowed_error * tank.volume + body.negligible_volume
}

// Each tank that isn't full has all of its liquid and no more, under a surface like the sea's.
spec fn has_all_liquid(tanks: [Tank], sea: Waterline, surfaces: [Place]) -> Bool {
  every i, tank in tanks {
    tank.fill == 1.0
      or i < surfaces.size and {
        found = tank.space.immerse(tank.surface(sea, surfaces[i])).displaced.volume
        (found - tank.fill * tank.volume).abs() <= 1e-6 * tank.volume + 1e-9
      }
  }
}

// With the sea and the liquids' surfaces just where they're said to be.
pub fn Forces.at(body: Body, load: Load, water: Waterline, surfaces: [Place]) -> Forces {
  claim result.keeps_liquid == has_all_liquid(load.tanks, water, surfaces)

  // Liquid that shifts doesn't change how much she has to displace.
  claim identical(result.displaced.volume, body.immerse(water).displaced.volume)

  // Full tanks act on her as solid weights do.
  claim if load.tanks.all(tank => tank.fill == 1.0) {
    identical(result, Forces.of_sea(body.immerse(water)))
  }

  var forces = Forces.of_sea(body.immerse(water))
  for i, tank in load.tanks {
    invariant forces.keeps_liquid == has_all_liquid(load.tanks[..i], water, surfaces)

    if not tank.is_full() { forces.allow_for(tank, tank.pool(water, surfaces[i])) }
  }

  forces
}

// Whether the water that's displaced weighs what the ship does, and pushes up neither ahead of her
// center of gravity nor behind it, with no liquid gained or lost.
pub fn carries(body: Body, load: Load, forces: Forces, slope: F64) -> Bool {
  (forces.displaced.volume - load.volume).abs() <= allowed_error * load.volume
    and trimming_lever(load, forces, slope).abs() <= allowed_error * body.bounds.x.size()
    and forces.keeps_liquid
}

// The position is a real one for this ship: the water is at its heel and carries her, she has all
// her liquid, and its lever is the one that the water and the liquid give.
pub spec fn is_floating(body: Body, load: Load, position: Position) -> Bool {
  -90.0 <= position.heel <= 90.0 and is_carried(body, load, position)
}

spec fn is_carried(body: Body, load: Load, position: Position) -> Bool {
  opaque
  forces = Forces.at(body, load, position.water, position.surfaces)
  identical(position.water.axes, Axes.heeled(load.center, position.heel))
    and carries(body, load, forces, position.water.slope)
    and has_all_liquid(load.tanks, position.water, position.surfaces)
    and identical(position.lever, forces.displaced.u / load.volume)
}

// Lets the body sink and trim until it balances, starting from a nearby position if there is one.
// Returns none if it goes down by the bow or the stern. The body has to be able to carry the load.
pub fn float_at(body: Body, load: Load, heel: F64, near: Position?) -> Position? {
  claim if succeeds and result is some(position) and -90.0 <= heel <= 90.0 {
    identical(position.heel, heel) and is_floating(body, load, position)
  }

  axes = Axes.heeled(load.center, heel)
  var water = Waterline {
    axes,
    level: near?.water.level else 0.0,
    slope: near?.water.slope else 0.0,
  }

  var surfaces = if near is some(position) { copy position.surfaces } else { first_guesses(load) }
  trim = find_trim(body, load, edit water, edit surfaces)
  if trim == :upended { return none }

  // Only the level and the slope are the search's to choose.
  water = Waterline { ..water, axes }
  forces = Forces.at(body, load, water, surfaces)
  if not carries(body, load, forces, water.slope) { fail Unsolved {} }
  turning = Pivot.of(load, forces, water.slope)
  Position {
    heel,
    water,
    surfaces,
    lever: forces.displaced.u / load.volume,
    stiffness: heeling_stiffness(load, forces, turning.slope_per_radian),
    pivot: turning,
    is_past_tie: trim == :tie or (near?.is_past_tie else false),
  }
}

// Where the search for each liquid's surface starts, with no nearby position to go by.
fn first_guesses(load: Load) -> List<Place> { load.tanks.map(tank => tank.center) }

type Trim = found | tie | upended

// Moves the waterline to a stable trim.
fn find_trim(body: Body, load: Load, edit water: Waterline, edit surfaces: [Place]) -> Trim {
  match pitch(body, load, edit water, edit surfaces) {
    :rising(_) => :found
    :falling => leave_unstable_trim(body, load, edit water, edit surfaces)
    :out_of_reach => :upended
  }
}

// Lets the trimming lever turn the waterline, until there's no lever left.
fn pitch(body: Body, load: Load, edit water: Waterline, edit surfaces: [Place]) -> Found {
  var pivot = 0.0
  search = Search {
    start: water.slope.atan(),
    reach: steepest.to_radians(),
    longest_step: 1.0.to_radians(),
    tolerance: trimming_allowance(body),
  }

  roots.rising_zero(search, trim => {
    // Turning about the waterplane's center nearly keeps the volume, which saves work.
    slope = trim.tan()
    water = Waterline { ..water, level: water.level - (slope - water.slope) * pivot, slope }
    afloat = sink(body, load, edit water, edit surfaces)
    pivot = afloat.inertia.center_x
    Sample {
      value: trimming_lever(load, afloat, slope),
      slope: trimming_stiffness(load, afloat, slope) * (1.0 + slope * slope),
    }
  })
}

// Raises or lowers the waterline until it displaces the load, and lets each liquid find its level.
// `float_at` checks the answer.
fn sink(body: Body, load: Load, edit water: Waterline, edit surfaces: [Place]) -> Forces {
  var forces = Forces.of_sea(body.fill_to(load.volume, target_error * load.volume, edit water))
  for i, tank in load.tanks {
    if not tank.is_full() { forces.allow_for(tank, tank.settle(water, edit surfaces[i])) }
  }

  forces
}

// How far buoyancy acts ahead of the weight, measured along the ship.
fn trimming_lever(load: Load, forces: Forces, slope: F64) -> F64 {
  (forces.displaced.x + slope * forces.displaced.v) / load.volume
}

// How fast the trimming lever grows with the waterline's slope.
fn trimming_stiffness(load: Load, forces: Forces, slope: F64) -> F64 {
  ((1.0 + slope * slope) * forces.inertia.xx + forces.displaced.v) / load.volume
}

fn Pivot.of(load: Load, forces: Forces, slope: F64) -> Pivot {
  inertia = forces.inertia
  coupling = ((1.0 + slope * slope) * inertia.xu - slope * forces.displaced.u) / load.volume
  slope_per_radian = -coupling / trimming_stiffness(load, forces, slope)
  Pivot { x: inertia.center_x, u: inertia.center_u, slope_per_radian }
}

// The textbook BM - BG, less what's lost because a heeling ship also changes her trim.
fn heeling_stiffness(load: Load, forces: Forces, slope_per_radian: F64) -> F64 {
  inertia = forces.inertia
  (inertia.uu + forces.displaced.v + inertia.xu * slope_per_radian) / load.volume
}

// Floats a body that's held at one angle of heel, and is free to sink and to trim.
import ./body { Axes, Body, Immersion, Inertia, Place, Waterline }
import ./roots { Found, Sample, Search }

// The ship's weight, as the cubic meters of water that weigh the same, and its center of gravity.
pub data Load { volume: F64, center: Place }

// A ship that would roll or pitch past this many degrees no longer floats the right way up.
pub const steepest = 89.0

// How far a position may be from exact balance, as a share of the weight or of the hull's length.
pub const allowed_error = 1e-6

// The searches aim well inside the error that's allowed.
const target_error = 1e-10

// Rounding kept the search from a balance, which says nothing about whether the ship floats.
pub data Unsolved {}

pub data Position {
  // In degrees, and positive with the starboard side down.
  heel: F64,
  // Its axes start at the center of gravity.
  water: Waterline,
  // GZ: how far buoyancy acts to starboard of the weight, in meters.
  lever: F64,
  // How fast the lever grows with heel, in meters per radian. Upright, this is GM.
  stiffness: F64,
  pivot: Pivot,
  // On her way here she could as well have pitched toward the other end.
  is_toss_up: Bool,
}

// As she heels further, the surface turns about the waterplane's center, which is at x and u, and
// its slope changes as she trims.
pub data Pivot { x: F64, u: F64, slope_per_radian: F64 }

// How far a place is above the surface, and how fast that grows with heel, in meters per radian.
pub fn Position.freeboard(self, place: Place) -> Sample {
  turned = @water.axes.turn(place.y, place.z)
  ahead = place.x - @water.axes.origin.x - @pivot.x
  Sample {
    value: turned.v - @water.level_at(place.x),
    slope: @pivot.u - turned.u - @pivot.slope_per_radian * ahead,
  }
}

// In degrees, and positive with the bow down.
pub fn Position.trim(self) -> F64 { @water.slope.atan().to_degrees() }

// The height above the baseline at which the water crosses the centerline.
pub fn Position.draft_at(self, x: F64) -> F64 {
  (@water.level_at(x) - @water.axes.turn(0.0, 0.0).v) / @water.axes.cos_heel
}

// Whether the water that's displaced weighs what the ship does, and pushes up neither ahead of her
// center of gravity nor behind it.
pub fn carries(body: Body, load: Load, immersion: Immersion, slope: F64) -> Bool {
  (immersion.displaced.volume - load.volume).abs() <= allowed_error * load.volume
    and trimming_lever(load, immersion, slope).abs() <= allowed_error * body.bounds.x.size()
}

// The position is a real one for this ship: the water is at its heel and carries her, and its lever
// is the one that the water gives.
pub spec fn is_floating(body: Body, load: Load, position: Position) -> Bool {
  -90.0 <= position.heel <= 90.0 and is_carried(body, load, position)
}

spec fn is_carried(body: Body, load: Load, position: Position) -> Bool {
  opaque
  immersion = body.immerse(position.water)
  identical(position.water.axes, Axes.heeled(load.center, position.heel))
    and carries(body, load, immersion, position.water.slope)
    and identical(position.lever, immersion.displaced.u / load.volume)
}

// Lets the body sink and trim until it balances, starting from a nearby position if there is one.
// Returns none if it goes down by the bow or the stern. The body has to be able to carry the load.
pub fn float_at(body: Body, load: Load, heel: F64, near: Position?) -> Position? {
  claim if succeeds and result is some(position) and -90.0 <= heel <= 90.0 {
    identical(position.heel, heel) and is_floating(body, load, position)
  }

  axes = Axes.heeled(load.center, heel)
  var water = Waterline {
    axes,
    level: near?.water.level else 0.0,
    slope: near?.water.slope else 0.0,
  }

  trim = find_trim(body, load, edit water)
  if trim == :upended { return none }

  // Only the level and the slope are the search's to choose.
  water = Waterline { ..water, axes }
  immersion = body.immerse(water)
  if not carries(body, load, immersion, water.slope) { fail Unsolved {} }
  turning = Pivot.of(load, immersion, water.slope)
  Position {
    heel,
    water,
    lever: immersion.displaced.u / load.volume,
    stiffness: heeling_stiffness(load, immersion, turning.slope_per_radian),
    pivot: turning,
    is_toss_up: trim == :toss_up or (near?.is_toss_up else false),
  }
}

type Trim = found | toss_up | upended

// Moves the waterline to a stable trim. If she could pitch either way, the bow is tried first.
fn find_trim(body: Body, load: Load, edit water: Waterline) -> Trim {
  match pitch(body, load, edit water) {
    :rising(_) => return :found
    :out_of_reach => return :upended
    :poised => {}
  }

  // Where a balance has only just been lost, the lever touches zero, and she goes on past it.
  (bow, stern) = (Nudge.of(body, load, water, 0.1), Nudge.of(body, load, water, -0.1))
  if bow.lever * stern.lever > 0.0 {
    water = if bow.lever < 0.0 { bow.water } else { stern.water }
    return if pitch(body, load, edit water) is :rising(_) { :found } else { :upended }
  }

  for nudge in [bow, stern] {
    water = nudge.water
    if pitch(body, load, edit water) is :rising(_) { return :toss_up }
  }

  :upended
}

// A waterline that's trimmed a little further, and the trimming lever there.
data Nudge { water: Waterline, lever: F64 }

fn Nudge.of(body: Body, load: Load, from: Waterline, degrees: F64) -> Nudge {
  var water = Waterline { ..from, slope: (from.slope.atan() + degrees.to_radians()).tan() }
  afloat = sink(body, load, edit water)
  Nudge { water, lever: trimming_lever(load, afloat, water.slope) }
}

// Lets the trimming lever turn the waterline, until there's no lever left.
fn pitch(body: Body, load: Load, edit water: Waterline) -> Found {
  var pivot = 0.0
  search = Search {
    start: water.slope.atan(),
    reach: steepest.to_radians(),
    longest_step: 1.0.to_radians(),
    tolerance: target_error * body.bounds.x.size(),
  }

  roots.rising_zero(search, trim => {
    // Turning about the waterplane's center nearly keeps the volume, which saves work.
    slope = trim.tan()
    water = Waterline { ..water, level: water.level - (slope - water.slope) * pivot, slope }
    afloat = sink(body, load, edit water)
    inertia = afloat.plane.inertia()
    pivot = inertia.center_x
    Sample {
      value: trimming_lever(load, afloat, slope),
      slope: trimming_stiffness(load, afloat, inertia, slope) * (1.0 + slope * slope),
    }
  })
}

// Raises or lowers the waterline until it displaces the load.
fn sink(body: Body, load: Load, edit water: Waterline) -> Immersion {
  // `float_at` checks the answer.
  body.fill_to(load.volume, target_error * load.volume, edit water)
}

// How far buoyancy acts ahead of the weight, measured along the ship.
fn trimming_lever(load: Load, immersion: Immersion, slope: F64) -> F64 {
  (immersion.displaced.x + slope * immersion.displaced.v) / load.volume
}

// How fast the trimming lever grows with the waterline's slope.
fn trimming_stiffness(load: Load, immersion: Immersion, inertia: Inertia, slope: F64) -> F64 {
  ((1.0 + slope * slope) * inertia.xx + immersion.displaced.v) / load.volume
}

fn Pivot.of(load: Load, immersion: Immersion, slope: F64) -> Pivot {
  inertia = immersion.plane.inertia()
  coupling = ((1.0 + slope * slope) * inertia.xu - slope * immersion.displaced.u) / load.volume
  slope_per_radian = -coupling / trimming_stiffness(load, immersion, inertia, slope)
  Pivot { x: inertia.center_x, u: inertia.center_u, slope_per_radian }
}

// The textbook BM - BG, less what's lost because a heeling ship also changes her trim.
fn heeling_stiffness(load: Load, immersion: Immersion, slope_per_radian: F64) -> F64 {
  inertia = immersion.plane.inertia()
  (inertia.uu + immersion.displaced.v + inertia.xu * slope_per_radian) / load.volume
}

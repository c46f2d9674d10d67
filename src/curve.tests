import ./shapes { Percent, at, block, box, floated, is_close, section }
import ./space { Place }

fn curve_of(hull: Body, load: Load, openings: [Opening], side: Side) -> Curve {
  :afloat(upright, rest) = heeling.settle(hull, load) else panic("it should float")
  follow(hull, load, openings, upright, rest, side)
}

// A box 10 m wide and 6 m deep that floats at 3 m. Its deck edge goes under at 31 degrees.
fn barge_curve(center: Place, openings: [Opening], side: Side) -> Curve {
  curve_of(box(60.0, 10.0, 6.0), Load { volume: 1800.0, center }, openings, side)
}

fn vent(y: F64, z: F64, is_sealed: Bool = false) -> Opening {
  Opening { name: "vent", place: at(20.0, y, z), is_sealed }
}

fn Curve.area_between(self, from: F64, to: F64) -> F64 { area_between(@side, @positions, from, to) }

fn degrees(slope: F64) -> F64 { slope.atan().to_degrees() }

test "a curve ends where the lever vanishes, or else at 90 degrees" {
  side = each(Side.all)
  tender = barge_curve(at(30.0, 0.0, 4.0), [], side)
  expect tender.end == :vanishes and 45.0 < tender.range() < 90.0
  expect is_close(tender.positions[tender.positions.size - 1].lever, 0.0)

  stiff = barge_curve(at(30.0, 0.0, 2.0), [], side)
  expect stiff.end == :on_her_side and stiff.range() == 90.0
  expect is_close(side.righting_lever(stiff.positions[stiff.positions.size - 1]), 1.0)
}

type Centimeters = Int where 1 <= it <= 500

test "credit ends just as an unsealed opening goes under" (out: Centimeters, up: Centimeters) {
  // Any waterline through the middle of the box halves it, so the box heels about that line.
  (y, above) = (F64(out) / 100.0, F64(up) / 100.0)
  side = each(Side.all)
  curve = barge_curve(at(30.0, 0.0, 2.0), [vent(side.sign * y, 3.0 + above)], side)
  expect curve.end == :floods("vent")
  expect is_close(curve.last_angle(), degrees(above / y))
}

test "the first opening to go under ends the credit, and a sealed or rising one doesn't" {
  low = Opening { ..vent(4.0, 5.0), name: "low" }
  openings = [vent(4.0, 6.0), vent(5.0, 3.5, is_sealed: true), vent(-5.0, 3.5), low]
  curve = barge_curve(at(30.0, 0.0, 2.0), openings, :starboard)
  expect curve.end == :floods("low") and is_close(curve.last_angle(), degrees(0.5))
  expect curve.greatest_lever(:from_30) == 0.0
}

test "an opening that's under water at rest leaves no credit on either side" {
  curve = barge_curve(at(30.0, 0.0, 2.0), [vent(5.0, 2.99)], each(Side.all))
  expect curve.positions.is_empty() and curve.end == :floods("vent")
  expect curve.range() == 0.0 and curve.greatest_lever(:whole) == 0.0
}

test "a listing ship resists from her list in both directions" {
  center = at(30.0, 0.2 * (23.0 / 18.0 + 25.0 / 18.0 * 0.04), 3.0)
  openings = [vent(4.0, 5.0), vent(-4.0, 5.0)]
  expect is_close(barge_curve(center, openings, :starboard).range(), degrees(0.5) - degrees(0.2))
  expect is_close(barge_curve(center, openings, :port).range(), degrees(0.5) + degrees(0.2))
}

// This height makes the box loll at a slope of 0.2.
const lolling = 77.0 / 18.0 + 25.0 / 18.0 * 0.04

test "a lolling ship resists from her loll on each side" {
  side = each(Side.all)
  curve = barge_curve(at(30.0, 0.0, lolling), [vent(4.0, 5.0), vent(-4.0, 5.0)], side)
  expect is_close(side.angle(curve.rest), degrees(0.2))
  expect is_close(curve.range(), degrees(0.5) - degrees(0.2))
}

test "a ship with a list and no GM resists from her list, if she has no second balance" {
  // Her lever stays righting to port, all the way through upright and on to the vent.
  offset = 0.4 * (25.0 / 18.0 * 0.16 - 25.0 / 18.0 * 0.04)
  center = at(30.0, offset, lolling)
  expect is_close(
    barge_curve(center, [vent(-4.0, 5.0)], :port).range(),
    degrees(0.4) + degrees(0.5),
  )
  expect barge_curve(center, [], :port).range() > 45.0
}

test "a lolling ship gets no credit on a side where her loll puts an opening under" {
  side = each(Side.all)
  curve = barge_curve(at(30.0, 0.0, lolling), [vent(side.sign * 5.0, each(2.9, 3.5))], side)
  expect curve.positions.is_empty() and curve.end == :floods("vent")
}

// A barge whose chine is just under water, so her lever bends both ways as she heels.
data LollingBarge { flare: Percent, depth: Percent, lack_of_gm: Percent, offset: Percent }

// Her weight is up to 2 mm to one side, and up to 3 cm above her metacenter.
fn LollingBarge.loaded(self, low: Side) -> (Body, Load) {
  beam = 5.5 + F64(@flare) / 100.0
  half = [(5.0, 0.0), (beam, 3.0), (beam, 7.0)]
  hull = Body.of([section(0.0, half), section(60.0, half)])
  volume = 60.0 * (3.0 * (5.0 + beam) + 2.0 * beam * (0.1 + F64(@depth) / 200.0))
  metacenter = floated(hull, Load { volume, center: at(30.0, 0.0, 0.0) }, 0.0).stiffness
  y = low.sign * 2e-7 * F64(@offset * @offset)
  (hull, Load { volume, center: at(30.0, y, metacenter + 3e-4 * F64(@lack_of_gm + 1)) })
}

test "her other loll is the first place at which she can rest, and the way there is watched" (
  ship: LollingBarge,
) {
  (low, high) = each((Side.starboard, Side.port), (Side.port, Side.starboard))
  (hull, load) = ship.loaded(low)
  if heeling.settle(hull, load) is :lost(_) { return }

  rest = curve_of(hull, load, [], low).rest
  other = curve_of(hull, load, [], high).rest
  is_second = high.angle(other) > high.angle(rest)

  // She's held back as far as a crest, and then pushed. With no crest, she has just one rest.
  (from, to) = (high.angle(rest), if is_second { high.angle(other) } else { -high.angle(rest) })
  var pushes = List.filled_by(99, i => {
    angle = from + (to - from) * F64(i + 1) / 100.0
    high.righting_lever(floated(hull, load, high.sign * angle)) < 0.0
  })

  expect pushes.is_sorted() and (is_second or not pushes.has(true))
  for loll in [rest, other] {
    expect floated(hull, load, loll.heel - 1e-3).lever < 0.0
    expect floated(hull, load, loll.heel + 1e-3).lever > 0.0
  }

  // This vent on her side goes under just short of that loll.
  if is_second and to > 1.0 {
    wall = high.sign * hull.bounds.y.high
    z = other.draft_at(20.0) + wall * other.heel.to_radians().tan() - 1e-3
    expect curve_of(hull, load, [vent(wall, z)], high).positions.is_empty()
  }
}

test "the area under the curve is the work done in heeling" {
  // With wall sides, the work is GM * (1 - cos) + BM / 2 * (1 / cos + cos - 2).
  cos = 30.0.to_radians().cos()
  work = 23.0 / 18.0 * (1.0 - cos) + 25.0 / 18.0 * (1.0 / cos + cos - 2.0)
  curve = barge_curve(at(30.0, 0.0, 3.0), [], each(Side.all))
  expect is_close(curve.area(:to_30), work, 2e-4)
  expect is_close(curve.area(:to_30) + curve.area_between(30.0, 90.0), curve.area(:whole))

  // On her side, buoyancy is 2.5 m below the weight, where upright it was 1.5 m below.
  expect is_close(curve.area(:whole), 1.0, 2e-4)
}

test "an area is whole even if the curve has no point at its bounds" {
  // She rests a hair short of 30 degrees, so her curve's first step goes to 31.
  side = each(Side.all)
  for heel in [29.998, 29.9995] {
    slope = heel.to_radians().tan()
    offset = slope * (23.0 / 18.0 + 25.0 / 18.0 * slope * slope)
    curve = barge_curve(at(30.0, side.sign * offset, 3.0), [], side)
    expect is_close(curve.area(:from_30_to_40), curve.area(:to_40), 1e-8)
    expect is_close(
      curve.area_between(-90.0, 35.5) + curve.area_between(35.5, 90.0),
      curve.area(:whole),
      1e-12,
    )
  }
}

test "no area is credited beyond an opening" {
  cos = 0.5.atan().cos()
  work = 23.0 / 18.0 * (1.0 - cos) + 25.0 / 18.0 * (1.0 / cos + cos - 2.0)
  curve = barge_curve(at(30.0, 0.0, 3.0), [vent(4.0, 5.0)], :starboard)
  expect is_close(curve.area(:to_40), work, 2e-4)
  expect curve.area_between(30.0, 90.0) == 0.0
  expect is_close(curve.peak_angle(), degrees(0.5))
}

test "the peak is found between whole degrees" {
  center = at(30.0, 0.0, each(2.0, 3.0, 3.5, 4.0))
  curve = barge_curve(center, [], each(Side.all))
  heel = curve.side.sign * curve.peak_angle()
  peak = balance.float_at(box(60.0, 10.0, 6.0), Load { volume: 1800.0, center }, heel, none)
  expect is_close(peak?.stiffness else 1.0, 0.0, 2e-3)
}

// A barge with a trunk on her deck. Her curve may be short, sharp, or have two humps.
data Trunked { beam: Percent, trunk: Percent, freeboard: Percent, height: Percent, offset: Percent }

fn Trunked.loaded(self) -> (Body, Load) {
  beam = 5.0 + F64(@beam) / 10.0
  trunk = beam * F64(@trunk) / 125.0
  half = [(beam, 0.0), (beam, 5.0), (trunk, 5.0), (trunk, 13.0)]
  draft = 4.99 - 4.9 * (F64(@freeboard) / 100.0).powi(3)
  metacenter = draft / 2.0 + beam * beam / 3.0 / draft
  z = 2.0 + (min(metacenter, 12.0) - 2.1) * F64(@height) / 100.0
  center = at(40.0, F64(@offset / 50) / 100.0, z)
  (
    Body.of([section(0.0, half), section(80.0, half)]),
    Load { volume: 160.0 * beam * draft, center },
  )
}

// Her levers in 200 even steps between two angles, as far as those are credited.
fn sampled(hull: Body, load: Load, curve: Curve, from: F64, to: F64) -> List<F64> {
  (low, high) = (max(from, curve.side.angle(curve.rest)), min(to, curve.last_angle()))
  List.filled_by(if low < high { 201 } else { 0 }, i => {
    angle = low + (high - low) * F64(i) / 200.0
    curve.side.righting_lever(floated(hull, load, curve.side.sign * angle))
  })
}

test "no credited lever is greater than her greatest, which she has at its angle" (ship: Trunked) {
  (hull, load) = ship.loaded()
  if heeling.settle(hull, load) is :lost(_) { return }

  curve = curve_of(hull, load, [], each(Side.all))
  (greatest, peak) = (curve.greatest_lever(:whole), curve.peak_angle())
  there = floated(hull, load, curve.side.sign * peak)
  expect is_close(curve.side.righting_lever(there), greatest)
  for (from, to) in [(-90.0, 5.0), (5.0, 90.0), (peak - 0.1, peak + 0.1)] {
    for lever in sampled(hull, load, curve, from, to) { expect lever <= greatest + 1e-7 }
  }

  from_30 = curve.greatest_lever(:from_30)
  for lever in sampled(hull, load, curve, 30.0, 90.0) { expect lever <= from_30 + 1e-7 }
  expect from_30 == 0.0 or curve.tops.any(top => {
    30.0 <= curve.side.angle(top) <= curve.last_angle()
      and is_close(curve.side.righting_lever(floated(hull, load, top.heel)), from_30)
  })
}

// How far buoyancy is below the weight. With no trim, its growth is just the area under the curve.
fn depth_of_buoyancy(hull: Body, load: Load, heel: F64) -> F64 {
  -hull.immerse(floated(hull, load, heel).water).displaced.v / load.volume
}

// As README.md gives them. No rest is as far over as -90 degrees.
table angles_of(span: AreaSpan) -> (F64, F64) {
  :to_30         => (-90.0, 30.0)
  :to_40         => (-90.0, 40.0)
  :from_30_to_40 => (30.0, 40.0)
  :whole         => (-90.0, 90.0)
}

test "each area is the work done, to 0.0002 m rad or 0.2 percent" (ship: Trunked) {
  (hull, load) = ship.loaded()
  if heeling.settle(hull, load) is :lost(_) { return }

  curve = curve_of(hull, load, [], each(Side.all))
  for span in AreaSpan.all {
    (from, to) = angles_of(span)
    [first, last] = [from, to].map(angle => {
      credited = angle.clamp(curve.side.angle(curve.rest), curve.last_angle())
      depth_of_buoyancy(hull, load, curve.side.sign * credited)
    }) else panic("two ends")

    expect is_close(curve.area(span), last - first, max(2e-4, 2e-3 * (last - first)))
  }
}

test "a loll of under a degree is still found on both sides" {
  side = each(Side.all)
  center = at(30.0, each(-1e-12, 0.0, 1e-12), 77.0 / 18.0 + 25.0 / 18.0 * 0.0001)
  expect is_close(side.angle(barge_curve(center, [], side).rest), degrees(0.01), 1e-5)
}

test "credit ends at an opening that's under only between two whole degrees" {
  // It's under by up to 0.13 mm, from about 35.05 to 35.95 degrees.
  side = each(Side.all)
  load = Load { volume: 900.0, center: at(30.0, 0.0, 2.0) }
  curve = curve_of(box(60.0, 10.0, 6.0), load, [vent(side.sign * 1.7574, 2.3128)], side)
  expect curve.end == :floods("vent") and is_close(curve.last_angle(), 35.05, 0.02)
}

test "credit ends where the lever vanishes for only part of a degree" {
  // A narrow hull under a wide deck. Her lever falls until the deck's underside meets the water.
  half = [(3.0, 0.0), (3.0, 4.0), (6.0, 4.0), (6.0, 7.0)]
  hull = Body.of([section(0.0, half), section(60.0, half)])
  side = each(Side.all)
  load = Load { volume: 120.0, center: at(30.0, 0.0, 3.494) }
  for (heel, is_righting) in [(38.0, true), (38.25, false), (39.0, true)] {
    position = balance.float_at(hull, load, heel, none) else panic("it should float")
    expect (position.lever > 0.0) == is_righting
  }

  curve = curve_of(hull, load, [], side)
  expect curve.end == :vanishes and 38.0 < curve.last_angle() < 38.25
}

test "credit ends where a short box loses her stability fore and aft" {
  load = Load { volume: 210.0, center: at(3.5, 0.0, 2.5) }
  curve = curve_of(box(7.0, 10.0, 6.0), load, [], each(Side.all))
  (sin, cos) = (curve.last_angle().to_radians().sin(), curve.last_angle().to_radians().cos())
  (bm, bg) = (49.0 / 60.0 / sin, 2.5 * sin + 0.3 * cos * cos / sin - 0.5 * cos)
  expect curve.end == :pitches and is_close(bm, bg)
}

test "a pontoon that could rest with either end down gets no credit" {
  load = Load { volume: 1200.0, center: at(4.0, 0.0, 3.6) }
  curve = curve_of(box(8.0, 30.0, 10.0), load, [], each(Side.all))
  expect curve.positions.is_empty() and curve.end == :pitches
}

// A V with a right angle at its keel, that floats at 3 m. Its metacenter is 4 m up, and its deck
// edge goes under at 31 degrees.
fn vee_curve(height: F64, opening: Opening, side: Side) -> Curve {
  half = [(0.0, 0.0), (6.0, 6.0)]
  hull = Body.of([section(0.0, half), section(60.0, half)])
  curve_of(hull, Load { volume: 540.0, center: at(30.0, 0.0, height) }, [opening], side)
}

// A vent in the V that's `depth` under the surface at this heel, and rises to either side of it.
// The wet section is a triangle, and the surface turns about the middle of its top.
fn grazing_vent(side: Side, heel: F64, depth: F64) -> Opening {
  angle = heel.to_radians()
  z = 3.0 / (1.0 - angle.tan().powi(2)).sqrt()
  vent(side.sign * (z * angle.tan() + depth * angle.sin()), z - depth * angle.cos())
}

type Hundredths = Int where 20 <= it <= 3000

test "an opening that barely dips ends the credit, and one that barely clears doesn't" (
  hundredths: Hundredths,
) {
  (side, heel, depth) = (each(Side.all), F64(hundredths) / 100.0, each(1e-5, 1e-8))
  dipping = vee_curve(2.0, grazing_vent(side, heel, depth), side)
  expect dipping.end == :floods("vent") and heel - 0.2 < dipping.last_angle() < heel
  expect vee_curve(2.0, grazing_vent(side, heel, -depth), side).last_angle() > 31.0
}

test "a lolling ship gets no credit if an opening dips as she flops over" {
  // She lolls at 17 degrees. She climbs back from starboard, and then falls to port.
  side = each(Side.all)
  dipping = vee_curve(4.2, grazing_vent(side, 9.5, 1e-6), :port)
  expect dipping.positions.is_empty() and dipping.end == :floods("vent")
  expect vee_curve(4.2, grazing_vent(side, 9.5, -1e-6), :port).range() > 10.0
}

test "credit ends where she lurches fore and aft" {
  // Between 25 and 26 degrees of heel, her trim runs away from 23 degrees to 82. The vent is dry
  // before and after, and 0.8 m under on the way.
  side = each(Side.all)
  opening = Opening { name: "vent", place: at(1.5, side.sign * 10.0, 5.6), is_sealed: false }
  (hull, load) = (box(10.0, 20.0, 8.0), Load { volume: 160.0, center: at(4.9, 0.0, 3.0) })
  (open, closed) = (curve_of(hull, load, [opening], side), curve_of(hull, load, [], side))
  expect open.end == :floods("vent") and closed.end == :pitches
  expect 25.0 < open.last_angle() < closed.last_angle() < 26.0
}

test "a lolling ship that lurches on her way still floats, but has no credit for flopping over" {
  // A short catamaran with a tall deckhouse, and one hull flooded.
  (low, tall) = (
    [(0.0, 4.0), (1.0, 4.0), (1.0, 0.0), (2.0, 0.0), (2.0, 8.0)],
    [(0.0, 4.0), (1.0, 4.0), (1.0, 0.0), (2.0, 0.0), (2.0, 12.0)],
  )
  stations = [(0.0, low), (2.5, low), (2.5, tall), (7.5, tall), (7.5, low), (10.0, low)]
  var hull = Body.of(stations.map(((x, half)) => section(x, half)))
  hull.subtract(block((0.0, 10.0), (0.0, 2.0), (0.0, 2.0)), 1.0)
  hull.subtract(block((0.0, 10.0), (0.0, 2.0), (2.0, 4.0)), each(0.0, 0.95))
  curve = curve_of(hull, Load { volume: 160.0, center: at(4.8, 0.0, 6.0) }, [], :port)
  expect curve.positions.is_empty() and curve.end == :pitches
}

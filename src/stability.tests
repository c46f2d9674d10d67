import ./shapes { Percent, at, block, box, is_close }
import ./space { Place }

fn barge(center: Place, vents: [Place] = []) -> Outcome {
  openings = vents.map(place => Opening { name: "vent", place, is_sealed: false })
  assess(box(60.0, 10.0, 6.0), Load { volume: 1800.0, center }, openings)
}

test "each measure of a box, against its formula" {
  :afloat(ship) = barge(at(30.0, 0.0, 3.0), [at(30.0, each(3.0, -3.0), 6.0)]) else panic("afloat")
  for (measure, expected) in expected_measures() {
    expect is_close(
      ship.measure(measure),
      expected,
      if measure == :min_peak_angle { 0.05 } else { 3e-4 },
    )
  }
}

// How far buoyancy is below the middle of the half-sunk box. Its growth is the area under the
// curve.
fn depth_of_buoyancy(heel: F64) -> F64 {
  (sin, cos) = (heel.to_radians().sin(), heel.to_radians().cos())
  if sin / cos <= 0.6 {
    1.5 * cos + 25.0 / 18.0 * sin * sin / cos
  } else {
    2.5 * sin + 0.3 * cos * cos / sin
  }
}

fn lever(heel: F64) -> F64 {
  (depth_of_buoyancy(heel + 0.001) - depth_of_buoyancy(heel - 0.001)) / 0.002.to_radians()
}

// The vent goes under at 45 degrees, on one side only.
fn expected_measures() -> List<(Measure, F64)> {
  angles = List.filled_by(1501, i => 30.0 + F64(i) / 100.0)
  peak = angles.max_by(lever) else panic("there are angles")
  [
    (:min_gm, 23.0 / 18.0),
    (:min_area_to_30, depth_of_buoyancy(30.0) - 1.5),
    (:min_area_to_40, depth_of_buoyancy(40.0) - 1.5),
    (:min_area_30_to_40, depth_of_buoyancy(40.0) - depth_of_buoyancy(30.0)),
    (:min_lever_from_30, lever(peak)),
    (:min_peak_angle, peak),
    (:max_heel, 0.0),
    (:max_trim, 0.0),
    (:min_range, 45.0),
    (:min_lever, lever(peak)),
    (:min_area, depth_of_buoyancy(45.0) - 1.5),
  ]
}

test "the first criterion that's missed is the fault" {
  expect barge(at(30.0, 0.0, 3.0)).fault(usual_intact) is none
  expect barge(at(30.0, 0.0, 4.2)).fault(usual_intact)
    is some(:misses(Criterion { measure: :min_gm, .. }))
  expect barge(at(30.0, 0.0, 3.0), [at(30.0, -4.0, 5.0)]).fault(usual_intact)
    is some(:misses(Criterion { measure: :min_area_30_to_40, .. }))
}

test "a maximum applies in either direction" {
  sign = each(1.0, -1.0)
  (center, measure) = each(
    (at(30.0, sign * 0.1, 3.0), Measure.max_heel),
    (at(30.0 + sign * 7.0, 0.0, 3.0), Measure.max_trim),
  )
  expect barge(center).fault([Criterion { measure, threshold: 5.0 }]) is none
  expect barge(center).fault([Criterion { measure, threshold: 3.0 }]) is some(:misses(_))
}

test "with no criteria, a ship still has to float with her openings dry" {
  expect barge(at(30.0, 0.0, 4.2)).fault([]) is none
  expect barge(at(30.0, 0.0, 6.0)).fault([]) == :lost(:capsizes)
  expect barge(at(30.0, 0.0, 3.0), [at(30.0, 0.0, 2.0)]).fault([]) == :unsafe_rest(:floods("vent"))
}

test "a fault at rest is the one that's given, though a flop would bring another" {
  // She lolls 16.5 degrees to the side of her weight, where the first vent is only just awash.
  sign = each(1.0, -1.0)
  center = at(30.0, sign * 1e-4, 4.4)
  :afloat(ship) = barge(center) else panic("afloat")
  awash = at(30.0, sign * 5.0, 3.0 + 5.0 * ship.rest.heel.abs().to_radians().tan() + 5e-7)
  openings = [
    Opening { name: "low", place: awash, is_sealed: false },
    Opening { name: "high", place: at(30.0, -sign * 5.0, 4.0), is_sealed: false },
  ]
  (hull, load) = (box(60.0, 10.0, 6.0), Load { volume: 1800.0, center })
  expect assess(hull, load, openings).fault([]) == :unsafe_rest(:floods("low"))
  expect assess(hull, load, openings[1..]).fault([]) == :unsafe_flop(:floods("high"))
}

test "a listing ship's area and greatest lever count from her rest" {
  // The vent is just dry at her list of 11.3 degrees, and goes under as she passes 2.9 degrees.
  sign = each(1.0, -1.0)
  offset = 0.2 * (23.0 / 18.0 + 25.0 / 18.0 * 0.04)
  vent = at(30.0, -5.0 * sign, 2.75)
  :afloat(ship) = barge(at(30.0, sign * offset, 3.0), [vent]) else panic("afloat")
  (rest, end) = (0.2.atan(), 0.05.atan())
  work = depth_of_buoyancy(end.to_degrees())
    - depth_of_buoyancy(rest.to_degrees())
    + offset * (rest.sin() - end.sin())
  expect is_close(ship.measure(:min_area), work, 1e-5)
  expect is_close(ship.measure(:min_lever), offset * end.cos() - lever(end.to_degrees()))
}

test "a lever short of 30 degrees doesn't count as one from 30" {
  :afloat(ship) = barge(at(30.0, 0.0, 3.0), [at(30.0, 5.0, 5.88)]) else panic("afloat")
  expect 29.9 < ship.measure(:min_range) < 30.0 and ship.measure(:min_lever_from_30) == 0.0
}

test "the heel at rest is the greater of two lolls, and the trim is that at rest" {
  // The flooded wing is above the water when she's upright, and she goes to starboard. When she
  // flops to port, it makes her heel further, and trim.
  var hull = box(60.0, 10.0, 6.0)
  hull.subtract(block((0.0, 6.0), (-5.0, -3.0), (3.2, 6.0)), 1.0)
  :afloat(ship) = assess(hull, Load { volume: 1800.0, center: at(30.0, 0.0, 78.0 / 18.0) }, [])
    else panic("afloat")
  flopped = ship.port_side.rest
  expect is_close(ship.rest.heel, 0.2.atan().to_degrees()) and flopped.heel < -15.0
  expect ship.measure(:max_heel) == -flopped.heel
  expect ship.measure(:max_trim) == -flopped.trim() and flopped.trim() < -0.01
}

test "a vent that's exactly at the waterline is under" {
  expect barge(at(30.0, 0.0, 3.3), [at(3.0, 0.0, 3.0)]).fault([]) == :unsafe_rest(:floods("vent"))
}

test "by the usual criteria, a ship passes only if she trims 10 degrees or less" (
  ahead: Percent,
  height: Percent,
) {
  outcome = barge(at(30.0 + each(1.0, -1.0) * F64(ahead) / 4.0, 0.0, F64(height) / 30.0))
  for criteria in [usual_intact, usual_damaged] {
    if outcome.fault(criteria) is none {
      expect outcome is :afloat(ship) and ship.rest.trim().abs() <= 10.0
    }
  }
}

test "rounding never decides whether a vent is under at rest" (
  weight: Percent,
  height: Percent,
  x: Percent,
  y: Percent,
) {
  // A box floats at this draft and slope if its weight is straight above the buoyancy.
  (draft, slope, z) = (1.0 + F64(weight) / 25.0, each(0.0, 0.02, -0.01), F64(height) / 25.0)
  buoyancy = at(30.0 + 300.0 * slope / draft, 0.0, draft / 2.0 + 150.0 * slope * slope / draft)
  load = Load { volume: 600.0 * draft, center: at(buoyancy.x - slope * (z - buoyancy.z), 0.0, z) }
  for (above, passes) in [(0.0, false), (1e-5, true)] {
    place = at(0.6 * F64(x), F64(y - 50) / 10.0, draft + slope * 0.6 * F64(x - 50) + above)
    outcome =
      assess(box(60.0, 10.0, 6.0), load, [Opening { name: "vent", place, is_sealed: false }])
    expect (outcome.fault([]) is none) == passes
  }
}

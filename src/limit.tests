import ./design_file { DesignFile, hold, judged_by, river_barge }
import ./opening { Opening }
import ./shapes { at }
import ./stability { Criterion }

// Reads a design, with its weight amidships and this far to starboard and up.
fn loaded(file: DesignFile, y: F64 = 0.0, z: F64 = 3.0) -> Design {
  design.read(DesignFile { ..file, center: at(30.0, y, z) }.text())
}

const fatal_hold = `{"name": "Hold", "x": [5, 55]}`
const high_vent = `{"name": "Vent", "x": 50, "y": 3, "z": 7}`
const port_vent = `{"name": "Vent", "x": 30, "y": -5, "z": 4}`

test "a limit on GM alone puts the center of gravity that far below the metacenter" {
  // The metacenter is 4.2778 m up, however she happens to be loaded.
  ship = loaded(judged_by(`{"min_gm": 0.5}`), z: each(-1.0, 3.0, 9.0))
  :at(height, above, at_keel) = highest(ship) else panic("a limit")
  expect height == 3777 and at_keel is none
  expect above
    == Failure { case: :intact, fault: :misses(Criterion { measure: :min_gm, threshold: 0.5 }) }
}

test "a damaged case can set the limit" {
  // With a fifth of her length flooded she draws 3.75 m, and the metacenter falls to 4.0972 m.
  ship = loaded(DesignFile {
    ..river_barge,
    compartments: [hold],
    intact_criteria: `{"min_gm": 0.5}`,
    damage_criteria: `{"min_gm": 0.5}`,
  })

  expect highest(ship) is :at(3597, Failure { case: :one(0), .. }, none)
}

test "no height saves a ship that sinks when she's damaged" {
  ship = loaded(DesignFile { ..river_barge, compartments: [fatal_hold] })
  expect highest(ship)
    == :nowhere(Failing { height: 0, failure: Failure { case: :one(0), fault: :lost(:sinks) } })
}

test "the limit is found even if a lower center of gravity fails" {
  // The port vent goes under at 11.3 degrees, so she needs a list to starboard to have her range.
  file = DesignFile { ..judged_by(`{"min_range": 20}`), openings: [port_vent] }
  ship = loaded(file, y: 0.2, z: 2.0)
  :at(height, _, at_keel) = highest(ship) else panic("a limit")
  expect failure_at(ship, 2000) is not none and height > 3000 and at_keel is not none
}

type Centimeters = Int where 0 <= it <= 40
type Rise = Int where 1 <= it <= 2000

test "she passes at the limit, and at no height above it" (offset: Centimeters, rise: Rise) {
  wing = `{"name": "Wing", "x": [30, 45], "y": [2, 5]}`
  file = DesignFile { ..river_barge, compartments: [wing], openings: [high_vent] }
  y = F64(offset - 20) / 100.0
  :at(height, _, _) = highest(loaded(file, y)) else panic("a limit")
  for (trial, passes) in [(height, true), (height + 1, false), (height + rise, false)] {
    reloaded = loaded(file, y, meters(trial))
    expect (Survey.of(reloaded, reloaded.load).first_failure(reloaded) is none) == passes
  }
}

test "the intact limit leaves out damage, and is the highest at which she passes" (
  offset: Centimeters,
  rise: Rise,
) {
  vented = DesignFile { ..river_barge, openings: [high_vent] }
  divided = DesignFile { ..vented, compartments: [fatal_hold] }
  y = F64(offset - 20) / 100.0
  :at(height, above, _) = highest_intact(loaded(divided, y)) else panic("a limit")
  expect above.case is :intact
  for (trial, passes) in [(height, true), (height + 1, false), (height + rise, false)] {
    reloaded = loaded(vented, y, meters(trial))
    expect (Survey.of(reloaded, reloaded.load).first_failure(reloaded) is none) == passes
  }
}

test "there's no intact limit if no height meets a criterion" {
  // Her metacenter is 4.2778 m up, and she's tried down to the keel, or lower if she's loaded so.
  (z, lowest) = each((3.0, 0), (-0.5, -500))
  missed = Failure { case: :intact, fault: :misses(Criterion { measure: :min_gm, threshold: 5.0 }) }
  expect highest_intact(loaded(judged_by(`{"min_gm": 5}`), z: z))
    == :nowhere(Failing { height: lowest, failure: missed })
}

test "a limit is found where only the keel passes" {
  expect highest_intact(loaded(judged_by(`{"min_gm": 4.277}`))) is :at(0, _, none)
}

test "a limit is found far above the deck" {
  // At a draft of 0.1 m, her metacenter is 83.383 m up.
  ship = loaded(DesignFile { ..judged_by(`{"min_gm": 1}`), mass: 60.0 })
  expect highest_intact(ship) is :at(82_383, _, none)
}

test "a limit is found where she passes only between two trial heights" {
  // Her list gives her the range from 3.01 m up, and is too great above 3.186 m.
  file = DesignFile { ..judged_by(`{"min_range": 20, "max_heel": 10}`), openings: [port_vent] }
  expect highest(loaded(file, y: 0.2, z: each(3.08, 2.0))) is :at(3186, _, some(_))
}

type Height = Int where 0 <= it <= 3500

test "the limit is never below a height at which she passes" (height: Height, is_damaged: Bool) {
  set_time_limit(120s)

  // The criteria ask for just what she has at this height. Lower, she lacks range to her high side.
  // Higher, she either lists too far, or lacks range to her low side.
  (sign, has_low_vent) = (each(1.0, -1.0), each(false, true))
  file = DesignFile { ..river_barge, compartments: [hold] }
  var ship = Design { ..loaded(file, sign * 0.05), intact_criteria: [], damage_criteria: [] }
  survey = Survey.of(ship, load_at(ship, height))
  :afloat(afloat) =
    survey.rows[if is_damaged { 1 } else { 0 }].outcome else panic("it should float")
  (list, draft) = (afloat.rest.heel.abs(), afloat.rest.draft_at(30.0))
  for side in if has_low_vent { [-1.0, 1.0][..] } else { [-1.0][..] } {
    place = at(30.0, sign * side * 5.0, draft + 5.0 * (15.0 + side * list).to_radians().tan())
    ship.openings.push(Opening { name: "Vent", place, is_sealed: false })
  }

  criteria: List<Criterion> = [
    Criterion { measure: :min_range, threshold: 15.0 - 1e-3 },
    Criterion { measure: :max_heel, threshold: if has_low_vent { 90.0 } else { list + 1e-3 } },
  ]
  if is_damaged { ship.damage_criteria = criteria } else { ship.intact_criteria = criteria }
  expect Survey.of(ship, load_at(ship, height)).first_failure(ship) is none
  expect highest(ship) is :at(limit, _, _) and limit >= height
}

// Two wing tanks, of which one is full, and 1,200 t of weights.
fn tanker(fill: F64) -> DesignFile {
  slack = """
    \{"name": "S", "x": [24, 36], "y": [1, 5], "liquid": \{"density": 0.9, "fill": {fill}}}
    """
  full = `{"name": "P", "x": [24, 36], "y": [-5, -3], "liquid": {"density": 0.9, "fill": 1}}`
  DesignFile { ..river_barge, mass: 1200.0, compartments: [slack, full] }
}

test "the intact limit counts the free surface" {
  // The liquids weigh 246.24 t, and the slack one's moment is 54.72 t m.
  ship = loaded(DesignFile { ..tanker(0.5), intact_criteria: `{"min_gm": 0.5}` })
  metacenter = 1446.24 / 1200.0 + (5000.0 - 54.72) / 1446.24
  expect highest_intact(ship) is :at(height, _, _)
    and height == floored_millimeters(metacenter - 0.5)
}

type Fill = Int where 30 <= it <= 70

test "with only her weights moved, she passes at the limit and fails just above it" (fill: Fill) {
  file = DesignFile { ..tanker(F64(fill) / 100.0), damage_criteria: `{"min_gm": 1}` }
  ship = loaded(file)
  :at(height, above, _) = highest(ship) else panic("a limit")
  expect above.case is not :intact
  for (trial, passes) in [(height, true), (height + 1, false)] {
    z = 3.0 + (meters(trial) - ship.load.center.z) * ship.mass / 1200.0
    reloaded = loaded(file, z: z)
    expect (Survey.of(reloaded, reloaded.load).first_failure(reloaded) is none) == passes
  }
}

test "a case is compared at two heights without the liquid that it has lost" {
  // She's upright without her one tank's mud, and would list if she kept it.
  mud =
    `{"name": "Mud", "x": [25, 35], "y": [3, 5], "z": [5, 6], "liquid": {"density": 9, "fill": 1}}`
  file = DesignFile { ..river_barge, compartments: [mud], damage_criteria: `{"max_heel": 1}` }
  failure = Failure { case: :one(0), fault: :lost(:sinks) }
  expect not fails_alike(loaded(file), failure, 1000, 2000)
}

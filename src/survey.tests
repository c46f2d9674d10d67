// Checks whole designs against a slow model, which adds up thin slats of hull one at a time.
import ./balance { Position }
import ./body { Place }
import ./heeling { Loss }
import ./shapes { at, is_close }

type Percent = Int where 0 <= it <= 100

// A tapering hull with flared sides, a tank to one side and a vent. The sides twist toward the bow.
data Trial { tonnes: F64, center: Place, tank_fore: F64, tank_roof: F64, is_blended: Bool }

data Draw {
  mass: Percent,
  x: Percent,
  y: Percent,
  z: Percent,
  tank_end: Percent,
  tank_top: Percent,
  is_blended: Bool,
}

// Most of these float.
fn Draw.trial(self) -> Trial {
  Trial {
    tonnes: 200.0 + 3.0 * F64(@mass),
    center: at(15.0 + F64(@x) / 25.0, F64(@y - 50) / 200.0, 1.5 + F64(@z) / 50.0),
    tank_fore: 6.0 + F64(@tank_end / 4),
    tank_roof: 1.0 + F64(@tank_top / 25),
    is_blended: @is_blended,
  }
}

// `hand` is 1, or -1 for its mirror.
fn Trial.design(self, hand: F64) -> Design {
  center = @center
  unmatched_point = if @is_blended { ", [5, 4]" } else { "" }
  source = """
    \{
      "name": "Trial",
      "sections": [
        \{"x": 0, "half": [[3, 0], [4, 4]]},
        \{"x": 20, "half": [[4, 0], [5, 4]{unmatched_point}]},
        \{"x": 40, "half": [[0, 0], [2, 4]]}
      ],
      "weights": [
        \{"name": "all", "mass": {@tonnes}, "x": {center.x}, "y": {hand * center.y}, "z": {center.z}}
      ],
      "compartments": [\{
        "name": "Tank", "permeability": 0.8, "x": [5, {@tank_fore}], "z": [0, {@tank_roof}],
        "y": {if hand > 0.0 { "[1, 9]" } else { "[-9, -1]" }}
      }],
      "openings": [\{"name": "Vent", "x": 12, "y": {hand * 2.0}, "z": 5}]
    }
    """
  design.read(source)
}

// The water's surface, rebuilt from the drafts and the heel that a report would print.
data Surface { aft_draft: F64, fore_draft: F64, heel: F64 }

fn Surface.of(position: Position) -> Surface {
  Surface {
    aft_draft: position.draft_at(0.0),
    fore_draft: position.draft_at(40.0),
    heel: position.heel.to_radians(),
  }
}

fn Surface.height(self, x: F64, y: F64) -> F64 {
  @aft_draft + (@fore_draft - @aft_draft) * x / 40.0 + y * @heel.tan()
}

// The wet volume and its moments about the ship's own axes.
data Sums { volume: F64 = 0.0, x: F64 = 0.0, y: F64 = 0.0, z: F64 = 0.0 }

fn Sums.add_slat(edit self, x: F64, y: F64, bottom: F64, top: F64, area: F64) {
  volume = max(top - bottom, 0.0) * area
  @volume += volume
  @x += volume * x
  @y += volume * y
  @z += volume * (bottom + top) / 2.0
}

// A section's half breadths, and the share of its area that counts.
data Slice { at_keel: F64, at_deck: F64, share: F64 }

fn Trial.slices_at(self, x: F64) -> List<Slice> {
  (aft, fore, along) = if x < 20.0 {
    ((3.0, 4.0), (4.0, 5.0), x / 20.0)
  } else {
    ((4.0, 5.0), (0.0, 2.0), x / 20.0 - 1.0)
  }

  if @is_blended {
    return [
      Slice { at_keel: aft.0, at_deck: aft.1, share: 1.0 - along },
      Slice { at_keel: fore.0, at_deck: fore.1, share: along },
    ]
  }

  (at_keel, at_deck) = (aft.0 + (fore.0 - aft.0) * along, aft.1 + (fore.1 - aft.1) * along)
  [Slice { at_keel, at_deck, share: 1.0 }]
}

fn add_up(trial: Trial, is_flooded: Bool, surface: Surface) -> Sums {
  var sums = Sums {}
  for i in 0..160 {
    x = (F64(i) + 0.5) / 4.0
    for slice in trial.slices_at(x) {
      area = slice.share / 4.0 / 20.0
      for j in -100..100 {
        y = (F64(j) + 0.5) / 20.0
        bottom = max(4.0 * (y.abs() - slice.at_keel) / (slice.at_deck - slice.at_keel), 0.0)
        top = min(surface.height(x, y), 4.0)
        sums.add_slat(x, y, bottom, top, area)
        if is_flooded and 5.0 < x < trial.tank_fore and y > 1.0 {
          sums.add_slat(x, y, bottom, min(top, trial.tank_roof), -0.8 * area)
        }
      }
    }
  }

  sums
}

// The tonnes that are displaced, and how far ahead and to starboard of the weight they push.
data Buoyancy { tonnes: F64, trimming: F64, heeling: F64 }

fn buoyancy(trial: Trial, is_flooded: Bool, surface: Surface) -> Buoyancy {
  sums = add_up(trial, is_flooded, surface)
  ahead = sums.x / sums.volume - trial.center.x
  across = sums.y / sums.volume - trial.center.y
  above = sums.z / sums.volume - trial.center.z
  (sin, cos) = (surface.heel.sin(), surface.heel.cos())
  trim_slope = (surface.fore_draft - surface.aft_draft) / 40.0 * cos
  Buoyancy {
    tonnes: sums.volume * 1.025,
    trimming: ahead + trim_slope * (above * cos - across * sin),
    heeling: across * cos + above * sin,
  }
}

fn expect_balance(trial: Trial, is_flooded: Bool, position: Position, lever: F64) {
  found = buoyancy(trial, is_flooded, Surface.of(position))
  expect is_close(found.tonnes / trial.tonnes, 1.0, 1e-3)
  expect is_close(found.trimming, 0.0, 5e-3)
  expect is_close(found.heeling, lever, 1e-3)
}

// The model's own trimming lever, with the ship held at a heel and a trim, in degrees.
fn trimming_lever(trial: Trial, is_flooded: Bool, heel: F64, trim: F64) -> F64 {
  cos = heel.to_radians().cos()
  rise = 20.0 * trim.to_radians().tan() / cos
  var high = rise.abs() + 7.0 / cos, low = -high, lever = 0.0
  for _ in 0..14 {
    draft = (low + high) / 2.0
    surface = Surface { aft_draft: draft - rise, fore_draft: draft + rise, heel: heel.to_radians() }
    found = buoyancy(trial, is_flooded, surface)
    if found.tonnes < trial.tonnes { low = draft } else { high = draft }
    lever = found.trimming
  }

  lever
}

// From this trim until she's almost on end, the model finds nothing that would stop her.
fn expect_upending(trial: Trial, is_flooded: Bool, heel: F64, trim: F64) {
  expect [1.0, -1.0].any(sign => {
    [0.02, 0.1, 0.3, 0.6, 0.9].all(share => {
      sign * trimming_lever(trial, is_flooded, heel, trim + share * (sign * 89.0 - trim)) < 5e-3
    })
  })
}

// Lets her fall a tenth of a degree at a time, and has the model check the way.
fn expect_loss(trial: Trial, is_flooded: Bool, loss: Loss) {
  drowned = Surface { aft_draft: 9.0, fore_draft: 9.0, heel: 0.0 }
  reserve = buoyancy(trial, is_flooded, drowned).tonnes / trial.tonnes - 1.0
  expect if loss == :sinks { reserve < 1e-3 } else { reserve > -1e-3 }
  if loss == :sinks { return }

  ship = trial.design(1.0)
  hull = compartment.flood(ship.hull, if is_flooded { ship.compartments } else { [] })
  var position = balance.float_at(hull, ship.load, 0.0, none) else {
    expect loss == :upends
    return expect_upending(trial, is_flooded, 0.0, 0.0)
  }

  sign = if position.lever > 1e-8 { -1.0 } else { 1.0 }
  for tenths in 1..=890 {
    heel = sign * F64(tenths) / 10.0
    position = balance.float_at(hull, ship.load, heel, position) else {
      expect loss == :upends
      return expect_upending(trial, is_flooded, heel, position.trim())
    }

    expect sign * position.lever < 0.0
    if [200, 400, 600].has(tenths) { expect_balance(trial, is_flooded, position, position.lever) }
  }

  expect loss == :capsizes
}

test "the model agrees with the drafts and the levers, and finds the vent dry" (draw: Draw) {
  trial = draw.trial()
  ship = trial.design(1.0)
  survey = Survey.of(ship, ship.load)
  for (is_flooded, outcome) in [(false, survey.intact), (true, survey.damage[0].outcome)] {
    if outcome is :lost(loss) { expect_loss(trial, is_flooded, loss) }
    :afloat(afloat) = outcome else continue
    expect_balance(trial, is_flooded, afloat.rest, 0.0)
    for position in afloat.starboard.positions + afloat.port_side.positions {
      if position.heel.abs() == 90.0 { continue }  // There she has no drafts.
      expect Surface.of(position).height(12.0, 2.0) < 5.0
      if [-60.0, -20.0, 35.0].has(position.heel) {
        expect_balance(trial, is_flooded, position, position.lever)
      }
    }
  }
}

type Strain = overloaded | bow_heavy | stern_heavy | top_heavy

// Near the limit of what she can bear, and mostly beyond it.
fn Trial.strained(self, strain: Strain) -> Trial {
  Place { x, y, z } = @center
  match strain {
    :overloaded => Trial { ..self, tonnes: @tonnes + 700.0 }
    :bow_heavy => Trial { ..self, tonnes: @tonnes + 200.0, center: at(x + 9.0, y, z) }
    :stern_heavy => Trial { ..self, tonnes: @tonnes + 200.0, center: at(x - 7.0, y, z) }
    :top_heavy => Trial { ..self, center: at(x, 3.0 * y, z + 1.5) }
  }
}

test "the model finds no balance for a ship that's called lost" (draw: Draw, strain: Strain) {
  trial = draw.trial().strained(strain)
  ship = trial.design(1.0)
  survey = Survey.of(ship, ship.load)
  for (is_flooded, outcome) in [(false, survey.intact), (true, survey.damage[0].outcome)] {
    if outcome is :lost(loss) { expect_loss(trial, is_flooded, loss) }
  }
}

test "the model confirms each way to be lost" {
  (tonnes, center, loss) = each(
    (1120.0, at(17.0, 0.0, 2.0), Loss.sinks),
    (700.0, at(27.0, 0.0, 2.5), Loss.upends),
    (400.0, at(17.0, 0.5, 5.0), Loss.capsizes),
  )
  trial = Trial { tonnes, center, tank_fore: 20.0, tank_roof: 3.0, is_blended: each(false, true) }
  ship = trial.design(1.0)
  survey = Survey.of(ship, ship.load)
  expect survey.intact == :lost(loss) and survey.damage[0].outcome == :lost(loss)
  expect_loss(trial, each(false, true), loss)
}

test "a design and its mirror image measure the same" (draw: Draw) {
  trial = draw.trial()
  (ship, mirror) = (trial.design(1.0), trial.design(-1.0))
  match (
    Survey.of(ship, ship.load).damage[0].outcome,
    Survey.of(mirror, mirror.load).damage[0].outcome,
  ) {
    (:afloat(one), :afloat(other)) => for measure in stability.Measure.all {
      expect is_close(one.measure(measure), other.measure(measure), 1e-4)
    }
    (one, other) => expect one == other
  }
}

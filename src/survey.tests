// Checks whole designs against a slow model, which adds up thin slats of hull one at a time.
import ./balance { Position }
import ./design_file { DesignFile }
import ./heeling { Loss }
import ./shapes { Percent, at, is_close }
import ./space { Place }

// A tapering hull with flared sides, a tank to one side and a vent. The sides twist toward the bow.
// If she has fills, there's liquid in that tank, and in a bunker in the bow that's never flooded.
data Trial {
  tonnes: F64,
  center: Place,
  tank_fore: F64,
  tank_roof: F64,
  is_blended: Bool,
  fills: Fills? = none,
}

data Fills { tank: Percent, bunker: Percent }

data Draw {
  mass: Percent,
  x: Percent,
  y: Percent,
  z: Percent,
  tank_end: Percent,
  tank_top: Percent,
  is_blended: Bool,
}

// Most of these float.
fn Draw.trial(self) -> Trial {
  Trial {
    tonnes: 200.0 + 3.0 * F64(@mass),
    center: at(15.0 + F64(@x) / 25.0, F64(@y - 50) / 200.0, 1.5 + F64(@z) / 50.0),
    tank_fore: 6.0 + F64(@tank_end / 4),
    tank_roof: 1.0 + F64(@tank_top / 25),
    is_blended: @is_blended,
  }
}

// `hand` is 1, or -1 for its mirror.
fn Trial.design(self, hand: F64) -> Design {
  unmatched_point = if @is_blended { ", [5, 4]" } else { "" }
  liquid = @fills.map(fills => liquid_member(1.2, fills.tank)) else ""
  tank = """
    \{
      "name": "Tank", "permeability": 0.8, "x": [5, {@tank_fore}], "z": [0, {@tank_roof}],
      "y": {if hand > 0.0 { "[1, 9]" } else { "[-9, -1]" }}{liquid}
    }
    """
  var file = DesignFile {
    sections: [
      `{"x": 0, "half": [[3, 0], [4, 4]]}`,
      "\{\"x\": 20, \"half\": [[4, 0], [5, 4]{unmatched_point}]}",
      `{"x": 40, "half": [[0, 0], [2, 4]]}`,
    ],
    mass: @tonnes,
    center: Place { ..@center, y: hand * @center.y },
    compartments: [tank],
    openings: ["\{\"name\": \"Vent\", \"x\": 12, \"y\": {hand * 2.0}, \"z\": 5}"],
  }

  if @fills is some(fills) {
    bunker = "\{\"name\": \"Bunker\", \"x\": [32, 38]{liquid_member(0.5, fills.bunker)}}"
    file.compartments.push(bunker)
  }

  design.read(file.text())
}

fn liquid_member(density: F64, fill: Percent) -> Text {
  ", \"liquid\": \{\"density\": {density}, \"fill\": {F64(fill) / 100.0}}"
}

// The water's surface, rebuilt from the drafts and the heel that a report would print.
data Surface { aft_draft: F64, fore_draft: F64, heel: F64 }

fn Surface.of(position: Position) -> Surface {
  Surface {
    aft_draft: position.draft_at(0.0),
    fore_draft: position.draft_at(40.0),
    heel: position.heel.to_radians(),
  }
}

fn Surface.height(self, x: F64, y: F64) -> F64 {
  @aft_draft + (@fore_draft - @aft_draft) * x / 40.0 + y * @heel.tan()
}

// The wet volume and its moments about the ship's own axes.
data Sums { volume: F64 = 0.0, x: F64 = 0.0, y: F64 = 0.0, z: F64 = 0.0 }

fn Sums.add_slat(edit self, x: F64, y: F64, bottom: F64, top: F64, area: F64) {
  volume = max(top - bottom, 0.0) * area
  @volume += volume
  @x += volume * x
  @y += volume * y
  @z += volume * (bottom + top) / 2.0
}

// A section's half breadths, and the share of its area that counts.
data Slice { at_keel: F64, at_deck: F64, share: F64 }

fn Trial.slices_at(self, x: F64) -> List<Slice> {
  (aft, fore, along) = if x < 20.0 {
    ((3.0, 4.0), (4.0, 5.0), x / 20.0)
  } else {
    ((4.0, 5.0), (0.0, 2.0), x / 20.0 - 1.0)
  }

  if @is_blended {
    return [
      Slice { at_keel: aft.0, at_deck: aft.1, share: 1.0 - along },
      Slice { at_keel: fore.0, at_deck: fore.1, share: along },
    ]
  }

  (at_keel, at_deck) = (aft.0 + (fore.0 - aft.0) * along, aft.1 + (fore.1 - aft.1) * along)
  [Slice { at_keel, at_deck, share: 1.0 }]
}

// An upright column of hull, and the area that it counts for.
data Slat { x: F64, y: F64, bottom: F64, top: F64, area: F64 }

fn Trial.each_slat(self, visit: fn(Slat)) {
  for i in 0..160 {
    x = (F64(i) + 0.5) / 4.0
    for slice in @slices_at(x) {
      for j in -100..100 {
        y = (F64(j) + 0.5) / 20.0
        bottom = max(4.0 * (y.abs() - slice.at_keel) / (slice.at_deck - slice.at_keel), 0.0)
        visit(Slat { x, y, bottom, top: 4.0, area: slice.share / 4.0 / 20.0 })
      }
    }
  }
}

fn Trial.has_tank_at(self, x: F64, y: F64) -> Bool { 5.0 < x < @tank_fore and y > 1.0 }

fn add_up(trial: Trial, is_flooded: Bool, surface: Surface) -> Sums {
  var sums = Sums {}
  trial.each_slat(slat => {
    Slat { x, y, bottom, area, .. } = slat
    top = min(surface.height(x, y), slat.top)
    sums.add_slat(x, y, bottom, top, area)
    if is_flooded and trial.has_tank_at(x, y) {
      sums.add_slat(x, y, bottom, min(top, trial.tank_roof), -0.8 * area)
    }
  })

  sums
}

// Adds the tonnes of a liquid that fills a share of some slats, under a surface like the sea's.
fn Sums.pour(edit self, slats: [Slat], density: F64, fill: Percent, sea: Surface) {
  volume = slats.sum(slat => slat.wet_to(slat.top)) * F64(fill) / 100.0
  heights = slats.map(slat => sea.height(slat.x, slat.y))
  var low = -(heights.max() else panic("a slat")), high = 4.0 - (heights.min() else panic("a slat"))
  while high - low > 1e-5 {
    var found = 0.0
    middle = (low + high) / 2.0
    for i, slat in slats { found += slat.wet_to(heights[i] + middle) }
    if found < volume { low = middle } else { high = middle }
  }

  for i, slat in slats {
    @add_slat(slat.x, slat.y, slat.bottom, min(heights[i] + low, slat.top), density * slat.area)
  }
}

fn Slat.wet_to(self, height: F64) -> F64 { max(min(height, @top) - @bottom, 0.0) * @area }

// Her weight in tonnes and its moments, with the liquids where this heel and trim put them.
fn weigh(trial: Trial, is_flooded: Bool, sea: Surface) -> Sums {
  (tonnes, center) = (trial.tonnes, trial.center)
  var sums = Sums {
    volume: tonnes,
    x: tonnes * center.x,
    y: tonnes * center.y,
    z: tonnes * center.z,
  }

  fills = trial.fills else return sums

  var tank = List<Slat>(), bunker = List<Slat>()
  trial.each_slat(slat => {
    if trial.has_tank_at(slat.x, slat.y) {
      tank.push(Slat { ..slat, top: min(slat.top, trial.tank_roof) })
    }

    if 32.0 < slat.x < 38.0 { bunker.push(slat) }
  })

  if not is_flooded { sums.pour(tank, 1.2 * 0.8, fills.tank, sea) }
  sums.pour(bunker, 0.5 * 0.95, fills.bunker, sea)
  sums
}

// The share of her weight that's displaced, and how far ahead and to starboard of it that pushes.
data Buoyancy { share: F64, trimming: F64, heeling: F64 }

fn buoyancy(trial: Trial, is_flooded: Bool, surface: Surface, weight: Sums) -> Buoyancy {
  sums = add_up(trial, is_flooded, surface)
  ahead = sums.x / sums.volume - weight.x / weight.volume
  across = sums.y / sums.volume - weight.y / weight.volume
  above = sums.z / sums.volume - weight.z / weight.volume
  (sin, cos) = (surface.heel.sin(), surface.heel.cos())
  trim_slope = (surface.fore_draft - surface.aft_draft) / 40.0 * cos
  Buoyancy {
    share: sums.volume * 1.025 / weight.volume,
    trimming: ahead + trim_slope * (above * cos - across * sin),
    heeling: across * cos + above * sin,
  }
}

fn expect_balance(trial: Trial, is_flooded: Bool, position: Position, lever: F64) {
  sea = Surface.of(position)
  found = buoyancy(trial, is_flooded, sea, weigh(trial, is_flooded, sea))
  expect is_close(found.share, 1.0, 1e-3)
  expect is_close(found.trimming, 0.0, 5e-3)
  expect is_close(found.heeling, lever, 1e-3)
}

// The model's own trimming lever, with the ship held at a heel and a trim, in degrees.
fn trimming_lever(trial: Trial, is_flooded: Bool, heel: F64, trim: F64) -> F64 {
  cos = heel.to_radians().cos()
  rise = 20.0 * trim.to_radians().tan() / cos
  tilt = Surface { aft_draft: -rise, fore_draft: rise, heel: heel.to_radians() }
  weight = weigh(trial, is_flooded, tilt)
  var high = rise.abs() + 7.0 / cos, low = -high, lever = 0.0
  for _ in 0..14 {
    draft = (low + high) / 2.0
    surface = Surface { ..tilt, aft_draft: draft - rise, fore_draft: draft + rise }
    found = buoyancy(trial, is_flooded, surface, weight)
    if found.share < 1.0 { low = draft } else { high = draft }
    lever = found.trimming
  }

  lever
}

// From this trim until she's almost on end, the model finds nothing that would stop her.
fn expect_upending(trial: Trial, is_flooded: Bool, heel: F64, trim: F64) {
  expect [1.0, -1.0].any(sign => {
    [0.02, 0.1, 0.3, 0.6, 0.9].all(share => {
      sign * trimming_lever(trial, is_flooded, heel, trim + share * (sign * 89.0 - trim)) < 5e-3
    })
  })
}

// Lets her fall a tenth of a degree at a time, and has the model check the way.
fn expect_loss(trial: Trial, is_flooded: Bool, loss: Loss) {
  drowned = Surface { aft_draft: 9.0, fore_draft: 9.0, heel: 0.0 }
  reserve = buoyancy(trial, is_flooded, drowned, weigh(trial, is_flooded, drowned)).share - 1.0
  expect if loss == :sinks { reserve < 1e-3 } else { reserve > -1e-3 }
  if loss == :sinks { return }

  ship = trial.design(1.0)
  flooded = ship.compartments[..if is_flooded { 1 } else { 0 }]
  (hull, load) = (compartment.flood(ship.hull, flooded), damage.drained(ship.load, flooded))
  var position = balance.float_at(hull, load, 0.0, none) else {
    expect loss == :upends
    return expect_upending(trial, is_flooded, 0.0, 0.0)
  }

  sign = if position.lever > 1e-8 { -1.0 } else { 1.0 }
  for tenths in 1..=890 {
    heel = sign * F64(tenths) / 10.0
    position = balance.float_at(hull, load, heel, position) else {
      expect loss == :upends
      return expect_upending(trial, is_flooded, heel, position.trim())
    }

    expect sign * position.lever < 0.0
    if [200, 400, 600].has(tenths) { expect_balance(trial, is_flooded, position, position.lever) }
  }

  expect loss == :capsizes
}

test "the model agrees with the drafts and the levers, and finds the vent dry" (draw: Draw) {
  expect_agreement(draw.trial())
}

test "the model agrees when liquids move, and when one is lost" (draw: Draw, fills: Fills) {
  expect_agreement(Trial { ..draw.trial(), fills })
}

fn expect_agreement(trial: Trial) {
  ship = trial.design(1.0)
  survey = Survey.of(ship, ship.load)
  for (is_flooded, outcome) in [(false, survey.rows[0].outcome), (true, survey.rows[1].outcome)] {
    if outcome is :lost(loss) { expect_loss(trial, is_flooded, loss) }
    :afloat(afloat) = outcome else continue
    expect_balance(trial, is_flooded, afloat.rest, 0.0)
    for position in afloat.starboard.positions + afloat.port_side.positions {
      if position.heel.abs() == 90.0 { continue }  // There she has no drafts.
      expect Surface.of(position).height(12.0, 2.0) < 5.0
      if [-60.0, -20.0, 35.0].has(position.heel) {
        expect_balance(trial, is_flooded, position, position.lever)
      }
    }
  }
}

type Strain = overloaded | bow_heavy | stern_heavy | top_heavy

// Near the limit of what she can bear, and mostly beyond it.
fn Trial.strained(self, strain: Strain) -> Trial {
  Place { x, y, z } = @center
  match strain {
    :overloaded => Trial { ..self, tonnes: @tonnes + 700.0 }
    :bow_heavy => Trial { ..self, tonnes: @tonnes + 200.0, center: at(x + 9.0, y, z) }
    :stern_heavy => Trial { ..self, tonnes: @tonnes + 200.0, center: at(x - 7.0, y, z) }
    :top_heavy => Trial { ..self, center: at(x, 3.0 * y, z + 1.5) }
  }
}

test "the model finds no balance for a ship that's called lost" (draw: Draw, strain: Strain) {
  expect_only_true_losses(draw.trial().strained(strain))
}

test "the model finds no balance for a lost ship with liquids aboard" (
  draw: Draw,
  strain: Strain,
  fills: Fills,
) {
  expect_only_true_losses(Trial { ..draw.trial().strained(strain), fills })
}

fn expect_only_true_losses(trial: Trial) {
  ship = trial.design(1.0)
  survey = Survey.of(ship, ship.load)
  for (is_flooded, outcome) in [(false, survey.rows[0].outcome), (true, survey.rows[1].outcome)] {
    if outcome is :lost(loss) { expect_loss(trial, is_flooded, loss) }
  }
}

test "the model confirms each way to be lost" {
  (tonnes, center, loss) = each(
    (1120.0, at(17.0, 0.0, 2.0), Loss.sinks),
    (700.0, at(27.0, 0.0, 2.5), Loss.upends),
    (400.0, at(17.0, 0.5, 5.0), Loss.capsizes),
  )
  trial = Trial { tonnes, center, tank_fore: 20.0, tank_roof: 3.0, is_blended: each(false, true) }
  ship = trial.design(1.0)
  survey = Survey.of(ship, ship.load)
  expect survey.rows[0].outcome == :lost(loss) and survey.rows[1].outcome == :lost(loss)
  expect_loss(trial, each(false, true), loss)
}

test "a design and its mirror image measure the same" (draw: Draw, fills: Fills) {
  trial = Trial { ..draw.trial(), fills: each<Fills?>(none, fills) }
  (ship, mirror) = (trial.design(1.0), trial.design(-1.0))
  match (
    Survey.of(ship, ship.load).rows[1].outcome,
    Survey.of(mirror, mirror.load).rows[1].outcome,
  ) {
    (:afloat(one), :afloat(other)) => for measure in stability.Measure.all {
      expect is_close(one.measure(measure), other.measure(measure), 1e-4)
    }
    (one, other) => expect one == other
  }
}

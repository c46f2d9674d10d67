// Checks whole designs against a slow model, which adds up thin slats of hull one at a time.
import ./balance { Position }
import ./body { Place }
import ./shapes { at, is_close }

type Percent = Int where 0 <= it <= 100

// A tapering hull with flared sides, a tank to one side and a vent. `hand` is 1, or -1 for its
// mirror.
data Trial {
  mass: Percent,
  x: Percent,
  y: Percent,
  z: Percent,
  tank_end: Percent,
  tank_top: Percent,
}

fn Trial.tonnes(self) -> F64 { 200.0 + 3.0 * F64(@mass) }

fn Trial.center(self) -> Place {
  at(15.0 + F64(@x) / 25.0, F64(@y - 50) / 200.0, 1.5 + F64(@z) / 50.0)
}

fn Trial.tank_fore(self) -> F64 { 6.0 + F64(@tank_end / 4) }

fn Trial.tank_roof(self) -> F64 { 1.0 + F64(@tank_top / 25) }

fn Trial.design(self, hand: F64) -> Design {
  center = @center()
  source = """
    \{
      "name": "Trial",
      "sections": [
        \{"x": 0, "half": [[3, 0], [4, 4]]},
        \{"x": 20, "half": [[4, 0], [5, 4]]},
        \{"x": 40, "half": [[0, 0], [2, 4]]}
      ],
      "weights": [
        \{"name": "all", "mass": {@tonnes()}, "x": {center.x}, "y": {hand * center.y}, "z": {center.z}}
      ],
      "compartments": [\{
        "name": "Tank", "permeability": 0.8, "x": [5, {@tank_fore()}], "z": [0, {@tank_roof()}],
        "y": {if hand > 0.0 { "[1, 9]" } else { "[-9, -1]" }}
      }],
      "openings": [\{"name": "Vent", "x": 12, "y": {hand * 2.0}, "z": 5}]
    }
    """
  design.read(source)
}

// The water's surface, rebuilt from the drafts and the heel that a report would print.
data Surface { aft_draft: F64, fore_draft: F64, heel: F64 }

fn Surface.of(position: Position) -> Surface {
  Surface {
    aft_draft: position.draft_at(0.0),
    fore_draft: position.draft_at(40.0),
    heel: position.heel.to_radians(),
  }
}

fn Surface.height(self, x: F64, y: F64) -> F64 {
  @aft_draft + (@fore_draft - @aft_draft) * x / 40.0 + y * @heel.tan()
}

// The wet volume and its moments about the ship's own axes.
data Sums { volume: F64 = 0.0, x: F64 = 0.0, y: F64 = 0.0, z: F64 = 0.0 }

fn Sums.add_slat(edit self, x: F64, y: F64, bottom: F64, top: F64, area: F64) {
  volume = max(top - bottom, 0.0) * area
  @volume += volume
  @x += volume * x
  @y += volume * y
  @z += volume * (bottom + top) / 2.0
}

fn add_up(trial: Trial, is_flooded: Bool, surface: Surface) -> Sums {
  var sums = Sums {}
  for (station, at_keel, at_deck) in [(0.0, 3.0, 4.0), (20.0, 4.0, 5.0), (40.0, 0.0, 2.0)] {
    for i in 0..160 {
      x = (F64(i) + 0.5) / 4.0
      area = max(1.0 - (x - station).abs() / 20.0, 0.0) / 4.0 / 20.0
      for j in -100..100 {
        y = (F64(j) + 0.5) / 20.0
        bottom = max(4.0 * (y.abs() - at_keel) / (at_deck - at_keel), 0.0)
        top = min(surface.height(x, y), 4.0)
        sums.add_slat(x, y, bottom, top, area)
        if is_flooded and 5.0 < x < trial.tank_fore() and y > 1.0 {
          sums.add_slat(x, y, bottom, min(top, trial.tank_roof()), -0.8 * area)
        }
      }
    }
  }

  sums
}

fn expect_balance(trial: Trial, is_flooded: Bool, position: Position, lever: F64) {
  surface = Surface.of(position)
  sums = add_up(trial, is_flooded, surface)
  center = trial.center()
  ahead = sums.x / sums.volume - center.x
  across = sums.y / sums.volume - center.y
  above = sums.z / sums.volume - center.z
  (sin, cos) = (surface.heel.sin(), surface.heel.cos())
  trim_slope = (surface.fore_draft - surface.aft_draft) / 40.0 * cos

  expect is_close(sums.volume * 1.025 / trial.tonnes(), 1.0, 1e-3)
  expect is_close(ahead + trim_slope * (above * cos - across * sin), 0.0, 5e-3)
  expect is_close(across * cos + above * sin, lever, 1e-3)
}

test "the model agrees with the drafts and the levers, and finds the vent dry" (trial: Trial) {
  ship = trial.design(1.0)
  survey = Survey.of(ship, ship.load)
  for (is_flooded, outcome) in [(false, survey.intact), (true, survey.damage[0].outcome)] {
    :afloat(afloat) = outcome else continue
    expect_balance(trial, is_flooded, afloat.rest, 0.0)
    for position in afloat.starboard.positions + afloat.port_side.positions {
      if position.heel.abs() == 90.0 { continue }  // There she has no drafts.
      expect Surface.of(position).height(12.0, 2.0) < 5.0
      if [-60.0, -20.0, 35.0].has(position.heel) {
        expect_balance(trial, is_flooded, position, position.lever)
      }
    }
  }
}

test "a design and its mirror image measure the same" (trial: Trial) {
  (ship, mirror) = (trial.design(1.0), trial.design(-1.0))
  match (
    Survey.of(ship, ship.load).damage[0].outcome,
    Survey.of(mirror, mirror.load).damage[0].outcome,
  ) {
    (:afloat(one), :afloat(other)) => for measure in stability.Measure.all {
      expect is_close(one.measure(measure), other.measure(measure), 1e-4)
    }
    (one, other) => expect one == other
  }
}

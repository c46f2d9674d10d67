// The cases: the intact ship, and then each compartment and each adjoining pair, flooded in turn.
import parallel
import ./balance { Load, Unsolved }
import ./body { Body }
import ./compartment { Compartment }
import ./opening { Opening }
import ./space { Place }
import ./stability { Outcome }
import ./tank { Tank }

// What's flooded, by position in the design's list of compartments.
pub type Case = intact | one(Size) | pair(Size, Size)

pub spec fn is_called_for(case: Case, hull: Body, compartments: [Compartment]) -> Bool {
  match case {
    :intact => true
    :one(i) => i < compartments.size
    :pair(i, j) => i < j < compartments.size
      and compartment.adjoin(hull, compartments[i], compartments[j], compartments)
  }
}

// The intact case, and then each compartment alone, followed by its pairs with those that are
// listed after it.
pub fn cases(hull: Body, compartments: [Compartment]) -> List<Case> {
  claim every case: Case {
    result.count(each => each == case)
      == if is_called_for(case, hull, compartments) { 1 } else { 0 }
  }

  claim result.size > 0 and result[0] is :intact
  claim (result.size == 1) == (compartments.size == 0)

  var found: List<Case> = [:intact]
  for i in 0..compartments.size {
    invariant every case: Case {
      found.count(each => each == case)
        == if is_called_for(case, hull, compartments) and place(case).0 < i { 1 } else { 0 }
    }

    found.push(:one(i))
    for j in i + 1..compartments.size {
      invariant every case: Case {
        found.count(each => each == case)
          == if is_called_for(case, hull, compartments) and place(case) < (i, j) { 1 } else { 0 }
      }

      if compartment.adjoin(hull, compartments[i], compartments[j], compartments) {
        found.push(:pair(i, j))
      }
    }
  }

  found
}

// The cases are in order of this key.
spec fn place(case: Case) -> (Int, Int) {
  match case {
    :intact => (-1, -1)
    :one(i) => (i, i)
    :pair(i, j) => (i, j)
  }
}

pub fn Case.flooded(self, compartments: [Compartment]) -> List<Compartment> {
  match self {
    :intact => []
    :one(i) => [compartments[i]]
    :pair(i, j) => [compartments[i], compartments[j]]
  }
}

pub fn Case.name(self, compartments: [Compartment]) -> Text {
  if self is :intact { return "Intact" }
  @flooded(compartments).map(compartment => compartment.name).join(" + ")
}

fn is_among(tank: Tank, rooms: [Compartment]) -> Bool { rooms.any(room => room.name == tank.name) }

// What she carries once each flooded tank has lost its liquid.
pub fn drained(load: Load, flooded: [Compartment]) -> Load {
  // The tanks that aren't flooded keep all that they hold, and the others are gone.
  claim if succeeds {
    identical(
      result.tanks,
      load.tanks.filter(tank => not flooded.any(room => room.name == tank.name)),
    )
  }

  claim if every tank in load.tanks {
    every room in flooded { room.name != tank.name }
  } {
    succeeds and identical(result, load)
  }

  lost = load.tanks.filter(tank => is_among(tank, flooded))
  if lost.is_empty() { return copy load }

  // If she was all but a billionth liquid, what's left would be mostly rounding.
  volume = load.volume - lost.sum(tank => tank.displacement())
  if not (volume > 1e-9 * load.volume) { fail Unsolved {} }

  Place { x, y, z } = load.center
  center = Place {
    x: x + lost.sum(tank => tank.displacement() * (x - tank.center.x)) / volume,
    y: y + lost.sum(tank => tank.displacement() * (y - tank.center.y)) / volume,
    z: z + lost.sum(tank => tank.displacement() * (z - tank.center.z)) / volume,
  }

  Load { volume, center, tanks: load.tanks.filter(tank => not is_among(tank, flooded)) }
}

// A hull with one case's compartments open to the sea. Cutting those out can be slow, so one of
// these serves for several loads. With nothing flooded there's no `remaining`, so nothing large is
// copied.
pub type Flooding { hull: read Body, flooded: List<Compartment>, remaining: Body? }

pub fn Flooding.of(case: Case, hull: Body, compartments: [Compartment]) -> Flooding {
  claim identical(result.hull, hull) and identical(result.flooded, case.flooded(compartments))
  claim if result.remaining is some(remaining) {
    identical(remaining, compartment.flood(hull, result.flooded))
  } else {
    result.flooded.size == 0
  }

  flooded = case.flooded(compartments)
  remaining = if flooded.is_empty() { none } else { some(compartment.flood(hull, flooded)) }
  Flooding { hull, flooded, remaining }
}

// The load is the intact ship's.
pub fn Flooding.assess(self, load: Load, openings: [Opening]) -> Outcome {
  claim if succeeds and @remaining is some(remaining) {
    drained(load, @flooded) returns left and stability.is_sound(result, remaining, left, openings)
  }

  remaining = @remaining else return stability.assess(@hull, load, openings)
  stability.assess(remaining, drained(load, @flooded), openings)
}

pub data Row { case: Case, outcome: Outcome }

pub fn assess(
  hull: Body,
  compartments: [Compartment],
  load: Load,
  openings: [Opening],
) -> List<Row> {
  // The intact ship, each compartment and each adjoining pair have one row each, and there are no
  // others.
  claim if succeeds {
    every case: Case {
      result.count(row => row.case == case)
        == if is_called_for(case, hull, compartments) { 1 } else { 0 }
    }
  }

  claim if succeeds {
    every row in result {
      flooded = row.case.flooded(compartments)
      drained(load, flooded) returns left
        and stability.is_sound(row.outcome, compartment.flood(hull, flooded), left, openings)
    }
  }

  claim if succeeds { (result.size == 1) == (compartments.size == 0) }

  // The first row is for the whole hull, with all of her load.
  claim if succeeds {
    result.size > 0
      and result[0].case is :intact
      and stability.assess(hull, load, openings) returns outcome
      and identical(result[0].outcome, outcome)
  }

  parallel.map(cases(hull, compartments), case => {
    Row { case, outcome: Flooding.of(case, hull, compartments).assess(load, openings) }
  })
}

import random
import ./shapes { at, block, box, is_close, section, tank_in }
import ./space { Block, Span }

fn hold(aft: F64, fore: F64) -> Compartment {
  Compartment { name: "hold", block: block((aft, fore)), permeability: 1.0 }
}

// One of twelve cells that fill the box: three along it, two across and two up.
data Cell { x: Int, y: Int, z: Int }

type CellNumber = Int where 0 <= it < 12

fn Cell.compartment(self) -> Compartment {
  (x, y, z) = (F64(@x) * 20.0, F64(@y) * 5.0 - 5.0, F64(@z) * 3.0)
  Compartment {
    name: "cell",
    block: block((x, x + 20.0), (y, y + 5.0), (z, z + 3.0)),
    permeability: 1.0,
  }
}

fn cases_of_cells(cells: [Cell]) -> List<Case> {
  var expected: List<Case> = [:intact]
  for i, a in cells {
    expected.push(:one(i))
    for j, b in cells {
      steps = (a.x - b.x).abs() + (a.y - b.y).abs() + (a.z - b.z).abs()
      if i < j and steps == 1 { expected.push(:pair(i, j)) }
    }
  }

  expected
}

test "cells are paired if they're one step apart, in whatever order they're listed" (
  numbers: List<CellNumber>,
) {
  cells = Set.of(numbers).keys().map(n => Cell { x: n / 4, y: n / 2 % 2, z: n % 2 })
  expect cases(box(60.0, 10.0, 6.0), cells.map(cell => cell.compartment())) == cases_of_cells(cells)
}

// How far a script's rounding has put one wall from where it was meant to be.
table Slip   | meters: F64 {
  exact      | 0.0
  just_short | -8e-15
  just_past  | 8e-15
  well_short | -1e-12
  well_past  | 1e-12
}

fn slipped(span: Span, low: Slip, high: Slip) -> Span {
  Span { low: span.low + low.meters, high: span.high + high.meters }
}

test "rounding in any of their walls never changes which cells are paired" (seed: u32) {
  var rng = random.new(seed)
  cells = List.filled_by(12, n => Cell { x: n / 4, y: n / 2 % 2, z: n % 2 })
  rooms = cells.map(cell => {
    room = cell.compartment()
    [x, y, z] = [room.block.x, room.block.y, room.block.z].map(span => {
      slipped(span, Slip.all[rng.below(Slip.all.size)], Slip.all[rng.below(Slip.all.size)])
    }) else panic("three axes")

    Compartment { ..room, block: Block { x, y, z } }
  })

  // The second hull has twisted sides.
  aft = each([(5.0, 0.0), (5.0, 6.0)], [(1.0, 1.0), (5.0, 6.0)])
  hull = Body.of([section(0.0, aft), section(60.0, [(5.0, 0.0), (5.0, 6.0)])])
  expect cases(hull, rooms) == cases_of_cells(cells)
}

test "each row has the outcome of its own case" {
  holds = [hold(24.0, 36.0), hold(36.0, 60.0)]
  load = Load { volume: 1800.0, center: at(30.0, 0.0, 3.0) }
  [intact, middle, both, bow] =
    assess(box(60.0, 10.0, 6.0), holds, load, []) else panic("four rows")
  expect intact.case == :intact
    and intact.outcome is :afloat(whole)
    and is_close(whole.rest.draft_at(0.0), 3.0)
  expect middle.outcome is :afloat(ship) and is_close(ship.rest.draft_at(0.0), 3.75)
  expect both.case == :pair(0, 1) and both.outcome is :lost(:sinks)
  expect bow.case == :one(1) and bow.outcome is :lost(:upends)
}

test "holds with a thin cofferdam between them aren't a pair" {
  rooms = [hold(10.0, 30.0), hold(30.0, 30.05), hold(30.05, 50.0)]
  expect cases(box(60.0, 10.0, 6.0), rooms)
    == [:intact, :one(0), :pair(0, 1), :one(1), :pair(1, 2), :one(2)]
}

// A design with a compartment of only one cubic millimeter is refused.
type Millimeters = Int where 2 <= it <= 80

test "in a hull that's all compartments, only neighbors are paired, however thin" (
  thickness: Millimeters,
) {
  // Three layers each way, of which the middle one is thin.
  walls = [0.0, 2.0, 2.0 + F64(thickness) / 1000.0, 5.0]
  cells = List.filled_by(27, n => Cell { x: n / 9, y: n / 3 % 3, z: n % 3 })
  rooms = cells.map(cell => {
    [x, y, z] = [cell.x, cell.y, cell.z].map(i => (walls[i], walls[i + 1])) else panic("three axes")
    Compartment { name: "cell", block: block(x, y, z), permeability: 1.0 }
  })

  expect cases(box(5.0, 10.0, 5.0), rooms) == cases_of_cells(cells)
}

// 1,200 t at a height of 4 m, with 300 t of mud aft and 300 t of water forward, each 1.5 m deep.
fn with_two_tanks() -> (List<Compartment>, Load) {
  hull = box(60.0, 10.0, 6.0)
  (aft, fore) = (
    Compartment { ..hold(15.0, 25.0), name: "mud" },
    Compartment { ..hold(30.0, 50.0), name: "water" },
  )
  tanks = [
    tank_in(hull, aft.block, 2.0, 0.25, aft.name),
    tank_in(hull, fore.block, 1.0, 0.25, fore.name),
  ]
  ([aft, fore], Load { volume: 1800.0, center: at(30.0, 0.0, 5250.0 / 1800.0), tanks })
}

test "only a flooded tank loses its liquid, and the weights stay where they are" {
  (rooms, load) = with_two_tanks()
  expect drained(load, [hold(0.0, 15.0)]) == load

  one = drained(load, [hold(0.0, 15.0), rooms[0]])
  expect one.tanks == [load.tanks[1]] and is_close(one.volume, 1500.0)
  expect is_close(one.center.x, 32.0) and is_close(one.center.z, 3.35)

  both = drained(load, rooms)
  expect both.tanks.is_empty() and is_close(both.volume, 1200.0)
  expect is_close(both.center.x, 30.0) and is_close(both.center.z, 4.0)
}

test "she rises and lists away from a flooded tank of mud" {
  hull = box(60.0, 10.0, 6.0)
  wing = Compartment { name: "mud", block: block((25.0, 35.0), (3.0, 5.0)), permeability: 1.0 }
  tanks = [tank_in(hull, wing.block, 2.0, 1.0, wing.name)]
  rows = assess(hull, [wing], Load { volume: 1800.0, center: at(30.0, 0.0, 3.0), tanks }, [])
  expect rows[1].outcome is :afloat(ship)
    and ship.rest.heel < -1.0
    and ship.rest.draft_at(30.0) < 3.0
}

test "a weight that's lost in the rounding of her liquid gets no figures" {
  (rooms, load) = with_two_tanks()
  expect drained(Load { ..load, volume: 600.0 + each(0.0, 1e-12) }, rooms) fails Unsolved {}
}

import ./balance { Load }
import ./heeling
import ./shapes { at, block, box, is_close, launch, pyramid, section }

fn room(block: Block, permeability: F64 = 1.0) -> Compartment {
  Compartment { name: "room", block, permeability }
}

fn blocks_adjoin(hull: Body, one: Block, other: Block, more: [Block] = []) -> Bool {
  rooms = [room(one), room(other)] + more.map(each => room(each))
  expect adjoin(hull, rooms[0], rooms[1], rooms) == adjoin(hull, rooms[1], rooms[0], rooms)
  adjoin(hull, rooms[0], rooms[1], rooms)
}

test "compartments adjoin across a bulkhead, a centerline wall or a deck" {
  hull = box(60.0, 10.0, 6.0)
  tank = block((10.0, 20.0), (0.0, 5.0), (0.0, 1.0))
  expect blocks_adjoin(hull, tank, block((each(20.0, 20.001, 20.05), 30.0)))
  expect blocks_adjoin(hull, tank, block((0.0, 60.0), (-5.0, 0.0)))
  expect blocks_adjoin(hull, tank, block((19.0, 30.0), z: (1.0, 6.0)))
}

test "compartments don't adjoin across a gap, or along an edge" {
  hull = box(60.0, 10.0, 6.0)
  tank = block((10.0, 20.0), (0.0, 5.0), (0.0, 1.0))
  expect not blocks_adjoin(hull, tank, block((20.06, 30.0)))
  expect not blocks_adjoin(hull, tank, block((20.0, 30.0), z: (1.0, 6.0)))
}

test "thin compartments part two holds only if they cover the whole bulkhead" {
  (aft, fore) = (block((10.0, 20.0)), block((20.04, 30.0)))
  (lower, upper) = (block((20.0, 20.04), z: (0.0, 3.0)), block((20.0, 20.04), z: (3.0, 9.0)))
  expect blocks_adjoin(launch(), aft, fore, [each(lower, upper)])
  expect not blocks_adjoin(launch(), aft, fore, [lower, upper])
}

test "a thin layer in several parts keeps two holds apart, where it cuts twisted plating" {
  (lower, upper) = (block((0.0, 30.0), z: (0.0, 0.7)), block((0.0, 30.0), z: (0.74, 9.0)))
  layer = [(0.0, 21.0), (21.0, 30.0)].flat_map(x => {
    [block(x, (-9.0, 2.5), (0.7, 0.74)), block(x, (2.5, 9.0), (0.7, 0.74))]
  })

  expect not blocks_adjoin(launch(), lower, upper, layer)
  expect blocks_adjoin(launch(), lower, upper, layer[1..])
}

test "a gap counts only if it's empty, and is all that keeps two compartments from adjoining" {
  hull = box(60.0, 10.0, 6.0)
  (tank, hold) = (block((10.0, 20.0), z: (0.0, 3.0)), block((20.3, 30.0)))
  (above, within) = (block((20.0, 20.3), z: (3.0, 6.0)), block((20.0, 20.3), z: (2.0, 6.0)))
  expect narrow_gap(hull, tank, hold, [room(tank), room(hold), room(above)]) == 300.0
  expect narrow_gap(hull, tank, hold, [room(within)]) is none

  // Closed up, these would meet only along an edge, or outside the hull.
  expect narrow_gap(hull, tank, block((20.3, 30.0), z: (each(3.0, 3.3), 6.0)), []) is none
  expect narrow_gap(launch(), block((0.0, 20.0), (4.5, 9.0)), hold, []) is none
}

test "a slot of open water between two hulls isn't a gap" {
  half = [(0.0, 3.0), (0.1, 3.0), (0.1, 0.0), (5.0, 0.0), (5.0, 4.0)]
  hull = Body.of([section(0.0, half), section(20.0, half)])
  (top, width) = each((3.0, none), (4.0, some(200.0)))
  (left, right) = (block((0.0, 20.0), (-5.0, -0.1), (0.0, top)), block((0.0, 20.0), (0.1, 5.0)))
  expect narrow_gap(hull, left, right, []) == width
}

test "a catamaran's two hulls don't adjoin, although their blocks touch" {
  half = [(0.0, 3.0), (3.0, 3.0), (3.0, 0.0), (5.0, 0.0), (5.0, 4.0)]
  hull = Body.of([section(0.0, half), section(20.0, half)])
  left = block((0.0, 20.0), (-5.0, 0.0), (0.0, 3.0))
  expect not blocks_adjoin(hull, left, block((0.0, 20.0), (0.0, 5.0), (0.0, 3.0)))
  expect blocks_adjoin(hull, left, block((0.0, 20.0), z: (3.0, 4.0)))
}

test "blocks that overlap only in the open water between two hulls don't adjoin" {
  half = [(0.0, 3.0), (3.0, 3.0), (3.0, 0.0), (5.0, 0.0), (5.0, 4.0)]
  hull = Body.of([section(0.0, half), section(20.0, half)])
  reach = each(1e-15, 1.0, 3.0)
  left = block((0.0, 20.0), (-5.0, reach), (0.0, 3.0))
  expect not blocks_adjoin(hull, left, block((0.0, 20.0), (-reach, 5.0), (0.0, 3.0)))
}

type Tenths = Int where 0 <= it <= 40

test "the eight parts around any point make up the hull" (x: Tenths, y: Tenths, z: Tenths) {
  (along, across, up) = (F64(x), F64(y - 20) / 5.0, F64(z) / 10.0)

  // A cut through twisted plating is followed to 0.05 mm, which is a few liters here.
  (hull, tolerance) = each((launch(is_blended: true), 1e-6), (pyramid(), 1e-6), (launch(), 5e-3))
  var total = 0.0
  for xs in [(0.0, along), (along, 40.0)] {
    for ys in [(-9.0, across), (across, 9.0)] {
      for zs in [(-9.0, up), (up, 9.0)] { total += hull.volume_within(block(xs, ys, zs)) }
    }
  }

  expect is_close(total, hull.volume(), tolerance)
}

test "a block that's beside the plating isn't in the hull" {
  beside = each(
    block((0.0, 40.0), (4.0, 9.0)),
    block((0.0, 20.0), z: (2.0, 9.0)),
    block((0.0, 40.0), (2.0, 9.0), (-9.0, 2.0)),
  )
  expect not is_in_hull(pyramid(), beside)
  expect is_in_hull(pyramid(), block((0.0, 40.0), (1.99, 9.0), (-9.0, 2.0)))
}

test "a box with its middle flooded floats like a shorter one" {
  // Three quarters of 20 m is lost, which leaves 45 m to carry the weight.
  hull =
    flood(box(60.0, 10.0, 6.0), [room(block((20.0, 30.0)), 1.0), room(block((30.0, 40.0)), 0.5)])
  load = Load { volume: 1800.0, center: at((1800.0 - 250.0 - 175.0) / 45.0, 0.0, 3.0) }
  :afloat(_, rest) = heeling.settle(hull, load) else panic("it should float")
  expect is_close(rest.draft_at(0.0), 4.0) and is_close(rest.draft_at(60.0), 4.0)
}

test "a flooded wing makes the ship list toward it" {
  sign = each(1.0, -1.0)
  wing = block((20.0, 40.0), if sign > 0.0 { (3.0, 5.0) } else { (-5.0, -3.0) })
  load = Load { volume: 1800.0, center: at(30.0, 0.0, 3.0) }
  :afloat(_, rest) =
    heeling.settle(flood(box(60.0, 10.0, 6.0), [room(wing)]), load) else panic("afloat")
  expect 5.0 < sign * rest.heel < 20.0
}

test "rounding doesn't decide GM when the waterline is at a flooded tank's floor" {
  // At the slightest heel, the tank takes part of the waterplane on the low side.
  hull = flood(box(100.0, 10.0, 6.0), [room(block((50.0, 100.0), z: (1.5, 3.0)))])
  load = Load { volume: 1500.0 + each(-1e-9, 0.0, 1e-9), center: at(50.0, each(1e-7, -1e-7), 4.2) }
  :afloat(upright, rest) = heeling.settle(hull, load) else panic("it should float")
  nudged = balance.float_at(hull, load, 0.01, none) else panic("it should float")
  expect is_close(upright.stiffness, (nudged.lever - upright.lever) / 0.01.to_radians(), 1e-2)
  expect upright.stiffness < 0.0 and rest.heel.abs() > 10.0
}

test "GM is taken to the worse side when the waterline is at one wing's floor" {
  wing = block((0.0, 100.0), each((3.0, 5.0), (-5.0, -3.0)), (1.5, 3.0))
  hull = flood(box(100.0, 10.0, 6.0), [room(wing)])
  load = Load { volume: 1500.0, center: at(50.0, 0.0, 2.0) }
  :afloat(upright, _) = heeling.settle(hull, load) else panic("it should float")

  // Toward the wing, the waterplane is 8 m wide, and not 10 m.
  expect is_close(upright.stiffness, 0.75 + 512.0 / 12.0 / 15.0 - 2.0, 1e-3)
}

test "compartments don't adjoin at a step, where the hull is on only one side of their wall" {
  (low, tall) = ([(5.0, 0.0), (5.0, 2.0)], [(5.0, 0.0), (5.0, 6.0)])
  hull = Body.of([section(0.0, low), section(10.0, low), section(10.0, tall), section(20.0, tall)])
  expect not blocks_adjoin(hull, block((0.0, 10.0)), block((10.0, 20.0), z: (3.0, 6.0)))
  expect blocks_adjoin(hull, block((0.0, 10.0)), block((10.0, 20.0), z: (1.0, 6.0)))
}

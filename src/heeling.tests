import ./body { Axes, Body, Waterline }
import ./shapes { Percent, at, block, box, is_close, launch, section, tank_in }
import ./space { Place }

// At a draft of 3 m, this box has its metacenter 77/18 m above the keel.
fn barge(center: Place, volume: F64 = 1800.0) -> Rest {
  settle(box(60.0, 10.0, 6.0), Load { volume, center })
}

fn heel_of(outcome: Rest) -> F64 {
  :afloat(_, rest) = outcome else panic("it should float")
  rest.heel
}

test "a stable ship rests upright" { expect heel_of(barge(at(30.0, 0.0, 4.0))) == 0.0 }

test "a weight to one side makes her list to that side" {
  // With wall sides, the offset that holds a slope t is t * (GM + BM * t * t / 2).
  offset = 0.2 * (23.0 / 18.0 + 25.0 / 18.0 * 0.04)
  sign = each(1.0, -1.0)
  expect is_close(heel_of(barge(at(30.0, sign * offset, 3.0))), sign * 0.2.atan().to_degrees())
}

test "a ship that's unstable upright lolls" {
  // At a loll, t * t is -2 * GM / BM. The first slope is under one degree.
  slope = each(0.01, 0.3)
  height = 77.0 / 18.0 + 25.0 / 18.0 * slope * slope
  expect is_close(heel_of(barge(at(30.0, 0.0, height))), slope.atan().to_degrees())
}

test "a ship with no GM at all still floats" {
  expect is_close(heel_of(barge(at(30.0, 0.0, 77.0 / 18.0))), 0.0, 0.01)
}

test "a position that's just out of balance isn't accepted" {
  (hull, load) = (box(60.0, 10.0, 6.0), Load { volume: 1800.0, center: at(30.0, 0.0, 3.0) })
  (share, is_accepted) = each((0.9e-6, true), (-0.9e-6, true), (1.1e-6, false), (-1.1e-6, false))
  other = each(
    Load { ..load, volume: 1800.0 * (1.0 + share) },
    Load { ..load, center: at(30.0 + 60.0 * share, 0.0, 3.0) },
    Load { ..load, center: at(30.0, 10.0 * share, 3.0) },
  )

  // The water stays where it is for the first load.
  :afloat(_, rest) = settle(hull, load) else panic("it should float")
  water = Waterline { ..rest.water, axes: Axes.heeled(other.center, 0.0) }
  expect is_balanced(hull, other, Position { ..rest, water }) == is_accepted
}

test "each way to be lost" {
  expect barge(at(30.0, 0.0, 2.0), each(3599.9999999, 3600.0, 5000.0)) is :lost(:sinks)
  expect barge(at(50.0, 0.0, 3.5)) is :lost(:upends)
  expect barge(at(30.0, 0.0, 6.0)) is :lost(:capsizes)
  expect barge(at(30.0, -3.0, 4.0)) is :lost(:capsizes)
}

test "a ship isn't lost if her only balance is between two whole degrees" {
  sign = each(1.0, -1.0)
  expect 43.0 < sign * heel_of(barge(at(30.0, sign * 0.9025, 3.7))) < 43.53
}

// From 35 degrees on, the metacenter is on the low side of the centerline.
type Hundredths = Int where 3500 <= it <= 8000

test "a ship floats if she can only just balance, and capsizes if she just can't" (
  hundredths: Hundredths,
) {
  // With her weight at the metacenter for this heel, her greatest lever is zero.
  (sign, heel) = (each(1.0, -1.0), F64(hundredths) / 100.0)
  cot = 1.0 / heel.to_radians().tan()
  (y, z) = (1.9 - 0.9 * cot.powi(2), 3.0 + 0.6 * cot.powi(3))
  expect heel - 0.5 < sign * heel_of(barge(at(30.0, sign * (y - 1e-6), z))) < heel
  expect barge(at(30.0, sign * (y + 1e-6), z)) is :lost(:capsizes)
}

test "a ship can go down by one end partway through a roll" {
  // She still has a trim at this heel. With her weight amidships, she has one all the way over.
  (x, heel, loss) = each((6.3, 10.0, Loss.upends), (6.0, 40.0, Loss.capsizes))
  (hull, load) = (box(12.0, 10.0, 6.0), Load { volume: 360.0, center: at(x, 0.0, 4.9) })
  expect float_upright(hull, load) is not none
  expect balance.float_at(hull, load, heel, none) is some(position) and position.lever < 0.0
  expect settle(hull, load) == :lost(loss)
}

test "a slab that would float flat on its side has capsized" {
  load = Load { volume: 600.0, center: at(30.0, 0.0, 5.0) }
  expect settle(box(60.0, 2.0, 10.0), load) is :lost(:capsizes)
}

test "any load either settles or is lost" (weight: Percent, x: Percent, y: Percent, z: Percent) {
  center = at(10.0 + F64(x) / 6.0, F64(y - 50) / 50.0, F64(z) / 20.0)
  load = Load { volume: launch().volume() * (F64(weight) + 0.5) / 100.0, center }
  match settle(launch(), load) {
    :afloat(_, rest) => expect is_close(rest.lever, 0.0) and rest.stiffness > 0.0
    :lost(loss) => expect (loss == :sinks) == (weight == 100)
  }
}

test "a pontoon that could pitch either way isn't lost" {
  // Fore and aft, BM is 16/15 m and GM is -1/30 m, so she balances at a slope of 0.25.
  load = Load { volume: 1200.0, center: at(4.0, 0.0, 3.6) }
  expect settle(box(8.0, 30.0, 10.0), load) is :afloat(_, rest)
    and is_close(rest.draft_at(0.0), 4.0)
    and is_close(rest.draft_at(8.0), 6.0)
}

test "a ship that could roll either way isn't lost if she lolls to one side" {
  // The flooded space is above the water when she's upright, and on her high side as she lolls.
  sign = each(1.0, -1.0)
  var hull = box(60.0, 10.0, 6.0)
  hull.subtract(
    block((0.0, 60.0), if sign > 0.0 { (-5.0, 0.0) } else { (0.0, 5.0) }, (3.1, 6.0)),
    1.0,
  )
  load = Load { volume: 1800.0, center: at(30.0, 0.0, 78.0 / 18.0) }
  expect settle(hull, load) is :afloat(_, rest)
    and is_close(rest.heel, sign * 0.2.atan().to_degrees())
}

// A stretch of hull from side to side, with a fore-and-aft wall that's off the centerline.
data Divided { length: Percent, wall: Percent, roof: Percent, is_liquid: Bool }

test "an even ship lolls to starboard however she's divided, unless a weight favors port" (
  bow: (Percent, Percent),
  weight: Percent,
  rooms: Divided,
) {
  // Her bottom and her sides both twist.
  half = [(0.0, 0.0), (1.0 + F64(bow.0) / 25.0, F64(bow.1) / 50.0), (5.0, 6.0)]
  var hull = Body.of([section(0.0, [(0.0, 0.0), (5.0, 0.0), (5.0, 6.0)]), section(60.0, half)])
  x = (25.0, 27.0 + F64(rooms.length) / 10.0)
  z = (0.0, 2.0 + F64(rooms.roof) / 25.0)
  wall = each(1.0, -1.0) * (0.1 + F64(rooms.wall) / 40.0)
  blocks = [block(x, (-5.0, wall), z), block(x, (wall, 5.0), z)]
  tanks = if rooms.is_liquid { blocks.map(room => tank_in(hull, room, 0.5, 1.0)) } else { [] }
  if not rooms.is_liquid {
    for room in blocks { hull.subtract(room, 0.95) }
  }

  volume = 400.0 + 6.0 * F64(weight)
  y = tanks.sum(tank => tank.displacement() * tank.center.y) / volume

  // Raising her weight changes her trim, and so moves the metacenter.
  var height = 0.0
  for _ in 0..3 {
    upright = float_upright(hull, Load { volume, center: at(27.0, y, height), tanks })
      else panic("it should float")
    height += upright.stiffness + 0.02
  }

  for (offset, side) in [(0.0, Side.starboard), (-1e-4, Side.port)] {
    load = Load { volume, center: at(27.0, y + offset, height), tanks }
    if settle(hull, load) is :afloat(_, rest) {
      expect side.angle(rest) > 0.0 and rest.stiffness > 0.0
    }
  }
}

test "a tie never loses a ship that the slightest push would float" (
  length: Percent,
  weight: Percent,
  z: Percent,
) {
  // She has a little less than no GM in one direction. What's flooded is dry when she's upright.
  (long, draft) = (6.0 + F64(length) / 10.0, 1.5 + F64(weight) / 40.0)
  height = draft / 2.0 + min(long, 10.0).powi(2) / 12.0 / draft + F64(z + 1) / 300.0
  dry = (draft + 0.1, 6.0)
  var hull = box(long, 10.0, 6.0)
  hull.subtract(
    each(
      block((0.0, long), (0.0, 5.0), dry),
      block((0.0, long), (-5.0, 0.0), dry),
      block((0.0, long / 2.0), z: dry),
      block((long / 2.0, long), z: dry),
    ),
    1.0,
  )

  load = Load { volume: long * 10.0 * draft, center: at(long / 2.0, 0.0, height) }
  if settle(hull, load) is :lost(_) {
    for (ahead, y) in [(1e-6, 0.0), (-1e-6, 0.0), (0.0, 1e-6), (0.0, -1e-6)] {
      expect settle(hull, Load { ..load, center: at(long / 2.0 + ahead, y, height) }) is :lost(_)
    }
  }
}

test "a tender box rests just short of her deck edge, in heel or in trim" (
  freeboard: Percent,
  stiffness: Percent,
  margin: Percent,
) {
  // With wall sides, her lever grows ever faster until the deck goes under, and then soon
  // collapses.
  draft = 1.92 - F64(freeboard) / 100.0
  (bm, gm) = (75.0 / draft, 1e-4 + F64(stiffness) / 1000.0)
  slope = each(1.0, -1.0) * min(draft, 2.0 - draft) / 15.0 * (0.995 - F64(margin) / 1000.0)
  (offset, z) = (slope * (gm + bm / 2.0 * slope * slope), draft / 2.0 + bm - gm)
  (hull, center) = each(
    (box(300.0, 30.0, 2.0), at(150.0, offset, z)),
    (box(30.0, 300.0, 2.0), at(15.0 + offset, 0.0, z)),
  )
  expect settle(hull, Load { volume: 9000.0 * draft, center }) is :afloat(_, rest)
    and is_close(rest.heel + rest.trim(), slope.atan().to_degrees(), 1e-3)
}

test "a ship isn't lost if her only balance is in the first half of a degree" {
  // Her deck goes under at a slope of 0.0053.
  (bm, gm, slope) = (75.0 / 1.92, 1e-4, 0.004)
  center = at(150.0, slope * (gm + bm / 2.0 * slope * slope), 0.96 + bm - gm)
  rest = settle(box(300.0, 30.0, 2.0), Load { volume: 17_280.0, center })
  expect is_close(heel_of(rest), slope.atan().to_degrees(), 1e-4)
}

import ./shapes { Percent, at, block, box, floated, is_close, launch, section, tank_in }

type WallSidedHeel = Int where -30 <= it <= 30

test "a box follows the wall-sided formula" (heel: WallSidedHeel) {
  load = Load { volume: 1800.0, center: at(30.0, 0.0, 3.5) }
  position = floated(box(60.0, 10.0, 6.0), load, F64(heel))
  (angle, bm) = (F64(heel).to_radians(), 100.0 / 36.0)
  gm = 1.5 + bm - 3.5
  expect is_close(position.lever, angle.sin() * (gm + bm / 2.0 * angle.tan().powi(2)))
  expect is_close(position.draft_at(0.0), 3.0)
  expect is_close(position.draft_at(60.0), 3.0)
  if heel == 0 { expect is_close(position.stiffness, gm) }
}

test "a box trims toward its weight" {
  // At a slope of 0.05, buoyancy is 5 m ahead of the middle and 1.625 m up. The weight is straight
  // above that, 2 m higher and so 0.1 m further aft.
  load = Load { volume: 1800.0, center: at(34.9, 0.0, 3.625) }
  position = floated(box(60.0, 10.0, 6.0), load, 0.0)
  expect is_close(position.draft_at(0.0), 1.5)
  expect is_close(position.draft_at(60.0), 4.5)
}

test "a weight too far toward an end stands the box on it" {
  load = Load { volume: 1800.0, center: at(each(10.0, 50.0), 0.0, 3.5) }
  expect float_at(box(60.0, 10.0, 6.0), load, 0.0, none) is none
}

type Heel = Int where -90 <= it <= 90
type Volume = Int where 20 <= it <= 500

test "stiffness is the slope of the lever, with trim left free" (heel: Heel, volume: Volume) {
  load = Load { volume: F64(volume), center: at(16.0, 0.2, 2.0) }
  here = floated(launch(), load, F64(heel))
  (before, after) =
    (floated(launch(), load, F64(heel) - 0.001), floated(launch(), load, F64(heel) + 0.001))
  expect is_close(here.stiffness, (after.lever - before.lever) / 0.002.to_radians(), 1e-3)
}

test "a freeboard has the slope that heeling gives it" (heel: Heel, volume: Volume) {
  load = Load { volume: F64(volume), center: at(16.0, 0.2, 2.0) }
  here = floated(launch(), load, F64(heel))
  (before, after) =
    (floated(launch(), load, F64(heel) - 0.001), floated(launch(), load, F64(heel) + 0.001))
  for place in [at(0.0, 3.0, 4.0), at(38.0, -1.0, 5.0)] {
    rise = after.freeboard(place).value - before.freeboard(place).value
    expect is_close(here.freeboard(place).slope, rise / 0.002.to_radians(), 1e-3)
  }
}

test "rounding doesn't choose an end for a box that could pitch either way" {
  // It's wider than it's long, and its metacenter for trim is 4.46 m up.
  load = Load { volume: 1800.0, center: at(4.0 + each(-1e-12, 0.0, 1e-12), 0.0, 4.7) }
  expect float_at(box(8.0, 30.0, 10.0), load, 0.0, none) is some(position)
    and position.is_past_tie
    and is_close(position.trim(), 56.225, 1e-3)
}

type Hundredths = Int where 3500 <= it <= 8000

test "a box finds its trim if it can only just balance, and none if it just can't" (
  hundredths: Hundredths,
) {
  // With its weight at the metacenter for this trim, its greatest trimming lever is zero.
  (sign, trim) = (each(1.0, -1.0), F64(hundredths) / 100.0)
  cot = 1.0 / trim.to_radians().tan()
  (ahead, z) = (1.9 - 0.9 * cot.powi(2), 3.0 + 0.6 * cot.powi(3))
  hull = box(10.0, 60.0, 6.0)
  inside = Load { volume: 1800.0, center: at(5.0 + sign * (ahead - 1e-6), 0.0, z) }
  expect trim - 0.5 < sign * floated(hull, inside, 0.0).trim() < trim
  outside = Load { volume: 1800.0, center: at(5.0 + sign * (ahead + 1e-6), 0.0, z) }
  expect float_at(hull, outside, 0.0, none) is none
}

test "a box finds a trim that's stable for only part of a degree" {
  // With wall sides, the offset that holds a slope t is t * (GM + BM * t * t / 2). Its deck goes
  // under just past that slope. In the second case, a step lands right on the unstable balance.
  (draft, gm, slope) = each((1.5, 0.05, 0.032), (1.92, 0.0011, 0.08 / 15.0 * 0.994))
  bm = 75.0 / draft
  center = at(15.0 + slope * (gm + bm / 2.0 * slope * slope), 0.0, draft / 2.0 + bm - gm)
  position = floated(box(30.0, 300.0, 2.0), Load { volume: 9000.0 * draft, center }, 0.0)
  expect is_close(position.water.slope, slope)
}

// 10 m by 40 m by 4 m. A house stands a meter above her deck, and gives her a second stable trim.
fn pontoon_with_a_house() -> Body {
  low = [(20.0, 0.0), (20.0, 4.0)]
  tall = [(20.0, 0.0), (20.0, 4.0), (1.0, 4.0), (1.0, 5.0), (20.0, 5.0), (20.0, 8.0)]
  Body.of([section(0.0, low), section(2.0, low), section(2.0, tall), section(10.0, tall)])
}

test "a pontoon with two stable trims rests at the first" {
  (hull, load) = (pontoon_with_a_house(), Load { volume: 1280.0, center: at(5.001, 0.0, 4.23) })
  first = floated(hull, load, 0.0)
  expect is_close(first.trim(), 8.94, 0.005)

  pushed = Position { ..first, water: Waterline { ..first.water, slope: 0.6 } }
  expect float_at(hull, load, 0.0, pushed) is some(second) and is_close(second.trim(), 34.9, 0.005)
}

test "nothing resists her on the way to her trim" (ahead: Percent, height: Percent) {
  center = at(5.001 + F64(ahead) / 20_000.0, 0.0, 4.19 + F64(height) / 2500.0)
  (hull, load) = (pontoon_with_a_house(), Load { volume: 1280.0, center })
  rest = floated(hull, load, 0.0)
  for step in 1..=100 {
    expect Nudge.of(hull, load, rest.water, -rest.trim() * F64(step) / 100.0).lever < 0.0
  }
}

// A half with a keel, a chine and a deck edge. Between two of them, the plating mostly twists.
data ChinedHalf { keel: Percent, rise: Percent, chine: Percent, deck: Percent }

fn ChinedHalf.half(self) -> List<(F64, F64)> {
  keel = F64(@keel) / 50.0
  [
    (0.0, keel),
    (1.0 + F64(@chine) / 20.0, keel + F64(@rise) / 40.0),
    (1.0 + F64(@deck) / 20.0, 6.0),
  ]
}

data Wing { aft: Percent, wall: Percent, roof: Percent }

test "a section on the straight lines between two others changes no figure" (
  aft: ChinedHalf,
  fore: ChinedHalf,
  place: Percent,
  weight: Percent,
  wing: Wing?,
  heel: Heel,
) {
  (behind, ahead, along) = (aft.half(), fore.half(), (F64(place) + 0.5) / 101.0)
  between = List.filled_by(3, i => {
    (from, to) = (behind[i], ahead[i])
    (from.0 + (to.0 - from.0) * along, from.1 + (to.1 - from.1) * along)
  })

  var plain = Body.of([section(0.0, behind), section(60.0, ahead)])
  var divided =
    Body.of([section(0.0, behind), section(60.0 * along, between), section(60.0, ahead)])
  load = Load { volume: plain.volume() * F64(weight + 1) / 250.0, center: at(30.0, 0.0, 1.0) }
  if wing is some(Wing { aft: x, wall, roof }) {
    start = F64(x) / 2.0
    flooded = block((start, start + 10.0), (F64(wall) / 20.0, 9.0), (0.0, F64(roof + 1) / 20.0))
    plain.subtract(flooded, 0.95)
    divided.subtract(flooded, 0.95)
  }

  (one, other) = (floated(plain, load, 0.0), floated(divided, load, 0.0))
  for x in [0.0, 60.0] { expect is_close(one.draft_at(x), other.draft_at(x), 1e-3) }
  expect is_close(one.stiffness, other.stiffness, 1e-3)
  (lever, other_lever) =
    (floated(plain, load, F64(heel)).lever, floated(divided, load, F64(heel)).lever)
  expect is_close(lever, other_lever, 1e-3)
}

test "a wall-sided tank takes its own BM off the wall-sided formula" (heel: WallSidedHeel) {
  // Half full, its surface meets its top and bottom only at 31 degrees.
  hull = box(60.0, 10.0, 6.0)
  tank = tank_in(hull, block((18.0, 42.0)), 0.85, 0.5)
  position =
    floated(hull, Load { volume: 1800.0, center: at(30.0, 0.0, 3.0), tanks: [tank] }, F64(heel))
  (angle, bm) = (F64(heel).to_radians(), (5000.0 - 0.85 * 2000.0) / 1800.0)
  expect is_close(position.lever, angle.sin() * (bm - 1.5 + bm / 2.0 * angle.tan().powi(2)))
  if heel == 0 { expect is_close(position.stiffness, bm - 1.5) }
}

test "liquid runs toward the low end, and trims her further" {
  // At a slope t, the offset is t * (GM + BM * t * t / 2), and the tank takes 12.5 m off BM.
  (hull, bm) = (box(60.0, 10.0, 6.0), 100.0 - 12.5)
  center = at(30.0 + 0.05 * (bm - 2.0 + bm / 2.0 * 0.0025), 0.0, 3.5)
  tank = tank_in(hull, block((5.0, 35.0)), 1.0, 0.5)
  position = floated(hull, Load { volume: 1800.0, center, tanks: [tank] }, 0.0)
  expect is_close(position.draft_at(0.0), 1.5) and is_close(position.draft_at(60.0), 4.5)
}

test "a little liquid, or a little air, gathers in a corner" {
  // At 45 degrees it's a triangle with sides of 1.2 m, whose center is 0.4 m from each wall.
  // Upright, it's a layer 72 mm deep.
  fill = each(0.012, 0.988)
  (hull, solid) = (box(60.0, 10.0, 6.0), Load { volume: 1800.0, center: at(30.0, 0.0, 3.0) })
  slack = Load { ..solid, tanks: [tank_in(hull, block((20.0, 40.0)), 1.0, fill)] }
  lost = floated(hull, solid, 45.0).lever - floated(hull, slack, 45.0).lever
  expect is_close(lost, 14.4 * (4.6 + 0.4 - 0.036) / 2.0.sqrt() / 1800.0)
}

// A tank to one side, in twisted plating, and another in the blended bow.
fn launch_load(volume: Volume, wing: F64, peak: F64) -> Load {
  tanks = [
    tank_in(launch(), block((8.0, 20.0), (0.5, 9.0), (0.0, 3.0)), F64(volume) / 500.0, wing),
    tank_in(launch(), block((27.0, 36.0)), F64(volume) / 1000.0, peak),
  ]
  Load { volume: F64(volume), center: at(16.0, 0.2, 2.0), tanks }
}

fn share(percent: Percent) -> F64 { (F64(percent) + 0.5) / 101.0 }

test "with slack tanks, stiffness and freeboards still have the slopes that heeling gives" (
  heel: Heel,
  volume: Volume,
  wing: Percent,
  peak: Percent,
) {
  load = launch_load(volume, share(wing), share(peak))
  here = floated(launch(), load, F64(heel))
  (before, after) =
    (floated(launch(), load, F64(heel) - 0.001), floated(launch(), load, F64(heel) + 0.001))
  expect is_close(here.stiffness, (after.lever - before.lever) / 0.002.to_radians(), 1e-3)
  bow = at(38.0, -1.0, 5.0)
  rise = after.freeboard(bow).value - before.freeboard(bow).value
  expect is_close(here.freeboard(bow).slope, rise / 0.002.to_radians(), 1e-3)
}

test "a liquid keeps its volume and ends in the same place, whichever way she came" (
  first: Heel,
  heel: Heel,
  volume: Volume,
  wing: Percent,
) {
  load = launch_load(volume, share(wing), each(1e-300, 1e-9, 1e-4, 0.5, 1.0 - 1e-4, 1.0 - 1e-15))
  position = float_at(launch(), load, F64(heel), floated(launch(), load, F64(first)))
    else panic("it should float")
  expect is_close(position.lever, floated(launch(), load, F64(heel)).lever, 1e-8)
  for i, tank in load.tanks {
    axes = Axes.heeled(position.surfaces[i], F64(heel))
    liquid = tank.space.immerse(Waterline { axes, level: 0.0, slope: position.water.slope })
    expect is_close(liquid.displaced.volume / tank.space.volume(), tank.fill, 5.01e-7)
  }
}

test "a position in which liquid is missing or added isn't accepted" {
  hull = box(60.0, 10.0, 6.0)
  tank = tank_in(hull, block((18.0, 42.0)), 0.85, 0.5)
  load = Load { volume: 1800.0, center: at(30.0, 0.0, 3.0), tanks: [tank] }
  (share, is_accepted) = each((0.9e-6, true), (-0.9e-6, true), (1.1e-6, false), (-1.1e-6, false))
  forces = Forces.at(hull, load, floated(hull, load, 0.0).water, [at(30.0, 0.0, 3.0 + 6.0 * share)])
  expect carries(hull, load, forces, 0.0) == is_accepted
}

test "full tanks float her exactly as solid weights do" (heel: Heel, volume: Volume) {
  load = launch_load(volume, 1.0, 1.0)
  solid = floated(launch(), Load { ..load, tanks: [] }, F64(heel))
  expect Position { ..floated(launch(), load, F64(heel)), surfaces: [] } == solid
}

test "a full tank beside a slack one is still a solid weight" (heel: Heel, volume: Volume) {
  load = launch_load(volume, 1.0, 0.5)
  solid = floated(launch(), Load { ..load, tanks: [load.tanks[1]] }, F64(heel))
  expect Position { ..floated(launch(), load, F64(heel)), surfaces: solid.surfaces } == solid
}

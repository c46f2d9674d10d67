import ./shapes { Percent, at, block, box, is_close, launch, pyramid, section, tank_in }
import ./space { Block, Span }

fn is_at(actual: Place, expected: Place) -> Bool {
  is_close(actual.x, expected.x)
    and is_close(actual.y, expected.y)
    and is_close(actual.z, expected.z)
}

fn wing(permeability: F64) -> Compartment {
  Compartment { name: "Wing", block: block((18.0, 42.0), (2.0, 9.0), (1.0, 9.0)), permeability }
}

test "a box's liquid has the textbook mass, center and moment, however little or much there is" {
  // The part that's in the hull is 24 m by 3 m by 5 m.
  fill = each(1e-300, 1e-12, 1e-6, 0.4, 0.98, 1.0 - 1e-15)
  tank = Tank.of(box(60.0, 10.0, 6.0), wing(0.9), Liquid { density: 0.85, fill }, 1.025)
    else panic("a tank")
  expect is_close(tank.mass() / fill, 0.85 * 0.9 * 360.0)
  expect is_at(tank.center, at(30.0, 3.5, 1.0 + 2.5 * fill))
  expect is_close(tank.free_surface_moment(), 0.85 * 0.9 * 24.0 * 27.0 / 12.0)
}

test "a tank with no fill or no room holds nothing" {
  (permeability, fill) = each((0.9, 0.0), (0.0, 0.4), (0.0, 1.0))
  expect Tank.of(box(60.0, 10.0, 6.0), wing(permeability), Liquid { density: 1.0, fill }, 1.0)
    is none
}

test "a full tank's center is that of its space, and it has no free surface" {
  tank = tank_in(pyramid(), block((0.0, 40.0)), 2.0, 1.0)
  expect is_close(tank.mass(), 2.0 * 16.0 * 40.0 / 3.0)
  expect is_at(tank.center, at(30.0, 0.0, 2.0))
  expect tank.free_surface_moment() == 0.0
}

test "a surface's moment is about its own center" {
  // A quarter of the V's starboard half is 3 m deep and 3 m wide.
  half = [(0.0, 0.0), (6.0, 6.0)]
  hull = Body.of([section(0.0, half), section(60.0, half)])
  tank = tank_in(hull, block((0.0, 20.0), (0.0, 9.0)), 1.0, 0.25)
  expect is_at(tank.center, at(10.0, 1.0, 2.0))
  expect is_close(tank.free_surface_moment(), 20.0 * 27.0 / 12.0)
}

test "a surface that's exactly at a ledge has the greater moment" {
  // Half of each is 10 m wide, and half is 2 m wide.
  half = each(
    [(5.0, 0.0), (5.0, 1.0), (1.0, 1.0), (1.0, 6.0)],
    [(1.0, 0.0), (1.0, 5.0), (5.0, 5.0), (5.0, 6.0)],
  )
  hull = Body.of([section(0.0, half), section(60.0, half)])
  tank = tank_in(hull, block((0.0, 12.0)), 1.0, 0.5 + each(-1e-15, 0.0, 1e-15))
  expect is_close(tank.free_surface_moment(), 1000.0)
}

test "liquid lies in the bottom of its tank, up to the height that gives its fill" (
  height: Percent,
  wall: Percent,
  is_blended: Bool,
) {
  (hull, whole) = (launch(is_blended), block((5.0, 35.0), (F64(wall) / 25.0 - 2.0, 9.0)))
  bottom = Block { ..whole, z: Span { low: 0.0, high: 0.5 + F64(height) / 30.0 } }
  full = tank_in(hull, bottom, 1.0, 1.0)
  slack = tank_in(hull, whole, 1.0, full.volume / hull.part_within(whole).volume())
  expect is_close(slack.mass(), full.mass())
  expect is_close(slack.center.z, full.center.z, 1e-3)
  expect is_close(slack.center.y, full.center.y, 1e-3)
}

test "a tank holds what flooding its compartment takes away" (wall: Percent, roof: Percent) {
  room = block((5.0, 28.0), (F64(wall) / 25.0 - 2.0, 9.0), (0.3, 1.0 + F64(roof) / 30.0))
  expect is_close(tank_in(launch(), room, 1.0, 1.0).mass(), launch().volume_within(room), 2e-3)
}

test "what a search leaves over is counted on the surface" {
  // A surface that's 0.01 mm out would otherwise put each moment out by about a thousandth.
  tank = tank_in(box(60.0, 10.0, 6.0), block((18.0, 42.0)), 1.0, 0.1)
  sea = Waterline { axes: Axes.heeled(at(0.0, 0.0, 0.0), 20.0), level: 0.0, slope: 0.05 }
  var through = copy tank.center
  exact = tank.settle(sea, edit through).displaced
  rough = tank.pool(sea, Place { ..through, z: through.z + each(1e-5, -1e-5) }).displaced
  expect is_close(rough.x, exact.x) and is_close(rough.u, exact.u) and is_close(rough.v, exact.v)
  expect not is_close(rough.volume, exact.volume, 1e-4)
}

import ./shapes { at, block, box, is_close, launch, pyramid, section }

fn water(heel: F64, level: F64, slope: F64) -> Waterline {
  Waterline { axes: Axes.heeled(at(0.0, 0.0, 0.0), heel), level, slope }
}

test "an upright box displaces its length times its beam times its draft" {
  Immersion { displaced, plane } = box(60.0, 10.0, 6.0).immerse(water(0.0, 2.0, 0.0))
  expect is_close(displaced.volume, 1200.0)
  expect is_close(displaced.x, 1200.0 * 30.0)
  expect is_close(displaced.u, 0.0)
  expect is_close(displaced.v, 1200.0 * 1.0)
  expect is_close(plane.area, 600.0)
  expect is_close(plane.uu, 60.0 * 1000.0 / 12.0)
  expect is_close(plane.xx, 10.0 * 216_000.0 / 3.0)
}

test "a box trimmed until its stern is clear and its bow is under" {
  // The water meets the bottom at x = 20 and the deck at x = 50, so a wedge and a block are wet.
  displaced = box(60.0, 10.0, 6.0).immerse(water(0.0, -4.0, 0.2)).displaced
  expect is_close(displaced.volume, 900.0 + 600.0)
  expect is_close(displaced.x, 900.0 * 40.0 + 600.0 * 55.0)
  expect is_close(displaced.v, 900.0 * 2.0 + 600.0 * 3.0)
}

test "a box on its starboard side" {
  displaced = box(60.0, 10.0, 6.0).immerse(water(90.0, -4.0, 0.0)).displaced
  expect is_close(displaced.volume, 360.0)
  expect is_close(displaced.u, 360.0 * 3.0)
}

test "a waterline through a row of corners still has its waterplane" {
  half = [(5.0, 0.0), (5.0, 2.0), (5.0, 6.0)]
  hull = Body.of([section(0.0, half), section(60.0, half)])
  expect is_close(hull.immerse(water(0.0, 2.0, 0.0)).plane.area, 600.0)
}

test "area changes evenly between sections, and two at one x make a step" {
  (low, tall) = ([(5.0, 0.0), (5.0, 2.0)], [(5.0, 0.0), (5.0, 6.0)])
  stem = section(30.0, [(0.0, 0.0), (0.0, 6.0)])
  hull = Body.of([section(0.0, low), section(10.0, low), section(10.0, tall), stem])
  expect is_close(hull.volume(), 10.0 * 20.0 + 20.0 * 60.0 / 2.0)
}

test "flat plating gives exact figures" {
  // The first 20 m are under, and ahead of them the wet section is a V that's 2 m deep.
  Immersion { displaced, plane } = pyramid().immerse(water(0.0, 2.0, 0.0))
  expect is_close(pyramid().volume(), 16.0 * 40.0 / 3.0, 1e-11)
  expect is_close(displaced.volume, 80.0 / 3.0 + 80.0, 1e-11)
  expect is_close(displaced.x, 80.0 / 3.0 * 15.0 + 80.0 * 30.0, 1e-11)
  expect is_close(displaced.v, 80.0 / 3.0 + 80.0 * 4.0 / 3.0, 1e-11)
  expect is_close(plane.area, 80.0, 1e-11) and is_close(plane.uu, 20.0 * 64.0 / 12.0, 1e-11)
}

test "twisted plating has the waterline that its straight lines give" {
  // A V whose deck edge rises from the keel to 6 m. Past where that's dry, its waterline at a
  // height h has a half breadth of 50 * h / x.
  hull = Body.of([section(0.0, [(0.0, 0.0), (5.0, 0.0)]), section(60.0, [(0.0, 0.0), (5.0, 6.0)])])
  height = each(0.001, 0.1, 3.0)
  (dry_from, plane) = (10.0 * height, hull.immerse(water(0.0, height, 0.0)).plane)
  expect is_close(plane.area / (100.0 * height * (60.0 / dry_from).ln()), 1.0)
  inertia = (50.0 * height).powi(3) / 3.0 * (dry_from.powi(-2) - 60.0.powi(-2))
  expect is_close(plane.uu / inertia, 1.0, 1e-5)
}

test "a point that's repeated decides which is joined to which" {
  // The two are the same box. In between, the bilge is cut off by a triangle of 15 * s * (1 - s).
  (behind, ahead) = (
    [(0.0, 0.0), (5.0, 0.0), (5.0, 6.0), (5.0, 6.0)],
    [(0.0, 0.0), (0.0, 0.0), (5.0, 0.0), (5.0, 6.0)],
  )
  expect is_close(Body.of([section(0.0, behind), section(10.0, ahead)]).volume(), 600.0 - 50.0)
}

test "halves that both run from deck to keel are joined too" {
  hull = Body.of([section(0.0, [(0.0, 0.0), (0.0, 0.0)]), section(40.0, [(4.0, 4.0), (0.0, 0.0)])])
  expect is_close(hull.volume(), pyramid().volume())
}

type Heel = Int where -90 <= it <= 90
type Tenths = Int where -40 <= it <= 40

test "the wet part and the dry part add up to the whole" (
  heel: Heel,
  level: Tenths,
  slope: Tenths,
) {
  (v, rise) = (F64(level) / 10.0, F64(slope) / 100.0)
  wet = launch().immerse(water(F64(heel), v, rise)).displaced
  dry = launch().immerse(water(F64(heel) + 180.0, -v, -rise)).displaced
  expect is_close(wet.volume + dry.volume, launch().volume())
}

test "the waterplane is the rate at which volume and moments grow" (heel: Heel, slope: Tenths) {
  (angle, rise, step) = (F64(heel), F64(slope) / 100.0, 1e-6)
  Immersion { displaced, plane } = launch().immerse(water(angle, 1.234, rise))
  deeper = launch().immerse(water(angle, 1.234 + step, rise)).displaced
  expect is_close((deeper.volume - displaced.volume) / step, plane.area, 1e-2)
  expect is_close((deeper.x - displaced.x) / step, plane.x, 1e-1)
  expect is_close((deeper.u - displaced.u) / step, plane.u, 1e-2)
}

test "plates that are taken in patches add up as they do one by one" (
  heel: Heel,
  level: Tenths,
  slope: Tenths,
) {
  surface = Waterline {
    axes: Axes.heeled(at(16.0, 0.2, 2.0), F64(heel)),
    level: F64(level) / 10.0,
    slope: F64(slope) / 100.0,
  }

  var hull = launch()
  hull.subtract(block((9.0, 28.0), (1.0, 9.0), (0.3, 3.0)), 0.8)
  for plating in hull.platings {
    var quick = Immersion {}, slow = Immersion {}
    quick.add_plating(plating, surface)
    for each in plating.plates {
      slow.add_plate(Heeled.of(each, plating.share, surface.axes), surface)
    }

    (one, other) = (quick.displaced, slow.displaced)
    expect is_close(one.volume, other.volume) and is_close(one.x, other.x)
    expect is_close(one.u, other.u) and is_close(one.v, other.v)
    expect quick.plane == slow.plane
  }
}

test "a finely drawn round hull displaces a circle's segment" (heel: Heel, level: Tenths) {
  // Most of its edges are in runs that are skipped or taken whole.
  half = List.filled_by(721, i => {
    angle = (F64(i) / 4.0).to_radians()
    (5.0 * angle.sin().abs(), -5.0 * angle.cos())
  })

  hull = Body.of([section(0.0, half), section(1.0, half)])
  v = F64(level) / 10.0
  half_chord = (25.0 - v * v).sqrt()
  displaced = hull.immerse(water(F64(heel), v, 0.0)).displaced
  expect is_close(displaced.volume, 25.0 * (-v / 5.0).acos() + v * half_chord, 1e-3)
  expect is_close(displaced.u, 0.0, 1e-3)
  expect is_close(displaced.v, -2.0 / 3.0 * half_chord.powi(3), 1e-3)
}

test "a block without another keeps just what's outside it" (x: Tenths, y: Tenths, z: Tenths) {
  whole = block((0.0, 4.0), (0.0, 3.0), (0.0, 2.0))
  [xs, ys, zs] = [x, y, z].map(low => (F64(low) / 10.0, F64(low) / 10.0 + 2.5)) else panic("three")
  (hole, hull) = (block(xs, ys, zs), box(9.0, 9.0, 9.0))
  left = whole.without(hole)
  taken = whole.overlap(hole).map(common => hull.volume_within(common)) else 0.0
  expect is_close(left.sum(part => hull.volume_within(part)) + taken, 24.0)
  expect left.all(part => part.overlap(hole) is none)
}

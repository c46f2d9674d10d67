import math { tau }

fn points(pairs: [(Int, Int)]) -> List<Point> {
  pairs.map(((y, z)) => Point { y: F64(y), z: F64(z) })
}

fn area_through(pairs: [(Int, Int)]) -> F64? { Outline.through(points(pairs))?.area() }

test "an outline may run either way around" {
  expect area_through([(0, 0), (4, 0), (4, 3)]) == 6.0
  expect area_through([(4, 3), (4, 0), (0, 0)]) == 6.0
}

test "an outline may repeat a point, or enclose nothing" {
  expect area_through([(0, 0), (4, 0), (4, 0), (4, 3), (0, 0)]) == 6.0
  expect area_through([(0, 0), (0, 5)]) == 0.0
  expect area_through([(0, 5)]) == 0.0
}

test "a half is closed straight across the centerline" {
  expect Outline.mirrored(points([(5, 0), (5, 6)]))?.area() == 60.0
  expect Outline.mirrored(points([(0, 0), (5, 0), (5, 6), (0, 6)]))?.area() == 60.0
}

test "twin hulls may be joined by a line of no thickness" {
  half = points([(3, 2), (3, 0), (5, 0), (5, 2)])
  expect Outline.mirrored(half)?.area() == 8.0
}

test "an outline that crosses itself is refused" {
  expect area_through([(0, 0), (4, 3), (4, 0), (0, 5)]) is none

  // This one crosses at a corner, and the next goes around twice.
  expect area_through([(0, 0), (2, 2), (4, 4), (0, 4), (2, 2), (4, 0)]) is none
  expect area_through([(0, 0), (4, 0), (4, 3), (0, 0), (4, 0), (4, 3)]) is none
}

fn half(pairs: [(Int, Int)]) -> Outline { Outline.mirrored(points(pairs)) else panic("tangled") }

fn are_joined(behind: [(Int, Int)], ahead: [(Int, Int)]) -> Bool {
  (one, other) = (half(behind), half(ahead))
  expect (one.joined_to(other) is none) == (other.joined_to(one) is none)
  one.joined_to(other) is not none
}

test "only halves with as many points are joined" {
  expect are_joined([(5, 0), (5, 6)], [(0, 0), (0, 6)])
  expect are_joined([(5, 6), (5, 6)], [(0, 0), (0, 6)])
  expect not are_joined([(5, 0), (5, 6)], [(0, 0), (0, 6), (0, 6)])

  expect whole([(5, 0), (5, 6), (-5, 6), (-5, 0)]).joined_to(half([(5, 0), (5, 6)])) is none
}

test "halves aren't joined if they would cross halfway, or turn inside out" {
  // One has a fin that points up, and the other a fin that points down.
  finned = [(2, 0), (6, 4), (2, 2), (2, 6)]
  expect not are_joined(finned, [(2, 0), (2, 4), (6, 2), (2, 6)])
  expect are_joined(finned, [(2, 0), (6, 1), (2, 4), (2, 6)])
  expect not are_joined(
    [(5, 0), (5, 6)],
    each([(5, 6), (5, 0)], [(4, 5), (4, 1)], [(0, 6), (0, 0)]),
  )
}

fn whole(pairs: [(Int, Int)]) -> Outline { Outline.through(points(pairs)) else panic("tangled") }

test "outlines are the same if they have the same points, linked into the same shape" {
  vee = whole([(5, 6), (0, 0), (-5, 6), (0, 6)])
  expect half([(0, 0), (5, 6), (0, 6)]).is_same_as(vee)
  expect half([(0, 0), (5, 6), (0, 6), each((0, 6), (0, 0))]).is_same_as(vee)
  expect not half([(0, 0), (5, 6)]).is_same_as(vee)
  expect half([(0, 0), (0, 3), (0, 6)]).is_same_as(whole([(0, 0), (0, 3), (0, 6)]))
  expect not half([(0, 0)]).is_same_as(whole([(0, 3)]))

  // One has a notch in its starboard side, and the other in its port side.
  notched = whole([(-5, 0), (5, 0), (0, 3), (5, 6), (-5, 6)])
  expect not notched.is_same_as(whole([(-5, 0), (5, 0), (5, 6), (-5, 6), (0, 3)]))
}

type Coordinate = Int where 0 <= it <= 4
type Corners = List<(Coordinate, Coordinate)> where it.size <= 7

// How many times the corners go counterclockwise around a point that's on no edge.
fn winding(corners: [Point], y: F64, z: F64) -> Int {
  var turned = 0.0
  for i, from in corners {
    to = corners[(i + 1) % corners.size]
    (a, b) = (Point { y: from.y - y, z: from.z - z }, Point { y: to.y - y, z: to.z - z })
    turned += (a.y * b.z - a.z * b.y).atan2(a.y * b.y + a.z * b.z)
  }

  (turned / tau).round().to_int() else panic("a few turns")
}

// Whether no edge touches another, except its neighbors at their corners.
fn is_simple(corners: [(Int, Int)]) -> Bool {
  n = corners.size
  for i in 0..n {
    for j in 0..n {
      (a, b, c, d) = (corners[i], corners[(i + 1) % n], corners[j], corners[(j + 1) % n])
      is_apart = side_of(a, b, c) * side_of(a, b, d) > 0 or side_of(c, d, a) * side_of(c, d, b) > 0
      if i != j and (i + 1) % n != j and (j + 1) % n != i and not is_apart { return false }
    }
  }

  true
}

fn side_of(a: (Int, Int), b: (Int, Int), point: (Int, Int)) -> Int {
  (b.0 - a.0) * (point.1 - a.1) - (b.1 - a.1) * (point.0 - a.0)
}

test "a simple outline is accepted, and none that counts a place twice or backward" (
  corners: Corners,
) {
  pairs: List<(Int, Int)> = corners.map(((y, z)) => (Int(y), Int(z)))
  outline = Outline.through(points(pairs)) else {
    expect not is_simple(pairs)
    return
  }

  for row in 0..20 {
    for column in 0..20 {
      expect winding(outline.points, F64(column) / 5.0 + 0.0731, F64(row) / 5.0 + 0.1117) is 0 | 1
    }
  }
}

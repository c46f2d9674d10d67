fn points(pairs: [(Int, Int)]) -> List<Point> {
  pairs.map(((y, z)) => Point { y: F64(y), z: F64(z) })
}

fn area_through(pairs: [(Int, Int)]) -> F64? { Outline.through(points(pairs))?.area() }

test "an outline may run either way around" {
  expect area_through([(0, 0), (4, 0), (4, 3)]) == 6.0
  expect area_through([(4, 3), (4, 0), (0, 0)]) == 6.0
}

test "an outline may repeat a point, or enclose nothing" {
  expect area_through([(0, 0), (4, 0), (4, 0), (4, 3), (0, 0)]) == 6.0
  expect area_through([(0, 0), (0, 5)]) == 0.0
  expect area_through([(0, 5)]) == 0.0
}

test "a half is closed straight across the centerline" {
  expect Outline.mirrored(points([(5, 0), (5, 6)]))?.area() == 60.0
  expect Outline.mirrored(points([(0, 0), (5, 0), (5, 6), (0, 6)]))?.area() == 60.0
}

test "twin hulls may be joined by a line of no thickness" {
  half = points([(3, 2), (3, 0), (5, 0), (5, 2)])
  expect Outline.mirrored(half)?.area() == 8.0
}

test "an outline that crosses itself is refused" {
  expect area_through([(0, 0), (4, 3), (4, 0), (0, 5)]) is none

  // This one crosses at a corner, and the next goes around twice.
  expect area_through([(0, 0), (2, 2), (4, 4), (0, 4), (2, 2), (4, 0)]) is none
  expect area_through([(0, 0), (4, 0), (4, 3), (0, 0), (4, 0), (4, 3)]) is none
}

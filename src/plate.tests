import ./shapes { Percent, is_close }

// On so coarse a grid, corners often lie in a wall, and edges are often level or of no length.
type Coordinate = Int where -4 <= it <= 4

data Corner { y: Coordinate, z: Coordinate }

fn Corner.point(self) -> Point { Point { y: F64(@y), z: F64(@z) } }

fn edge(corners: (Corner, Corner)) -> Edge {
  Edge { from: corners.0.point(), to: corners.1.point() }
}

fn area_beside(from: Point, to: Point) -> F64 { (from.y + to.y) / 2.0 * (to.z - from.z) }

// The area beside an edge once each of its points has been moved into a rectangle.
fn pressed_area(whole: Edge, low: Point, high: Point) -> F64 {
  points = List.filled_by(4001, i => {
    point = whole.from.toward(whole.to, F64(i) / 4000.0)
    Point { y: point.y.clamp(low.y, high.y), z: point.z.clamp(low.z, high.z) }
  })

  var area = 0.0
  for i in 1..points.size { area += area_beside(points[i - 1], points[i]) }
  area
}

test "at any x, the pieces of a plate are its edge pressed into the rectangle" (
  behind: (Corner, Corner),
  ahead: (Corner, Corner),
  corner: Corner,
  place: Percent,
) {
  plate = Plate { aft: 0.0, fore: 10.0, behind: edge(behind), ahead: edge(ahead) }
  low = corner.point()
  (high, x) = (Point { y: low.y + 3.0, z: low.z + 2.0 }, 2.0123 + 0.0797 * F64(place))
  var area = 0.0
  for piece in plate.within(2.0, 99.0, low, high, each(Pieces.all)) {
    expect 2.0 <= piece.aft < piece.fore <= 10.0 + 1e-12
    if piece.aft <= x < piece.fore {
      Edge { from, to } = piece.edge_at((x - piece.aft) / (piece.fore - piece.aft))
      area += area_beside(from, to)
    }
  }

  expect is_close(area, pressed_area(plate.edge_at(x / 10.0), low, high), 1e-3)
}

test "a flat plate is cut along one straight line" {
  // It's a wedge's side, which passes through the wall at y = 2 and then lies inside it.
  (behind, ahead) = (
    Edge { from: Point { y: 3.0, z: 0.0 }, to: Point { y: 4.0, z: 4.0 } },
    Edge { from: Point { y: 0.0, z: 0.0 }, to: Point { y: 1.0, z: 4.0 } },
  )
  pieces = Plate { aft: 0.0, fore: 9.0, behind, ahead }.within(
    0.0,
    9.0,
    Point { y: -9.0, z: -9.0 },
    Point { y: 2.0, z: 9.0 },
  )
  expect pieces.map(piece => (piece.aft, piece.fore))
    == [(0.0, 3.0), (3.0, 6.0), (3.0, 6.0), (6.0, 9.0)]
}

test "a surface along the ship crosses only a few stairs" {
  // The wall at y = 2 cuts across a twisted plate in a long curve.
  (behind, ahead) = (
    Edge { from: Point { y: 2.0, z: 0.0 }, to: Point { y: 5.0, z: 4.0 } },
    Edge { from: Point { y: 1.0, z: 0.0 }, to: Point { y: 2.0, z: 4.0 } },
  )
  (low, high) = (Point { y: -9.0, z: -9.0 }, Point { y: 2.0, z: 9.0 })
  pieces = Plate { aft: 0.0, fore: 9.0, behind, ahead }.within(0.0, 9.0, low, high, :stairs)
  z = each(0.1, 1.1, 2.1, 3.9)
  crossed = pieces.count(piece => {
    min(piece.behind.from.z, piece.ahead.from.z) < z < max(piece.behind.to.z, piece.ahead.to.z)
  })

  expect 0 < crossed < pieces.size / 20
}

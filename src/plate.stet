// The surface that one edge of an outline sweeps out, on its straight way to the next section.
import ./outline { Point }

pub data Edge { from: Point, to: Point }

// A plate is flat if its two edges are parallel, and twisted otherwise. Its seams are the lines
// that their ends run along. A place along it goes from 0 at its aft end to 1 at its fore end.
// A piece that was cut from a twisted plate may misplace up to `stray` m2 of each cross-section.
pub data Plate { aft: F64, fore: F64, behind: Edge, ahead: Edge, stray: F64 = 0.0 }

// Something that changes evenly along a plate.
pub data Ramp { aft: F64, fore: F64 }

pub fn Ramp.at(self, along: F64) -> F64 { @aft + (@fore - @aft) * along }

// Where it changes its sign, or 0 if it doesn't.
fn Ramp.crossing(self) -> F64 {
  if @aft * @fore < 0.0 { @aft / (@aft - @fore) } else { 0.0 }
}

// How far beyond a plane each seam of a plate is.
pub data Depths { from: Ramp, to: Ramp }

// Three lengths of the plate, in each of which neither seam crosses the plane. Some may be empty.
pub fn Depths.lengths(self) -> [(F64, F64); 3] {
  (one, other) = (@from.crossing(), @to.crossing())
  (first, second) = (min(one, other), max(one, other))
  [(0.0, first), (first, second), (second, 1.0)]
}

// How far apart the seams are, across the plane.
pub fn Depths.spread_at(self, along: F64) -> F64 { (@from.at(along) - @to.at(along)).abs() }

// How far from its start the edge meets the plane, as a share of its length.
pub fn Depths.share_at(self, along: F64) -> F64 {
  (from, to) = (@from.at(along).abs(), @to.at(along).abs())
  if from > 0.0 { from / (from + to) } else { 0.0 }
}

pub fn Plate.x_at(self, along: F64) -> F64 { Ramp { aft: @aft, fore: @fore }.at(along) }

pub fn Plate.edge_at(self, along: F64) -> Edge {
  if along == 1.0 { return @ahead }
  Edge { from: @behind.from.toward(@ahead.from, along), to: @behind.to.toward(@ahead.to, along) }
}

// A point that's repeated in both outlines sweeps out nothing.
pub fn Plate.has_area(self) -> Bool {
  @aft < @fore and (@behind.from != @behind.to or @ahead.from != @ahead.to)
}

// One side of a compartment: a wall at some y, or a floor or a roof at some z. `outward` is 1
// or -1.
data Wall { is_level: Bool, at: F64, outward: F64 }

fn Wall.depth_of(self, point: Point) -> F64 {
  @outward * ((if @is_level { point.z } else { point.y }) - @at)
}

fn Wall.onto(self, point: Point) -> Point {
  if @is_level { Point { y: point.y, z: @at } } else { Point { y: @at, z: point.z } }
}

fn Wall.press(self, edge: Edge) -> Edge {
  Edge {
    from: if @depth_of(edge.from) > 0.0 { @onto(edge.from) } else { edge.from },
    to: if @depth_of(edge.to) > 0.0 { @onto(edge.to) } else { edge.to },
  }
}

// How a twisted plate is divided to follow a wall's curve. Slices run right across it. Stairs leave
// it whole away from the curve, which makes more pieces, but a surface crosses far fewer of them.
// The two differ by up to `cut_tolerance`, which can show in a report's last digit.
pub type Pieces = slices | stairs

// The plate from aft to fore, with whatever is outside a rectangle pressed flat onto its sides. A
// hull's plates then enclose just the part of her that's inside.
pub fn Plate.within(
  self,
  aft: F64,
  fore: F64,
  low: Point,
  high: Point,
  kind: Pieces = :slices,
) -> List<Plate> {
  (start, end) = (max(aft, @aft), min(fore, @fore))
  if not (start < end) { return [] }
  [behind, ahead] =
    [start, end].map(x => @edge_at((x - @aft) / (@fore - @aft))) else panic("two ends")
  var plates: List<Plate> = [Plate { aft: start, fore: end, behind, ahead, stray: @stray }]

  // In this order, a compartment and its mirror image are cut alike.
  sides = [
    Wall { is_level: false, at: low.y, outward: -1.0 },
    Wall { is_level: false, at: high.y, outward: 1.0 },
  ].sorted_by(wall => wall.at.abs())
  decks = [
    Wall { is_level: true, at: low.z, outward: -1.0 },
    Wall { is_level: true, at: high.z, outward: 1.0 },
  ]
  for wall in sides + decks {
    plates = plates.flat_map(plate => plate.pressed_by(wall, kind))
  }

  plates
}

fn Plate.pressed_by(self, wall: Wall, kind: Pieces) -> List<Plate> {
  depths = Depths {
    from: Ramp { aft: wall.depth_of(@behind.from), fore: wall.depth_of(@ahead.from) },
    to: Ramp { aft: wall.depth_of(@behind.to), fore: wall.depth_of(@ahead.to) },
  }

  var pieces = List<Plate>()
  for (start, end) in depths.lengths() {
    if start == end { continue }
    middle = (start + end) / 2.0
    if depths.from.at(middle) * depths.to.at(middle) < 0.0 {
      pieces += Cut { plate: self, wall, depths, kind }.pieces(start, end, Band {})
    } else {
      pieces.push(@piece(start, end, wall.press(@edge_at(start)), wall.press(@edge_at(end))))
    }
  }

  pieces.filter(piece => piece.has_area())
}

fn Plate.piece(self, start: F64, end: F64, behind: Edge, ahead: Edge) -> Plate {
  Plate { aft: @x_at(start), fore: @x_at(end), behind, ahead, stray: @stray }
}

// A plate that has one seam on each side of a wall.
data Cut { plate: Plate, wall: Wall, depths: Depths, kind: Pieces }

// A wall meets a twisted plate in a curve. Straight pieces follow that to within this many meters.
const cut_tolerance = 5e-5

// The part of a plate's breadth between two shares of each edge.
data Band { low: F64 = 0.0, high: F64 = 1.0 }

// Splits a length of the band where it meets the wall, and halves it while that line is bent.
fn Cut.pieces(self, start: F64, end: F64, band: Band) -> List<Plate> {
  middle = (start + end) / 2.0
  (first, last) = (@point_at(start, middle), @point_at(end, middle))
  straight = first.toward(last, 0.5)
  if end - start > 1e-9 and @error(straight, @point_at(middle, middle)) > cut_tolerance {
    return @halves(start, end, band)
  }

  Plate { behind, ahead, .. } = @pressed(start, end, band)
  cut = Plate { ..@plate, stray: @plate.stray + @plate.stray_through(straight, middle) / 2.0 }
  [
    cut.piece(start, end, Edge { ..behind, to: first }, Edge { ..ahead, to: last }),
    cut.piece(start, end, Edge { ..behind, from: first }, Edge { ..ahead, from: last }),
  ]
}

// The area that's misplaced if an edge is bent through a point. Even with no bend, the pieces of a
// twisted plate don't sum quite as the whole does.
fn Plate.stray_through(self, point: Point, along: F64) -> F64 {
  edge = @edge_at(along)
  edge.area_swept(Edge { ..edge, to: point }) / 2.0 + 1e-7 * @behind.area_swept(@ahead)
}

// The area that one edge sweeps out if it's slid along the other. It's zero if they're parallel.
fn Edge.area_swept(self, other: Edge) -> F64 {
  (
    (@to.y - @from.y) * (other.to.z - other.from.z)
      - (@to.z - @from.z) * (other.to.y - other.from.y)
  ).abs()
}

fn Cut.halves(self, start: F64, end: F64, band: Band) -> List<Plate> {
  middle = (start + end) / 2.0
  if @kind == :slices {
    return @pieces(start, middle, band) + @pieces(middle, end, band)
  }

  // The wall moves only one way across the plate, so it stays between its places at the two ends.
  (one, other) = (@share_at(start, middle), @share_at(end, middle))
  crossed = Band { low: min(one, other), high: max(one, other) }
  [@pressed(start, end, Band { ..band, high: crossed.low })]
    + @pieces(start, middle, crossed)
    + @pieces(middle, end, crossed)
    + [@pressed(start, end, Band { ..band, low: crossed.high })]
}

// A length of the band, with any corner that's beyond the wall moved onto it.
fn Cut.pressed(self, start: F64, end: F64, band: Band) -> Plate {
  (behind, ahead) = (@plate.edge_at(start).within(band), @plate.edge_at(end).within(band))
  @plate.piece(start, end, @wall.press(behind), @wall.press(ahead))
}

fn Edge.within(self, band: Band) -> Edge {
  Edge {
    from: @from.toward(@to, band.low),
    to: if band.high == 1.0 { @to } else { @from.toward(@to, band.high) },
  }
}

// Where the edge meets the wall.
fn Cut.point_at(self, along: F64, nearby: F64) -> Point {
  edge = @plate.edge_at(along)
  @wall.onto(edge.from.toward(edge.to, @share_at(along, nearby)))
}

// An edge that lies in the wall is divided as the edge nearby is.
fn Cut.share_at(self, along: F64, nearby: F64) -> F64 {
  is_in_wall = @depths.spread_at(along) <= 1e-9 * @depths.spread_at(nearby)
  @depths.share_at(if is_in_wall { nearby } else { along })
}

// On a plate that's almost level, a small error in height moves the waterline a long way.
fn Cut.error(self, straight: Point, curved: Point) -> F64 {
  Plate { behind, ahead, .. } = @plate
  breadth = max((behind.to.y - behind.from.y).abs(), (ahead.to.y - ahead.from.y).abs())
  rise = max((behind.to.z - behind.from.z).abs(), (ahead.to.z - ahead.from.z).abs())
  leverage = breadth / max(rise, cut_tolerance)
  (curved.y - straight.y).abs() + (curved.z - straight.z).abs() * max(leverage, 1.0)
}

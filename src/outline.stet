// The outline of one cross-section. y is meters to starboard, and z is meters above the baseline.

pub data Point { y: F64, z: F64 }

// A share of the way to another point.
pub fn Point.toward(self, other: Point, share: F64) -> Point {
  Point { y: @y + (other.y - @y) * share, z: @z + (other.z - @z) * share }
}

// A closed polygon that runs counterclockwise when y points right and z up. It may enclose nothing,
// as at a stem. It keeps the half that it was drawn as, if it was.
pub type Outline { pub readonly points: List<Point>, half: List<Point>? = none }

// Lines that are closer than this, in meters, touch and don't cross.
const touching = 1e-9

// Joins the points, which may run either way around. Returns none if the outline crosses itself,
// since part of its area would then be counted twice or subtracted.
pub fn Outline.through(points: [Point]) -> Outline? {
  ordered = if signed_area(points) < 0.0 { points.reversed() } else { copy points }
  if crosses_itself(ordered) { none } else { Outline { points: ordered } }
}

// Completes a starboard half with its mirror image.
pub fn Outline.mirrored(half: [Point]) -> Outline? {
  Outline { ..try Outline.through(with_mirror_image(half)), half: copy half }
}

fn with_mirror_image(half: [Point]) -> List<Point> {
  half + half.reversed().map(point => Point { y: -point.y, z: point.z })
}

// The points of two outlines, listed so that each runs straight to the one in the same place.
// Returns none unless both are halves with as many points, and make a solid when they're joined.
pub fn Outline.joined_to(self, other: Outline) -> (List<Point>, List<Point>)? {
  (some(first), some(second)) = (@half, other.half) else return none
  if first.size != second.size { return none }

  var behind = with_mirror_image(first), ahead = with_mirror_image(second)
  if signed_area(behind) + signed_area(halfway(behind, ahead)) + signed_area(ahead) < 0.0 {
    behind.reverse()
    ahead.reverse()
  }

  if crosses_itself(halfway(behind, ahead)) or turns_inside_out(behind, ahead) { return none }
  (behind, ahead)
}

fn halfway(behind: [Point], ahead: [Point]) -> List<Point> {
  List.filled_by(behind.size, i => behind[i].toward(ahead[i], 0.5))
}

// Whether the area is negative anywhere on the way, as when only one half runs from deck to keel.
// At a share s of the way, it's first * (1 - s)^2 + 2 * mixed * s * (1 - s) + last * s^2.
fn turns_inside_out(behind: [Point], ahead: [Point]) -> Bool {
  allowance = 1e-6  // A square millimeter may be nothing but rounding.
  (first, last) = (signed_area(behind) + allowance, signed_area(ahead) + allowance)
  mixed = 2.0 * (signed_area(halfway(behind, ahead)) + allowance) - (first + last) / 2.0
  first < 0.0 or last < 0.0 or mixed < -(first * last).sqrt()
}

pub fn Outline.area(self) -> F64 { signed_area(@points) }

// Whether they have the same points, wherever each list starts and whichever points it repeats. The
// same points make another shape if they're linked another way, so that has to match too.
pub fn Outline.is_same_as(self, other: Outline) -> Bool {
  are_empty = @area() == 0.0 and other.area() == 0.0
  @corners() == other.corners() and (are_empty or @edges() == other.edges())
}

// Each once, and in order of y and z.
fn Outline.corners(self) -> List<(F64, F64)> {
  var corners = @points.map(point => point.key()).sorted_by(key => key)
  corners.dedup()
  corners
}

// Likewise in order, without any that's traced back again and so bounds nothing.
fn Outline.edges(self) -> List<((F64, F64), (F64, F64))> {
  all = List.filled_by(@points.size, i => (@points[i].key(), @points[(i + 1) % @points.size].key()))
  var edges = all
    .filter(edge => all.count(each => each == edge) > all.count(each => each == (edge.1, edge.0)))
    .sorted_by(key => key)
  edges.dedup()
  edges
}

// Adding zero makes a mirrored -0 sort as 0.
fn Point.key(self) -> (F64, F64) { (@y + 0.0, @z + 0.0) }

// The part between two corners of a rectangle. If that's in several pieces, lines of no thickness
// join them.
pub fn Outline.within(self, low: Point, high: Point) -> Outline {
  var points = keep_where(@points, point => point.y - low.y)
  points = keep_where(points, point => high.y - point.y)
  points = keep_where(points, point => point.z - low.z)
  Outline { points: keep_where(points, point => high.z - point.z) }
}

// Sutherland-Hodgman clipping. `inset` is a point's distance inside a straight boundary.
fn keep_where(points: [Point], inset: fn(Point) -> F64) -> List<Point> {
  var kept = List<Point>()
  var from = points.last() else return kept
  for to in points {
    if (inset(from) >= 0.0) != (inset(to) >= 0.0) {
      kept.push(from.toward(to, inset(from) / (inset(from) - inset(to))))
    }

    if inset(to) >= 0.0 { kept.push(to) }
    from = to
  }

  kept
}

fn signed_area(points: [Point]) -> F64 {
  var area = 0.0
  var from = points.last() else return 0.0
  for to in points {
    area += (from.y + to.y) / 2.0 * (to.z - from.z)
    from = to
  }

  area
}

// Where an edge enters and leaves a horizontal band.
data Passage { bottom_y: F64, top_y: F64, rises: Bool }

// No edge starts or ends between two neighboring corner heights, so each such band can be checked
// by the order of the edges that pass through it.
fn crosses_itself(points: [Point]) -> Bool {
  heights = points.map(point => point.z).sorted_by(z => z)
  for i in 1..heights.size {
    (bottom, top) = (heights[i - 1], heights[i])
    if top - bottom > touching and is_tangled(passages(points, bottom, top)) { return true }
  }

  false
}

// The edges that span a band, from port to starboard.
fn passages(points: [Point], bottom: F64, top: F64) -> List<Passage> {
  var found = List<Passage>()
  var from = points.last() else return found
  for to in points {
    if min(from.z, to.z) <= bottom and top <= max(from.z, to.z) {
      slope = (to.y - from.y) / (to.z - from.z)
      found.push(Passage {
        bottom_y: from.y + slope * (bottom - from.z),
        top_y: from.y + slope * (top - from.z),
        rises: to.z > from.z,
      })
    }

    from = to
  }

  found.sorted_by(passage => passage.bottom_y + passage.top_y)
}

// Whether two edges swap places, or the outline winds around a gap twice or backward.
fn is_tangled(edges: [Passage]) -> Bool {
  var winding = 0
  for i in 1..edges.size {
    (left, right) = (edges[i - 1], edges[i])
    winding += if left.rises { -1 } else { 1 }
    gaps = (right.bottom_y - left.bottom_y, right.top_y - left.top_y)
    if min(gaps.0, gaps.1) < -touching { return true }
    if max(gaps.0, gaps.1) > touching and winding is not 0 | 1 { return true }
  }

  false
}

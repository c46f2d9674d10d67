// The area under a curve, and the bound on its error.
part of curve

// The area under the credited curve, in meter-radians.
pub fn Curve.area(self, span: AreaSpan) -> F64 {
  claim is_area_under(@side, @positions, span.from, span.to, result)

  area_between(@side, @positions, span.from, span.to)
}

// The area under the levers at these positions, between two angles.
fn area_between(side: Side, way: [Position], from: F64, to: F64) -> F64 {
  proved require heeling.is_unbroken(side, way)

  claim is_area_under(side, way, from, to, result)

  spec end = if way.size > 0 { side.angle(way[way.size - 1]) } else { to }
  spec until = if to > end { end } else { to }
  var area = 0.0
  for i in 1..way.size {
    invariant identical(area, trapezoids(side, way, i - 1, from, until))

    (near, far) = (way[i - 1], way[i])
    (low, high) = (max(side.angle(near), from), min(side.angle(far), to))
    if low < high {
      area += (high - low).to_radians() * lever_between(side, near, far, (low + high) / 2.0)
    }
  }

  area
}

// Asking for more than the curve has adds nothing.
spec fn is_area_under(side: Side, way: [Position], from: F64, to: F64, area: F64) -> Bool {
  last = way.last() else return identical(area, 0.0)
  end = side.angle(last)
  identical(area, trapezoids(side, way, way.size - 1, from, if to > end { end } else { to }))
    and if from >= end { area == 0.0 }
}

// The parts of the curve's first steps that lie between two angles, each as a trapezoid.
spec fn trapezoids(side: Side, way: [Position], steps: Int, from: F64, to: F64) -> F64 {
  if not (0 < steps < way.size) { return 0.0 }
  (near, far) = (way[steps - 1], way[steps])
  (low, high) = (max(side.angle(near), from), min(side.angle(far), to))
  share = ((low + high) / 2.0 - side.angle(near)) / (side.angle(far) - side.angle(near))
  height =
    side.righting_lever(near) + share * (side.righting_lever(far) - side.righting_lever(near))
  earlier = trapezoids(side, way, steps - 1, from, to)
  if low < high { earlier + (high - low).to_radians() * height } else { earlier }
}

// The righting lever at an angle, on a straight line between two positions.
fn lever_between(side: Side, near: Position, far: Position, angle: F64) -> F64 {
  share = (angle - side.angle(near)) / (side.angle(far) - side.angle(near))
  side.righting_lever(near) + share * (side.righting_lever(far) - side.righting_lever(near))
}

// Whether straight steps between these positions could put a judged area out by over 0.0002 m rad
// and 0.2 percent.
fn has_rough_area(side: Side, way: [Position]) -> Bool {
  proved require heeling.is_unbroken(side, way)

  for span in AreaSpan.all {
    var error = 0.0
    for i in 1..way.size {
      (near, far) = (way[i - 1], way[i])
      if side.angle(far) > span.from and side.angle(near) < span.to {
        error += side.reach(near, far) * sag(side, near, far)
      }
    }

    area = area_between(side, way, span.from, span.to)
    if error > max(2e-4, 2e-3 * (area - error)) { return true }
  }

  false
}

// Whether a step is too long for an area that's ten times as exact as that. A thousandth of a
// degree never is, so rounding can't keep one being halved.
fn is_bent(side: Side, near: Position, far: Position) -> Bool {
  (far.heel - near.heel).abs() > 1e-3
    and sag(side, near, far) > max(5e-6, 2e-4 * side.righting_lever(far))
}

// How far the mean lever of a step may be from that of a straight line.
fn sag(side: Side, near: Position, far: Position) -> F64 {
  sample.greatest_sag(side.righting_sample(near), side.righting_sample(far), side.reach(near, far))
}

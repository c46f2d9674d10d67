// The area under a curve, and the bound on its error.
part of curve

// The area under the credited curve, in meter-radians.
pub fn Curve.area(self, span: AreaSpan) -> F64 { @area_between(span.from, span.to) }

fn Curve.area_between(self, from: F64, to: F64) -> F64 {
  // Asking for more than the curve has adds nothing.
  claim identical(
    result,
    @trapezoids(@positions.size - 1, from, if to > @last_angle() { @last_angle() } else { to }),
  )
  claim if from >= @last_angle() { result == 0.0 }

  spec end = @last_angle()
  spec until = if to > end { end } else { to }
  var area = 0.0
  for i in 1..@positions.size {
    invariant identical(area, @trapezoids(i - 1, from, until))

    (near, far) = (@positions[i - 1], @positions[i])
    (low, high) = (max(@side.angle(near), from), min(@side.angle(far), to))
    if low < high {
      area += (high - low).to_radians() * lever_between(@side, near, far, (low + high) / 2.0)
    }
  }

  area
}

// The parts of the curve's first steps that lie between two angles, each as a trapezoid.
spec fn Curve.trapezoids(self, steps: Int, from: F64, to: F64) -> F64 {
  if not (0 < steps < @positions.size) { return 0.0 }
  (near, far) = (@positions[steps - 1], @positions[steps])
  (low, high) = (max(@side.angle(near), from), min(@side.angle(far), to))
  share = ((low + high) / 2.0 - @side.angle(near)) / (@side.angle(far) - @side.angle(near))
  height =
    @side.righting_lever(near) + share * (@side.righting_lever(far) - @side.righting_lever(near))
  earlier = @trapezoids(steps - 1, from, to)
  if low < high { earlier + (high - low).to_radians() * height } else { earlier }
}

// The righting lever at an angle, on a straight line between two positions.
fn lever_between(side: Side, near: Position, far: Position, angle: F64) -> F64 {
  share = (angle - side.angle(near)) / (side.angle(far) - side.angle(near))
  side.righting_lever(near) + share * (side.righting_lever(far) - side.righting_lever(near))
}

// Whether its straight steps could put a judged area out by over 0.0002 m rad and 0.2 percent.
fn Curve.has_rough_area(self) -> Bool {
  AreaSpan.all.any(span => {
    var error = 0.0
    for i in 1..@positions.size {
      (near, far) = (@positions[i - 1], @positions[i])
      if @side.angle(far) > span.from and @side.angle(near) < span.to {
        error += @side.reach(near, far) * sag(@side, near, far)
      }
    }

    error > max(2e-4, 2e-3 * (@area(span) - error))
  })
}

// Whether a step is too long for an area that's ten times as exact as that. A thousandth of a
// degree never is, so rounding can't keep one being halved.
fn is_bent(side: Side, near: Position, far: Position) -> Bool {
  (far.heel - near.heel).abs() > 1e-3
    and sag(side, near, far) > max(5e-6, 2e-4 * side.righting_lever(far))
}

// How far the mean lever of a step may be from that of a straight line.
fn sag(side: Side, near: Position, far: Position) -> F64 {
  roots.greatest_sag(side.righting_sample(near), side.righting_sample(far), side.reach(near, far))
}

// Judges what a curve may do between two samples of it, from their values and slopes.

// A function's value at some x, and its derivative there.
pub data Sample { value: F64, slope: F64 }

// Whether a function may dip to zero between two samples. It follows each one's tangent toward the
// other, for `reach`, which is negative if `far` is at a lower x.
//
// Where a curve is hollow, it's above its tangents. So if they reach all the way across, they show
// any dip, unless the curve changes its bend twice on the way.
pub fn may_dip_to_zero(near: Sample, far: Sample, reach: F64) -> Bool {
  near.value + near.slope * reach <= 0.0 or far.value - far.slope * reach <= 0.0
}

// Likewise, whether it may rise as far as a height.
pub fn may_rise_to(height: F64, near: Sample, far: Sample, reach: F64) -> Bool {
  may_dip_to_zero(
    Sample { value: height - near.value, slope: -near.slope },
    Sample { value: height - far.value, slope: -far.slope },
    reach,
  )
}

// The share of the way between two samples at which the cubic through them has a top, if it does.
pub fn top_of_cubic(near: Sample, far: Sample, reach: F64) -> F64? {
  // At a share t, its slope is a * t * t + 2 * b * t + near.slope.
  mean_slope = (far.value - near.value) / reach
  a = 3.0 * (near.slope + far.slope - 2.0 * mean_slope)
  b = 3.0 * mean_slope - 2.0 * near.slope - far.slope
  root = (b * b - a * near.slope).sqrt()

  // These are equal, but each loses its digits where the other doesn't.
  share = if b > 0.0 { -(b + root) / a } else { near.slope / (root - b) }
  if 0.0 < share < 1.0 { share } else { none }
}

// How far a function's mean between two samples may be from that of the straight line through them.
// If it bends one way, it's between that line and its tangents. If those are lopsided it may bend
// both ways, and follow the steeper one nearly all the way across.
pub fn greatest_sag(near: Sample, far: Sample, reach: F64) -> F64 {
  rise = far.value - near.value
  (first, second) = (near.slope * reach - rise, rise - far.slope * reach)
  ((first + second).abs() + 3.0 * (first - second).abs()) / 8.0
}

test "the tangent from either end can show a dip, in either direction" {
  sign = each(1.0, -1.0)
  level = Sample { value: 1.0, slope: 0.0 }
  (falling, rising) = (Sample { value: 1.0, slope: -sign }, Sample { value: 1.0, slope: sign })
  expect may_dip_to_zero(falling, level, sign) and may_dip_to_zero(level, rising, sign)
  expect not may_dip_to_zero(falling, rising, 0.9 * sign)
  expect not may_dip_to_zero(rising, falling, sign)
}

test "a cubic's top is found even if both ends rise, and a steady rise has none" {
  // These are 1 - (x - 1)^2 and x^3 - 3x, each from where it begins.
  expect top_of_cubic(Sample { value: 0.0, slope: 2.0 }, Sample { value: -8.0, slope: -6.0 }, 4.0)
    == 0.25
  expect top_of_cubic(Sample { value: -2.0, slope: 9.0 }, Sample { value: 2.0, slope: 9.0 }, 4.0)
    == 0.25
  expect top_of_cubic(Sample { value: 0.0, slope: 2.0 }, Sample { value: 1.0, slope: 0.5 }, 1.0)
    is none
}

test "a hump is under both of its tangents, but a lopsided one may be under just one" {
  falling = Sample { value: 0.0, slope: -1.0 }
  expect greatest_sag(Sample { value: 0.0, slope: 1.0 }, falling, 1.0) == 0.25
  expect greatest_sag(Sample { value: 0.0, slope: 0.0 }, falling, 1.0) == 0.5
}

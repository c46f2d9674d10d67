// Finds where a force comes into stable balance.

// A function's value at some x, and its derivative there.
pub data Sample { value: F64, slope: F64 }

// The search stays between -reach and reach, and stops at a value within `tolerance` of zero.
pub data Search { start: F64, reach: F64, longest_step: F64, tolerance: F64 }

// Enough to cross any search's range, and then halve an interval down to a float's precision.
const max_steps = 2000

pub type Found =
  | rising(F64)  // a stable balance
  | falling      // an unstable one, at the last place that was tried
  | out_of_reach

// Moves against the sign of `f`, as a body yields to a force, to the first place where f rises
// through zero. It stops on a falling zero, where only rounding could choose a direction. Rounding
// may also keep f from coming within the tolerance, so the caller has to check the answer.
//
// This is Newton's method, which falls back on halving once the zero is surrounded.
pub fn rising_zero(search: Search, f: fn(F64) -> Sample) -> Found {
  var x = search.start, previous_error = F64.infinity()
  var below = -F64.infinity(), above = F64.infinity()
  for _ in 0..max_steps {
    Sample { value, slope } = f(x)
    if value.abs() <= search.tolerance and slope > 0.0 { break }

    // If the tangent here crosses zero within the last step, that may have passed over a balance.
    (behind, ahead) = if value > 0.0 { (above, below) } else { (below, above) }
    if behind.is_finite()
        and not ahead.is_finite()
        and value.abs() + slope * (x - behind).abs() < 0.0 {
      x = (behind + x) / 2.0
      continue
    }

    // Once f has had both signs, there's a rising zero between them.
    if value.abs() <= search.tolerance and slope < 0.0 and not ahead.is_finite() { return :falling }
    if value > 0.0 { above = x } else { below = x }

    step = if slope > 0.0 {
      min(value.abs() / slope, search.longest_step)
    } else {
      search.longest_step
    }

    var next = (if value > 0.0 { x - step } else { x + step }).clamp(-search.reach, search.reach)
    if below.is_finite() and above.is_finite() {
      is_converging = below < next < above and value.abs() <= previous_error / 2.0
      if not is_converging { next = (below + above) / 2.0 }
      if next == below or next == above { break }
    } else if next == x {
      if x.abs() == search.reach { return :out_of_reach }
      break
    }

    x = next
    previous_error = value.abs()
  }

  :rising(x)
}

// Whether a function may dip to zero between two samples. It follows each one's tangent toward the
// other, for `reach`, which is negative if `far` is at a lower x.
//
// Where a curve is hollow, it's above its tangents. So if they reach all the way across, they show
// any dip, unless the curve changes its bend twice on the way.
pub fn may_dip_to_zero(near: Sample, far: Sample, reach: F64) -> Bool {
  near.value + near.slope * reach <= 0.0 or far.value - far.slope * reach <= 0.0
}

// Likewise, whether it may rise as far as a height.
pub fn may_rise_to(height: F64, near: Sample, far: Sample, reach: F64) -> Bool {
  may_dip_to_zero(
    Sample { value: height - near.value, slope: -near.slope },
    Sample { value: height - far.value, slope: -far.slope },
    reach,
  )
}

// The share of the way between two samples at which the cubic through them has a top, if it does.
pub fn top_of_cubic(near: Sample, far: Sample, reach: F64) -> F64? {
  // At a share t, its slope is a * t * t + 2 * b * t + near.slope.
  mean_slope = (far.value - near.value) / reach
  a = 3.0 * (near.slope + far.slope - 2.0 * mean_slope)
  b = 3.0 * mean_slope - 2.0 * near.slope - far.slope
  root = (b * b - a * near.slope).sqrt()

  // These are equal, but each loses its digits where the other doesn't.
  share = if b > 0.0 { -(b + root) / a } else { near.slope / (root - b) }
  if 0.0 < share < 1.0 { share } else { none }
}

// How far a function's mean between two samples may be from that of the straight line through them.
// If it bends one way, it's between that line and its tangents. If those are lopsided it may bend
// both ways, and follow the steeper one nearly all the way across.
pub fn greatest_sag(near: Sample, far: Sample, reach: F64) -> F64 {
  rise = far.value - near.value
  (first, second) = (near.slope * reach - rise, rise - far.slope * reach)
  ((first + second).abs() + 3.0 * (first - second).abs()) / 8.0
}

fn zero_of_sine(start: F64, reach: F64) -> Found {
  search = Search { start, reach, longest_step: 0.1, tolerance: 1e-12 }
  found = rising_zero(search, x => Sample { value: x.sin(), slope: x.cos() })
  if found is :rising(x) { :rising(x.round_to(6)) } else { found }
}

test "the search goes downhill to a rising zero, or runs out of reach" {
  expect zero_of_sine(3.0, 10.0) == :rising(0.0)
  expect zero_of_sine(3.3, 10.0) == :rising(6.283185)
  expect zero_of_sine(3.3, 6.0) == :out_of_reach
  expect zero_of_sine(180.0.to_radians(), 10.0) == :falling
}

test "a zero is found past a stretch with no slope" {
  search = Search { start: -9.0, reach: 10.0, longest_step: 20.0, tolerance: 1e-12 }
  ramp = rising_zero(search, x => {
    Sample { value: x.clamp(1.0, 2.0) - 1.25, slope: if 1.0 < x < 2.0 { 1.0 } else { 0.0 } }
  })

  expect ramp == :rising(1.25)
}

test "the tangent from either end can show a dip, in either direction" {
  sign = each(1.0, -1.0)
  level = Sample { value: 1.0, slope: 0.0 }
  (falling, rising) = (Sample { value: 1.0, slope: -sign }, Sample { value: 1.0, slope: sign })
  expect may_dip_to_zero(falling, level, sign) and may_dip_to_zero(level, rising, sign)
  expect not may_dip_to_zero(falling, rising, 0.9 * sign)
  expect not may_dip_to_zero(rising, falling, sign)
}

test "a cubic's top is found even if both ends rise, and a steady rise has none" {
  // These are 1 - (x - 1)^2 and x^3 - 3x, each from where it begins.
  expect top_of_cubic(Sample { value: 0.0, slope: 2.0 }, Sample { value: -8.0, slope: -6.0 }, 4.0)
    == 0.25
  expect top_of_cubic(Sample { value: -2.0, slope: 9.0 }, Sample { value: 2.0, slope: 9.0 }, 4.0)
    == 0.25
  expect top_of_cubic(Sample { value: 0.0, slope: 2.0 }, Sample { value: 1.0, slope: 0.5 }, 1.0)
    is none
}

test "a hump is under both of its tangents, but a lopsided one may be under just one" {
  falling = Sample { value: 0.0, slope: -1.0 }
  expect greatest_sag(Sample { value: 0.0, slope: 1.0 }, falling, 1.0) == 0.25
  expect greatest_sag(Sample { value: 0.0, slope: 0.0 }, falling, 1.0) == 0.5
}

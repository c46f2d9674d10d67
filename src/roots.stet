// Finds where a force comes into stable balance.
import ./sample { Sample }

// The search stays between -reach and reach, and stops at a value within `tolerance` of zero.
pub data Search { start: F64, reach: F64, longest_step: F64, tolerance: F64 }

// Enough to cross any search's range, and then halve an interval down to a float's precision.
const max_steps = 2000

pub type Found =
  | rising(F64)  // a stable balance
  | falling      // an unstable one, at the last place that was tried
  | out_of_reach

// Moves against the sign of `f`, as a body yields to a force, to the first place where f rises
// through zero. It stops on a falling zero, where only rounding could choose a direction. Rounding
// may also keep f from coming within the tolerance, so the caller has to check the answer.
//
// This is Newton's method, which falls back on halving once the zero is surrounded.
pub fn rising_zero(search: Search, f: fn(F64) -> Sample) -> Found {
  var x = search.start, previous_error = F64.infinity()
  var below = -F64.infinity(), above = F64.infinity()
  for _ in 0..max_steps {
    Sample { value, slope } = f(x)
    if value.abs() <= search.tolerance and slope > 0.0 { break }

    // If the tangent here crosses zero within the last step, that may have passed over a balance.
    (behind, ahead) = if value > 0.0 { (above, below) } else { (below, above) }
    if behind.is_finite()
        and not ahead.is_finite()
        and value.abs() + slope * (x - behind).abs() < 0.0 {
      x = (behind + x) / 2.0
      continue
    }

    // Once f has had both signs, there's a rising zero between them.
    if value.abs() <= search.tolerance and slope < 0.0 and not ahead.is_finite() { return :falling }
    if value > 0.0 { above = x } else { below = x }

    step = if slope > 0.0 {
      min(value.abs() / slope, search.longest_step)
    } else {
      search.longest_step
    }

    var next = (if value > 0.0 { x - step } else { x + step }).clamp(-search.reach, search.reach)
    if below.is_finite() and above.is_finite() {
      is_converging = below < next < above and value.abs() <= previous_error / 2.0
      if not is_converging { next = (below + above) / 2.0 }
      if next == below or next == above { break }
    } else if next == x {
      if x.abs() == search.reach { return :out_of_reach }
      break
    }

    x = next
    previous_error = value.abs()
  }

  :rising(x)
}

fn zero_of_sine(start: F64, reach: F64) -> Found {
  search = Search { start, reach, longest_step: 0.1, tolerance: 1e-12 }
  found = rising_zero(search, x => Sample { value: x.sin(), slope: x.cos() })
  if found is :rising(x) { :rising(x.round_to(6)) } else { found }
}

test "the search goes downhill to a rising zero, or runs out of reach" {
  expect zero_of_sine(3.0, 10.0) == :rising(0.0)
  expect zero_of_sine(3.3, 10.0) == :rising(6.283185)
  expect zero_of_sine(3.3, 6.0) == :out_of_reach
  expect zero_of_sine(180.0.to_radians(), 10.0) == :falling
}

test "a zero is found past a stretch with no slope" {
  search = Search { start: -9.0, reach: 10.0, longest_step: 20.0, tolerance: 1e-12 }
  ramp = rising_zero(search, x => {
    Sample { value: x.clamp(1.0, 2.0) - 1.25, slope: if 1.0 < x < 2.0 { 1.0 } else { 0.0 } }
  })

  expect ramp == :rising(1.25)
}

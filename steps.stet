// What the caller's step sizes add to the values.
import ./noisy { Scalar }
import ./samples { Sample, step_at }

pub type Spacing =
  | even    // The resolution, 1/step, rises by equal amounts, as it does without step sizes.
  | scaled  // It rises by equal factors, as when the step is halved each time.
  | uneven

// Steps are often typed in with a few digits, as 0.3333 is.
const tolerance = 1e-3

pub fn spacing_of<T: Scalar>(samples: [Sample<T>]) -> Spacing {
  if samples[0].step is none { return :even }
  first = refinement(samples, 1)
  var is_even = true, is_scaled = true, previous = first

  // Each rise in resolution is compared with the first, since in a fine run any neighbors are
  // alike.
  var relative_rise = 1.0
  for at in 2..samples.size {
    next = refinement(samples, at)
    relative_rise *= next * (1.0 + previous) / previous
    is_even = is_even and (relative_rise - 1.0).abs() <= tolerance
    is_scaled = is_scaled and (next / first - 1.0).abs() <= tolerance
    previous = next
  }

  if is_even { :even } else if is_scaled { :scaled } else { :uneven }
}

// How much the resolution rose at a sample, as a share of what it was. Halving the step gives 1.
pub fn refinement<T: Scalar>(samples: [Sample<T>], at: Int) -> F64 {
  step = step_at(samples, at).value
  step_at(samples, at - 1).value.minus(step).over(step)?.roughly() else F64.infinity()
}

// A lower order than this can't be told from a logarithm, which has no limit.
pub const least_order = 0.02

// Finds the p for which `limit + c * step^p` goes through the last three samples, given the ratio
// of their two changes. Returns none if that wouldn't converge.
pub fn observed_order<T: Scalar>(samples: [Sample<T>], ratio: F64) -> F64? {
  claim if result is some(order) { least_order <= order <= 1e9 }

  coarse = refinement(samples, samples.size - 2).log1p()
  fine = refinement(samples, samples.size - 1).log1p()
  if not (ratio < ratio_for(least_order, coarse, fine)) { return none }

  // The ratio falls as the order rises. A hundred halvings leave no room between two floats.
  var low = least_order, high = 1e9
  for _ in 0..100 {
    invariant least_order <= low <= 1e9 and least_order <= high <= 1e9

    middle = (low + high) / 2.0
    if ratio <= ratio_for(middle, coarse, fine) { low = middle } else { high = middle }
  }

  low
}

// `coarse` and `fine` are the logarithms of the factors by which the step shrank.
fn ratio_for(order: F64, coarse: F64, fine: F64) -> F64 {
  -(-order * fine).expm1() / (order * coarse).expm1()
}

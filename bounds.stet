// Bounds the limit of values that, for all that their noise shows, may be exactly geometric.
//
// A table's error is only an estimate, and noise can hide how near 1 a ratio is. But any three
// evenly spaced values fix a geometric limit, so their noise puts true bounds on it.
import ./noisy { Noisy, Scalar }
import ./samples { Sample, move_over }
import ./steps { spacing_of }

// Widens `error` to reach the limit of every geometric sequence that the values may be. It's
// infinite if noise leaves room for a ratio of 1.
pub fn error_to_cover<T: Scalar>(samples: [Sample<T>], limit: T, error: F64) -> F64 {
  // At uneven steps, values can look geometric by chance. First-order ones at 0.4, 0.3, 0.2 and 0.1
  // even have a ratio of 1.
  if spacing_of(samples) == :uneven { return error }

  // A few first values usually show that a long run isn't geometric.
  if samples.size > 64 and widened(samples[..16], limit, error) == error { return error }
  widened(samples, limit, error)
}

fn widened<T: Scalar>(samples: [Sample<T>], limit: T, error: F64) -> F64 {
  // These bound the distance from `limit`, and cross if no geometric sequence fits.
  var low = -F64.infinity(), high = F64.infinity(), stride = (samples.size - 1) / 2
  while stride >= 1 {
    for start in 0..samples.size - 2 * stride by stride {
      found = aitken_limit(samples[start..], stride) else continue
      gap = found.sub(Noisy { value: limit, noise: 0.0 })
      if not gap.is_finite() { continue }
      low = max(low, gap.value.roughly() - gap.noise)
      high = min(high, gap.value.roughly() + gap.noise)
      if low > high or -error <= low and high <= error { return error }
    }

    stride /= 2
  }

  max(error, max(-low, high))
}

// Aitken's limit from the first three values that are `stride` apart, or none for a zero divisor.
fn aitken_limit<T: Scalar>(samples: [Sample<T>], stride: Int) -> Noisy<T>? {
  earlier = move_over(samples[..=stride])
  later = move_over(samples[stride..=2 * stride])
  samples[2 * stride].value.add(later.mul(try later.div(earlier.sub(later))))
}

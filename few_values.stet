// The errors of estimates from only two or three values.
//
// So few leave nothing to measure an error by, so it's a multiple of the correction, which is how
// far the estimate is from the last value.
import ./answer { Estimate }
import ./noisy { Scalar, distance }
import ./samples { Sample }
import ./selection { Entry }
import ./transforms { Columns }

// This is a little more than the 1.25 of the usual grid convergence index.
const three_value_safety = 1.5

// Nothing checks even the first power of two values, so they get twice the margin of three.
const two_value_safety = 3.0

pub fn is_three_grids<T: Scalar>(samples: [Sample<T>]) -> Bool {
  samples.size == 3 and samples[0].step is not none
}

// Holds an estimate from three grids to their least error. Returns none if that overflows.
pub fn with_least_error<T: Scalar>(estimate: Estimate<T>, latest: T) -> Estimate<T>? {
  claim if result is some(held) {
    identical(held, Estimate { ..estimate, error: held.error })
      and held.error.is_finite()
      and held.error >= 1.5 * distance(held.limit, latest)
  }

  least = three_value_safety * distance(estimate.limit, latest)

  // The error is a float, and mustn't be rounded to less than was promised.
  error = max(estimate.error, least + 4.0 * least.rounding())
  if error.is_finite() { Estimate { ..estimate, error } } else { none }
}

// Three values fix one order, and so one correction. `uncertainty` is that of the order.
pub fn three_at_observed_order<T: Scalar>(
  columns: Columns<T>,
  latest: T,
  uncertainty: F64,
) -> Entry<T>? {
  first = try columns.get(1)?.first()
  error = (three_value_safety + uncertainty) * distance(first.value, latest) + first.noise
  Entry { limit: first.value, error, depth: 1 }.if_finite()
}

pub fn three_at_stated_powers<T: Scalar>(columns: Columns<T>, latest: T) -> Estimate<T>? {
  with_least_error(try deepest(columns, three_value_safety), latest)
}

pub fn two_at_stated_power<T: Scalar>(columns: Columns<T>) -> Estimate<T>? {
  deepest(columns, two_value_safety)
}

// The deepest entry whose error, at `safety` times its correction, fits in a float.
fn deepest<T: Scalar>(columns: Columns<T>, safety: F64) -> Estimate<T>? {
  claim if result is some(made) {
    made.method == :richardson
      and made.limit.is_number()
      and made.error.is_finite()
      and made.error >= 0.0
  }

  for depth in reverse 1..columns.size {
    entry = columns[depth][0]
    error = safety * distance(entry.value, columns[0][0].value) + entry.noise
    if 0.0 <= error < F64.infinity() {
      return Estimate { method: :richardson, limit: entry.value, error, depth }
    }
  }

  none
}

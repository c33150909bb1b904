// Richardson's method at the order that the values show. For stated powers, see stated_tables.stet.
import ./answer { Estimate }
import ./few_values
import ./noisy { Scalar, distance }
import ./pattern { Pattern }
import ./samples { Sample, step_at }
import ./selection { Entry, best_fit }
import ./transforms { Columns, Point }

// Richardson's table removes the powers order, order + gap, order + 2 gap and so on of the step.
// The observed order is never exact, so the round orders near it are tried as well.
pub fn entries<T: Scalar>(samples: [Sample<T>], picks: [Int], pattern: Pattern) -> List<Entry<T>> {
  claim every entry in result { entry.is_finite() }

  :power(observed) = pattern.order else return []
  var all = List<Entry<T>>()
  if at_observed_order(samples, picks, observed, pattern.uncertainty) is some(entry) {
    all.push(entry)
  }

  order = round_order(observed)
  if order > 0.0 and (observed - order).abs() < 0.15 * max(1.0, order / 2.0) {
    // Symmetric formulas, such as the trapezoid rule, have only even powers.
    gaps: List<Int> = if order.floor_mod(2.0) == 0.0 { [1, 2] } else { [1] }
    var found = gaps.filter_map(gap => best_at(samples, picks, order, gap))

    // While the order drifts past a round one, that one's table stands still at the wrong limit. So
    // it only counts then if it fits far too closely for chance.
    if (observed + pattern.drift_left - order).abs() > (observed - order).abs() + 0.02 {
      latest = samples[picks[0]].value.value
      found = found.filter(entry => entry.error <= 0.001 * distance(entry.limit, latest))
    }

    all.append(found)
  }

  all
}

// Three values fix an order and leave nothing to check it with. Any other table that fitted them
// well would do so by chance, so there's only the estimate at the observed order.
pub fn from_three_grids<T: Scalar>(
  samples: [Sample<T>],
  observed: F64,
  uncertainty: F64,
) -> List<Estimate<T>> {
  // The search for the order can miss a round one by a few bits, and fractions would show that.
  order = if (observed - round_order(observed)).abs() < 1e-12 {
    round_order(observed)
  } else {
    observed
  }

  entry = at_observed_order(samples, [2, 1, 0], order, uncertainty) else return []
  [entry.estimate_by(:richardson)]
}

fn round_order(observed: F64) -> F64 { (2.0 * observed).round() / 2.0 }

// An order that was fitted to the values hides its own error from their table, so that's added.
fn at_observed_order<T: Scalar>(
  samples: [Sample<T>],
  picks: [Int],
  order: F64,
  uncertainty: F64,
) -> Entry<T>? {
  claim if result is some(entry) { entry.is_finite() }

  latest = samples[picks[0]].value.value
  if samples.size == 3 {
    columns = table_at(samples, picks, order, gap: 1)
    return few_values.three_at_observed_order(columns, latest, uncertainty)
  }

  entry = try best_at(samples, picks, order, gap: 1)
  Entry { ..entry, error: entry.error + uncertainty * distance(entry.limit, latest) }.if_finite()
}

fn best_at<T: Scalar>(samples: [Sample<T>], picks: [Int], order: F64, gap: Int) -> Entry<T>? {
  claim if result is some(entry) { entry.is_finite() }

  best_fit(picks, chosen => table_at(samples, chosen, order, gap))
}

fn table_at<T: Scalar>(samples: [Sample<T>], picks: [Int], order: F64, gap: Int) -> Columns<T> {
  finest = step_at(samples, picks[0])
  transforms.fit(picks.filter_map(at => {
    step = try step_at(samples, at).div(finest)
    Point { value: samples[at].value, remainder: try step.pow(order), node: try step.pow(F64(gap)) }
  }))
}

// Richardson's estimates if it removes just the powers that the caller stated.
import ./answer { Estimate }
import ./few_values { is_three_grids, with_least_error }
import ./noisy { Scalar, distance }
import ./pattern { Pattern }
import ./picks { picks_for }
import ./samples { Sample, step_at }
import ./selection { best_fit }
import ./transforms { Columns }

// The best estimate from three or more values.
pub fn stated_estimate<T: Scalar>(
  samples: [Sample<T>],
  pattern: Pattern,
  powers: [F64],
  table_size: Size,
) -> Estimate<T>? {
  claim if result is some(made) {
    made.method == :richardson and made.limit.is_number() and made.error.is_finite()
  }

  claim if result is some(made) and samples.size == 3 {
    made.error >= 1.5 * distance(made.limit, samples[2].value.value)
  }

  if samples.size == 3 {
    columns = stated_table(samples, [2, 1, 0], powers)
    return few_values.three_at_stated_powers(columns, samples[2].value.value)
  }

  entries = picks_for(pattern, samples.size, table_size)
    .filter_map(picks => best_fit(picks, chosen => stated_table(samples, chosen, powers)))
  best = try entries.min_by(entry => entry.error)
  best.estimate_by(:richardson)
}

// Richardson's estimate from just the last two values. Returns none if they have no steps.
pub fn estimate_from_last_two<T: Scalar>(samples: [Sample<T>], powers: [F64]) -> Estimate<T>? {
  claim if result is some(made) {
    made.limit.is_number()
      and made.error.is_finite()
      and made.error >= 0.0
      and (not is_three_grids(samples)
        or made.error >= 1.5 * distance(made.limit, samples[2].value.value))
  }

  last = samples.size - 1
  if samples[last].step is none { return none }
  made = try few_values.two_at_stated_power(stated_table(samples, [last, last - 1], powers))
  if is_three_grids(samples) { with_least_error(made, samples[2].value.value) } else { made }
}

fn stated_table<T: Scalar>(samples: [Sample<T>], picks: [Int], powers: [F64]) -> Columns<T> {
  transforms.remove_powers(
    picks.map(at => samples[at].value),
    picks.map(at => step_at(samples, at)),
    continued(powers, picks.size - 1),
  )
}

// The first `count` powers. The list goes on by its last gap, or by 1 after a single power.
fn continued(powers: [F64], count: Size) -> List<F64> {
  last = powers.size - 1
  gap = if last == 0 { 1.0 } else { powers[last] - powers[last - 1] }
  List.filled_by(count, at => powers.get(at) else (powers[last] + gap * F64(at - last)))
}

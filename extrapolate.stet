// Estimates the limit of a slowly converging sequence or series from its first terms.
//
//     terms = List.filled_by(20, at => 1.0 / F64(at + 1).powi(2))
//     match extrapolate.series(terms) {
//       :reliable(found) => Console.print("{found.limit} ± {found.error}")
//       :unreliable(_, doubt) => Console.print(doubt.reason)
//     }

pub module

import ./answer
import ./breaks { Cut, Earlier }
import ./fraction
import ./geometric { converges_geometrically, is_geometric_sum }
import ./methods
import ./noisy { Scalar }
import ./pattern
import ./precision { Precision }
import ./problem
import ./samples { Samples, all_numbers }
import ./selection
import ./steps { spacing_of }

pub type Answer<T: Scalar> = answer.Answer<T>
pub type Finding<T: Scalar> = answer.Finding<T>
pub type Doubt = answer.Doubt
pub type Estimate<T: Scalar> = methods.Estimate<T>
pub type Method = methods.Method
pub type Convergence = pattern.Convergence
pub type Order = pattern.Order
pub type Problem = problem.Problem
pub type Fraction = fraction.Fraction

// The most values that one table uses. With floats, noise usually takes over well before the
// default. With fractions, a larger table gives more digits, and takes much longer.
pub type TableSize = Size where it >= 3

pub const default_table_size = 30

// Estimates the limit of `values`. `steps` is empty, or has the step size that gave each value,
// from the coarsest to the finest. `noise` is how far each value may be off, apart from the
// rounding of floats. Without it, values that all stop at about the same decimal digit are taken
// to have been rounded there.
pub fn sequence(
  values: [F64],
  steps: [F64] = [],
  noise: F64? = none,
  table_size: TableSize = default_table_size,
) -> Answer<F64> fails Problem {
  claim if succeeds { result.is_sound() }

  analyze(sequence_samples(values, steps, noise), table_size, count => {
    from_all(sequence_samples(values[..count], steps[..count], noise), table_size)
  })
}

// Estimates the sum of the series that begins with `terms`. The rest is as for `sequence`, with a
// step size for each partial sum and `noise` for each term.
pub fn series(
  terms: [F64],
  steps: [F64] = [],
  noise: F64? = none,
  table_size: TableSize = default_table_size,
) -> Answer<F64> fails Problem {
  claim if succeeds { result.is_sound() }

  analyze(series_samples(terms, steps, noise), table_size, count => {
    from_all(series_samples(terms[..count], steps[..count], noise), table_size)
  })
}

// Like `sequence`, but the tables are worked out in exact fractions.
pub fn exact_sequence(
  values: [Fraction],
  steps: [Fraction] = [],
  table_size: TableSize = default_table_size,
) -> Answer<Fraction> fails Problem {
  claim if succeeds { result.is_sound() }

  given = samples.of_sequence(values, steps)

  // With step sizes, changes that are geometric may be so only by chance.
  if steps.is_empty()
      and geometric.recognize(given.filter_map(sample => sample.change?.value)) is some(changes) {
    return :reliable(geometric.finding(values[0].add(changes.sum), changes.ratio))
  }

  analyze(given, table_size, count => {
    from_all(samples.of_sequence(values[..count], steps[..count]), table_size)
  })
}

// Like `series`, but the tables are worked out in exact fractions. A convergent geometric series
// gives its exact sum.
pub fn exact_series(
  terms: [Fraction],
  steps: [Fraction] = [],
  table_size: TableSize = default_table_size,
) -> Answer<Fraction> fails Problem {
  claim if succeeds { result.is_sound() }
  claim every ratio: Fraction {
    if converges_geometrically(terms, ratio) and (steps.is_empty() or succeeds) {
      succeeds
        and result is :reliable(found)
        and is_geometric_sum(found.limit, terms[0], ratio)
        and found.error == 0.0
    }
  }

  samples.check_steps(steps, terms.size)
  if geometric_sum(terms) is some(exact) { return exact }
  analyze(samples.of_series(terms, steps), table_size, count => {
    geometric_sum(terms[..count])
      else from_all(samples.of_series(terms[..count], steps[..count]), table_size)
  })
}

fn geometric_sum(terms: [Fraction]) -> Answer<Fraction>? {
  found = try geometric.recognize(terms)
  :reliable(geometric.finding(found.sum, found.ratio))
}

fn sequence_samples(values: [F64], steps: [F64], noise: F64?) -> Samples<F64> fails Problem {
  samples.of_sequence(values, steps, precision_of(values, noise))
}

fn series_samples(terms: [F64], steps: [F64], noise: F64?) -> Samples<F64> fails Problem {
  samples.of_series(terms, steps, precision_of(terms, noise))
}

fn precision_of(numbers: [F64], noise: F64?) -> Precision {
  if noise is some(stated) { :within(stated) } else { precision.apparent(numbers) }
}

// `from_first` is the answer that the caller would have had from that many numbers alone. It
// needn't be that of the first samples, since later numbers change how rounded they all look.
fn analyze<T: Scalar>(
  given: [samples.Sample<T>],
  table_size: TableSize,
  from_first: fn(Int) -> Answer<T> fails Problem,
) -> Answer<T> fails Problem {
  claim if succeeds and all_numbers(given) { result.is_sound() }

  if given[0].step is none { return from_all(given, table_size) }

  // Finer steps can bring more noise, so the latest values aren't always the best.
  spacing = spacing_of(given)
  whole = from_all(given, table_size) catch problem {
    found = before_break(given, breaks.cuts(given, spacing), table_size)?.found
      else last_reliable(min(given.size - 1, breaks.short_run), from_first)
      else fail problem
    return :unreliable(found, :later_left_out)
  }

  moving = breaks.up_to_freeze(given)
  convergence = whole.finding().convergence
  if convergence != :irregular and breaks.ends_steadily(moving, spacing) { return whole }

  // Like a refusal, values that have frozen give way to any earlier answer. Others need a pattern.
  cuts =
    breaks.cuts(moving, spacing).filter(cut => cut.drift.is_finite() or convergence == :settled)
  earlier = before_break(moving, cuts, table_size) else return whole
  breaks.weigh(moving, spacing, whole, earlier)
}

// The first of the cuts that leaves a reliable answer.
fn before_break<T: Scalar>(
  given: [samples.Sample<T>],
  cuts: [Cut],
  table_size: TableSize,
) -> Earlier<T>? {
  claim if result is some(earlier) and all_numbers(given) { earlier.found.is_sound() }

  for cut in cuts {
    :reliable(found) = (from_all(given[..cut.count], table_size) catch _ { continue }) else continue

    // A steady end isn't enough if the values before it leave the whole without an order.
    if found.order is not :unknown or not cut.drift.is_finite() { return Earlier { cut, found } }
  }

  none
}

// The reliable answer from the most numbers, up to `most`, if there is one.
fn last_reliable<T: Scalar>(
  most: Int,
  from_first: fn(Int) -> Answer<T> fails Problem,
) -> Finding<T>? {
  for count in reverse 3..most + 1 {
    if (from_first(count) catch _ { continue }) is :reliable(found) { return found }
  }

  none
}

fn from_all<T: Scalar>(given: [samples.Sample<T>], table_size: TableSize) -> Answer<T>
    fails Problem {
  claim if succeeds and all_numbers(given) { result.is_sound() }

  judged: Answer<T> = match samples.tidy(given) {
    :settled(last) => :reliable(Finding {
      limit: last.value,
      error: selection.safety * last.noise,
      convergence: :settled,
      order: :unknown,
      estimates: [],
    })
    :moving(moving) => from_tables(moving, table_size)
  }

  // A disagreement has to be reported, however wide it is.
  if not judged.finding().error.is_finite() and judged is not :unreliable(_, :methods_disagree) {
    fail :no_estimate
  }

  judged
}

fn from_tables<T: Scalar>(moving: [samples.Sample<T>], table_size: TableSize) -> Answer<T>
    fails Problem {
  claim if succeeds and all_numbers(moving) { result.is_well_made() }

  observed = pattern.classify(moving)

  // Tables start from the latest value, so a zero divisor right there leaves them all empty. The
  // values before it still have entries.
  for unused in 0..min(table_size, moving.size - 2) {
    estimates = methods.estimates(moving[..moving.size - unused], observed, table_size)
    if estimates.is_empty() { continue }
    judged = answer.judge(estimates, observed, moving[moving.size / 2].value.value)
    return if unused == 0 {
      judged
    } else {
      answer.without_latest(judged, moving[moving.size - 1].value.value)
    }
  }

  fail :no_estimate
}

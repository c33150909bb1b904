// Estimates the limit of a slowly converging sequence or series from its first terms.
//
//     terms = List.filled_by(20, at => 1.0 / F64(at + 1).powi(2))
//     match extrapolate.series(terms) {
//       :reliable(found) => Console.print("{found.limit} ± {found.error}")
//       :unreliable(_, doubt) => Console.print(doubt.reason)
//     }

pub module

import ./analysis
import ./answer
import ./calls { Call }
import ./fraction
import ./geometric { converges_geometrically, is_geometric_sum }
import ./naming { by_method }
import ./noisy { Scalar }
import ./problem
import ./response
import ./rules
import ./samples
import ./stated

pub type Answer<T: Scalar> = answer.Answer<T>
pub type Finding<T: Scalar> = answer.Finding<T>
pub type Doubt = answer.Doubt
pub type Estimate<T: Scalar> = answer.Estimate<T>
pub type Method = answer.Method
pub type Convergence = answer.Convergence
pub type Order = answer.Order
pub type Problem = problem.Problem
pub type Fraction = fraction.Fraction

// The most values that one table uses. With floats, noise usually takes over well before the
// default. With fractions, a larger table gives more digits, and takes much longer.
pub type TableSize = analysis.TableSize

pub const default_table_size = 30

// Estimates the limit of `values`. `steps` is empty, or has the step size that gave each value,
// from the coarsest to the finest. `noise` is how far each value may be off, apart from the
// rounding of floats. Without it, values of up to 14 significant digits are taken to have been
// rounded, unless a longer one is among them. A noise of 0 says that they're exact.
//
// `powers` are those of the step (or of 1/n) in the error, lowest first. The list goes on by its
// last gap, or by 1 after a single power. The answer is unreliable unless the values confirm them.
// With steps and powers, two values are enough for an unreliable answer.
//
// `method` names the one whose limit is wanted, in place of the one with the least error. The error
// then covers all that the usual answer's does. If the method has no estimate, the usual limit is
// given as unreliable. Settled values and exact sums ignore it.
pub fn sequence(
  values: [F64],
  steps: [F64] = [],
  noise: F64? = none,
  table_size: TableSize = default_table_size,
  powers: [F64] = [],
  method: Method? = none,
) -> Answer<F64> fails Problem {
  spec passed = Call { form: :sequence, numbers: values, steps, noise, table_size }

  claim if succeeds { result.is_sound_given_method(method) }
  claim if succeeds { rules.keeps_the_rules(result, passed, powers, method) }

  call = Call { form: :sequence, numbers: values, steps, noise, table_size }
  usual = response.check_and_answer(call, powers)
  proof rules.naming_keeps_the_rules(usual, call, powers, method)
  by_method(usual, method)
}

// Estimates the sum of the series that begins with `terms`. The rest is as for `sequence`, with a
// step size for each partial sum and `noise` for each term.
pub fn series(
  terms: [F64],
  steps: [F64] = [],
  noise: F64? = none,
  table_size: TableSize = default_table_size,
  powers: [F64] = [],
  method: Method? = none,
) -> Answer<F64> fails Problem {
  spec passed = Call { form: :series, numbers: terms, steps, noise, table_size }

  claim if succeeds { result.is_sound_given_method(method) }
  claim if succeeds { rules.keeps_the_rules(result, passed, powers, method) }

  call = Call { form: :series, numbers: terms, steps, noise, table_size }
  usual = response.check_and_answer(call, powers)
  proof rules.naming_keeps_the_rules(usual, call, powers, method)
  by_method(usual, method)
}

// Like `sequence`, but the tables are worked out in exact fractions.
pub fn exact_sequence(
  values: [Fraction],
  steps: [Fraction] = [],
  table_size: TableSize = default_table_size,
  powers: [F64] = [],
  method: Method? = none,
) -> Answer<Fraction> fails Problem {
  spec passed = Call { form: :sequence, numbers: values, steps, table_size }

  claim if succeeds { result.is_sound_given_method(method) }
  claim if succeeds and geometric_limit(passed, response.checked_samples(passed, powers)) is none {
    rules.keeps_the_rules(result, passed, powers, method)
  }

  call = Call { form: :sequence, numbers: values, steps, table_size }
  given = response.checked_samples(call, powers)
  if geometric_limit(call, given) is some(found) { return :reliable(found) }
  proof rules.usual_answer_keeps_the_rules(call, powers)
  usual = response.answer_with_any_powers(call, given, powers)
  proof rules.naming_keeps_the_rules(usual, call, powers, method)
  by_method(usual, method)
}

// The exact limit, if the changes are geometric once those that are zero have been passed over.
fn geometric_limit(call: Call<Fraction>, given: [samples.Sample<Fraction>]) -> Finding<Fraction>? {
  claim if result is not none {
    call.steps.is_empty()
      and samples.tidy(given) returns :moving(kept)
      and any ratio: Fraction { converges_geometrically(changes_of(kept), ratio) }
  }

  // With step sizes, changes that are geometric may be so only by chance.
  if not call.steps.is_empty() { return none }
  :moving(moving) = (samples.tidy(given) catch _ { return none }) else return none
  changes = try geometric.recognize(changes_of(moving))
  limit = if call.form == :series { changes.sum } else { call.numbers[0].add(changes.sum) }
  geometric.finding(limit, changes.ratio)
}

fn changes_of(given: [samples.Sample<Fraction>]) -> List<Fraction> {
  given.filter_map(sample => sample.change?.value)
}

// Like `series`, but the tables are worked out in exact fractions. A convergent geometric series
// gives its exact sum.
pub fn exact_series(
  terms: [Fraction],
  steps: [Fraction] = [],
  table_size: TableSize = default_table_size,
  powers: [F64] = [],
  method: Method? = none,
) -> Answer<Fraction> fails Problem {
  spec passed = Call { form: :series, numbers: terms, steps, table_size }

  claim if succeeds { result.is_sound_given_method(method) }
  claim if succeeds
      and passed.exact_sum() is none
      and geometric_limit(passed, response.checked_samples(passed, powers)) is none {
    rules.keeps_the_rules(result, passed, powers, method)
  }

  claim every ratio: Fraction {
    if converges_geometrically(terms, ratio)
        and (steps.is_empty() and stated.check_powers(powers) succeeds or succeeds) {
      succeeds
        and result is :reliable(found)
        and is_geometric_sum(found.limit, terms[0], ratio)
        and found.error == 0.0
    }
  }

  stated.check_powers(powers)
  samples.check_steps(steps, terms.size)
  call = Call { form: :series, numbers: terms, steps, table_size }
  if call.exact_sum() is some(found) { return :reliable(found) }
  given = response.checked_samples(call, powers)
  if geometric_limit(call, given) is some(found) { return :reliable(found) }
  proof rules.usual_answer_keeps_the_rules(call, powers)
  usual = response.answer_with_any_powers(call, given, powers)
  proof rules.naming_keeps_the_rules(usual, call, powers, method)
  by_method(usual, method)
}

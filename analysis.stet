// Goes from checked samples to an answer.
import ./answer { Answer, Estimate, Finding, all_agree, all_finite }
import ./bounds
import ./breaks { Cut, Earlier }
import ./methods
import ./noisy { Scalar, distance }
import ./outcome { Outcome }
import ./pattern { Pattern }
import ./problem { Problem }
import ./samples { Sample, all_numbers }
import ./selection
import ./steps { spacing_of }
import ./trend
import ./verdict { has_pattern }

pub type TableSize = Size where it >= 3

// `only_seems_settled` is asked about a start that has settled, by its count, before that's used in
// place of all the values.
pub fn outcome_up_to_break<T: Scalar>(
  given: [Sample<T>],
  table_size: TableSize,
  only_seems_settled: pure fn(Int) -> Bool,
) -> Outcome<T> fails Problem {
  claim if succeeds and all_numbers(given) { result.answer.is_sound_without_method() }
  claim if succeeds { trend.is_heeded_by(result.answer, given) }
  claim if all_numbers(given) and dissent(given, table_size, none) is some(found) {
    succeeds and reports(result.answer, found, has_steps: given[0].step is not none)
  }

  claim if succeeds and result.answer is :reliable(_) {
    answer_from_all_values(given, table_size) returns :reliable(_)
  }

  claim if succeeds {
    result.is_consistent() and result.basis is not :shorter_call(_) | :rough
  }

  claim if succeeds and given.size <= 3 { given.size == 3 and result.basis is :all }

  // Any other answer than that of all the values repeats what some first ones reliably gave.
  claim if succeeds
      and not (answer_from_all_values(given, table_size) returns whole
        and identical(result.answer, whole)) {
    any count in 0..=given.size {
      answer_from_all_values(given[..count], table_size) returns :reliable(found)
        and identical(result.answer.finding(), Finding {
          ..found,
          error: result.answer.finding().error,
        })
    }
  }

  claim if succeeds and all_numbers(given) and given.size == 3 and given[0].step is not none {
    result.answer.finding().allows_for_correction(given[2].value.value)
  }

  if given[0].step is none {
    return Outcome { answer: answer_from_all_values(given, table_size) }
  }

  // Finer steps can bring more noise, so the latest values aren't always the best.
  spacing = spacing_of(given)
  whole = answer_from_all_values(given, table_size) catch problem {
    earlier = before_break(given, breaks.cuts(given, spacing), table_size, only_seems_settled)
      else fail problem
    return earlier.without_the_rest()
  }

  moving = breaks.up_to_freeze(given)
  outgrown_cuts = breaks.outgrown_cuts(moving, spacing)
  if before_break(moving, outgrown_cuts, table_size, only_seems_settled) is some(outgrown) {
    prove identical(moving[..outgrown.cut.count], given[..outgrown.cut.count])
    return outgrown.without_the_rest()
  }

  convergence = whole.finding().convergence
  if convergence != :irregular and breaks.ends_steadily(moving, spacing) {
    return Outcome { answer: whole }
  }

  // Like a refusal, values that have frozen give way to any earlier answer. Others need a pattern.
  cuts =
    breaks.cuts(moving, spacing).filter(cut => cut.drift.is_finite() or convergence == :settled)
  earlier = before_break(moving, cuts, table_size, only_seems_settled)
    else return Outcome { answer: whole }

  prove identical(moving[..earlier.cut.count], given[..earlier.cut.count])
  breaks.weigh(moving, spacing, whole, earlier)
}

// The first of the cuts that leaves a reliable answer.
fn before_break<T: Scalar>(
  given: [Sample<T>],
  cuts: [Cut],
  table_size: TableSize,
  only_seems_settled: pure fn(Int) -> Bool,
) -> Earlier<T>? {
  claim if result is some(earlier) and all_numbers(given) {
    earlier.found.is_sound_and_undisputed()
  }

  claim if result is some(earlier) {
    0 <= earlier.cut.count <= given.size
      and not cuts.is_empty()
      and answer_from_all_values(given[..earlier.cut.count], table_size) returns :reliable(found)
      and identical(found, earlier.found)
  }

  for cut in cuts {
    :reliable(found) =
      (answer_from_all_values(given[..cut.count], table_size) catch _ { continue }) else continue
    if found.convergence == :settled and only_seems_settled(cut.count) { continue }

    // A steady end isn't enough if the values before it leave the whole without an order.
    if found.order is not :unknown or not cut.drift.is_finite() { return Earlier { cut, found } }
  }

  none
}

// The answer that the samples give if none is left out for a break. A `stated` estimate takes the
// place of Richardson's.
pub fn answer_from_all_values<T: Scalar>(
  given: [Sample<T>],
  table_size: TableSize,
  stated: Estimate<T>? = none,
) -> Answer<T> fails Problem {
  claim if succeeds { given.size >= 3 and trend.is_heeded_by(result, given) }
  claim if succeeds and all_numbers(given) and is_usable(stated) {
    result.is_sound_without_method()
  }

  claim if all_numbers(given)
      and is_usable(stated)
      and dissent(given, table_size, stated) is some(found) {
    succeeds and reports(result, found, has_steps: false)
  }

  claim if succeeds and all_numbers(given) and suits_three_grids(given, stated) {
    result.finding().allows_for_correction(given[2].value.value)
  }

  // Only values that have stopped get a limit that isn't that of their tables.
  claim if succeeds and samples.tidy(given) returns :moving(moving) {
    answer_from_tables(moving, table_size, stated) returns tabled
      and result.only_widens_or_doubts(tabled)
      and result.finding().convergence != :settled
  }

  judged: Answer<T> = match samples.tidy(given) {
    :settled(last) => {
      found = Finding {
        limit: last.value,
        error: selection.safety * last.noise,
        convergence: :settled,
        order: :unknown,
        estimates: [],
      }

      may_have_frozen = given[0].step is not none and breaks.ends_with_a_jump(given)
      if may_have_frozen { :unreliable(found, :no_steady_pattern) } else { :reliable(found) }
    }
    :moving(moving) => within_bounds(answer_from_tables(moving, table_size, stated), moving)
  }

  // A disagreement has to be reported, however wide it is.
  if not judged.finding().error.is_finite() and judged is not :unreliable(_, :methods_disagree) {
    fail :no_estimate
  }

  unless_stalled(judged, given)
}

// Keeps changes that have stopped shrinking from getting a reliable answer.
fn unless_stalled<T: Scalar>(take judged: Answer<T>, given: [Sample<T>]) -> Answer<T> {
  claim if (old judged).is_sound_without_method() { result.is_sound_without_method() }
  claim identical(result.finding(), (old judged).finding())
  claim result.only_widens_or_doubts(old judged)
  claim trend.is_heeded_by(result, given)

  // Values that have stopped dead did shrink in the end, whatever came before.
  if judged is :reliable(found)
      and (found.convergence != :settled or given[given.size - 1].known_change().stands_out(2.0))
      and trend.has_stalled(given) {
    return :unreliable(found, :no_steady_pattern)
  }

  judged
}

// Keeps a reliable answer from missing the limit of values that may be geometric. If its error is
// short by more than the tables' whole margin, they didn't see what the values are doing.
fn within_bounds<T: Scalar>(take tabled: Answer<T>, moving: [Sample<T>]) -> Answer<T> {
  claim if (old tabled).is_sound_but_for_overflow() { result.is_sound_but_for_overflow() }
  claim result.only_widens_or_doubts(old tabled)
  claim if moving.size == 3
      and (old tabled).finding().allows_for_correction(moving[2].value.value) {
    result.finding().allows_for_correction(moving[2].value.value)
  }

  :reliable(found) = tabled else return tabled
  error = bounds.error_to_cover(moving, found.limit, found.error)
  if found.error <= error <= selection.safety * found.error {
    :reliable(Finding { ..found, error })
  } else {
    :unreliable(found, :no_steady_pattern)
  }
}

fn answer_from_tables<T: Scalar>(
  moving: [Sample<T>],
  table_size: TableSize,
  stated: Estimate<T>?,
) -> Answer<T> fails Problem {
  claim if succeeds and all_numbers(moving) and is_usable(stated) {
    result.is_sound_but_for_overflow()
  }

  claim if succeeds {
    pattern.classify(moving) returns observed and has_pattern(result.finding(), observed)
  }

  claim if succeeds { result.finding().convergence != :settled }
  claim if succeeds and stated is some(made) { result.finding().shows_first(made) }

  // The answer shows all the estimates from the most values that have any.
  claim if pattern.classify(moving) returns observed {
    every unused in 0..min(table_size, moving.size - 2) {
      if every fewer in 0..unused {
        estimates_without(fewer, moving, observed, table_size).is_empty()
      } {
        found = estimates_without(unused, moving, observed, table_size)
        found.is_empty()
          or succeeds and identical(result.finding().estimates, joined(found, stated))
      }
    }
  }

  claim if succeeds and all_numbers(moving) and suits_three_grids(moving, stated) {
    result.finding().allows_for_correction(moving[2].value.value)
  }

  observed = pattern.classify(moving)

  // Tables start from the latest value, so a zero divisor right there leaves them all empty. The
  // values before it still have entries.
  for unused in 0..min(table_size, moving.size - 2) {
    estimates = estimates_without(unused, moving, observed, table_size)
    if estimates.is_empty() { continue }
    shown = joined(estimates, stated)
    prove if suits_three_grids(moving, stated) {
      unused == 0 and every made in shown {
        made.error >= 1.5 * distance(made.limit, moving[2].value.value)
      }
    }

    // Values all but stand still at a turn, so any table gets close to them there.
    start = if observed.is_turning { moving.size - 1 } else { moving.size / 2 }
    judged = verdict.judge(shown, observed, moving[start].value.value)
    return if unused == 0 {
      judged
    } else {
      verdict.without_latest(judged, moving[moving.size - 1].value.value)
    }
  }

  fail :no_estimate
}

fn joined<T: Scalar>(take estimates: List<Estimate<T>>, stated: Estimate<T>?) -> List<Estimate<T>> {
  claim if stated is some(made) {
    identical(result[0], made) and every other in old estimates {
      other.method == :richardson or any shown in result { identical(shown, other) }
    }
  } else {
    identical(result, old estimates)
  }

  claim every shown in result {
    identical(stated, some(shown)) or any other in old estimates { identical(shown, other) }
  }

  claim if all_finite(old estimates) and is_usable(stated) { all_finite(result) }

  richardson = stated else return estimates
  [richardson] + estimates.filter(estimate => estimate.method != :richardson)
}

fn estimates_without<T: Scalar>(
  unused: Int,
  moving: [Sample<T>],
  observed: Pattern,
  table_size: TableSize,
) -> List<Estimate<T>> {
  methods.estimates(moving[..moving.size - unused], observed, table_size)
}

pub spec fn is_usable<T: Scalar>(stated: Estimate<T>?) -> Bool {
  if stated is some(made) { made.limit.is_number() and made.error.is_finite() } else { true }
}

// There are three grids, and any stated estimate keeps to their least error.
spec fn suits_three_grids<T: Scalar>(given: [Sample<T>], stated: Estimate<T>?) -> Bool {
  given.size == 3
    and given[0].step is not none
    and is_usable(stated)
    and (stated is not some(made) or made.error >= 1.5 * distance(made.limit, given[2].value.value))
}

// The estimates that the suitable methods make from all of the values, if those disagree.
pub spec fn dissent<T: Scalar>(
  given: [Sample<T>],
  table_size: TableSize,
  stated: Estimate<T>?,
) -> List<Estimate<T>>? {
  opaque

  if samples.tidy(given) returns :moving(moving) and pattern.classify(moving) returns observed {
    found = estimates_without(0, moving, observed, table_size)
    if not found.is_empty() and not all_agree(joined(found, stated)) {
      return joined(found, stated)
    }
  }

  none
}

// The answer is unreliable and shows just those estimates, or else it does without the later
// values.
pub spec fn reports<T: Scalar>(
  given: Answer<T>,
  dissenting: [Estimate<T>],
  has_steps: Bool,
) -> Bool {
  given is :unreliable(found, :methods_disagree) and identical(found.estimates, dissenting)
    or has_steps and given is :unreliable(_, :later_left_out)
}

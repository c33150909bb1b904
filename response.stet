// The top of a call's path. Once the input is checked, each layer adds one thing to the next:
//
//     answer_with_any_powers           applies the powers that were stated, by stated.stet
//     Call.outcome_with_fallbacks      replaces a refusal by a reliable start or a rough answer
//     Call.outcome_checking_guess      keeps a guess at the rounding from hiding divergence
//     analysis.outcome_up_to_break     leaves out the values after a break, by breaks.stet
//     analysis.answer_from_all_values  answers settled values, and checks the tables' answer
//     analysis.answer_from_tables      finds the pattern, and judges the methods that suit it
//
// extrapolate.stet looks for an exact geometric sum before all this, and applies any named method
// afterward.
import ./analysis { dissent, reports }
import ./answer { Answer }
import ./calls { Call, Input }
import ./problem { Problem }
import ./rules { keeps_the_rules }
import ./samples { Sample, Samples, all_numbers }
import ./stated {
  has_no_reliable_or_confirmed_start, is_confirmed, is_confirmed_if_reliable, shows_dissent,
}
import ./trend

// The usual answer for floats. Fractions look for an exact sum between these two steps.
pub fn check_and_answer(call: Call<F64>, powers: [F64]) -> Answer<F64> fails Problem {
  claim if succeeds {
    result.is_sound_without_method() and keeps_the_rules(result, call, powers, none)
  }

  claim if succeeds and result is :reliable(_) { is_answered(call) }
  claim if fails and powers.is_empty() { not is_answered(call) }
  claim if succeeds and call.is_guessed() and calls.is_all_settled(result) {
    call.diverges_if_exact() returns _ and not call.diverges_if_exact()
  }

  claim if fails :not_converging
      and call.noise is not none
      and call.samples() returns _
      and call.diverges() returns diverges {
    diverges
  }

  answer_with_any_powers(call, checked_samples(call, powers), powers)
}

// Whether the call isn't refused without powers.
spec fn is_answered(call: Call<F64>) -> Bool {
  opaque

  call.samples() returns given and call.outcome_with_fallbacks(given) returns _
}

// Fails if the input is bad. With steps and powers, two numbers are enough.
pub fn checked_samples<T: Input>(call: Call<T>, powers: [F64]) -> Samples<T> fails Problem {
  claim if succeeds {
    all_numbers(result) and (result[0].step is none) == call.steps.is_empty()
  }

  claim if succeeds {
    result.size == call.numbers.size and (call.steps.is_empty() or call.steps.size == result.size)
  }

  claim if succeeds and (powers.is_empty() or call.steps.size != 2) {
    call.samples() returns all and identical(result, all)
  }

  stated.check_powers(powers)
  if call.steps.size == 2 and not powers.is_empty() {
    call.samples(fewest: 2)
  } else {
    call.samples()
  }
}

// Gets the baseline, which is the outcome without powers, and applies any powers to it. `given` is
// the call's samples, and the powers have been checked.
pub fn answer_with_any_powers<T: Input>(
  call: Call<T>,
  given: [Sample<T>],
  powers: [F64],
) -> Answer<T> fails Problem {
  claim if succeeds and all_numbers(given) { result.is_sound_without_method() }
  claim if succeeds { trend.is_heeded_by(result, given) }
  claim if powers.is_empty() and call.outcome_with_fallbacks(given) returns without {
    succeeds and identical(result, without.answer)
  }

  claim if powers.is_empty() and call.outcome_with_fallbacks(given) fails problem { fails problem }
  claim if powers.is_empty()
      and all_numbers(given)
      and dissent(given, call.table_size, none) is some(found) {
    succeeds and reports(result, found, has_steps: given[0].step is not none)
  }

  // Powers never bring on a refusal or change its reason, and never make one a reliable answer.
  claim if fails problem {
    call.outcome_with_fallbacks(given) fails without and without == problem
  }

  claim if succeeds and call.outcome_with_fallbacks(given) fails _ {
    result is :unreliable(_, :later_left_out)
      or result is :unreliable(found, :too_few_to_check) and found.convergence == :irregular
  }

  claim if succeeds and result is :reliable(_) { given.size >= 3 or call.steps.size > 3 }

  claim if succeeds and call.outcome_with_fallbacks(given) returns without {
    if without.answer.finding().convergence == :settled {
      identical(result, without.answer)
    } else {
      result.finding().convergence != :settled
    }
  }

  claim if succeeds and call.is_guessed() and calls.is_all_settled(result) {
    call.diverges_if_exact() returns _ and not call.diverges_if_exact()
  }

  claim if fails :not_converging
      and call.noise is not none
      and call.samples() returns all
      and identical(all, given)
      and call.diverges() returns diverges {
    diverges
  }

  claim if succeeds and not powers.is_empty() {
    is_confirmed_if_reliable(result, given, powers, call.table_size)
  }

  claim if succeeds and not powers.is_empty() and all_numbers(given) {
    shows_dissent(result, call, given, powers)
  }

  claim if succeeds
      and all_numbers(given)
      and given.size == call.steps.size == 3
      and given[0].step is not none {
    result.finding().allows_for_correction(given[2].value.value)
  }

  // What keeps finer steps from turning a reliable answer into a refusal.
  claim if fails { has_no_reliable_or_confirmed_start(call, powers) }
  claim if succeeds
      and result is :reliable(_)
      and call.samples() returns all
      and identical(all, given)
      and call.reliable_finding() returns found {
    found is not none or not powers.is_empty() and is_confirmed(call, powers)
  }

  baseline = call.outcome_with_fallbacks(given) catch problem {
    if powers.is_empty() { fail problem }
    if problem == :too_few_values and stated.answer_from_too_few(given, powers) is some(pair) {
      return pair
    }

    found = stated.last_confirmed(call, powers) else fail problem
    return :unreliable(found, :later_left_out)
  }

  if powers.is_empty() or baseline.answer.finding().convergence == :settled {
    return baseline.answer
  }

  prove if all_numbers(given) {
    baseline.answer.is_sound_without_method() and baseline.is_consistent()
  }

  stated.apply_to_kept_values(call, given, baseline, powers)
}

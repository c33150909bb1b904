// Checks the powers of the step that the caller states, and uses them if the values confirm them.
//
// The outcome without powers, which is called the baseline, always comes first. It decides what's
// refused and which values are kept, so powers can't make values look convergent or hide a break.
import ./analysis { TableSize, answer_from_all_values, dissent, is_usable, reports }
import ./answer { Answer, Doubt, Estimate, Finding }
import ./breaks { short_run }
import ./calls { Call, Input }
import ./noisy { Scalar, distance }
import ./outcome { Outcome }
import ./pattern { Pattern }
import ./problem { Problem }
import ./samples { Sample, all_numbers }
import ./stated_tables { estimate_from_last_two, stated_estimate }
import ./steps { least_order }
import ./trend
import ./verdict { has_pattern }

const highest_power = 20.0

pub fn check_powers(powers: [F64]) fails Problem {
  claim succeeds == every at in 0..powers.size { is_in_order(powers, at) }
  claim if fails problem {
    problem is :bad_power(at)
      and 0 <= at < powers.size
      and not is_in_order(powers, at)
      and every before in 0..at { is_in_order(powers, before) }
  }

  for at, power in powers {
    is_higher = at == 0 or power > powers[at - 1]
    if not (least_order <= power <= highest_power and is_higher) { fail :bad_power(at) }
  }
}

spec fn is_in_order(powers: [F64], at: Int) -> Bool {
  0.02 <= powers[at] <= 20.0 and (at == 0 or powers[at - 1] < powers[at])
}

// Checks the powers on the values that the baseline comes from, and applies them there.
pub fn apply_to_kept_values<T: Input>(
  call: Call<T>,
  given: [Sample<T>],
  baseline: Outcome<T>,
  powers: [F64],
) -> Answer<T> fails Problem {
  claim if baseline.basis is :all {
    succeeds
      and with_powers(call, given, baseline, powers) returns judged
      and identical(result, judged)
  }

  claim if fails {
    baseline.basis is :shorter_call(count)
      and call.first(count).exact_sum() is none
      and call.first(count).samples() fails _
  }

  claim if succeeds and baseline.answer.finding().convergence != :settled {
    result.finding().convergence != :settled
  }

  claim if succeeds and result is :reliable(_) {
    if baseline.basis is :all {
      if call.samples() returns all and identical(all, given) { is_confirmed(call, powers) }
    } else {
      baseline.answer is :reliable(_)
    }
  }

  claim if succeeds and baseline.basis is :all and all_numbers(given) {
    if confirmed_estimate(given, powers, call.table_size) returns stated
        and dissent(given, call.table_size, stated) is some(found)
        and (stated is not none or reports(baseline.answer, found, given[0].step is not none)) {
      reports(result, found, given[0].step is not none)
    }
  }

  claim if succeeds
      and baseline.answer.is_sound_without_method()
      and baseline.is_consistent()
      and all_numbers(given) {
    result.is_sound_without_method()
  }

  claim if succeeds
      and baseline.basis is :all
      and baseline.answer.is_sound_without_method()
      and all_numbers(given)
      and given.size == 3
      and given[0].step is not none
      and baseline.answer.finding().allows_for_correction(given[2].value.value) {
    result.finding().allows_for_correction(given[2].value.value)
  }

  claim if succeeds
      and (baseline.basis is not :shorter_call(_) | :rough
        or baseline.answer is :unreliable(_, _)) {
    is_confirmed_if_reliable(result, given, powers, call.table_size)
  }

  claim if succeeds
      and baseline.answer.finding().convergence != :settled
      and trend.is_heeded_by(baseline.answer, given) {
    trend.is_heeded_by(result, given)
  }

  match baseline.basis {
    :all => with_powers(call, given, baseline, powers)
    :before_break(count) | :before_wavering(count, _) => {
      judged = with_powers(call, given[..count], baseline, powers)
      proof a_start_bears_out(judged, given, count, powers, call.table_size)
      judged
    }
    :rough => baseline.answer
    :shorter_call(count) if call.first(count).exact_sum() is not none => baseline.answer
    :shorter_call(count) => with_powers(call, call.first(count).samples(), baseline, powers)
  }
}

// The finding of the longest short call that its powers make reliable. Finer steps mustn't turn
// that into a refusal.
pub fn last_confirmed<T: Input>(call: Call<T>, powers: [F64]) -> Finding<T>? {
  claim if result is some(found) { found.is_sound_and_undisputed() and call.steps.size > 3 }
  claim if result is none { has_no_confirmed_start(call, powers) }

  for count in reverse 3..min(call.steps.size, short_run + 1) {
    if confirmed_finding(call.first(count), powers) is some(found) { return found }
  }

  none
}

// Returns none unless all of the call's numbers confirm the powers, and get a reliable answer.
fn confirmed_finding<T: Input>(call: Call<T>, powers: [F64]) -> Finding<T>? {
  claim if result is some(found) { found.is_sound_and_undisputed() }

  {
    given = call.samples()
    judged = call.check_guess(given, try confirmed(given, powers, call.table_size))
    if judged is :reliable(found) { found } else { none }
  } catch _ {
    none
  }
}

// What the powers make of an answer that came from the `kept` samples.
fn with_powers<T: Input>(
  call: Call<T>,
  kept: [Sample<T>],
  baseline: Outcome<T>,
  powers: [F64],
) -> Answer<T> fails Problem {
  claim succeeds
  claim if succeeds and baseline.basis is :all { trend.is_heeded_by(result, kept) }
  claim if succeeds
      and baseline.answer.is_sound_without_method()
      and baseline.is_consistent()
      and all_numbers(kept) {
    result.is_sound_without_method()
  }

  claim if succeeds and baseline.answer.finding().convergence != :settled {
    result.finding().convergence != :settled
  }

  // Without confirmation, only the doubt and the error can change.
  claim if succeeds and confirmed(kept, powers, call.table_size) returns none {
    identical(result, unconfirmed(kept, baseline.answer, powers))
  }

  claim if succeeds and result is :reliable(found) {
    rests_on_confirmed_powers(found, kept, powers, call.table_size)
      and (baseline.basis is :all or baseline.answer is :reliable(_))
  }

  claim if succeeds and result is :reliable(_) and baseline.basis is :all {
    if call.samples() returns all and identical(all, kept) { is_confirmed(call, powers) }
  }

  claim if succeeds and baseline.basis is :all and all_numbers(kept) {
    if confirmed_estimate(kept, powers, call.table_size) returns stated
        and dissent(kept, call.table_size, stated) is some(found)
        and (stated is not none or reports(baseline.answer, found, kept[0].step is not none)) {
      reports(result, found, kept[0].step is not none)
    }
  }

  claim if succeeds
      and baseline.basis is :all
      and baseline.answer.is_sound_without_method()
      and all_numbers(kept)
      and kept.size == 3
      and kept[0].step is not none
      and baseline.answer.finding().allows_for_correction(kept[2].value.value) {
    result.finding().allows_for_correction(kept[2].value.value)
  }

  judged =
    confirmed(kept, powers, call.table_size) else return unconfirmed(kept, baseline.answer, powers)
  if baseline.basis is :all { return call.check_guess(kept, judged) }

  // The later values cast the same doubt as before. Only a disagreement has to come ahead of it.
  if judged is :unreliable(_, :methods_disagree) { return judged }
  if baseline.answer is :unreliable(_, doubt) { return :unreliable(judged.finding(), doubt) }

  // They only wavered, and now have to bear out the new limit.
  if baseline.basis is :before_wavering(_, whole)
      and breaks.bears_out(whole, judged.finding())
      and breaks.covering(whole, judged.finding()) is some(widened) {
    return match judged {
      :reliable(_) => :reliable(widened)
      :unreliable(_, doubt) => :unreliable(widened, doubt)
    }
  }

  :unreliable(judged.finding(), :later_left_out)
}

// The answer with the stated estimate among its methods. Returns none if there's no such estimate,
// or the samples don't confirm the powers.
fn confirmed<T: Scalar>(kept: [Sample<T>], powers: [F64], table_size: TableSize) -> Answer<T>? {
  claim if result is some(judged) {
    judged.finding().convergence != :settled
      and rests_on_confirmed_powers(judged.finding(), kept, powers, table_size)
  }

  claim if result is some(judged) and all_numbers(kept) { judged.is_sound_without_method() }
  claim if result is some(judged) { trend.is_heeded_by(judged, kept) }
  claim if result is some(judged)
      and all_numbers(kept)
      and kept.size == 3
      and kept[0].step is not none {
    judged.finding().allows_for_correction(kept[2].value.value)
  }

  estimate = try confirmed_estimate(kept, powers, table_size)
  answer_from_all_values(kept, table_size, estimate) catch _ { none }
}

fn confirmed_estimate<T: Scalar>(
  kept: [Sample<T>],
  powers: [F64],
  table_size: TableSize,
) -> Estimate<T>? {
  claim is_usable(result)
  claim if result is some(made) and kept.size == 3 {
    made.error >= 1.5 * distance(made.limit, kept[2].value.value)
  }

  claim if result is some(made) {
    samples.tidy(kept) returns :moving(moving)
      and pattern.classify(moving) returns observed
      and stated_estimate(moving, observed, powers, table_size) returns _
      and identical(stated_estimate(moving, observed, powers, table_size), result)
      and confirms(moving, observed, made, powers[0])
  }

  :moving(moving) = (samples.tidy(kept) catch _ { return none }) else return none
  observed = pattern.classify(moving) catch _ { return none }
  estimate = try stated_estimate(moving, observed, powers, table_size)
  if confirms(moving, observed, estimate, powers[0]) { estimate } else { none }
}

fn confirms<T: Scalar>(
  moving: [Sample<T>],
  observed: Pattern,
  estimate: Estimate<T>,
  first_power: F64,
) -> Bool {
  has_the_order = observed.convergence != :alternating
    and observed.order is :power(order)
    and (order - first_power).abs() <= first_power / 10.0

  // Three values fit any powers. Their error is only this small if the correction is 0 by chance.
  correction = distance(estimate.limit, moving[moving.size - 1].value.value)
  has_the_order or moving.size > 3 and estimate.error <= correction / 100.0
}

fn unconfirmed<T: Scalar>(kept: [Sample<T>], baseline: Answer<T>, powers: [F64]) -> Answer<T> {
  claim if baseline.is_sound_without_method() {
    result.is_sound_without_method() and result.finding().error >= baseline.finding().error
  }

  claim identical(result.finding(), Finding { ..baseline.finding(), error: result.finding().error })
  claim result is :unreliable(_, doubt)
    and doubt == if baseline is :unreliable(_, before) { before } else { Doubt.powers_unconfirmed }

  var found = copy baseline.finding()
  tidied = samples.tidy(kept) catch _ { panic("these samples gave an answer") }

  // Three values that show too high an order get too small a correction, and so too small an error.
  if tidied is :moving(moving)
      and moving.size == 3
      and estimate_from_last_two(moving, powers) is some(estimate) {
    found.error = max(found.error, estimate.error)
  }

  :unreliable(found, if baseline is :unreliable(_, doubt) { doubt } else { :powers_unconfirmed })
}

// A call that has too few values to check its powers gets the estimate from its last two.
pub fn answer_from_too_few<T: Scalar>(given: [Sample<T>], powers: [F64]) -> Answer<T>? {
  claim if result is some(pair) {
    pair.is_sound_without_method()
      and pair is :unreliable(found, :too_few_to_check)
      and found.convergence == :irregular
  }

  claim if result is some(pair) and given.size == 3 and given[0].step is not none {
    pair.finding().allows_for_correction(given[2].value.value)
  }

  estimate = try estimate_from_last_two(given, powers)
  found = Finding {
    limit: estimate.limit,
    error: estimate.error,
    convergence: :irregular,
    order: :unknown,
    estimates: [estimate],
  }

  :unreliable(found, :too_few_to_check)
}

// Unless it's settled, a reliable answer comes from some first values that confirm the powers.
pub spec fn is_confirmed_if_reliable<T: Scalar>(
  answer: Answer<T>,
  given: [Sample<T>],
  powers: [F64],
  table_size: TableSize,
) -> Bool {
  opaque

  answer is not :reliable(found)
    or found.convergence == :settled
    or rests_on_confirmed_powers(found, given, powers, table_size)
    or any count in 0..=given.size {
      rests_on_confirmed_powers(found, given[..count], powers, table_size)
    }
}

proof fn a_start_bears_out<T: Scalar>(
  answer: Answer<T>,
  given: [Sample<T>],
  count: Int,
  powers: [F64],
  table_size: TableSize,
) {
  require 0 <= count <= given.size
  require if answer is :reliable(found) {
    rests_on_confirmed_powers(found, given[..count], powers, table_size)
  }

  claim is_confirmed_if_reliable(answer, given, powers, table_size)
}

// The finding shows the samples' stated estimate. Either its order is within a tenth of the first
// power, or that estimate's error is at most a hundredth of its correction.
spec fn rests_on_confirmed_powers<T: Scalar>(
  found: Finding<T>,
  kept: [Sample<T>],
  powers: [F64],
  table_size: TableSize,
) -> Bool {
  not powers.is_empty()
    and samples.tidy(kept) returns :moving(moving)
    and not moving.is_empty()
    and pattern.classify(moving) returns observed
    and has_pattern(found, observed)
    and stated_estimate(moving, observed, powers, table_size) returns _
    and stated_estimate(moving, observed, powers, table_size) is some(made)
    and found.shows_first(made)
    and (found.convergence != :alternating
        and found.order is :power(order)
        and (order - powers[0]).abs() <= powers[0] / 10.0
      or made.error <= distance(made.limit, moving[moving.size - 1].value.value) / 100.0)
}

// If no values are left out, and the methods disagree about them, the answer says so and shows
// each. The stated estimate is one of them if it's confirmed.
pub spec fn shows_dissent<T: Input>(
  answer: Answer<T>,
  call: Call<T>,
  given: [Sample<T>],
  powers: [F64],
) -> Bool {
  opaque

  if call.outcome_with_fallbacks(given) returns baseline
      and baseline.basis is :all
      and baseline.answer.finding().convergence != :settled
      and confirmed_estimate(given, powers, call.table_size) returns stated
      and dissent(given, call.table_size, stated) is some(found) {
    return reports(answer, found, has_steps: given.first()?.step is not none)
  }

  true
}

// No shorter call, of up to 64 numbers, is reliable either with the powers or without them.
pub spec fn has_no_reliable_or_confirmed_start<T: Input>(call: Call<T>, powers: [F64]) -> Bool {
  call.has_no_reliable_start() and (powers.is_empty() or has_no_confirmed_start(call, powers))
}

pub spec fn is_confirmed<T: Input>(call: Call<T>, powers: [F64]) -> Bool {
  opaque

  if confirmed_finding(call, powers) returns found { return found is not none }
  true
}

spec fn has_no_confirmed_start<T: Input>(call: Call<T>, powers: [F64]) -> Bool {
  every count in 3..min(call.steps.size, 65) {
    confirmed_finding(call.first(count), powers) returns _
      and confirmed_finding(call.first(count), powers) is none
  }
}

// What the caller passed. It's kept so that, before a refusal, we can see what fewer numbers would
// have given. Fewer samples wouldn't do, since later numbers change how rounded they all look.
import ./analysis { TableSize, answer_from_all_values, dissent, outcome_up_to_break, reports }
import ./answer { Answer, Finding }
import ./breaks { short_run }
import ./fraction { Fraction }
import ./geometric { converges_geometrically, is_geometric_sum }
import ./noisy { Scalar }
import ./outcome { Outcome }
import ./precision { Precision }
import ./problem { Problem }
import ./rough
import ./samples { Fewest, Sample, Samples, all_numbers, of_sequence, of_series }
import ./trend

// How floats and fractions differ as input.
pub trait Input: Scalar {
  apparent_precision(numbers: [Self]) -> Precision uses nothing

  // Returns none unless the terms are known to be exactly geometric.
  geometric_sum(terms: [Self]) -> Finding<Self>? uses nothing
}

pub F64 is Input {
  fn apparent_precision(numbers: [F64]) -> Precision { precision.apparent(numbers) }
  fn geometric_sum(_terms: [F64]) -> Finding<F64>? { none }
}

pub Fraction is Input {
  fn apparent_precision(_numbers: [Fraction]) -> Precision { :within(0.0) }

  fn geometric_sum(terms: [Fraction]) -> Finding<Fraction>? {
    found = try geometric.recognize(terms)
    geometric.finding(found.sum, found.ratio)
  }
}

pub type Form = sequence | series

pub data Call<T: Input> {
  form: Form,
  numbers: [T],
  steps: [T],
  noise: F64? = none,
  table_size: TableSize,
}

// Fails if the input is bad.
pub fn Call.samples(self, fewest: Fewest = 3) -> Samples<T> fails Problem {
  claim if succeeds { all_numbers(result) }
  claim if succeeds {
    result.size == @numbers.size >= fewest and (result[0].step is none) == @steps.is_empty()
  }

  claim if succeeds { @steps.size == 0 or @steps.size == @numbers.size }
  claim if succeeds {
    every at, sample in result {
      identical(
        sample.value.value,
        if @form == :sequence { @numbers[at] } else { T.running_sums(@numbers)[at] },
      )
    }
  }

  stated = @noise.map(noise => Precision.within(noise)) else T.apparent_precision(@numbers)
  match @form {
    :sequence => of_sequence(@numbers, @steps, stated, fewest)
    :series => of_series(@numbers, @steps, stated, fewest)
  }
}

pub fn Call.exact_sum(self) -> Finding<T>? {
  claim if result is some(found) { found.is_sound_and_undisputed() }

  if @form == :series { T.geometric_sum(@numbers) } else { none }
}

// An exact sum is let off from the claims about tables, so this says which calls can have one.
pub proof fn only_geometric_series_are_exact(call: Call<Fraction>) {
  claim if call.exact_sum() returns some(found) {
    call.form == :series and any ratio: Fraction {
      converges_geometrically(call.numbers, ratio)
        and is_geometric_sum(found.limit, call.numbers[0], ratio)
    }
  }
}

// In place of a refusal, this falls back on a shorter call that's reliable, or else on a rough
// answer. `given` is the call's samples.
pub fn Call.outcome_with_fallbacks(self, given: [Sample<T>]) -> Outcome<T> fails Problem {
  claim if succeeds and all_numbers(given) { result.answer.is_sound_without_method() }
  claim if succeeds { trend.is_heeded_by(result.answer, given) }
  claim if @outcome_checking_guess(given) returns found { succeeds and identical(result, found) }
  claim if all_numbers(given) and dissent(given, @table_size, none) is some(found) {
    succeeds and reports(result.answer, found, has_steps: given[0].step is not none)
  }

  // A refusal can only give way to what a shorter call would reliably have said, or else to a rough
  // answer that's in doubt.
  claim if succeeds and @outcome_checking_guess(given) fails _ {
    result.answer is :unreliable(found, :later_left_out)
        and @last_reliable() is some((_, earlier))
        and identical(earlier, found)
      or result.basis is :rough
        and result.answer is :unreliable(unclear, :no_steady_pattern)
        and unclear.convergence == :irregular
        and @has_no_reliable_start()
  }

  claim if succeeds
      and all_numbers(given)
      and given.size == @steps.size == 3
      and given[0].step is not none {
    result.answer.finding().allows_for_correction(given[2].value.value)
  }

  claim if succeeds { result.is_consistent() }
  claim if succeeds and result.basis is :rough { result.answer is :unreliable(_, _) }
  claim if succeeds and given.size <= 3 and @steps.size <= 3 {
    given.size == 3 and result.basis is :all
  }

  claim if succeeds and result.basis is :shorter_call(count) {
    result.answer is :unreliable(_, :later_left_out)
      and 3 <= count < @steps.size
      and (@first(count).exact_sum() is not none or @first(count).samples() returns _)
  }

  claim if succeeds
      and result.answer is :reliable(_)
      and @samples() returns all
      and identical(all, given)
      and @reliable_finding() returns found {
    found is not none
  }

  claim if fails :not_converging
      and @noise is not none
      and @samples() returns all
      and identical(all, given)
      and @diverges() returns diverges {
    diverges
  }

  claim if fails { @has_no_reliable_start() }
  claim if succeeds and @is_guessed() and is_all_settled(result.answer) {
    @diverges_if_exact() returns _ and not @diverges_if_exact()
  }

  @outcome_checking_guess(given) catch problem {
    if @last_reliable() is some((count, found)) {
      return Outcome { answer: :unreliable(found, :later_left_out), basis: :shorter_call(count) }
    }

    found = rough.finding(given, @table_size) else fail problem
    Outcome { answer: :unreliable(found, :no_steady_pattern), basis: :rough }
  }
}

// What the samples show. A guess at their rounding mustn't settle values that diverge, whether
// that's all of them or a start that stands in for them.
fn Call.outcome_checking_guess(self, given: [Sample<T>]) -> Outcome<T> fails Problem {
  claim if not @is_guessed() and @outcome_trusting_noise(given) returns found {
    succeeds and identical(result, found)
  }

  if not @is_guessed() { return @outcome_trusting_noise(given) }
  judged = outcome_up_to_break(given, @table_size, count => @first(count).diverges_if_exact())
  Outcome { answer: @check_guess(given, judged.answer), basis: judged.basis }
}

// The same, if the samples' noise can be taken on trust.
fn Call.outcome_trusting_noise(self, given: [Sample<T>]) -> Outcome<T> fails Problem {
  outcome_up_to_break(given, @table_size, _ => false)
}

// Whether the numbers are taken as rounded just for how they look.
pub fn Call.is_guessed(self) -> Bool {
  @noise is none and T.apparent_precision(@numbers) != :within(0.0)
}

// Keeps an answer that rests on a guess at the rounding from hiding divergence.
pub fn Call.check_guess(self, given: [Sample<T>], take judged: Answer<T>) -> Answer<T>
    fails Problem {
  // It changes no finding, and only refuses one that's settled.
  claim if succeeds {
    identical(result.finding(), (old judged).finding())
  } else {
    fails :not_converging and (old judged).finding().convergence == :settled
  }

  claim if succeeds {
    identical(result, old judged)
      or old judged is :reliable(_) and result is :unreliable(_, :no_steady_pattern)
  }

  if is_all_settled(judged) and @diverges_if_exact() { fail :not_converging }

  // A pattern is only looked for in changes that are far above their noise, so it can miss later
  // ones that have stopped shrinking.
  if judged is :reliable(found)
      and trend.has_large_late_change(given)
      and @as_exact().finding_trusting_noise() is none {
    return :unreliable(found, :no_steady_pattern)
  }

  judged
}

// Whether all of the values have settled, and not just some first ones.
pub fn is_all_settled<T: Scalar>(judged: Answer<T>) -> Bool {
  judged.finding().convergence == :settled and judged is not :unreliable(_, :later_left_out)
}

// Whether the call would be refused as not converging, if it had a noise of 0.
pub fn Call.diverges_if_exact(self) -> Bool { @as_exact().diverges() }

// The same, for a call that states its noise.
pub fn Call.diverges(self) -> Bool {
  given = @samples() catch _ { return false }
  _ = @outcome_trusting_noise(given) catch problem {
    return problem == :not_converging
      and not @has_start_trusting_noise()
      and rough.finding(given, @table_size) is none
  }

  false
}

// `outcome_with_fallbacks` relies on `diverges`, which therefore works the refusal out for itself.
// The two agree.
pub proof fn divergence_is_that_of_the_exact_call(call: Call<F64>) {
  spec exact = Call { ..call, noise: 0.0 }

  claim if exact.samples() returns given and call.diverges_if_exact() returns diverges {
    (if exact.outcome_with_fallbacks(given) returns _ { not diverges })
      and (if exact.outcome_with_fallbacks(given) fails problem {
        diverges == (problem == :not_converging)
      })
  }
}

fn Call.as_exact(self) -> Call<T> { Call { ..self, noise: 0.0 } }

// Whether `last_reliable` would find a start, for a call that has no guess to check.
fn Call.has_start_trusting_noise(self) -> Bool {
  claim if @noise is not none and @last_reliable() returns start { result == (start is not none) }

  for count in 3..min(@steps.size, short_run + 1) {
    invariant if @last_reliable() returns some((last, _)) { count <= last }

    prove if @last_reliable() returns none {
      @first(count).reliable_finding() returns _ and @first(count).reliable_finding() is none
    }

    if @first(count).finding_trusting_noise() is not none { return true }
  }

  false
}

// The longest short call that's reliable, as its count and its finding.
fn Call.last_reliable(self) -> (Size, Finding<T>)? {
  claim if result is some((count, found)) {
    3 <= count < min(@steps.size, 65)
      and @first(count).reliable_finding() returns _
      and identical(@first(count).reliable_finding(), some(found))
  }

  claim if result is some((count, _)) {
    every longer in count + 1..min(@steps.size, 65) { @first(longer).reliable_finding() is none }
  }

  claim if result is none { @has_no_reliable_start() }

  for count in reverse 3..min(@steps.size, short_run + 1) {
    if @first(count).reliable_finding() is some(found) { return (count, found) }
  }

  none
}

// If the suitable methods disagree about all of the values, the answer says so and shows each.
pub spec fn Call.dissent_is_in(self, given: Answer<T>) -> Bool {
  if @samples() returns all and dissent(all, @table_size, none) is some(found) {
    return reports(given, found, has_steps: not @steps.is_empty())
  }

  true
}

// Three grids claim no less error than 1.5 times the correction to their last value.
pub spec fn Call.least_error_is_in(self, given: Answer<T>) -> Bool {
  if @steps.size == 3 and @samples() returns all {
    return all.size == 3 and given.finding().allows_for_correction(all[2].value.value)
  }

  true
}

// No shorter call, of up to 64 numbers, is reliable.
pub spec fn Call.has_no_reliable_start(self) -> Bool {
  every count in 3..min(@steps.size, 65) {
    @first(count).reliable_finding() returns _ and @first(count).reliable_finding() is none
  }
}

// The call that only has the first `count` numbers.
pub fn Call.first(self, count: Size) -> Call<T> {
  Call { ..self, numbers: @numbers.first_items(count), steps: @steps.first_items(count) }
}

// Returns none if the call would be refused, or its answer unreliable.
pub fn Call.reliable_finding(self) -> Finding<T>? {
  claim if result is some(found) { found.is_sound_and_undisputed() }
  claim if result is not none or @noise is not none {
    @finding_trusting_noise() returns _ and identical(result, @finding_trusting_noise())
  }

  found = try @finding_trusting_noise()
  if not @is_guessed() { return found }
  checked = @check_guess(@samples(), :reliable(found)) catch _ { return none }
  if checked is :reliable(_) { found } else { none }
}

// The same, if the samples' noise can be taken on trust.
fn Call.finding_trusting_noise(self) -> Finding<T>? {
  if @exact_sum() is some(found) { return found }
  :reliable(found) =
    (answer_from_all_values(@samples(), @table_size) catch _ { return none }) else return none
  found
}

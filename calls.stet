// What the caller passed. It's kept so that, before a refusal, we can see what fewer numbers would
// have given. Fewer samples wouldn't do, since later numbers change how rounded they all look.
import ./analysis { TableSize, analyze, dissent, from_all, reports }
import ./answer { Answer, Finding }
import ./breaks { short_run }
import ./fraction { Fraction }
import ./geometric { converges_geometrically, is_geometric_sum }
import ./noisy { Scalar }
import ./precision { Precision }
import ./problem { Problem }
import ./samples { Sample, Samples, all_numbers, of_sequence, of_series }

// How floats and fractions differ as input.
pub trait Input: Scalar {
  apparent_precision(numbers: [Self]) -> Precision uses nothing

  // Returns none unless the terms are known to be exactly geometric.
  geometric_sum(terms: [Self]) -> Finding<Self>? uses nothing
}

pub F64 is Input {
  fn apparent_precision(numbers: [F64]) -> Precision { precision.apparent(numbers) }
  fn geometric_sum(_terms: [F64]) -> Finding<F64>? { none }
}

pub Fraction is Input {
  fn apparent_precision(_numbers: [Fraction]) -> Precision { :within(0.0) }

  fn geometric_sum(terms: [Fraction]) -> Finding<Fraction>? {
    found = try geometric.recognize(terms)
    geometric.finding(found.sum, found.ratio)
  }
}

pub type Form = sequence | series

pub data Call<T: Input> {
  form: Form,
  numbers: [T],
  steps: [T],
  noise: F64? = none,
  table_size: TableSize,
}

// Fails if the input is bad.
pub fn Call.samples(self) -> Samples<T> fails Problem {
  claim if succeeds { all_numbers(result) }
  claim if succeeds {
    result.size == @numbers.size >= 3 and (result[0].step is none) == @steps.is_empty()
  }

  claim if succeeds { @steps.size == 0 or @steps.size == @numbers.size }
  claim if succeeds {
    every at, sample in result {
      identical(
        sample.value.value,
        if @form == :sequence { @numbers[at] } else { T.running_sums(@numbers)[at] },
      )
    }
  }

  stated = @noise.map(noise => Precision.within(noise)) else T.apparent_precision(@numbers)
  match @form {
    :sequence => of_sequence(@numbers, @steps, stated)
    :series => of_series(@numbers, @steps, stated)
  }
}

pub fn Call.exact_sum(self) -> Finding<T>? {
  claim if result is some(found) { found.is_sound() }

  if @form == :series { T.geometric_sum(@numbers) } else { none }
}

// An exact sum is let off from the claims about tables, so this says which calls can have one.
pub proof fn only_geometric_series_are_exact(call: Call<Fraction>) {
  claim if call.exact_sum() returns some(found) {
    call.form == :series and any ratio: Fraction {
      converges_geometrically(call.numbers, ratio)
        and is_geometric_sum(found.limit, call.numbers[0], ratio)
    }
  }
}

// `given` is the call's samples.
pub fn Call.respond(self, given: [Sample<T>]) -> Answer<T> fails Problem {
  claim if succeeds and all_numbers(given) { result.is_sound() }
  claim if analyze(given, @table_size) returns found { succeeds and identical(result, found) }
  claim if all_numbers(given) and dissent(given, @table_size) is some(found) {
    succeeds and reports(result, found, has_steps: given[0].step is not none)
  }

  // A refusal can only give way to what a shorter call would reliably have said.
  claim if succeeds and analyze(given, @table_size) fails _ {
    result is :unreliable(found, :later_left_out)
      and @last_reliable() is some((_, earlier))
      and identical(earlier, found)
  }

  claim if succeeds
      and all_numbers(given)
      and given.size == @steps.size == 3
      and given[0].step is not none {
    result.finding().allows_for_correction(given[2].value.value)
  }

  claim if fails { @has_no_reliable_start() }

  analyze(given, @table_size) catch problem {
    (_, found) = @last_reliable() else fail problem
    :unreliable(found, :later_left_out)
  }
}

// The longest short call that's reliable, as its count and its finding.
fn Call.last_reliable(self) -> (Size, Finding<T>)? {
  claim if result is some((count, found)) {
    3 <= count < @steps.size and identical(@first(count).reliable_finding(), some(found))
  }

  claim if result is some((count, _)) {
    every longer in count + 1..min(@steps.size, 65) { @first(longer).reliable_finding() is none }
  }

  claim if result is none { @has_no_reliable_start() }

  for count in reverse 3..min(@steps.size, short_run + 1) {
    if @first(count).reliable_finding() is some(found) { return (count, found) }
  }

  none
}

// If the suitable methods disagree about all of the values, the answer says so and shows each.
pub spec fn Call.dissent_is_in(self, given: Answer<T>) -> Bool {
  if @samples() returns all and dissent(all, @table_size) is some(found) {
    return reports(given, found, has_steps: not @steps.is_empty())
  }

  true
}

// Three grids claim no less error than 1.5 times the correction to their last value.
pub spec fn Call.least_error_is_in(self, given: Answer<T>) -> Bool {
  if @steps.size == 3 and @samples() returns all {
    return all.size == 3 and given.finding().allows_for_correction(all[2].value.value)
  }

  true
}

// No shorter call, of up to 64 numbers, is reliable.
pub spec fn Call.has_no_reliable_start(self) -> Bool {
  every count in 3..min(@steps.size, 65) {
    @first(count).reliable_finding() returns _ and @first(count).reliable_finding() is none
  }
}

// The call that only has the first `count` numbers.
pub fn Call.first(self, count: Size) -> Call<T> {
  Call { ..self, numbers: @numbers.first_items(count), steps: @steps.first_items(count) }
}

// Returns none if the call would be refused, or its answer unreliable.
pub fn Call.reliable_finding(self) -> Finding<T>? {
  claim if result is some(found) { found.is_sound() }

  if @exact_sum() is some(found) { return found }
  :reliable(found) = (from_all(@samples(), @table_size) catch _ { return none }) else return none
  found
}

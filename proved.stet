// Rules that compare two calls of the package.
import ./calls { Call, Input }
import ./extrapolate {
  Answer, Fraction, Method, TableSize, exact_sequence, exact_series, sequence, series,
}
import ./naming { by_method }
import ./response
import ./samples { check_steps }
import ./stated { has_no_reliable_or_confirmed_start, is_confirmed }

// Going on to finer steps never turns a reliable answer from up to 64 numbers into a refusal,
// unless the longer input is bad.
pub proof fn longer_sequence_is_not_refused(
  numbers: [F64],
  steps: [F64],
  noise: F64?,
  table_size: TableSize,
  powers: [F64],
  count: Size,
) {
  require count <= 64, count < steps.size, steps.size == numbers.size

  spec longer = Call { form: :sequence, numbers, steps, noise, table_size }

  claim if sequence(numbers[..count], steps[..count], noise, table_size, powers) returns :reliable(
    _
  ) and longer.samples() returns _ {
    not (sequence(numbers, steps, noise, table_size, powers) fails _)
  } by {
    prove count >= 3
    prove if longer.first(count).reliable_finding() returns found {
      found is not none or not powers.is_empty() and is_confirmed(longer.first(count), powers)
    }

    no_start_is_overlooked(longer, powers, count)
  }
}

pub proof fn longer_series_is_not_refused(
  numbers: [F64],
  steps: [F64],
  noise: F64?,
  table_size: TableSize,
  powers: [F64],
  count: Size,
) {
  require count <= 64, count < steps.size, steps.size == numbers.size

  spec longer = Call { form: :series, numbers, steps, noise, table_size }

  claim if series(numbers[..count], steps[..count], noise, table_size, powers) returns :reliable(_)
      and longer.samples() returns _ {
    not (series(numbers, steps, noise, table_size, powers) fails _)
  } by {
    prove count >= 3
    prove if longer.first(count).reliable_finding() returns found {
      found is not none or not powers.is_empty() and is_confirmed(longer.first(count), powers)
    }

    no_start_is_overlooked(longer, powers, count)
  }
}

pub proof fn longer_exact_sequence_is_not_refused(
  numbers: [Fraction],
  steps: [Fraction],
  table_size: TableSize,
  powers: [F64],
  count: Size,
) {
  require count <= 64, count < steps.size, steps.size == numbers.size

  spec longer = Call { form: :sequence, numbers, steps, table_size }

  claim if exact_sequence(numbers[..count], steps[..count], table_size, powers) returns :reliable(_)
      and longer.samples() returns _ {
    not (exact_sequence(numbers, steps, table_size, powers) fails _)
  } by {
    prove identical(longer.first(count), Call {
      ..longer,
      numbers: numbers[..count],
      steps: steps[..count],
    })

    prove count >= 3
    prove if longer.first(count).reliable_finding() returns found {
      found is not none or not powers.is_empty() and is_confirmed(longer.first(count), powers)
    }

    no_start_is_overlooked(longer, powers, count)
  }
}

pub proof fn longer_exact_series_is_not_refused(
  numbers: [Fraction],
  steps: [Fraction],
  table_size: TableSize,
  powers: [F64],
  count: Size,
) {
  require count <= 64, count < steps.size, steps.size == numbers.size

  spec longer = Call { form: :series, numbers, steps, table_size }

  claim if exact_series(numbers[..count], steps[..count], table_size, powers) returns :reliable(_)
      and check_steps(steps, numbers.size) succeeds
      and longer.samples() returns _ {
    not (exact_series(numbers, steps, table_size, powers) fails _)
  } by {
    prove identical(longer.first(count), Call {
      ..longer,
      numbers: numbers[..count],
      steps: steps[..count],
    })

    prove count >= 3
    prove if longer.first(count).reliable_finding() returns found {
      found is not none or not powers.is_empty() and is_confirmed(longer.first(count), powers)
    }

    no_start_is_overlooked(longer, powers, count)
  }
}

proof fn no_start_is_overlooked<T: Input>(longer: Call<T>, powers: [F64], count: Size) {
  require 3 <= count <= 64, count < longer.steps.size

  claim if has_no_reliable_or_confirmed_start(longer, powers) {
    longer.first(count).reliable_finding() returns _
      and longer.first(count).reliable_finding() is none
      and (powers.is_empty() or not is_confirmed(longer.first(count), powers))
  }
}

// Guessing at the rounding never settles numbers that, taken as exact, are refused as not
// converging. With step sizes, the rules above may still give a start of them that had settled.
pub proof fn guess_never_settles_a_divergent_sequence(
  numbers: [F64],
  steps: [F64],
  table_size: TableSize,
  powers: [F64],
) {
  spec call = Call { form: :sequence, numbers, steps, table_size }
  spec exact = Call { ..call, noise: 0.0 }

  claim if call.is_guessed()
      and exact.samples() returns _
      and sequence(numbers, steps, 0.0, table_size, powers) fails :not_converging
      and sequence(numbers, steps, none, table_size, powers) returns guessed {
    guessed.finding().convergence != :settled or guessed is :unreliable(_, :later_left_out)
  }
}

pub proof fn guess_never_settles_a_divergent_series(
  numbers: [F64],
  steps: [F64],
  table_size: TableSize,
  powers: [F64],
) {
  spec call = Call { form: :series, numbers, steps, table_size }
  spec exact = Call { ..call, noise: 0.0 }

  claim if call.is_guessed()
      and exact.samples() returns _
      and series(numbers, steps, 0.0, table_size, powers) fails :not_converging
      and series(numbers, steps, none, table_size, powers) returns guessed {
    guessed.finding().convergence != :settled or guessed is :unreliable(_, :later_left_out)
  }
}

// Stating powers never gets a reliable answer for numbers that are refused without them.
pub proof fn powers_never_vouch_for_a_refused_sequence(
  numbers: [F64],
  steps: [F64],
  noise: F64?,
  table_size: TableSize,
  powers: [F64],
) {
  claim if sequence(numbers, steps, noise, table_size) fails _
      and sequence(numbers, steps, noise, table_size, powers) returns answer {
    answer is :unreliable(_, _)
  }
}

pub proof fn powers_never_vouch_for_a_refused_series(
  numbers: [F64],
  steps: [F64],
  noise: F64?,
  table_size: TableSize,
  powers: [F64],
) {
  claim if series(numbers, steps, noise, table_size) fails _
      and series(numbers, steps, noise, table_size, powers) returns answer {
    answer is :unreliable(_, _)
  }
}

pub proof fn powers_never_vouch_for_a_refused_exact_sequence(
  numbers: [Fraction],
  steps: [Fraction],
  table_size: TableSize,
  powers: [F64],
) {
  claim if exact_sequence(numbers, steps, table_size) fails _
      and exact_sequence(numbers, steps, table_size, powers) returns answer {
    answer is :unreliable(_, _)
  }
}

pub proof fn powers_never_vouch_for_a_refused_exact_series(
  numbers: [Fraction],
  steps: [Fraction],
  table_size: TableSize,
  powers: [F64],
) {
  claim if exact_series(numbers, steps, table_size) fails _
      and exact_series(numbers, steps, table_size, powers) returns answer {
    answer is :unreliable(_, _)
  }
}

// Naming a method changes no refusal, gives that method's limit if the usual answer lists it, and
// never claims more than the usual answer does. So the rules above hold with a method too.
pub proof fn named_sequence_follows_the_usual(
  numbers: [F64],
  steps: [F64],
  noise: F64?,
  table_size: TableSize,
  powers: [F64],
  method: Method,
) {
  claim if sequence(numbers, steps, noise, table_size, powers, method) fails problem {
    sequence(numbers, steps, noise, table_size, powers) fails usual and usual == problem
  }

  claim if sequence(numbers, steps, noise, table_size, powers, method) returns named {
    sequence(numbers, steps, noise, table_size, powers) returns usual
      and named.covers_and_keeps_doubts_of(usual)
      and named.is_named_from(usual, method)
  }
}

pub proof fn named_series_follows_the_usual(
  numbers: [F64],
  steps: [F64],
  noise: F64?,
  table_size: TableSize,
  powers: [F64],
  method: Method,
) {
  claim if series(numbers, steps, noise, table_size, powers, method) fails problem {
    series(numbers, steps, noise, table_size, powers) fails usual and usual == problem
  }

  claim if series(numbers, steps, noise, table_size, powers, method) returns named {
    series(numbers, steps, noise, table_size, powers) returns usual
      and named.covers_and_keeps_doubts_of(usual)
      and named.is_named_from(usual, method)
  }
}

pub proof fn named_exact_sequence_follows_the_usual(
  numbers: [Fraction],
  steps: [Fraction],
  table_size: TableSize,
  powers: [F64],
  method: Method,
) {
  claim if exact_sequence(numbers, steps, table_size, powers, method) fails problem {
    exact_sequence(numbers, steps, table_size, powers) fails usual and usual == problem
  }

  claim if exact_sequence(numbers, steps, table_size, powers, method) returns named {
    exact_sequence(numbers, steps, table_size, powers) returns usual
      and named.covers_and_keeps_doubts_of(usual)
      and (named.is_named_from(usual, method) or is_exact_sum(usual) and identical(named, usual))
  }

  naming_follows_the_tables(Call { form: :sequence, numbers, steps, table_size }, powers, method)
}

pub proof fn named_exact_series_follows_the_usual(
  numbers: [Fraction],
  steps: [Fraction],
  table_size: TableSize,
  powers: [F64],
  method: Method,
) {
  claim if exact_series(numbers, steps, table_size, powers, method) fails problem {
    exact_series(numbers, steps, table_size, powers) fails usual and usual == problem
  }

  claim if exact_series(numbers, steps, table_size, powers, method) returns named {
    exact_series(numbers, steps, table_size, powers) returns usual
      and named.covers_and_keeps_doubts_of(usual)
      and (named.is_named_from(usual, method) or is_exact_sum(usual) and identical(named, usual))
  }

  naming_follows_the_tables(Call { form: :series, numbers, steps, table_size }, powers, method)
}

proof fn naming_follows_the_tables(call: Call<Fraction>, powers: [F64], method: Method) {
  claim if response.checked_samples(call, powers) returns given
      and response.answer_with_any_powers(call, given, powers) returns usual
      and by_method(usual, method) returns named {
    named.covers_and_keeps_doubts_of(usual) and named.is_named_from(usual, method)
  }
}

// The form of an exact geometric sum, which lists just Wynn.
spec fn is_exact_sum(answer: Answer<Fraction>) -> Bool {
  answer is :reliable(found)
    and found.error == 0.0
    and found.order is :ratio(_)
    and found.estimates is [only]
    and only.method == :wynn
    and identical(only.limit, found.limit)
}

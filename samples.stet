// Checks the caller's numbers, and puts sequences and series in one form.
import ./noisy { Noisy, Scalar, rounded, whole }
import ./precision { Precision }
import ./problem { Problem }

// A change that's this many times its noise is far too large to be an accident of rounding.
pub const clear_margin = 1000.0

// Values that are within this many times their noise of each other are as good as equal.
const at_rest_margin = 2.0

// `change` is how far the value is from the one before. A series gives that as a term, which is
// more accurate than a difference of sums. The first value of a sequence has none.
pub data Sample<T: Scalar> { value: Noisy<T>, change: Noisy<T>?, step: T? }

pub fn Sample.known_change(self) -> read Noisy<T> {
  @change else panic("only the first sample has no change")
}

pub type Samples<T: Scalar> = List<Sample<T>>

// The fewest numbers that a call can make do with.
pub type Fewest = Int where 2 <= it <= 3

pub spec fn all_numbers<T: Scalar>(samples: [Sample<T>]) -> Bool {
  every sample in samples { sample.value.value.is_number() }
}

pub fn of_sequence<T: Scalar>(
  values: [T],
  steps: [T] = [],
  precision: Precision = :within(0.0),
  fewest: Fewest = 3,
) -> Samples<T> fails Problem {
  claim if succeeds { all_numbers(result) }
  claim if succeeds {
    result.size == values.size >= fewest and (result[0].step is none) == steps.is_empty()
  }

  claim if succeeds {
    every at, value in values { identical(result[at].value.value, value) }
  }

  given = checked(values, steps, precision, fewest)
  with_steps(given, steps, at => if at == 0 { none } else { given[at].sub(given[at - 1]) })
}

pub fn of_series<T: Scalar>(
  terms: [T],
  steps: [T] = [],
  precision: Precision = :within(0.0),
  fewest: Fewest = 3,
) -> Samples<T> fails Problem {
  claim if succeeds { all_numbers(result) }
  claim if succeeds {
    result.size == terms.size >= fewest and (result[0].step is none) == steps.is_empty()
  }

  claim if succeeds {
    every at, sum in T.running_sums(terms) { identical(result[at].value.value, sum) }
  }

  given = checked(terms, steps, precision, fewest)
  var sums = List<Noisy<T>>(), total_noise = 0.0
  for at, sum in T.running_sums(terms) {
    invariant every earlier in sums { earlier.value.is_number() or not earlier.is_finite() }
    invariant sums.size == at
      and every done in 0..at { identical(sums[done].value, T.running_sums(terms)[done]) }

    total_noise += given[at].noise
    sums.push(rounded(sum, total_noise))
  }

  // With step sizes, the first term is the coarsest result, and not a correction like the others.
  with_steps(sums, steps, at => if at == 0 and not steps.is_empty() { none } else { given[at] })
}

fn checked<T: Scalar>(
  numbers: [T],
  steps: [T],
  precision: Precision,
  fewest: Fewest,
) -> List<Noisy<T>> fails Problem {
  claim if succeeds { result.size == numbers.size >= fewest }
  claim if succeeds {
    every at, number in numbers { number.is_number() and identical(result[at].value, number) }
  }

  if precision is :within(noise) and not (noise.is_finite() and noise >= 0.0) { fail :bad_noise }

  // A float is allowed a second rounding, for whatever worked it out.
  given = numbers.map(
    number => rounded(number, precision.noise(number.roughly().abs()) + number.rounding())
  )
  if given.find_where(number => not number.is_finite()) is some(at) { fail :not_finite(at) }
  check_steps(steps, numbers.size)
  if numbers.size < fewest { fail :too_few_values }
  given
}

pub fn check_steps<T: Scalar>(steps: [T], count: Size) fails Problem {
  if not steps.is_empty() and steps.size != count { fail :wrong_step_count }
  for at, step in steps {
    is_smaller = at == 0 or steps[at - 1].minus(step).roughly() > 0.0
    if not (rounded(step).is_finite() and step.roughly() > 0.0 and is_smaller) {
      fail :bad_step(at)
    }
  }
}

fn with_steps<T: Scalar>(
  values: [Noisy<T>],
  steps: [T],
  change_at: fn(Int) -> Noisy<T>?,
) -> Samples<T> fails Problem {
  claim if succeeds { result.size == values.size }
  claim if succeeds {
    every at, sample in result {
      identical(sample.value, values[at])
        and sample.value.is_finite()
        and identical(sample.step, steps.get(at))
    }
  }

  var samples = Samples<T>()
  for at, value in values {
    change = change_at(at)
    if not value.is_finite() or change?.is_finite() == false { fail :not_finite(at) }
    samples.push(Sample { value, change, step: steps.get(at) })
  }

  samples
}

// The step size of a sample, which is 1/n for the nth if the caller gave none.
pub fn step_at<T: Scalar>(samples: [Sample<T>], at: Int) -> Noisy<T> {
  if samples[at].step is some(step) { return rounded(step) }
  whole<T>(1).div(whole(at + 1)) else panic("a position isn't negative")
}

// How far the last value is from the first. Two sums share the noise of their earlier terms, so the
// changes in between can have less than they do.
pub fn move_over<T: Scalar>(samples: [Sample<T>]) -> Noisy<T> {
  first = samples[0].value
  last = samples[samples.size - 1].value
  between = samples[1..].sum(sample => sample.known_change().noise)
  unshared = between + first.value.rounding() + last.value.rounding()
  rounded(last.value.minus(first.value), min(first.noise + last.noise, unshared))
}

pub fn largest_change<T: Scalar>(samples: [Sample<T>]) -> F64 {
  samples.filter_map(sample => sample.change?.size()).max()
    else panic("only the first sample has no change")
}

// What's left of the samples once those that say nothing are set aside.
pub type Tidied<T: Scalar> = moving(Samples<T>) | settled(Noisy<T>)

// Drops repeated values, such as the zero terms of the sine series give, and a tail that has sunk
// into the noise. Either would end a table at once with a zero divisor.
pub fn tidy<T: Scalar>(samples: [Sample<T>]) -> Tidied<T> fails Problem {
  claim if succeeds { samples.size >= 3 }
  claim if succeeds and result is :moving(moving) { moving.size >= 3 }
  claim if succeeds {
    match result {
      :moving(moving) => samples.size != 3 or identical(moving, samples)
      :settled(last) => identical(last.value, samples[samples.size - 1].value.value)
    }
  }

  claim if succeeds and all_numbers(samples) {
    match result {
      :moving(moving) => all_numbers(moving)
      :settled(last) => last.value.is_number()
    }
  }

  last = samples.last()?.value else fail :too_few_values
  var end = samples.size
  while end > 1 and is_at_rest(samples[end - 2].value, samples[end - 1].value, last) { end -= 1 }

  (moving, longest_gap) = without_repeats(samples[..end])

  // Values that stop dead have arrived, unless they've paused for about as long before. Those that
  // fade into the noise may still have far to go.
  quiet = samples.size - end
  stops_dead = moving.last()?.is_clear() != false and quiet > 2 * longest_gap
  has_stopped = quiet >= 2 and (stops_dead or end < 3)
  if has_stopped {
    spread = samples[end - 1..].map(sample => sample.value.sub(last).size()).max() else 0.0
    return :settled(Noisy { value: last.value, noise: last.noise + spread })
  }

  if moving.size < 3 { fail :too_few_values }
  :moving(moving)
}

// Returns the samples that are kept, and the most that were dropped in a row.
pub fn without_repeats<T: Scalar>(samples: [Sample<T>]) -> (Samples<T>, Int) {
  var kept = Samples<T>(), gap = 0, longest_gap = 0
  for at, sample in samples {
    invariant kept.size < at or identical(kept, samples[..at])

    // Among changes that are nearly noise, a repeat is just rounding, and has to keep its place.
    if sample.is_repeat() and kept.last()?.is_clear() != false {
      gap += 1
      longest_gap = max(longest_gap, gap)
    } else {
      gap = 0
      kept.push(sample)
    }
  }

  (kept, longest_gap)
}

pub fn Sample.is_repeat(self) -> Bool { @change?.size() == 0.0 }

fn Sample.is_clear(self) -> Bool {
  @change is not some(change) or change.size() > clear_margin * @value.noise
}

// Whether a value is as good as equal to both the next and the last. The last isn't enough, since a
// sum has the noise of all its terms, which in a long series can hide the clearest early moves.
fn is_at_rest<T: Scalar>(value: Noisy<T>, next: Noisy<T>, last: Noisy<T>) -> Bool {
  // Neighbors can be on either side of the last, and so twice as far apart.
  not value.sub(next).stands_out(2.0 * at_rest_margin)
    and not value.sub(last).stands_out(at_rest_margin)
}

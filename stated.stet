// Checks the powers of the step that the caller states, and uses them if the values confirm them.
//
// The answer without powers always comes first. It decides what's refused and which values are
// kept, so powers can't make values look convergent or hide a break.
import ./analysis { TableSize, from_all }
import ./answer { Answer, Finding }
import ./breaks { Outcome, short_run }
import ./calls { Call, Input }
import ./methods { Estimate }
import ./noisy { Scalar, distance }
import ./pattern { Pattern }
import ./problem { Problem }
import ./samples { Sample, Samples, all_numbers }
import ./steps { least_order }

const highest_power = 20.0

pub fn check_powers(powers: [F64]) fails Problem {
  for at, power in powers {
    is_higher = at == 0 or power > powers[at - 1]
    if not (least_order <= power <= highest_power and is_higher) { fail :bad_power(at) }
  }
}

// Fails if the input is bad. With steps and powers, two numbers are enough.
pub fn samples_of<T: Input>(call: Call<T>, powers: [F64]) -> Samples<T> fails Problem {
  check_powers(powers)
  if call.steps.size == 2 and not powers.is_empty() {
    call.samples(fewest: 2)
  } else {
    call.samples()
  }
}

// `given` is the call's samples, and the powers have been checked.
pub fn respond<T: Input>(call: Call<T>, given: [Sample<T>], powers: [F64]) -> Answer<T>
    fails Problem {
  plain = call.respond(given) catch problem {
    if powers.is_empty() { fail problem }
    if problem == :too_few_values and from_last_two(given, powers) is some(pair) { return pair }
    found = last_confirmed(call, powers) else fail problem
    return :unreliable(found, :later_left_out)
  }

  if powers.is_empty() or plain.answer.finding().convergence == :settled { return plain.answer }
  match plain.basis {
    :all => with_powers(call, given, plain, powers)
    :before_break(count) | :before_wavering(count, _) =>
      with_powers(call, given[..count], plain, powers)
    :shorter_call(count) if call.first(count).exact_sum() is not none => plain.answer
    :shorter_call(count) => with_powers(call, call.first(count).samples(), plain, powers)
  }
}

// The finding of the longest short call that its powers make reliable. Finer steps mustn't turn
// that into a refusal.
fn last_confirmed<T: Input>(call: Call<T>, powers: [F64]) -> Finding<T>? {
  for count in reverse 3..min(call.steps.size, short_run + 1) {
    if confirmed_finding(call.first(count), powers) is some(found) { return found }
  }

  none
}

// Returns none unless all of the call's numbers confirm the powers, and get a reliable answer.
fn confirmed_finding<T: Input>(call: Call<T>, powers: [F64]) -> Finding<T>? {
  {
    given = call.samples()
    judged = call.check_guess(given, try confirmed(given, powers, call.table_size))
    if judged is :reliable(found) { found } else { none }
  } catch _ {
    none
  }
}

// What the powers make of an answer that came from the `kept` samples.
fn with_powers<T: Input>(
  call: Call<T>,
  kept: [Sample<T>],
  plain: Outcome<T>,
  powers: [F64],
) -> Answer<T> fails Problem {
  judged =
    confirmed(kept, powers, call.table_size) else return unconfirmed(kept, plain.answer, powers)
  if plain.basis is :all { return call.check_guess(kept, judged) }

  // The later values cast the same doubt as before. Only a disagreement has to come ahead of it.
  if judged is :unreliable(_, :methods_disagree) { return judged }
  if plain.answer is :unreliable(_, doubt) { return :unreliable(judged.finding(), doubt) }

  // They only wavered, and now have to bear out the new limit.
  if plain.basis is :before_wavering(_, whole)
      and breaks.bears_out(whole, judged.finding())
      and breaks.covering(whole, judged.finding()) is some(widened) {
    return match judged {
      :reliable(_) => :reliable(widened)
      :unreliable(_, doubt) => :unreliable(widened, doubt)
    }
  }

  :unreliable(judged.finding(), :later_left_out)
}

// The answer with the stated estimate among its methods. Returns none if there's no such estimate,
// or the samples don't confirm the powers.
fn confirmed<T: Scalar>(kept: [Sample<T>], powers: [F64], table_size: TableSize) -> Answer<T>? {
  {
    :moving(moving) = samples.tidy(kept) else return none
    observed = pattern.classify(moving)
    estimate = try methods.stated_estimate(moving, observed, powers, table_size)
    if not confirms(moving, observed, estimate, powers[0]) { return none }
    from_all(kept, table_size, estimate)
  } catch _ {
    none
  }
}

fn confirms<T: Scalar>(
  moving: [Sample<T>],
  observed: Pattern,
  estimate: Estimate<T>,
  first_power: F64,
) -> Bool {
  has_the_order = observed.convergence != :alternating
    and observed.order is :power(order)
    and (order - first_power).abs() <= first_power / 10.0

  // Three values fit any powers. Their error is only this small if the correction is 0 by chance.
  correction = distance(estimate.limit, moving[moving.size - 1].value.value)
  has_the_order or moving.size > 3 and estimate.error <= correction / 100.0
}

fn unconfirmed<T: Scalar>(kept: [Sample<T>], plain: Answer<T>, powers: [F64]) -> Answer<T>
    fails Problem {
  var found = copy plain.finding()

  // Three values that show too high an order get too small a correction, and so too small an error.
  if samples.tidy(kept) is :moving(moving)
      and moving.size == 3
      and methods.from_last_two(moving, powers) is some(estimate) {
    found.error = max(found.error, estimate.error)
  }

  :unreliable(found, if plain is :unreliable(_, doubt) { doubt } else { :powers_unconfirmed })
}

fn from_last_two<T: Scalar>(given: [Sample<T>], powers: [F64]) -> Answer<T>? {
  estimate = try methods.from_last_two(given, powers)
  found = Finding {
    limit: estimate.limit,
    error: estimate.error,
    convergence: :irregular,
    order: :unknown,
    estimates: [estimate],
  }

  :unreliable(found, :too_few_to_check)
}

// Weighs the methods' estimates against each other, and says how far to trust the result.
import ./methods { Estimate, Method, all_finite }
import ./noisy { Scalar, distance }
import ./pattern { Convergence, Order, Pattern }

pub data Finding<T: Scalar> {
  limit: T,

  // An estimate of the distance from `limit` to the true limit, and not a guaranteed bound.
  error: F64,

  convergence: Convergence,
  order: Order,

  // What each suitable method made of the values.
  estimates: List<Estimate<T>>,
}

pub table Doubt      | reason: Str {
  methods_disagree   | "the methods disagree beyond their error estimates"
  no_steady_pattern  | "the terms show no steady pattern"
  latest_unused      | "a zero divisor kept the latest terms out of the tables"
  later_left_out     | "the values left their pattern, so the later values were left out"
  powers_unconfirmed | "the values don't confirm the stated powers"
  too_few_to_check   | "there are too few values to check the powers"
  method_unavailable | "the named method has no estimate for these values"
}

// This is a variant, and not a flag, so that a caller can't overlook a doubt.
pub type Answer<T: Scalar> = reliable(Finding<T>) | unreliable(Finding<T>, Doubt)

// The finding, whether or not it's reliable.
pub fn Answer.finding(self) -> read Finding<T> {
  match self {
    :reliable(finding) | :unreliable(finding, _) => finding
  }
}

Answer<T: Scalar + Shown> is Shown {
  fn text(self) -> Text {
    finding = @finding()
    var text = "{finding.limit} ± {brief(finding.error)} ({finding.convergence}"
    text += match finding.order {
      :power(power) => ", order {brief(power)})"

      // Three digits would make a ratio that's just below 1 look like divergence.
      :ratio(ratio) if ratio.abs() > 0.999 => ", ratio {ratio.round_to(12)})"
      :ratio(ratio) => ", ratio {brief(ratio)})"
      :unknown => ")"
    }

    if self is :unreliable(_, doubt) {
      text += "\nunreliable: {doubt.reason}"
      for estimate in finding.estimates {
        text += "\n  {estimate.method.title}: {estimate.limit} ± {brief(estimate.error)}"
      }
    }

    text
  }
}

// Writes a number with three significant digits.
fn brief(x: F64) -> Text {
  (digits, exponent) = x.abs().decimal_digits() else return "{x}"
  extra = max("{digits}".size - 3, 0)
  kept = (digits + 10.pow(extra) / 2) / 10.pow(extra)
  "{F64.from_decimal(kept, exponent + extra).copysign(x)}"
}

// Without a steady pattern, the error has to be this share of how far the later values had to go.
// A table only gets that close if the values really do fit it.
const decisive_share = 0.001

// Takes the estimate with the least error as the limit. `start` is the first of those later values.
pub fn judge<T: Scalar>(
  take estimates: List<Estimate<T>>,
  pattern: Pattern,
  start: T,
) -> Answer<T> {
  require not estimates.is_empty()

  claim identical(result.finding().estimates, old estimates)
  claim has_pattern(result.finding(), pattern)
  claim (result is :unreliable(_, :methods_disagree)) == not all_agree(old estimates)
  claim if all_agree(old estimates) and pattern.is_steady { result is :reliable(_) }
  claim if all_finite(old estimates) and pattern.is_of_moving_values() { result.is_well_made() }
  claim if result is :reliable(found) and not pattern.is_steady {
    not pattern.is_undamped and found.error <= 0.001 * distance(found.limit, start)
  }

  best = estimates.min_by(estimate => estimate.error) else panic("there's an estimate")
  var finding = Finding {
    limit: best.limit,
    error: best.error,
    convergence: pattern.convergence,
    order: pattern.order,
    estimates,
  }

  if not estimates.all(a => estimates.all(b => agree(a, b))) {
    finding.error = reaching_each(estimates, best.limit, best.error)
    return :unreliable(finding, :methods_disagree)
  }

  // A table fits a wave that never dies out just as closely, and takes its middle for the limit.
  is_decisive = not pattern.is_undamped
    and best.error <= decisive_share * distance(best.limit, start)
    and (not pattern.is_turning or estimates.any(estimate => fits_a_turn(estimate, start)))
  if pattern.is_steady or is_decisive {
    :reliable(finding)
  } else {
    :unreliable(finding, :no_steady_pattern)
  }
}

// Where methods disagree, any of them may be the right one, so the error is widened to reach them.
fn reaching_each<T: Scalar>(estimates: [Estimate<T>], limit: T, error: F64) -> F64 {
  spec has_numbers = all_finite(estimates) and limit.is_number() and not error.is_nan()

  claim if has_numbers {
    error <= result and every made in estimates { distance(limit, made.limit) <= result }
  }

  claim if has_numbers {
    result == error or any made in estimates { result == distance(limit, made.limit) }
  }

  var widened = error
  for at, estimate in estimates {
    invariant if has_numbers {
      error <= widened
        and (every done in estimates[..at] { distance(limit, done.limit) <= widened })
        and (widened == error or any made in estimates { widened == distance(limit, made.limit) })
    }

    widened = max(widened, distance(limit, estimate.limit))
  }

  widened
}

// Levin's table stands still at a turn, since it takes the limit to be where the changes vanish. A
// first column can't fit one either, and only stands still by chance.
fn fits_a_turn<T: Scalar>(estimate: Estimate<T>, start: T) -> Bool {
  estimate.method != :levin
    and estimate.depth > 1
    and estimate.error <= decisive_share * distance(estimate.limit, start)
}

// The answer to give if the tables had to do without the latest value.
pub fn without_latest<T: Scalar>(judged: Answer<T>, latest: T) -> Answer<T> {
  claim if judged.is_well_made() and latest.is_number() { result.is_well_made() }
  claim result is :unreliable(kept, _)
    and identical(kept, Finding { ..judged.finding(), error: kept.error })

  found = judged.finding()
  doubt: Doubt = if judged is :unreliable(_, :methods_disagree) {
    :methods_disagree
  } else {
    :latest_unused
  }

  :unreliable(Finding { ..found, error: found.error + distance(found.limit, latest) }, doubt)
}

// The answer for a caller who may have named a method. It's made from the usual answer, so that the
// other methods still check the named one, and naming it can't lift a doubt or a refusal.
pub fn by_method<T: Scalar>(take usual: Answer<T>, method: Method?) -> Answer<T> {
  claim if method is none { identical(result, old usual) }
  claim if (old usual).is_sound() { result.is_sound_for(method) }
  claim if (old usual).is_sound() and method is some(wanted) {
    result.is_named_from(old usual, wanted) and result.is_as_cautious_as(old usual)
  }

  found = usual.finding()
  if method is none or found.convergence == :settled { return usual }
  named = found.estimates.first_where(estimate => estimate.method == method) else {
    return if usual is :reliable(_) { :unreliable(found, :method_unavailable) } else { usual }
  }

  error = covering_error(named, found)

  // A disagreement has to show and reach each method. That sum does, unless it was rounded down.
  chosen = if usual is :unreliable(_, :methods_disagree) {
    Finding {
      ..found,
      limit: named.limit,
      error: reaching_each(found.estimates, named.limit, error),
    }
  } else {
    Finding { ..found, limit: named.limit, error, estimates: [named] }
  }

  match usual {
    :reliable(_) => :reliable(chosen)
    :unreliable(_, doubt) => :unreliable(chosen, doubt)
  }
}

pub proof fn naming_allows_for_correction<T: Scalar>(usual: Answer<T>, method: Method?, latest: T) {
  require usual.is_sound()

  claim if usual.finding().allows_for_correction(latest)
      and by_method(usual, method) returns named {
    named.finding().allows_for_correction(latest)
  }
}

// The estimate's own error, or if it's larger, one that covers all that the usual finding's does.
fn covering_error<T: Scalar>(named: Estimate<T>, usual: Finding<T>) -> F64 {
  spec reach = usual.error + distance(named.limit, usual.limit)

  claim if usual.has_numbers() and named.limit.is_number() and named.error.is_finite() {
    result == max(named.error, reach) and result >= named.error and result >= reach >= usual.error
  }

  max(named.error, usual.error + distance(named.limit, usual.limit))
}

fn agree<T: Scalar>(a: Estimate<T>, b: Estimate<T>) -> Bool {
  distance(a.limit, b.limit) <= a.error + b.error
}

// What holds of every answer that the package gives if no method is named.
pub spec fn Answer.is_sound(self) -> Bool {
  @is_well_made() and (@finding().error.is_finite() or self is :unreliable(_, :methods_disagree))
}

// The same, except that the error may have overflowed.
pub spec fn Answer.is_well_made(self) -> Bool {
  found = @finding()
  found.has_numbers()
    and found.rests_on_estimates()
    and (self is :unreliable(_, :methods_disagree)) == not all_agree(found.estimates)
    and (all_agree(found.estimates) or found.reaches_each_estimate())
}

// What holds of every answer. A named method's error may overflow, since it mustn't bring on a
// refusal. Where methods disagree, it needn't have the least error of those that are shown, but the
// answer's error still reaches each of them.
pub spec fn Answer.is_sound_for(self, method: Method?) -> Bool {
  @is_sound()
    or method is not none and @is_well_made()
    or self is :unreliable(found, :methods_disagree)
      and found.has_numbers()
      and found.convergence != :settled
      and not all_agree(found.estimates)
      and found.reaches_each_estimate()
      and any named in found.estimates {
        named.method == method
          and identical(named.limit, found.limit)
          and named.error <= found.error
      }
}

// What naming a method makes of the usual answer, unless that's an exact geometric sum.
pub spec fn Answer.is_named_from(self, usual: Answer<T>, method: Method) -> Bool {
  found = @finding()
  before = usual.finding()
  if every made in before.estimates { made.method != method } {
    if usual is :unreliable(_, _) or before.convergence == :settled {
      return identical(self, usual)
    }

    return self is :unreliable(_, :method_unavailable) and identical(found, before)
  }

  (self is :reliable(_)) == (usual is :reliable(_)) and any named in before.estimates {
    error = max(named.error, before.error + distance(named.limit, before.limit))
    named.method == method
      and identical(found.limit, named.limit)
      and (found.error == error
        or usual is :unreliable(_, :methods_disagree) and any made in before.estimates {
          error < found.error == distance(named.limit, made.limit)
        })
      and (usual is :unreliable(_, :methods_disagree)
        or found.estimates.size == 1 and found.shows_first(named))
  }
}

// Its error covers all that the usual answer's does. It has that one's class and order, and hides
// no doubt and no method that disagrees.
pub spec fn Answer.is_as_cautious_as(self, usual: Answer<T>) -> Bool {
  found = @finding()
  before = usual.finding()
  found.error >= before.error
    and (identical(found.limit, before.limit)
      or found.error >= before.error + distance(found.limit, before.limit))
    and found.convergence == before.convergence
    and identical(found.order, before.order)
    and (usual is not :unreliable(_, doubt) or self is :unreliable(_, kept) and kept == doubt)
    and (all_agree(before.estimates) or identical(found.estimates, before.estimates))
}

// It's the other answer, except that a reliable one may have got a wider error or a doubt.
pub spec fn Answer.claims_no_more_than(self, other: Answer<T>) -> Bool {
  :reliable(before) = other else return identical(self, other)
  found = @finding()
  identical(found, Finding { ..before, error: found.error })
    and (identical(found.error, before.error) or found.error >= before.error)
    and self is :reliable(_) | :unreliable(_, :no_steady_pattern)
}

// What holds of a finding that was reliable, whatever doubt is later put on it.
pub spec fn Finding.is_sound(self) -> Bool {
  @has_numbers() and @error.is_finite() and @rests_on_estimates() and all_agree(@estimates)
}

// The error is at least 1.5 times the correction to the latest value, if there is one. The same
// goes for each method, since the caller may name any of them.
pub spec fn Finding.allows_for_correction(self, latest: T) -> Bool {
  (identical(@limit, latest) or @error >= 1.5 * distance(@limit, latest))
    and every made in @estimates { made.error >= 1.5 * distance(made.limit, latest) }
}

pub spec fn has_pattern<T: Scalar>(found: Finding<T>, observed: Pattern) -> Bool {
  found.convergence == observed.convergence and identical(found.order, observed.order)
}

pub spec fn Finding.shows_first(self, estimate: Estimate<T>) -> Bool {
  not @estimates.is_empty() and identical(@estimates[0], estimate)
}

// No two limits are further apart than their errors add up to.
pub spec fn all_agree<T: Scalar>(estimates: [Estimate<T>]) -> Bool {
  every a in estimates {
    every b in estimates { distance(a.limit, b.limit) <= a.error + b.error }
  }
}

// Each limit is finite, and so is the error of each method. Nothing is a NaN.
spec fn Finding.has_numbers(self) -> Bool {
  @limit.is_number()
    and (@error.is_finite() or @error == F64.infinity())
    and not @order.is_nan()
    and all_finite(@estimates)
}

// The limit is that of the estimate with the least error, and its error is no less. Only values
// that have settled show no estimates.
spec fn Finding.rests_on_estimates(self) -> Bool {
  if @convergence == :settled { return @estimates.is_empty() }
  any best in @estimates {
    identical(best.limit, @limit)
      and best.error <= @error
      and every other in @estimates { best.error <= other.error }
  }
}

spec fn Finding.reaches_each_estimate(self) -> Bool {
  every estimate in @estimates { distance(@limit, estimate.limit) <= @error }
}

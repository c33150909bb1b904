// The words in which claims speak of answers. None of this runs.
part of answer

// What holds of every answer that the package gives if no method is named.
pub spec fn Answer.is_sound_without_method(self) -> Bool {
  @is_sound_but_for_overflow()
    and (@finding().error.is_finite() or self is :unreliable(_, :methods_disagree))
}

// The same, except that the error may have overflowed.
pub spec fn Answer.is_sound_but_for_overflow(self) -> Bool {
  found = @finding()
  found.has_numbers()
    and found.rests_on_estimates()
    and (self is :unreliable(_, :methods_disagree)) == not all_agree(found.estimates)
    and (all_agree(found.estimates) or found.reaches_each_estimate())
}

// What holds of every answer. A named method's error may overflow, since it mustn't bring on a
// refusal. Where methods disagree, it needn't have the least error of those that are shown, but the
// answer's error still reaches each of them.
pub spec fn Answer.is_sound_given_method(self, method: Method?) -> Bool {
  @is_sound_without_method()
    or method is not none and @is_sound_but_for_overflow()
    or self is :unreliable(found, :methods_disagree)
      and found.has_numbers()
      and found.convergence != :settled
      and not all_agree(found.estimates)
      and found.reaches_each_estimate()
      and any named in found.estimates {
        named.method == method
          and identical(named.limit, found.limit)
          and named.error <= found.error
      }
}

// What naming a method makes of the usual answer, unless that's an exact geometric sum.
pub spec fn Answer.is_named_from(self, usual: Answer<T>, method: Method) -> Bool {
  found = @finding()
  before = usual.finding()
  if every made in before.estimates { made.method != method } {
    if usual is :unreliable(_, _) or before.convergence == :settled {
      return identical(self, usual)
    }

    return self is :unreliable(_, :method_unavailable) and identical(found, before)
  }

  (self is :reliable(_)) == (usual is :reliable(_)) and any named in before.estimates {
    error = max(named.error, before.error + distance(named.limit, before.limit))
    named.method == method
      and identical(found.limit, named.limit)
      and (found.error == error
        or usual is :unreliable(_, :methods_disagree) and any made in before.estimates {
          error < found.error == distance(named.limit, made.limit)
        })
      and (usual is :unreliable(_, :methods_disagree)
        or found.estimates.size == 1 and found.shows_first(named))
  }
}

// Naming a method may move the limit, but the error still covers all that the usual answer's does.
// The answer has that one's class and order, and hides no doubt and no method that disagrees.
pub spec fn Answer.covers_and_keeps_doubts_of(self, usual: Answer<T>) -> Bool {
  found = @finding()
  before = usual.finding()
  found.error >= before.error
    and (identical(found.limit, before.limit)
      or found.error >= before.error + distance(found.limit, before.limit))
    and found.convergence == before.convergence
    and identical(found.order, before.order)
    and (usual is not :unreliable(_, doubt) or self is :unreliable(_, kept) and kept == doubt)
    and (all_agree(before.estimates) or identical(found.estimates, before.estimates))
}

// What a later check may do to an answer. It keeps the limit and the estimates, and may only give a
// reliable answer a wider error, or the doubt that there's no steady pattern.
pub spec fn Answer.only_widens_or_doubts(self, other: Answer<T>) -> Bool {
  :reliable(before) = other else return identical(self, other)
  found = @finding()
  identical(found, Finding { ..before, error: found.error })
    and (identical(found.error, before.error) or found.error >= before.error)
    and self is :reliable(_) | :unreliable(_, :no_steady_pattern)
}

// Its methods agree, so it makes a sound answer with no doubt, or with any but a disagreement.
pub spec fn Finding.is_sound_and_undisputed(self) -> Bool {
  @has_numbers() and @error.is_finite() and @rests_on_estimates() and all_agree(@estimates)
}

// The error is at least 1.5 times the correction to the latest value, if there is one. The same
// goes for each method, since the caller may name any of them.
pub spec fn Finding.allows_for_correction(self, latest: T) -> Bool {
  (identical(@limit, latest) or @error >= 1.5 * distance(@limit, latest))
    and every made in @estimates { made.error >= 1.5 * distance(made.limit, latest) }
}

pub spec fn Finding.shows_first(self, estimate: Estimate<T>) -> Bool {
  not @estimates.is_empty() and identical(@estimates[0], estimate)
}

// No two limits are further apart than their errors add up to.
pub spec fn all_agree<T: Scalar>(estimates: [Estimate<T>]) -> Bool {
  every a in estimates {
    every b in estimates { distance(a.limit, b.limit) <= a.error + b.error }
  }
}

// Each limit is finite, and so is the error of each method. Nothing is a NaN.
internal spec fn Finding.has_numbers(self) -> Bool {
  @limit.is_number()
    and (@error.is_finite() or @error == F64.infinity())
    and not @order.is_nan()
    and all_finite(@estimates)
}

// The limit is that of the estimate with the least error, and its error is no less. Only values
// that have settled show no estimates.
spec fn Finding.rests_on_estimates(self) -> Bool {
  if @convergence == :settled { return @estimates.is_empty() }
  any best in @estimates {
    identical(best.limit, @limit)
      and best.error <= @error
      and every other in @estimates { best.error <= other.error }
  }
}

spec fn Finding.reaches_each_estimate(self) -> Bool {
  every estimate in @estimates { distance(@limit, estimate.limit) <= @error }
}

pub spec fn all_finite<T: Scalar>(estimates: [Estimate<T>]) -> Bool {
  every estimate in estimates { estimate.limit.is_number() and estimate.error.is_finite() }
}

pub spec fn Order.is_nan(self) -> Bool {
  self is :power(number) | :ratio(number) and number.is_nan()
}

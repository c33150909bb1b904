// Gives the limit of the method that the caller named, in place of the usual one.
import ./answer { Answer, Estimate, Finding, Method }
import ./noisy { Scalar, distance }
import ./verdict { reaching_each }

// The answer for a caller who may have named a method. It's made from the usual answer, so that the
// other methods still check the named one, and naming it can't lift a doubt or a refusal.
pub fn by_method<T: Scalar>(take usual: Answer<T>, method: Method?) -> Answer<T> {
  claim if method is none { identical(result, old usual) }
  claim if (old usual).is_sound_without_method() { result.is_sound_given_method(method) }
  claim if (old usual).is_sound_without_method() and method is some(wanted) {
    result.is_named_from(old usual, wanted) and result.covers_and_keeps_doubts_of(old usual)
  }

  found = usual.finding()
  if method is none or found.convergence == :settled { return usual }
  named = found.estimates.first_where(estimate => estimate.method == method) else {
    return if usual is :reliable(_) { :unreliable(found, :method_unavailable) } else { usual }
  }

  error = covering_error(named, found)

  // A disagreement has to show and reach each method. That sum does, unless it was rounded down.
  chosen = if usual is :unreliable(_, :methods_disagree) {
    Finding {
      ..found,
      limit: named.limit,
      error: reaching_each(found.estimates, named.limit, error),
    }
  } else {
    Finding { ..found, limit: named.limit, error, estimates: [named] }
  }

  match usual {
    :reliable(_) => :reliable(chosen)
    :unreliable(_, doubt) => :unreliable(chosen, doubt)
  }
}

// The estimate's own error, or if it's larger, one that covers all that the usual finding's does.
fn covering_error<T: Scalar>(named: Estimate<T>, usual: Finding<T>) -> F64 {
  spec reach = usual.error + distance(named.limit, usual.limit)

  claim if usual.has_numbers() and named.limit.is_number() and named.error.is_finite() {
    result == max(named.error, reach) and result >= named.error and result >= reach >= usual.error
  }

  max(named.error, usual.error + distance(named.limit, usual.limit))
}

pub proof fn naming_allows_for_correction<T: Scalar>(usual: Answer<T>, method: Method?, latest: T) {
  require usual.is_sound_without_method()

  claim if usual.finding().allows_for_correction(latest)
      and by_method(usual, method) returns named {
    named.finding().allows_for_correction(latest)
  }
}

// Weighs the methods' estimates against each other, and says how far to trust the result.
import ./answer { Answer, Doubt, Estimate, Finding, all_agree, all_finite }
import ./noisy { Scalar, distance }
import ./pattern { Pattern }

// Without a steady pattern, the error has to be this share of how far the later values had to go.
// A table only gets that close if the values really do fit it.
const decisive_share = 0.001

// Takes the estimate with the least error as the limit. `start` is the first of those later values.
pub fn judge<T: Scalar>(
  take estimates: List<Estimate<T>>,
  pattern: Pattern,
  start: T,
) -> Answer<T> {
  require not estimates.is_empty()

  claim identical(result.finding().estimates, old estimates)
  claim has_pattern(result.finding(), pattern)
  claim (result is :unreliable(_, :methods_disagree)) == not all_agree(old estimates)
  claim if all_agree(old estimates) and pattern.is_steady { result is :reliable(_) }
  claim if all_finite(old estimates) and pattern.is_of_moving_values() {
    result.is_sound_but_for_overflow()
  }

  claim if result is :reliable(found) and not pattern.is_steady {
    not pattern.is_undamped and found.error <= 0.001 * distance(found.limit, start)
  }

  best = estimates.min_by(estimate => estimate.error) else panic("there's an estimate")
  var finding = Finding {
    limit: best.limit,
    error: best.error,
    convergence: pattern.convergence,
    order: pattern.order,
    estimates,
  }

  if not estimates.all(a => estimates.all(b => agree(a, b))) {
    finding.error = reaching_each(estimates, best.limit, best.error)
    return :unreliable(finding, :methods_disagree)
  }

  // A table fits a wave that never dies out just as closely, and takes its middle for the limit.
  is_decisive = not pattern.is_undamped
    and best.error <= decisive_share * distance(best.limit, start)
    and (not pattern.is_turning or estimates.any(estimate => fits_a_turn(estimate, start)))
  if pattern.is_steady or is_decisive {
    :reliable(finding)
  } else {
    :unreliable(finding, :no_steady_pattern)
  }
}

fn agree<T: Scalar>(a: Estimate<T>, b: Estimate<T>) -> Bool {
  distance(a.limit, b.limit) <= a.error + b.error
}

// Where methods disagree, any of them may be the right one, so the error is widened to reach them.
pub fn reaching_each<T: Scalar>(estimates: [Estimate<T>], limit: T, error: F64) -> F64 {
  spec has_numbers = all_finite(estimates) and limit.is_number() and not error.is_nan()

  claim if has_numbers {
    error <= result and every made in estimates { distance(limit, made.limit) <= result }
  }

  claim if has_numbers {
    result == error or any made in estimates { result == distance(limit, made.limit) }
  }

  var widened = error
  for at, estimate in estimates {
    invariant if has_numbers {
      error <= widened
        and (every done in estimates[..at] { distance(limit, done.limit) <= widened })
        and (widened == error or any made in estimates { widened == distance(limit, made.limit) })
    }

    widened = max(widened, distance(limit, estimate.limit))
  }

  widened
}

// Levin's table stands still at a turn, since it takes the limit to be where the changes vanish. A
// first column can't fit one either, and only stands still by chance.
fn fits_a_turn<T: Scalar>(estimate: Estimate<T>, start: T) -> Bool {
  estimate.method != :levin
    and estimate.depth > 1
    and estimate.error <= decisive_share * distance(estimate.limit, start)
}

// The answer to give if the tables had to do without the latest value.
pub fn without_latest<T: Scalar>(judged: Answer<T>, latest: T) -> Answer<T> {
  claim if judged.is_sound_but_for_overflow() and latest.is_number() {
    result.is_sound_but_for_overflow()
  }

  claim result is :unreliable(kept, _)
    and identical(kept, Finding { ..judged.finding(), error: kept.error })

  found = judged.finding()
  doubt: Doubt = if judged is :unreliable(_, :methods_disagree) {
    :methods_disagree
  } else {
    :latest_unused
  }

  :unreliable(Finding { ..found, error: found.error + distance(found.limit, latest) }, doubt)
}

pub spec fn has_pattern<T: Scalar>(found: Finding<T>, observed: Pattern) -> Bool {
  found.convergence == observed.convergence and identical(found.order, observed.order)
}

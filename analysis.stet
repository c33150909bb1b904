// Goes from checked samples to an answer.
import ./answer { Answer, Finding }
import ./breaks { Cut, Earlier }
import ./methods
import ./noisy { Scalar }
import ./pattern
import ./problem { Problem }
import ./samples { Sample, all_numbers }
import ./selection
import ./steps { spacing_of }

pub fn analyze<T: Scalar>(given: [Sample<T>], table_size: Size) -> Answer<T> fails Problem {
  claim if succeeds and all_numbers(given) { result.is_sound() }

  if given[0].step is none { return from_all(given, table_size) }

  // Finer steps can bring more noise, so the latest values aren't always the best.
  spacing = spacing_of(given)
  whole = from_all(given, table_size) catch problem {
    earlier = before_break(given, breaks.cuts(given, spacing), table_size) else fail problem
    return :unreliable(earlier.found, :later_left_out)
  }

  moving = breaks.up_to_freeze(given)
  convergence = whole.finding().convergence
  if convergence != :irregular and breaks.ends_steadily(moving, spacing) { return whole }

  // Like a refusal, values that have frozen give way to any earlier answer. Others need a pattern.
  cuts =
    breaks.cuts(moving, spacing).filter(cut => cut.drift.is_finite() or convergence == :settled)
  earlier = before_break(moving, cuts, table_size) else return whole
  breaks.weigh(moving, spacing, whole, earlier)
}

// The first of the cuts that leaves a reliable answer.
fn before_break<T: Scalar>(given: [Sample<T>], cuts: [Cut], table_size: Size) -> Earlier<T>? {
  claim if result is some(earlier) and all_numbers(given) { earlier.found.is_sound() }

  for cut in cuts {
    :reliable(found) = (from_all(given[..cut.count], table_size) catch _ { continue }) else continue

    // A steady end isn't enough if the values before it leave the whole without an order.
    if found.order is not :unknown or not cut.drift.is_finite() { return Earlier { cut, found } }
  }

  none
}

// The answer that the samples give if none is left out for a break.
pub fn from_all<T: Scalar>(given: [Sample<T>], table_size: Size) -> Answer<T> fails Problem {
  claim if succeeds and all_numbers(given) { result.is_sound() }

  judged: Answer<T> = match samples.tidy(given) {
    :settled(last) => :reliable(Finding {
      limit: last.value,
      error: selection.safety * last.noise,
      convergence: :settled,
      order: :unknown,
      estimates: [],
    })
    :moving(moving) => from_tables(moving, table_size)
  }

  // A disagreement has to be reported, however wide it is.
  if not judged.finding().error.is_finite() and judged is not :unreliable(_, :methods_disagree) {
    fail :no_estimate
  }

  judged
}

fn from_tables<T: Scalar>(moving: [Sample<T>], table_size: Size) -> Answer<T> fails Problem {
  claim if succeeds and all_numbers(moving) { result.is_well_made() }

  observed = pattern.classify(moving)

  // Tables start from the latest value, so a zero divisor right there leaves them all empty. The
  // values before it still have entries.
  for unused in 0..min(table_size, moving.size - 2) {
    estimates = methods.estimates(moving[..moving.size - unused], observed, table_size)
    if estimates.is_empty() { continue }
    judged = answer.judge(estimates, observed, moving[moving.size / 2].value.value)
    return if unused == 0 {
      judged
    } else {
      answer.without_latest(judged, moving[moving.size - 1].value.value)
    }
  }

  fail :no_estimate
}

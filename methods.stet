// Chooses the methods that suit a pattern, and gets an estimate from each.
import ./answer { Estimate, Method, all_finite }
import ./few_values { is_three_grids, with_least_error }
import ./noisy { Noisy, Scalar, distance }
import ./pattern { Pattern }
import ./picks { Picks, doublings, picks_for }
import ./richardson
import ./samples { Sample, clear_margin, step_at }
import ./selection { Entry, best_entry, best_fit }
import ./steps { spacing_of }
import ./transforms { Columns, Point }

// Each method builds a few tables, of at most `table_size` values, and gives its best entry. One
// whose tables all end too soon is left out.
pub fn estimates<T: Scalar>(
  samples: [Sample<T>],
  pattern: Pattern,
  table_size: Size,
) -> List<Estimate<T>> {
  claim all_finite(result)
  claim if is_three_grids(samples) {
    every shown in result {
      shown.error >= 1.5 * distance(shown.limit, samples[2].value.value)
    }
  } else {
    identical(result, best_of_each(samples, pattern, table_size))
  }

  // Three grids that alternate keep each method too, unless its least error is too large.
  claim if is_three_grids(samples) and pattern.convergence == :alternating {
    every made in best_of_each(samples, pattern, table_size) {
      with_least_error(made, samples[2].value.value) is none or any shown in result {
        shown.method == made.method and identical(shown.limit, made.limit)
      }
    }
  }

  if not is_three_grids(samples) { return best_of_each(samples, pattern, table_size) }
  found = if pattern.convergence != :alternating and pattern.order is :power(order) {
    richardson.from_three_grids(samples, order, pattern.uncertainty)
  } else {
    best_of_each(samples, pattern, table_size)
  }

  found.filter_map(estimate => with_least_error(estimate, samples[2].value.value))
}

fn best_of_each<T: Scalar>(
  samples: [Sample<T>],
  pattern: Pattern,
  table_size: Size,
) -> List<Estimate<T>> {
  claim all_finite(result)

  // No method that has an entry is left out, whatever the others make of the values.
  claim every method in Method.all {
    every entry in entries_of(method, samples, pattern, table_size) {
      any shown in result { shown.method == method and shown.error <= entry.error }
    }
  }

  claim every shown in result {
    any entry in entries_of(shown.method, samples, pattern, table_size) {
      identical(shown.limit, entry.limit) and shown.error == entry.error
    }
  }

  var found = List<Estimate<T>>()
  for method in Method.all {
    entries = entries_of(method, samples, pattern, table_size)
    best = entries.min_by(entry => entry.error) else continue
    found.push(best.estimate_by(method))
  }

  found
}

fn entries_of<T: Scalar>(
  method: Method,
  samples: [Sample<T>],
  pattern: Pattern,
  table_size: Size,
) -> List<Entry<T>> {
  claim every entry in result { entry.is_finite() }

  count = samples.size
  has_steps = samples[0].step is not none
  spacing = spacing_of(samples)
  choices = picks_for(pattern, count, table_size)
  match (method, pattern.convergence) {
    // Richardson needs an error like a power of the step. That's geometric if the steps are.
    (:richardson, :slower | :geometric) =>
      choices.flat_map(picks => richardson.entries(samples, picks, pattern))
    (:richardson, _) => []

    // A power of n is a geometric sequence where n doubles, and only there can Wynn remove it.
    (:wynn, :slower) if has_steps => []
    (:wynn, :slower) => [doublings(count, table_size)].filter_map(picks => wynn(samples, picks))
    (:wynn, _) => choices.filter_map(picks => wynn(samples, picks))

    // Levin's transform needs changes that vary smoothly.
    (:levin, :irregular | :settled) => []
    (:levin, _) if spacing == :uneven or pattern.is_swinging => []

    // The remainder u has to vanish with the step, and where steps are scaled it needn't.
    (:levin, _) if spacing == :scaled => choices.filter_map(picks => levin(samples, picks, :t))
    (:levin, :slower) => choices.filter_map(picks => levin(samples, picks, :u))
    (:levin, :alternating) => levin_t_and_u(samples, choices)
    (:levin, :geometric) => without_those_behind(levin_t_and_u(samples, choices), samples, choices)
  }
}

fn wynn<T: Scalar>(samples: [Sample<T>], picks: [Int]) -> Entry<T>? {
  values = picks.map(at => samples[at].value)
  columns = transforms.wynn(values)
  entry = try best_entry(columns, ends_when_exact: not ended_by_chance(columns, values))
  allowing_for_the_tail(entry, samples)
}

// Two equal entries end Wynn's table before their column has a third. They were only equal by
// chance if the values go back far enough for a third, and it's clearly different.
fn ended_by_chance<T: Scalar>(columns: Columns<T>, values: [Noisy<T>]) -> Bool {
  depth = columns.size - 1
  [first, second] = columns[depth] else return false
  if first.sub(second).stands_out() { return false }

  // An entry rests on 2 * depth + 1 values, and the third does without the latest two.
  earlier = transforms.wynn(values[2..].first_items(2 * depth + 1))
  third = earlier.get(depth)?.first() else return false
  third.sub(second).stands_out(clear_margin)
}

// What Levin's transform takes the error to be like: the last change, or n times that.
type Remainder = t | u

fn levin<T: Scalar>(samples: [Sample<T>], picks: [Int], kind: Remainder) -> Entry<T>? {
  claim if result is some(kept) { kept.is_finite() }

  entry = try best_fit(picks, chosen => levin_table(samples, chosen, kind))
  allowing_for_the_tail(entry, samples)
}

fn levin_table<T: Scalar>(samples: [Sample<T>], picks: [Int], kind: Remainder) -> Columns<T> {
  transforms.fit(picks.filter_map(at => {
    node = step_at(samples, at)
    change = try samples[at].change
    remainder = match kind {
      :t => change
      :u => try change.div(node)
    }

    Point { value: samples[at].value, remainder, node }
  }))
}

fn levin_t_and_u<T: Scalar>(samples: [Sample<T>], choices: [Picks]) -> List<Entry<T>> {
  choices.flat_map(picks => Remainder.all.filter_map(kind => levin(samples, picks, kind)))
}

// With a ratio near 1, u grows for a long time. Its table then heads for n = 0, where u also
// vanishes, and finds where the values came from. Such an entry is only kept to avoid a refusal.
fn without_those_behind<T: Scalar>(
  take found: List<Entry<T>>,
  samples: [Sample<T>],
  choices: [Picks],
) -> List<Entry<T>> {
  ahead = found.filter(entry => not is_behind(entry, samples))
  is_needed = ahead.is_empty() and choices.all(picks => wynn(samples, picks) is none)
  if is_needed { found } else { ahead }
}

// Whether values that move one way had already passed the entry by the middle of the run.
fn is_behind<T: Scalar>(entry: Entry<T>, samples: [Sample<T>]) -> Bool {
  midway = samples[samples.size / 2].value.value
  is_rising = samples[samples.size - 1].value.value.minus(midway).roughly() > 0.0
  (entry.limit.minus(midway).roughly() < 0.0) == is_rising
}

// The first column of Wynn's or Levin's table rests on one ratio. If the table skips values, a
// far-off early one can make that tiny, and the entry's correction and error with it. So the error
// has to allow for any further move that the latest values call for.
fn allowing_for_the_tail<T: Scalar>(take entry: Entry<T>, samples: [Sample<T>]) -> Entry<T>? {
  claim if (old entry).is_finite() and result is some(kept) { kept.is_finite() }

  if entry.depth > 1 { return entry }
  latest = samples[samples.size - 1].value
  shortfall = least_tail(samples) - distance(entry.limit, latest.value) - latest.noise
  if not (selection.safety * shortfall > entry.error) { return entry }
  Entry { ..entry, error: selection.safety * shortfall }.if_finite()
}

// How far the values have yet to go at their latest ratio, which is measured over as few of them as
// the noise allows.
fn least_tail<T: Scalar>(samples: [Sample<T>]) -> F64 {
  last = samples.size - 1
  var stride = 1
  while 2 * stride <= last {
    later = samples[last].value.sub(samples[last - stride].value)
    fall = samples[last - stride].value.sub(samples[last - 2 * stride].value).sub(later)
    if fall.stands_out() {
      least = max(later.size() - later.noise, 0.0)
      return least * (least / (fall.size() + fall.noise))
    }

    stride *= 3
  }

  0.0
}

// Chooses the methods that suit a pattern, and gets an estimate from each.
import ./answer { Estimate, Method, all_finite }
import ./noisy { Noisy, Scalar, distance }
import ./pattern { Pattern }
import ./samples { Sample, clear_margin, step_at }
import ./selection { Entry, best_entry }
import ./steps { spacing_of }
import ./transforms { Columns, Point }

// The positions of the samples that one table uses, latest first.
type Picks = List<Int>

// Each method builds a few tables, of at most `table_size` values, and gives its best entry. One
// whose tables all end too soon is left out.
pub fn estimates<T: Scalar>(
  samples: [Sample<T>],
  pattern: Pattern,
  table_size: Size,
) -> List<Estimate<T>> {
  claim all_finite(result)
  claim if is_three_grids(samples) {
    every shown in result {
      shown.error >= 1.5 * distance(shown.limit, samples[2].value.value)
    }
  } else {
    identical(result, best_of_each(samples, pattern, table_size))
  }

  // Three grids that alternate keep each method too, unless its least error is too large.
  claim if is_three_grids(samples) and pattern.convergence == :alternating {
    every made in best_of_each(samples, pattern, table_size) {
      with_least_error(made, samples[2].value.value) is none or any shown in result {
        shown.method == made.method and identical(shown.limit, made.limit)
      }
    }
  }

  if not is_three_grids(samples) { return best_of_each(samples, pattern, table_size) }
  found = if pattern.convergence != :alternating and pattern.order is :power(order) {
    three_grids(samples, order, pattern.uncertainty)
  } else {
    best_of_each(samples, pattern, table_size)
  }

  found.filter_map(estimate => with_least_error(estimate, samples[2].value.value))
}

fn is_three_grids<T: Scalar>(samples: [Sample<T>]) -> Bool {
  samples.size == 3 and samples[0].step is not none
}

// Holds an estimate from three grids to their least error. Returns none if that overflows.
fn with_least_error<T: Scalar>(estimate: Estimate<T>, latest: T) -> Estimate<T>? {
  claim if result is some(held) {
    identical(held, Estimate { ..estimate, error: held.error })
      and held.error.is_finite()
      and held.error >= 1.5 * distance(held.limit, latest)
  }

  least = three_value_safety * distance(estimate.limit, latest)

  // The error is a float, and mustn't be rounded to less than was promised.
  error = max(estimate.error, least + 4.0 * least.rounding())
  if error.is_finite() { Estimate { ..estimate, error } } else { none }
}

fn best_of_each<T: Scalar>(
  samples: [Sample<T>],
  pattern: Pattern,
  table_size: Size,
) -> List<Estimate<T>> {
  claim all_finite(result)

  // No method that has an entry is left out, whatever the others make of the values.
  claim every method in Method.all {
    every entry in entries_of(method, samples, pattern, table_size) {
      any shown in result { shown.method == method and shown.error <= entry.error }
    }
  }

  claim every shown in result {
    any entry in entries_of(shown.method, samples, pattern, table_size) {
      identical(shown.limit, entry.limit) and shown.error == entry.error
    }
  }

  var found = List<Estimate<T>>()
  for method in Method.all {
    entries = entries_of(method, samples, pattern, table_size)
    best = entries.min_by(entry => entry.error) else continue
    found.push(Estimate { method, limit: best.limit, error: best.error, depth: best.depth })
  }

  found
}

// Three values fix an order and leave nothing to check it with. Any other table that fitted them
// well would do so by chance, so there's only the estimate at the observed order.
fn three_grids<T: Scalar>(
  samples: [Sample<T>],
  observed: F64,
  uncertainty: F64,
) -> List<Estimate<T>> {
  // The search for the order can miss a round one by a few bits, and fractions would show that.
  order = if (observed - round_order(observed)).abs() < 1e-12 {
    round_order(observed)
  } else {
    observed
  }

  entry = at_observed_order(samples, [2, 1, 0], order, uncertainty) else return []
  [Estimate { method: :richardson, limit: entry.limit, error: entry.error, depth: entry.depth }]
}

fn entries_of<T: Scalar>(
  method: Method,
  samples: [Sample<T>],
  pattern: Pattern,
  table_size: Size,
) -> List<Entry<T>> {
  claim every entry in result { entry.is_finite() }

  count = samples.size
  has_steps = samples[0].step is not none
  spacing = spacing_of(samples)
  choices = choices_for(pattern, count, table_size)
  match (method, pattern.convergence) {
    // Richardson needs an error like a power of the step. That's geometric if the steps are.
    (:richardson, :slower | :geometric) =>
      choices.flat_map(picks => richardson(samples, picks, pattern))
    (:richardson, _) => []

    // A power of n is a geometric sequence where n doubles, and only there can Wynn remove it.
    (:wynn, :slower) if has_steps => []
    (:wynn, :slower) => [doublings(count, table_size)].filter_map(picks => wynn(samples, picks))
    (:wynn, _) => choices.filter_map(picks => wynn(samples, picks))

    // Levin's transform needs changes that vary smoothly.
    (:levin, :irregular | :settled) => []
    (:levin, _) if spacing == :uneven or pattern.is_swinging => []

    // The remainder u has to vanish with the step, and where steps are scaled it needn't.
    (:levin, _) if spacing == :scaled => choices.filter_map(picks => levin(samples, picks, :t))
    (:levin, :slower) => choices.filter_map(picks => levin(samples, picks, :u))
    (:levin, convergence) => {
      found =
        choices.flat_map(picks => Remainder.all.filter_map(kind => levin(samples, picks, kind)))

      // With a ratio near 1, u grows for a long time. Its table then heads for n = 0, where u also
      // vanishes, and finds where the values came from. That's only kept to avoid a refusal.
      ahead = found.filter(entry => convergence != :geometric or not is_behind(entry, samples))
      is_needed = ahead.is_empty() and choices.all(picks => wynn(samples, picks) is none)
      if is_needed { found } else { ahead }
    }
  }
}

// Whether values that move one way had already passed the entry by the middle of the run.
fn is_behind<T: Scalar>(entry: Entry<T>, samples: [Sample<T>]) -> Bool {
  midway = samples[samples.size / 2].value.value
  is_rising = samples[samples.size - 1].value.value.minus(midway).roughly() > 0.0
  (entry.limit.minus(midway).roughly() < 0.0) == is_rising
}

fn choices_for(pattern: Pattern, count: Int, table_size: Size) -> List<Picks> {
  match pattern.convergence {
    :slower => spreads(count, table_size)
    else => strides(count, table_size)
  }
}

// Every value, every third, every ninth and so on. A ratio near 1 magnifies noise less when it's
// raised to a power, and an odd stride keeps alternating signs alternating.
fn strides(count: Int, table_size: Size) -> List<Picks> {
  var choices = List<Picks>(), stride = 1
  while 2 * stride < count {
    choices.push(
      List.filled_by(min(count.ceil_div(stride), table_size), at => count - 1 - at * stride)
    )
    stride *= 3
  }

  choices
}

// Every value, and then positions that fall by a larger and larger factor. Slow sequences have
// nearly equal neighbors, which magnify noise far more than values that are spread out.
fn spreads(count: Int, table_size: Size) -> List<Picks> {
  var choices = List<Picks>()
  for tenths in [10, 12, 15, 20] {
    var picks = Picks(), position = count
    while position >= 1 and picks.size < table_size {
      picks.push(position - 1)
      position = min(position - 1, (position * 10 + tenths / 2) / tenths)
    }

    choices.push_unique(picks)
  }

  choices
}

// Positions that halve exactly, from the latest that's a power of two or three times one.
fn doublings(count: Int, table_size: Size) -> Picks {
  var position = 1
  while 2 * position <= count { position *= 2 }
  if position + position / 2 <= count { position += position / 2 }

  var picks: Picks = [position - 1]
  while position % 2 == 0 and picks.size < table_size {
    position /= 2
    picks.push(position - 1)
  }

  picks
}

fn wynn<T: Scalar>(samples: [Sample<T>], picks: [Int]) -> Entry<T>? {
  values = picks.map(at => samples[at].value)
  columns = transforms.wynn(values)
  entry = try best_entry(columns, ends_when_exact: not ended_by_chance(columns, values))
  allowing_for_the_tail(entry, samples)
}

// The first column of Wynn's or Levin's table rests on one ratio. If the table skips values, a
// far-off early one can make that tiny, and the entry's correction and error with it. So the error
// has to allow for any further move that the latest values call for.
fn allowing_for_the_tail<T: Scalar>(take entry: Entry<T>, samples: [Sample<T>]) -> Entry<T>? {
  claim if (old entry).is_finite() and result is some(kept) { kept.is_finite() }

  if entry.depth > 1 { return entry }
  latest = samples[samples.size - 1].value
  shortfall = least_tail(samples) - distance(entry.limit, latest.value) - latest.noise
  if not (selection.safety * shortfall > entry.error) { return entry }
  Entry { ..entry, error: selection.safety * shortfall }.if_finite()
}

// How far the values have yet to go at their latest ratio, which is measured over as few of them as
// the noise allows.
fn least_tail<T: Scalar>(samples: [Sample<T>]) -> F64 {
  last = samples.size - 1
  var stride = 1
  while 2 * stride <= last {
    later = samples[last].value.sub(samples[last - stride].value)
    fall = samples[last - stride].value.sub(samples[last - 2 * stride].value).sub(later)
    if fall.stands_out() {
      least = max(later.size() - later.noise, 0.0)
      return least * (least / (fall.size() + fall.noise))
    }

    stride *= 3
  }

  0.0
}

// Two equal entries end Wynn's table before their column has a third. They were only equal by
// chance if the values go back far enough for a third, and it's clearly different.
fn ended_by_chance<T: Scalar>(columns: Columns<T>, values: [Noisy<T>]) -> Bool {
  depth = columns.size - 1
  [first, second] = columns[depth] else return false
  if first.sub(second).stands_out() { return false }

  // An entry rests on 2 * depth + 1 values, and the third does without the latest two.
  earlier = transforms.wynn(values[2..].first_items(2 * depth + 1))
  third = earlier.get(depth)?.first() else return false
  third.sub(second).stands_out(clear_margin)
}

// What Levin's transform takes the error to be like: the last change, or n times that.
type Remainder = t | u

fn levin<T: Scalar>(samples: [Sample<T>], picks: [Int], kind: Remainder) -> Entry<T>? {
  points = picks.filter_map(at => {
    node = step_at(samples, at)
    change = try samples[at].change
    remainder = match kind {
      :t => change
      :u => try change.div(node)
    }

    Point { value: samples[at].value, remainder, node }
  })

  allowing_for_the_tail(try best_entry(transforms.fit(points)), samples)
}

// Richardson's table removes the powers order, order + gap, order + 2 gap and so on of the step.
// The observed order is never exact, so the round orders near it are tried as well.
fn richardson<T: Scalar>(samples: [Sample<T>], picks: [Int], pattern: Pattern) -> List<Entry<T>> {
  claim every entry in result { entry.is_finite() }

  :power(observed) = pattern.order else return []
  var entries = List<Entry<T>>()
  if at_observed_order(samples, picks, observed, pattern.uncertainty) is some(entry) {
    entries.push(entry)
  }

  order = round_order(observed)
  if order > 0.0 and (observed - order).abs() < 0.15 * max(1.0, order / 2.0) {
    // Symmetric formulas, such as the trapezoid rule, have only even powers.
    gaps: List<Int> = if order.floor_mod(2.0) == 0.0 { [1, 2] } else { [1] }
    var found = gaps.filter_map(gap => best_entry(richardson_table(samples, picks, order, gap)))

    // While the order drifts past a round one, that one's table stands still at the wrong limit. So
    // it only counts then if it fits far too closely for chance.
    if (observed + pattern.drift_left - order).abs() > (observed - order).abs() + 0.02 {
      latest = samples[picks[0]].value.value
      found = found.filter(entry => entry.error <= 0.001 * distance(entry.limit, latest))
    }

    entries.append(found)
  }

  entries
}

fn round_order(observed: F64) -> F64 { (2.0 * observed).round() / 2.0 }

// With three values, the error is taken to be this many times the correction to the last. It's a
// little more than the 1.25 of the usual grid convergence index.
const three_value_safety = 1.5

// An order that was fitted to the values hides its own error from their table, so that's added.
fn at_observed_order<T: Scalar>(
  samples: [Sample<T>],
  picks: [Int],
  order: F64,
  uncertainty: F64,
) -> Entry<T>? {
  claim if result is some(entry) { entry.is_finite() }

  columns = richardson_table(samples, picks, order, gap: 1)
  latest = samples[picks[0]].value.value
  if samples.size == 3 {
    first = try columns.get(1)?.first()
    error = (three_value_safety + uncertainty) * distance(first.value, latest) + first.noise
    return Entry { limit: first.value, error, depth: 1 }.if_finite()
  }

  entry = try best_entry(columns)
  Entry { ..entry, error: entry.error + uncertainty * distance(entry.limit, latest) }.if_finite()
}

fn richardson_table<T: Scalar>(
  samples: [Sample<T>],
  picks: [Int],
  order: F64,
  gap: Int,
) -> Columns<T> {
  finest = step_at(samples, picks[0])
  transforms.fit(picks.filter_map(at => {
    step = try step_at(samples, at).div(finest)
    Point { value: samples[at].value, remainder: try step.pow(order), node: try step.pow(F64(gap)) }
  }))
}

// Richardson's estimate if it removes just the powers that the caller stated.
pub fn stated_estimate<T: Scalar>(
  samples: [Sample<T>],
  pattern: Pattern,
  powers: [F64],
  table_size: Size,
) -> Estimate<T>? {
  claim if result is some(made) {
    made.method == :richardson and made.limit.is_number() and made.error.is_finite()
  }

  claim if result is some(made) and samples.size == 3 {
    made.error >= 1.5 * distance(made.limit, samples[2].value.value)
  }

  if samples.size == 3 {
    made = try deepest(stated_table(samples, [2, 1, 0], powers), three_value_safety)
    return with_least_error(made, samples[2].value.value)
  }

  entries = choices_for(pattern, samples.size, table_size)
    .filter_map(picks => best_entry(stated_table(samples, picks, powers)))
  best = try entries.min_by(entry => entry.error)
  Estimate { method: :richardson, limit: best.limit, error: best.error, depth: best.depth }
}

// Nothing checks even the first power of two values, so they get twice the margin of three.
const two_value_safety = 3.0

// Richardson's estimate from just the last two values. Returns none if they have no steps.
pub fn estimate_from_last_two<T: Scalar>(samples: [Sample<T>], powers: [F64]) -> Estimate<T>? {
  claim if result is some(made) {
    made.limit.is_number()
      and made.error.is_finite()
      and made.error >= 0.0
      and (not is_three_grids(samples)
        or made.error >= 1.5 * distance(made.limit, samples[2].value.value))
  }

  last = samples.size - 1
  if samples[last].step is none { return none }
  made = try deepest(stated_table(samples, [last, last - 1], powers), two_value_safety)
  if is_three_grids(samples) { with_least_error(made, samples[2].value.value) } else { made }
}

// A few values leave nothing to measure an error by, so it's `safety` times the correction.
fn deepest<T: Scalar>(columns: Columns<T>, safety: F64) -> Estimate<T>? {
  claim if result is some(made) {
    made.method == :richardson
      and made.limit.is_number()
      and made.error.is_finite()
      and made.error >= 0.0
  }

  for depth in reverse 1..columns.size {
    entry = columns[depth][0]
    error = safety * distance(entry.value, columns[0][0].value) + entry.noise
    if 0.0 <= error < F64.infinity() {
      return Estimate { method: :richardson, limit: entry.value, error, depth }
    }
  }

  none
}

fn stated_table<T: Scalar>(samples: [Sample<T>], picks: [Int], powers: [F64]) -> Columns<T> {
  transforms.remove_powers(
    picks.map(at => samples[at].value),
    picks.map(at => step_at(samples, at)),
    continued(powers, picks.size - 1),
  )
}

// The first `count` powers. The list goes on by its last gap, or by 1 after a single power.
fn continued(powers: [F64], count: Size) -> List<F64> {
  last = powers.size - 1
  gap = if last == 0 { 1.0 } else { powers[last] - powers[last - 1] }
  List.filled_by(count, at => powers.get(at) else (powers[last] + gap * F64(at - last)))
}

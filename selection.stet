// Picks the entry of a table that can be trusted most, and estimates its error.
//
// Going deeper removes more of the error and magnifies more of the noise. An entry's error estimate
// has both parts, so the smallest one is at the depth where noise takes over.
import ./answer { Estimate, Method }
import ./noisy { Noisy, Scalar, distance }
import ./picks { skipped_by }
import ./transforms { Columns }

// A column can be still for a while by chance, most of all if the terms don't quite fit the
// transform. This margin costs about a digit, and was tuned on sums whose limits are known.
pub const safety = 8.0

pub data Entry<T: Scalar> { limit: T, error: F64, depth: Int }

pub spec fn Entry.is_finite(self) -> Bool { @limit.is_number() and @error.is_finite() }

// Returns none if the error is too large for a float.
pub fn Entry.if_finite(take self) -> Entry<T>? {
  if @error.is_finite() { self } else { none }
}

pub fn Entry.estimate_by(self, method: Method) -> Estimate<T> {
  Estimate { method, limit: @limit, error: @error, depth: @depth }
}

// The best entry of Richardson's or Levin's table, which `table_of` builds from any picks.
pub fn best_fit<T: Scalar>(picks: [Int], table_of: pure fn([Int]) -> Columns<T>) -> Entry<T>? {
  claim if result is some(entry) { entry.is_finite() }

  columns = table_of(picks)
  best_entry(columns, ends_when_exact: is_exact_fit_of_three(columns, picks, table_of))
}

// Whether the table has just three values, and they lie on one curve. If it skipped a value between
// them that's off the curve, they only do so by chance.
fn is_exact_fit_of_three<T: Scalar>(
  columns: Columns<T>,
  picks: [Int],
  table_of: pure fn([Int]) -> Columns<T>,
) -> Bool {
  [values, entries, ..] = columns else return false
  [first, second] = entries else return false
  if values.size != 3 or first.sub(second).stands_out() { return false }

  // Any value on the curve gives the same limit, when it's paired with the latest.
  not skipped_by(picks[..3]).any(at => {
    other = table_of([picks[0], at]).get(1)?.first() else return false
    other.sub(first).stands_out(margin_for(values[0]))
  })
}

// How many times their noise values like this one have to be off a curve, for that to be clear.
// Noise that's stated or guessed is a bound, but working out a float can round it many times over.
fn margin_for<T: Scalar>(value: Noisy<T>) -> F64 {
  if value.noise == 0.0 { 1.0 } else { 1.0 + 100.0 * (value.value.rounding() / value.noise) }
}

// Returns none if the table ended before it had an entry whose error can be estimated.
// `ends_when_exact` says that a column of two equal entries can be taken as exact. Those are a zero
// divisor in Wynn's table, and all that a table of three values has.
pub fn best_entry<T: Scalar>(columns: Columns<T>, ends_when_exact: Bool = false) -> Entry<T>? {
  claim if result is some(entry) { entry.is_finite() }
  claim if result is some(entry) {
    1 <= entry.depth < columns.size
      and identical(entry.limit, columns[entry.depth][0].value)
      and error_at(columns, entry.depth, ends_when_exact) == entry.error
  }

  // Every column is weighed, however short the table is.
  claim every depth in 1..columns.size {
    if error_at(columns, depth, ends_when_exact) is some(error) and error.is_finite() {
      result is some(entry) and entry.error <= error
    }
  }

  var best: Entry<T>? = none
  for depth in 1..columns.size {
    error = error_at(columns, depth, ends_when_exact) else continue
    if error.is_finite() and error < (best?.error else F64.infinity()) {
      best = Entry { limit: columns[depth][0].value, error, depth }
    }
  }

  best
}

// Estimates the error of a column's first entry from how the column is still moving.
fn error_at<T: Scalar>(columns: Columns<T>, depth: Int, ends_when_exact: Bool) -> F64? {
  claim if result is some(error) and error.is_finite() { columns[depth][0].value.is_number() }

  values = columns[0]
  column = columns[depth]
  entry = column[0]
  gain = distance(entry.value, columns[depth - 1][0].value)
  if column.size == 1 {
    return if depth == 1 { safety * gain + entry.noise } else { none }
  }

  // The values have this many moves like their last to go, and the column is taken to be no slower.
  last_move = values[0].sub(values[1])
  correction = entry.sub(values[0])
  moves_left = max(1.0, (try correction.value.over(last_move.value)).roughly().abs())

  move = entry.sub(column[1])
  if column.size == 2 {
    // Two entries can be equal by chance, as Levin's are for six terms of Leibniz's series. So they
    // only show that the column has stopped if the caller has ruled that out.
    if ends_when_exact and not move.stands_out() {
      return safety * (move.size() + entry.noise) * moves_left
    }

    return safety * max(move.size() * moves_left, gain) + entry.noise
  }

  // The last move may be small by chance, so the one before it counts too.
  earlier_move = column[1].sub(column[2])
  shrink = last_move.div(values[1].sub(values[2]))?.size() else 1.0
  drift = max(move.size(), earlier_move.size() * min(shrink, 1.0)) * moves_left
  safety * max(drift, own_tail(move, earlier_move, correction)) + entry.noise
}

// How far a column has to go at its own pace, which can be slower than that of the values. If it
// isn't slowing down at all, none of its correction to the latest value can be trusted.
fn own_tail<T: Scalar>(move: Noisy<T>, earlier_move: Noisy<T>, correction: Noisy<T>) -> F64 {
  if not move.stands_out() { return 0.0 }
  ratio = move.value.over(earlier_move.value)?.roughly() else return correction.size()
  if ratio >= 1.0 { correction.size() } else { move.size() * max(ratio, 0.0) / (1.0 - ratio) }
}

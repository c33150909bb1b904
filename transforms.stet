// Builds extrapolation tables. Each is fed the latest value first and works back from there, so its
// first entries rest on the best data, and a zero divisor among the early values costs only depth.
import ./noisy { Noisy, Scalar, whole }
import ./triangle { Triangle }

// Estimates of the limit, by depth. Column 0 holds the values themselves. In each column, entry 0
// uses the latest value, entry 1 does without it, and so on.
pub type Columns<T: Scalar> = List<List<Noisy<T>>>

// Wynn's epsilon algorithm. Column k is exact for a limit plus k geometric sequences.
pub fn wynn<T: Scalar>(values: [Noisy<T>]) -> Columns<T> {
  // Every estimate that the table had when it ended is there.
  claim every at, row in epsilon_table(values).rows {
    every depth in 0..(row.size + 1) / 2 {
      has_entry(result, depth, at - 2 * depth, row[2 * depth])
    }
  }

  // The odd columns are only working, and don't estimate the limit.
  columns = epsilon_table(values).columns()
  List.filled_by((columns.size + 1) / 2, depth => columns[2 * depth])
}

spec fn has_entry<T: Scalar>(columns: Columns<T>, depth: Int, at: Int, entry: Noisy<T>) -> Bool {
  0 <= depth < columns.size
    and 0 <= at < columns[depth].size
    and identical(columns[depth][at], entry)
}

fn epsilon_table<T: Scalar>(values: [Noisy<T>]) -> Triangle<Noisy<T>> {
  spec rows = result.rows

  claim rows.size <= values.size and every at, row in rows { identical(row[0], values[at]) }

  // The table takes in every value, unless it meets a zero divisor, and it never goes past one.
  claim if result.has_ended {
    is_zero_gap(rows[rows.size - 2], rows[rows.size - 1], rows[rows.size - 1].size - 1)
  } else {
    rows.size == values.size
  }

  claim every at in 1..rows.size {
    every depth in 0..rows[at].size - 1 { not is_zero_gap(rows[at - 1], rows[at], depth) }
  }

  var cells = Triangle<Noisy<T>>.new()
  for value in values { cells.add_row(value, next_epsilon) }
  cells
}

// Wynn's algorithm divides by the gap between a cell and the one above it.
spec fn is_zero_gap<T: Scalar>(above: [Noisy<T>], row: [Noisy<T>], depth: Int) -> Bool {
  whole<T>(1).div(row[depth].sub(above[depth])) is none
}

fn next_epsilon<T: Scalar>(above: [Noisy<T>], row: [Noisy<T>]) -> Noisy<T>? {
  last = row.size - 1
  inverse = try whole<T>(1).div(row[last].sub(above[last]))
  if last == 0 { inverse } else { above[last - 1].add(inverse) }
}

// A value that's taken to be `limit + remainder * P(node)`, for some unknown polynomial P.
pub data Point<T: Scalar> { value: Noisy<T>, remainder: Noisy<T>, node: Noisy<T> }

data Weighted<T: Scalar> { estimate: Noisy<T>, weight: Noisy<T> }

// Column k is exact if the polynomial has k coefficients. Richardson's and Levin's transforms are
// both this fit, with different remainders. It's Sidi's W-algorithm, arranged so that each entry is
// a small correction to a neighbor, which loses less to rounding.
pub fn fit<T: Scalar>(points: [Point<T>]) -> Columns<T> {
  // Every estimate that the table had when it ended is there.
  claim every at, row in weighted_table(points).rows {
    every depth, cell in row { has_entry(result, depth, at - depth, cell.estimate) }
  }

  weighted_table(points).columns().map(column => column.map(cell => cell.estimate))
}

fn weighted_table<T: Scalar>(points: [Point<T>]) -> Triangle<Weighted<T>> {
  spec rows = result.rows

  claim rows.size <= points.size
    and every at, row in rows { identical(row[0].estimate, points[at].value) }

  // The table takes in every point, unless it meets a zero divisor.
  claim if result.has_ended {
    next_weighted(points, rows[rows.size - 2], rows[rows.size - 1]) is none
  } else {
    rows.size == points.size or points[0].remainder.div(points[rows.size].remainder) is none
  }

  var cells = Triangle<Weighted<T>>.new()
  for at, point in points {
    invariant cells.rows.size == at and not cells.has_ended

    // Remainders and nodes are relative to the first, so that their units can't cause an overflow.
    weight = points[0].remainder.div(point.remainder) else break
    cells.add_row(
      Weighted { estimate: point.value, weight },
      (above, row) => next_weighted(points, above, row),
    )
    if cells.has_ended { break }
  }

  cells
}

fn next_weighted<T: Scalar>(
  points: [Point<T>],
  above: [Weighted<T>],
  row: [Weighted<T>],
) -> Weighted<T>? {
  spec later = above[row.size - 1]
  spec earlier = row[row.size - 1]
  spec gap = later.weight.sub(earlier.weight)
  spec width = points[above.size - row.size].node.sub(points[above.size].node)

  // It has three divisors, and nothing else keeps it from giving a cell.
  claim (result is not none)
    == (width.div(points[0].node) is some(share)
      and earlier.weight.div(gap) is not none
      and gap.div(share) is not none)

  span = points[above.size - row.size].node.sub(points[above.size].node)
  combine(above[row.size - 1], row[row.size - 1], try span.div(points[0].node))
}

fn combine<T: Scalar>(later: Weighted<T>, earlier: Weighted<T>, span: Noisy<T>) -> Weighted<T>? {
  gap = later.weight.sub(earlier.weight)
  correction = later.estimate.sub(earlier.estimate).mul(try earlier.weight.div(gap))
  Weighted { estimate: later.estimate.add(correction), weight: try gap.div(span) }
}

// Richardson's table for any powers at any steps, which `fit` can't build unless the powers are
// evenly spaced. Column k is exact for a limit plus the first k powers of the step. It's
// Brezinski's E-algorithm, in which each entry is a neighbor plus a share of their difference.
pub fn remove_powers<T: Scalar>(
  values: [Noisy<T>],
  steps: [Noisy<T>],
  powers: [F64],
) -> Columns<T> {
  require steps.size == values.size

  // Every estimate that the table had when it ended is there.
  claim every at, row in shared_table(values, shares_for(steps, powers)).rows {
    every depth, cell in row { has_entry(result, depth, at - depth, cell) }
  }

  shared_table(values, shares_for(steps, powers)).columns()
}

// The shares that lead from each column to the next. They stop at a zero divisor or an overflow.
fn shares_for<T: Scalar>(steps: [Noisy<T>], powers: [F64]) -> Columns<T> {
  var shares = Columns<T>(), rows = steps.size
  for power in powers {
    // The columns so far have changed this term of the error, just as they did the values.
    var term = until_none(rows, at => steps[at].div(steps[0])?.exact_pow(power))
    for earlier in shares {
      term =
        List.filled_by(max(term.size - 1, 0), at => shifted(term[at], term[at + 1], earlier[at]))
    }

    column = until_none(term.size - 1, at => term[at].div(term[at + 1].sub(term[at])))
    if column.is_empty() { break }
    rows = column.size + shares.size + 1
    shares.push(column)
  }

  shares
}

fn until_none<T: Scalar>(count: Int, number_at: fn(Int) -> Noisy<T>?) -> List<Noisy<T>> {
  var numbers = List<Noisy<T>>()
  for at in 0..count { numbers.push(number_at(at) else break) }
  numbers
}

fn shifted<T: Scalar>(later: Noisy<T>, earlier: Noisy<T>, share: Noisy<T>) -> Noisy<T> {
  later.add(later.sub(earlier).mul(share))
}

fn shared_table<T: Scalar>(values: [Noisy<T>], shares: Columns<T>) -> Triangle<Noisy<T>> {
  spec rows = result.rows

  claim rows.size <= values.size and every at, row in rows { identical(row[0], values[at]) }

  // The table takes in every value, unless it comes to a share that's missing.
  claim if result.has_ended {
    next_shifted(shares, rows[rows.size - 2], rows[rows.size - 1]) is none
  } else {
    rows.size == values.size
  }

  var cells = Triangle<Noisy<T>>.new()
  for value in values {
    cells.add_row(value, (above, row) => next_shifted(shares, above, row))
  }

  cells
}

fn next_shifted<T: Scalar>(shares: Columns<T>, above: [Noisy<T>], row: [Noisy<T>]) -> Noisy<T>? {
  depth = row.size - 1
  shifted(above[depth], row[depth], try shares.get(depth)?.get(above.size - row.size))
}

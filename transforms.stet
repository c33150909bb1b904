// Builds extrapolation tables. Each is fed the latest value first and works back from there, so its
// first entries rest on the best data, and a zero divisor among the early values costs only depth.
import ./noisy { Noisy, Scalar, whole }
import ./triangle { Triangle }

// Estimates of the limit, by depth. Column 0 holds the values themselves. In each column, entry 0
// uses the latest value, entry 1 does without it, and so on.
pub type Columns<T: Scalar> = List<List<Noisy<T>>>

// Wynn's epsilon algorithm. Column k is exact for a limit plus k geometric sequences.
pub fn wynn<T: Scalar>(values: [Noisy<T>]) -> Columns<T> {
  var cells = Triangle<Noisy<T>>.new()
  for value in values { cells.add_row(value, next_epsilon) }

  // The odd columns are only working, and don't estimate the limit.
  cells.columns().chunks(2).map(pair => pair[0])
}

fn next_epsilon<T: Scalar>(above: [Noisy<T>], row: [Noisy<T>]) -> Noisy<T>? {
  last = row.size - 1
  inverse = try whole<T>(1).div(row[last].sub(above[last]))
  if last == 0 { inverse } else { above[last - 1].add(inverse) }
}

// A value that's taken to be `limit + remainder * P(node)`, for some unknown polynomial P.
pub data Point<T: Scalar> { value: Noisy<T>, remainder: Noisy<T>, node: Noisy<T> }

data Weighted<T: Scalar> { estimate: Noisy<T>, weight: Noisy<T> }

// Column k is exact if the polynomial has k coefficients. Richardson's and Levin's transforms are
// both this fit, with different remainders. It's Sidi's W-algorithm, arranged so that each entry is
// a small correction to a neighbor, which loses less to rounding.
pub fn fit<T: Scalar>(points: [Point<T>]) -> Columns<T> {
  var cells = Triangle<Weighted<T>>.new()
  for point in points {
    // Remainders and nodes are relative to the first, so that their units can't cause an overflow.
    weight = points[0].remainder.div(point.remainder) else break
    cells.add_row(Weighted { estimate: point.value, weight }, (above, row) => {
      span = points[above.size - row.size].node.sub(point.node)
      combine(above[row.size - 1], row[row.size - 1], try span.div(points[0].node))
    })
  }

  cells.columns().map(column => column.map(cell => cell.estimate))
}

fn combine<T: Scalar>(later: Weighted<T>, earlier: Weighted<T>, span: Noisy<T>) -> Weighted<T>? {
  gap = later.weight.sub(earlier.weight)
  correction = later.estimate.sub(earlier.estimate).mul(try earlier.weight.div(gap))
  Weighted { estimate: later.estimate.add(correction), weight: try gap.div(span) }
}

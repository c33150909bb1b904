import ./fraction { Fraction }
import ./noisy { rounded }
import ./transforms { Point, fit, wynn }

// Fits a polynomial in 1/n to (1 + 1/n)^n, from n = count down, after rounding it to `places`.
fn compound_interest(count: Int, places: Int) -> Columns<F64> {
  fit(List.filled_by(count, back => {
    n = F64(count - back)
    value = rounded((1.0 + 1.0 / n).pow(n).round_to(places), 10.0.powi(-places))
    Point { value, remainder: rounded(1.0 / n), node: rounded(1.0 / n) }
  }))
}

test "the more noise there is, the sooner it stops" {
  var depth = 100
  for places in [14, 9, 4] {
    columns = compound_interest(12, places)
    best = best_entry(columns) else panic("the table has entries")
    expect (best.limit - 1.0.exp()).abs() <= best.error
    expect best.depth < depth
    depth = best.depth
  }
}

test "it stops short of entries that noise has ruined" {
  columns = compound_interest(20, 9)
  best = best_entry(columns) else panic("the table has entries")
  expect (columns[columns.size - 1][0].value - 1.0.exp()).abs() > 1.0
  expect (best.limit - 1.0.exp()).abs() <= best.error < 1e-3
}

test "a column that creeps isn't mistaken for one that has converged" {
  // Wynn's table hardly helps with 1/n, and its neighboring entries are close all the same.
  best = best_entry(wynn(List.filled_by(12, back => rounded(1.0 / F64(200 - back)))))
  expect best is some(entry) and 1e-4 < entry.limit <= entry.error
}

test "an exact column that has stopped has no error" {
  values = List.filled_by(6, back => rounded(Fraction(3).add(Fraction(2.pow(back), 64))))
  expect best_entry(wynn(values), ends_when_exact: true)
    == Entry { limit: Fraction(3), error: 0.0, depth: 1 }
}

expect best_entry(wynn([rounded(1.0), rounded(1.0), rounded(2.0)])) is none

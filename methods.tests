import math { pi }
import ./pattern { classify }
import ./samples { of_sequence, of_series }

fn of_terms(count: Int, term: fn(F64) -> F64) -> List<Estimate<F64>> {
  given = of_series(List.filled_by(count, at => term(F64(at + 1))))
  estimates(given, classify(given), 30)
}

fn all_cover(found: [Estimate<F64>], limit: F64) -> Bool {
  found.all(estimate => (estimate.limit - limit).abs() <= estimate.error)
}

test "an alternating series gets Wynn and Levin" {
  found = of_terms(15, n => (-1.0).pow(n + 1.0) / n)
  expect found.map(estimate => estimate.method) == [:wynn, :levin]
  expect all_cover(found, 2.0.ln()) and found.all(estimate => estimate.error < 1e-8)
}

test "a geometric series gets Wynn and Levin, even with a ratio near 1" {
  found = of_terms(500, n => 0.99.pow(n) / n)
  expect found.map(estimate => estimate.method) == [:wynn, :levin]
  expect all_cover(found, 100.0.ln()) and found.all(estimate => estimate.error < 1e-5)
}

test "a slower series gets all three" {
  found = of_terms(1000, n => 1.0 / (n * n))
  expect found.map(estimate => estimate.method) == [:richardson, :wynn, :levin]
  expect all_cover(found, pi * pi / 6.0) and found.all(estimate => estimate.error < 1e-6)
}

test "an irregular series gets only Wynn" {
  found = of_terms(30, n => n.sin() / n)
  expect found.map(estimate => estimate.method) == [:wynn]
  expect all_cover(found, (pi - 1.0) / 2.0) and found[0].error < 1e-4
}

test "a ratio that swings gets only Wynn" {
  found = of_terms(each(12, 15, 20), n => (-0.7).pow(n) + 0.2 * 0.4.pow(n))
  expect found.map(estimate => estimate.method) == [:wynn]
  expect all_cover(found, -0.7 / 1.7 + 0.2 * 0.4 / 0.6)
}

expect strides(10, 3) == [[9, 8, 7], [9, 6, 3]]
expect spreads(9, 5) == [[8, 7, 6, 5, 4], [8, 5, 3, 2, 1], [8, 4, 2, 1, 0]]
expect doublings(11, 30) == [7, 3, 1, 0]
expect doublings(13, 30) == [11, 5, 2]

expect continued([2.0], 3) == [2.0, 3.0, 4.0]
expect continued([1.5, 2.0, 4.0], 5) == [1.5, 2.0, 4.0, 6.0, 8.0]
expect continued([1.5, 2.0, 4.0], 2) == [1.5, 2.0]

fn stated(values: [F64], steps: [F64], powers: [F64], table_size: Size = 30) -> Estimate<F64> {
  given = of_sequence(values, steps)
  stated_estimate(given, classify(given), powers, table_size) else panic("there's an estimate")
}

test "three values lose two stated powers, and the error is 1.5 times the correction" {
  steps = [0.7, 0.3, 0.1]
  found = stated(steps.map(h => 5.0 + h.pow(1.5) + h.pow(2.5)), steps, [1.5])
  expect found.depth == 2 and (found.limit - 5.0).abs() < 1e-14
  expect 0.0 < found.error - 1.5 * (0.1.pow(1.5) + 0.1.pow(2.5)) < 1e-13
}

test "three values keep the first power if the second is a zero divisor" {
  steps = [0.7, 0.3, 0.1]
  found = stated(steps.map(h => 5.0 + h * h), steps, [2.0, 2.0000000000000004])
  expect found.depth == 1 and (found.limit - 5.0).abs() < 1e-14 and found.error >= 0.015
}

test "without steps, the stated powers are those of 1/n" {
  found = stated(List.filled_by(12, at => 5.0 + F64(at + 1).pow(-0.7)), [], [0.7])
  expect (found.limit - 5.0).abs() <= found.error < 1e-11
}

test "the stated estimate stops where noise takes over, or at the table's size" {
  steps = List.filled_by(40, at => 1.0 / F64(at + 1))
  values = steps.map(h => h.exp())
  found = stated(values, steps, [1.0])
  expect 4 <= found.depth < 20 and (found.limit - 1.0).abs() <= found.error < 1e-9
  table_size = each(3, 4, 5)
  small = stated(values, steps, [1.0], table_size)
  expect small.depth < table_size and found.error < (small.limit - 1.0).abs() <= small.error
}

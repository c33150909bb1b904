import math { pi }
import ./pattern { classify }
import ./samples { of_series }

fn of_terms(count: Int, term: fn(F64) -> F64) -> List<Estimate<F64>> {
  given = of_series(List.filled_by(count, at => term(F64(at + 1))))
  estimates(given, classify(given), 30)
}

fn all_cover(found: [Estimate<F64>], limit: F64) -> Bool {
  found.all(estimate => (estimate.limit - limit).abs() <= estimate.error)
}

test "an alternating series gets Wynn and Levin" {
  found = of_terms(15, n => (-1.0).pow(n + 1.0) / n)
  expect found.map(estimate => estimate.method) == [:wynn, :levin]
  expect all_cover(found, 2.0.ln()) and found.all(estimate => estimate.error < 1e-8)
}

test "a geometric series gets Wynn and Levin, even with a ratio near 1" {
  found = of_terms(500, n => 0.99.pow(n) / n)
  expect found.map(estimate => estimate.method) == [:wynn, :levin]
  expect all_cover(found, 100.0.ln()) and found.all(estimate => estimate.error < 1e-5)
}

test "a slower series gets all three" {
  found = of_terms(1000, n => 1.0 / (n * n))
  expect found.map(estimate => estimate.method) == [:richardson, :wynn, :levin]
  expect all_cover(found, pi * pi / 6.0) and found.all(estimate => estimate.error < 1e-6)
}

test "an irregular series gets only Wynn" {
  found = of_terms(30, n => n.sin() / n)
  expect found.map(estimate => estimate.method) == [:wynn]
  expect all_cover(found, (pi - 1.0) / 2.0) and found[0].error < 1e-4
}

test "a ratio that swings gets only Wynn" {
  found = of_terms(each(12, 15, 20), n => (-0.7).pow(n) + 0.2 * 0.4.pow(n))
  expect found.map(estimate => estimate.method) == [:wynn]
  expect all_cover(found, -0.7 / 1.7 + 0.2 * 0.4 / 0.6)
}

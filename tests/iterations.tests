// Fixed-point iterations that overshoot, so that their changes alternate.
import extrapolate { Answer }

fn iterate(start: F64, count: Int, next: fn(F64) -> F64) -> Answer<F64> {
  var values: List<F64> = [start]
  while values.size < count { values.push(next(values[values.size - 1])) }
  extrapolate.sequence(values)
}

fn alternates(answer: Answer<F64>, ratio: F64) -> Bool {
  found = answer.finding()
  found.convergence == :alternating
    and found.order is :ratio(shown)
    and (shown - ratio).abs() < 0.005
}

fn finds(answer: Answer<F64>, limit: F64) -> Bool {
  answer is :reliable(found) and (found.limit - limit).abs() <= found.error
}

test "cos x alternates, however long it's iterated" {
  answer = iterate(1.0, each(9, 10, 12, 20, 60), x => x.cos())
  expect alternates(answer, -0.6736) and finds(answer, 0.7390851332151607)
}

test "so do 1 + 1/x and exp(-x)" {
  count = each(12, 15, 20)
  expect alternates(iterate(1.0, count, x => 1.0 + 1.0 / x), -0.382)
  expect alternates(iterate(1.0, count, x => (-x).exp()), -0.5671)
}

test "sin(n)/n has no simple pattern" {
  terms = List.filled_by(40, at => F64(at + 1).sin() / F64(at + 1))
  expect extrapolate.series(terms).finding().convergence == :irregular
}

test "an iteration that ends up hopping between two values has no limit" {
  expect iterate(0.5, each(40, 60, 300), x => 3.05 * x * (1.0 - x)) fails :not_converging
}

// Fixed-point iterations that overshoot, so that their changes alternate.
import extrapolate { Answer }
import ./judging { finds }

fn iterate(start: F64, count: Int, next: fn(F64) -> F64) -> Answer<F64> {
  var values: List<F64> = [start]
  while values.size < count { values.push(next(values[values.size - 1])) }
  extrapolate.sequence(values)
}

fn alternates(answer: Answer<F64>, ratio: F64) -> Bool {
  found = answer.finding()
  found.convergence == :alternating
    and found.order is :ratio(shown)
    and (shown - ratio).abs() < 0.005
}

test "cos x alternates, however long it's iterated" {
  answer = iterate(1.0, each(9, 10, 12, 20, 60), x => x.cos())
  expect alternates(answer, -0.6736) and finds(answer, 0.7390851332151607)
}

test "so do 1 + 1/x and exp(-x)" {
  count = each(12, 15, 20)
  expect alternates(iterate(1.0, count, x => 1.0 + 1.0 / x), -0.382)
  expect alternates(iterate(1.0, count, x => (-x).exp()), -0.5671)
}

test "sin(n)/n has no simple pattern" {
  terms = List.filled_by(40, at => F64(at + 1).sin() / F64(at + 1))
  expect extrapolate.series(terms).finding().convergence == :irregular
}

test "an iteration that ends up hopping between two values has no limit" {
  expect iterate(0.5, each(40, 60, 300), x => 3.05 * x * (1.0 - x)) fails :not_converging

  // Only rounding moves the first of these, and the second still wobbles about its cycle.
  expect iterate(0.72, 210, x => 3.33 * x * (1.0 - x)) fails :not_converging
  expect iterate(0.92, 80, x => 3.42 * x * (1.0 - x)) fails :not_converging
}

type Slope = Int where 5 <= it <= 90
type Count = Int where 12 <= it <= 120

// Near its fixed point, any smooth map is a slope and a bend.
test "any iteration that overshoots and converges reports its slope" (
  slope: Slope,
  bend: i8,
  limit: i8,
  count: Count,
) {
  ratio = -F64(slope) / 100.0
  fixed = F64(limit) / 7.0
  answer = iterate(fixed + 0.1, count, x => {
    off = x - fixed
    fixed + off * (ratio + off * F64(bend) / 256.0)
  })

  expect alternates(answer, ratio) and finds(answer, fixed)
}

type Growth = Int where 305 <= it <= 344
type Start = Int where 1 <= it <= 99
type LongCount = Int where 80 <= it <= 400

// The logistic map has a cycle of two values at each of these rates.
test "any cycle of two values is refused" (rate: Growth, start: Start, count: LongCount) {
  expect iterate(
    F64(start) / 100.0,
    count,
    x => F64(rate) / 100.0 * x * (1.0 - x),
  ) fails :not_converging
}

fn is_irregular(count: Int, size: fn(F64) -> F64) -> Bool {
  terms = List.filled_by(count, at => (-1.0).powi(at) * size(F64(at + 1)))
  extrapolate.series(terms).finding().convergence == :irregular
}

test "a ratio that keeps swinging, or that heads for -1, is still irregular" {
  count = each(20, 31, 40)
  expect is_irregular(count, n => 0.7.pow(n) * (1.0 + 0.1 * n.sin()))
  expect is_irregular(count, n => 0.5.pow(n) * n * (5.0 + (-1.0).pow(n)))
  expect is_irregular(count, n => 1.0 / n + (-1.0).pow(n) / (n * n + 1.0))
}

type SteepSlope = Int where 50 <= it <= 90
type Bend = Int where 16 <= it <= 128
type ShortCount = Int where 12 <= it <= 20

// In a longer run, or with less of a bend, the swings sink into the rounding.
test "while an iteration's ratio swings, only Wynn's table is used" (
  slope: SteepSlope,
  bend: Bend,
  count: ShortCount,
) {
  answer = iterate(0.1, count, x => x * (x * F64(bend) / 256.0 - F64(slope) / 100.0))
  expect answer.finding().estimates.map(estimate => estimate.method) == [:wynn]
}

import math { pi }
import ./tests/judging { Steps, finds, first, fractions, has_order, trapezoid_study }

test "twenty terms give the sum of 1/n² to eight places" {
  answer = series(first(20, n => 1.0 / (n * n)))
  expect finds(answer, pi * pi / 6.0, 1e-8)
  expect answer.finding().convergence == :slower
  expect answer.finding().order is :power(order) and (order - 1.0).abs() < 0.01
}

test "a sequence needn't come from a series" {
  expect finds(sequence(first(20, n => (1.0 + 1.0 / n).pow(n))), 1.0.exp(), 1e-6)
}

test "fractions go beyond the precision of floats" {
  terms = List.filled_by(30, n => Fraction(4 * (-1).pow(n), 2 * n + 1))
  expect exact_series(terms) is :reliable(found)
    and found.limit.to_fixed(30) == "3.141592653589793238462643383280"
    and 0.0 < found.error < 1e-30
}

test "a telescoping sum comes out exactly" {
  values = List.filled_by(8, n => Fraction(n + 1, n + 2))
  expect exact_sequence(values) is :reliable(found)
    and found.limit == Fraction(1)
    and found.error == 0.0
}

test "values that have stopped are their own limit" {
  expect "{exact_sequence(fractions([5, 3, 2, 2, 2]))}" == "2 ± 0 (settled)"
  expect finds(series([1.0, 0.5, 0.25, 0.0, 0.0], noise: 0.0), 1.75, 1e-13)
}

test "zero terms are passed over" {
  expect finds(series(first(30, n => n.floor_mod(2.0) / (n * n))), pi * pi / 8.0, 1e-7)
}

test "a zero divisor leaves the exact entries before it" {
  terms = List.filled_by(12, n => Fraction(1, 2.pow(n)).add(Fraction(1, (-3).pow(n))))
  expect exact_series(terms) is :reliable(found)
    and found.limit == Fraction(11, 4)
    and found.error == 0.0
}

test "four terms are too few to trust" {
  expect series(first(4, n => 1.0 / (n * n))) is :unreliable(_, :no_steady_pattern)
}

expect series(first(50, n => 1.0 / n)) fails :not_converging
expect series([1.0, F64.nan(), 0.25]) fails :not_finite(1)

test "three resolutions give a limit and an order" {
  answer = trapezoid_study([10, each(15, 20), 40], x => x.exp())
  expect finds(answer, 1.0.exp() - 1.0, 2e-4) and has_order(answer, 2.0, within: 0.05)
  expect (answer.finding().limit - (1.0.exp() - 1.0)).abs() < 1e-7
}

test "halved steps get all three methods, and Romberg's precision" {
  answer = trapezoid_study([1, 2, 4, 8, 16, 32], x => x.exp())
  expect finds(answer, 1.0.exp() - 1.0, 1e-12) and has_order(answer, 2.0, within: 0.05)
  expect answer.finding().convergence == :geometric
  expect answer.finding().estimates.map(estimate => estimate.method) == Method.all
}

test "uneven steps get only Richardson, even if a change grows" {
  answer = trapezoid_study([8, 9, 20, 25, 60], x => x.exp())
  expect finds(answer, 1.0.exp() - 1.0, 1e-10) and has_order(answer, 2.0, within: 0.05)
  expect answer.finding().estimates.map(estimate => estimate.method) == [:richardson]
}

test "a singularity shows up as a lower order" {
  answer = trapezoid_study([8, 16, 32, 64, 128, 256, 512], x => x.sqrt())
  expect finds(answer, 2.0 / 3.0, 1e-7) and has_order(answer, 1.5, within: 0.05)
}

test "a polynomial in exact steps gives its exact constant" {
  steps = [7, 5, 4, 2, 1].map(n => Fraction(n, 100))
  values = steps.map(h => Fraction(1, 3).add(h.mul(h).mul(Fraction(1).add(h))))
  expect exact_sequence(values, steps) is :reliable(found) and found.limit == Fraction(1, 3)
}

test "results that swing or change order aren't trusted" {
  expect sequence([1.0, 1.5, 1.4], [4.0, 2.0, 1.0], noise: 0.0)
    is :unreliable(_, :no_steady_pattern)
  expect sequence([1.0, 1.5, 1.9, 1.95], [8.0, 4.0, 2.0, 1.0]) is :unreliable(_, _)
}

expect sequence([1.0, 2.0, 3.0], steps: [4.0, 2.0, 1.0]) fails :not_converging

type TermCount = Int where 3 <= it <= 12
type Margin = u8 where it > 0

fn powers(first: Fraction, ratio: Fraction, count: Int) -> List<Fraction> {
  var terms: List<Fraction> = [first]
  while terms.size < count { terms.push(terms[terms.size - 1].mul(ratio)) }
  terms
}

test "a geometric series gives its exact sum" (
  first: i8,
  top: i8,
  margin: Margin,
  count: TermCount,
) {
  bottom = Int(top).abs() + margin
  terms = powers(Fraction(first, 7), Fraction(top, bottom), count)
  sum = Fraction(Int(first) * bottom, 7 * (bottom - top))
  expect exact_series(terms) is :reliable(found) and found.limit == sum and found.error == 0.0

  var sums: List<Fraction> = [Fraction(0)]
  for term in terms { sums.push(sums[sums.size - 1].add(term)) }

  expect exact_sequence(sums) is :reliable(again) and again.limit == sum
}

test "a ratio that a float would round to 1 still gives the exact sum" {
  huge = Int.max_value()
  terms = powers(Fraction(1), Fraction(huge - 1, huge), 3)
  expect exact_series(terms) is :reliable(found) and found.limit == Fraction(huge)
}

test "three values alone aren't taken to be exactly geometric" {
  answer = exact_sequence([Fraction(1), Fraction(3, 2), Fraction(7, 4)])
  expect answer is :unreliable(found, _) and found.limit == Fraction(2) and found.error > 0.0
}

expect "{exact_series(powers(Fraction(1), Fraction(-1, 4), 3))}"
  == "4/5 ± 0 (alternating, ratio -0.25)"

expect exact_series(powers(Fraction(1), Fraction(each(-2, -1, 1, 2)), 8)) fails :not_converging
expect exact_series(powers(Fraction(1), Fraction(1, 2), 3), [Fraction(1)]) fails :wrong_step_count

test "two entries that are equal by chance don't pass for an exact answer" {
  sums = [1.0, 2.0 / 3.0, 13.0 / 15.0, 76.0 / 105.0, 263.0 / 315.0, 2578.0 / 3465.0]
  expect finds(sequence(sums), pi / 4.0, 0.01)
}

test "the methods agree on a quadratic in halved steps" {
  steps = Steps.halved.list(9, from: 0.5)
  expect finds(sequence(steps.map(h => 2.0 + h - 3.0 * h * h), steps), 2.0, 1e-13)
}

test "evenly spaced resolutions give the order of Runge and Kutta's method" {
  steps = first(each(3, 4, 5, 6), n => 0.1 / n)
  values =
    steps.map(h => (1.0 + h + h.powi(2) / 2.0 + h.powi(3) / 6.0 + h.powi(4) / 24.0).pow(1.0 / h))
  answer = sequence(values, steps)
  expect finds(answer, 1.0.exp(), 1e-7)
  expect answer.finding().order is :power(order) and (order - 4.0).abs() < 0.1
}

test "results that were rounded don't get more digits than they have" {
  places = each(5, 8, 11)
  values = first(each(10, 40, 200), n => (1.0 + 1.0 / n).pow(n).round_to(places))
  answer = sequence(values)
  expect (answer.finding().limit - 1.0.exp()).abs()
    <= answer.finding().error
    < 10.0.powi(2 - places / 2)
  expect answer == sequence(values, noise: F64.from_decimal(5, -places - 1))
}

test "stating the noise overrides the look of the digits" {
  values = [1.1111, 1.2222, 1.3333, 1.3333, 1.3333]
  expect sequence(values).finding().error >= 0.00005
  expect finds(sequence(values, noise: 0.0), 1.3333, 1e-14)
}

test "a zero divisor at the latest term leaves the entries of the earlier ones" {
  answer = exact_series(fractions([81, -27, 9, -3, 1, 1]))
  expect answer is :unreliable(found, :latest_unused)
    and found.limit == Fraction(243, 4)
    and found.error > 0.0
}

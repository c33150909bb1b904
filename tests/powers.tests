// The caller states the powers of the step in the error.
import extrapolate { Answer, Fraction, sequence, series }
import ./judging { Steps, finds, fractions, trapezoid_study }

const three_steps: List<F64> = [0.5, 0.25, 0.125]

fn order_of(answer: Answer<F64>) -> F64 {
  :power(order) = answer.finding().order else panic("the order is a power")
  order.round_to(2)
}

test "three grids that show their order lose two powers" {
  answer = sequence([1.753931, 1.727222, 1.720519], three_steps, powers: [2.0, 4.0])
  expect answer is :reliable(found)
    and found.limit.round_to(7) == 1.7182824
    and 0.00335 <= found.error <= 0.0034
  expect order_of(answer) == 1.99
}

test "a first-order scheme doesn't pass for a second-order one" {
  values = [5.0844, 5.0352, 5.0106]
  baseline = sequence(values, three_steps)
  expect baseline.finding().limit.round_to(9) == 4.986 and order_of(baseline) == 1.0
  expect sequence(values, three_steps, powers: [2.0])
    == :unreliable(baseline.finding(), :powers_unconfirmed)
  expect sequence(values, three_steps, powers: [1.0]) is :reliable(found)
    and found.limit.round_to(9) == 4.986
}

test "the observed order may differ from the first power by a tenth of that power" {
  power = each(0.5, 2.0, 8.0)
  (share, is_confirmed) = each((0.899, false), (0.901, true), (1.099, true), (1.101, false))
  values = three_steps.map(h => 0.7.sqrt() + h.pow(share * power))
  expect (sequence(values, three_steps, powers: [power]) is :reliable(_)) == is_confirmed
}

test "unevenly spaced powers are removed at any steps" {
  doubled = [1, 2, 4, 8, 16, 32]
  powers = [1.5, 2.0, 4.0]
  expect trapezoid_study(doubled, x => x.sqrt()).finding().error.round_to(5) == 9e-5
  expect finds(trapezoid_study(doubled, x => x.sqrt(), powers), 2.0 / 3.0, 1e-6)
  expect finds(trapezoid_study([2, 3, 4, 6, 8, 12], x => x.sqrt(), powers), 2.0 / 3.0, 1e-5)
}

test "fractions lose whole powers exactly" {
  resolutions = [2, 3, 5, 7, 11]
  values = resolutions.map(n => Fraction(2 * n.pow(5) + 3 * n.pow(3) - 1, n.pow(5)))
  steps = resolutions.map(n => Fraction(1, n))
  expect extrapolate.exact_sequence(values, steps, powers: [2.0, 5.0]) is :reliable(found)
    and found.limit == Fraction(2)
    and found.error == 0.0
}

test "exact geometric sums and settled values ignore valid powers" {
  halves = [Fraction(1), Fraction(1, 2), Fraction(1, 4)]
  steps: List<Fraction> = if each(true, false) { halves } else { [] }
  expect extrapolate.exact_series(halves, steps, powers: [3.0]) is :reliable(found)
    and found.limit == Fraction(2)
    and found.error == 0.0

  sums = fractions([0, 4, 6, 7])
  expect extrapolate.exact_sequence(sums, powers: [3.0]) == extrapolate.exact_sequence(sums)
  expect sequence([1.5, 1.5, 1.5], three_steps, powers: [3.0]) is :reliable(settled)
    and settled == sequence([1.5, 1.5, 1.5], three_steps).finding()
}

test "so do those that later values were left out of" {
  terms = fractions([9, -3, 1, 50, -400])
  steps = fractions([9, 8, 7, 6, 5])
  expect extrapolate.exact_series(terms, steps, powers: [2.0])
    == extrapolate.exact_series(terms, steps)
  values = [1001.0, 1001.0, 1002.0, 1003.0]
  expect sequence(values, Steps.halved.list(4, from: 0.5), powers: [2.0])
    == sequence(values, Steps.halved.list(4, from: 0.5))
}

test "a table that fits confirms powers that the order doesn't show yet" {
  terms = Steps.even.list(50).map(h => h * h + 0.01 * h.pow(1.5))
  answer = series(terms, powers: [0.5, 1.0])
  expect finds(answer, 1.671057820335, 0.0001) and order_of(answer) == 0.95
  expect series(terms) is :reliable(baseline)
    and (baseline.limit - 1.671057820335).abs() > baseline.error
}

test "the stated estimate joins the other methods, which may disagree with it" {
  steps = Steps.even.list(20)
  values = steps.map(h => 2.0 + h * h - 0.1 * h)
  expect sequence(values, steps, powers: [1.0]) is :unreliable(found, :methods_disagree)
    and found.estimates[0].method == :richardson
    and (found.estimates[0].limit - 2.0).abs() < 1e-9
    and found.estimates[1..] == sequence(values, steps).finding().estimates
}

test "the powers are checked on the values that are kept, and applied to them" {
  steps = Steps.halved.list(40, from: 0.5)
  values = steps.map(h => ((1.0 + h).sin() - 1.0.sin()) / h)
  baseline = sequence(values, steps)
  expect sequence(values, steps, powers: [1.0]) is :unreliable(found, :later_left_out)
    and (found.limit - 1.0.cos()).abs() < 1e-9
    and found.estimates[0] != baseline.finding().estimates[0]
  expect sequence(values, steps, powers: [2.0]) == baseline
}

test "alternating terms don't confirm a power by their order" {
  terms = List.filled_by(each(20, 32), at => (-1.0).powi(at + 1) / F64(at + 1))
  expect order_of(series(terms)) == 1.0
  expect series(terms, powers: [1.0]) == :unreliable(series(terms).finding(), :powers_unconfirmed)
}

test "three values whose correction is 0 by chance confirm nothing" {
  values = fractions([3, 1, 0])
  steps = fractions([3, 2, 1])
  expect extrapolate.exact_sequence(values, steps, powers: [1.0])
    is :unreliable(_, :powers_unconfirmed)
}

expect sequence([1.0, 2.0, 3.0], [4.0, 2.0, 1.0], powers: [2.0]) fails :not_converging

test "a bad power is refused with its position, whatever the values" {
  (powers, position) = each<(List<F64>, Int)>(
    ([2.0, 2.0], 1),
    ([2.0, 21.0], 1),
    ([1.0, 3.0, 2.0], 2),
    ([0.0], 0),
    ([0.0199], 0),
    ([F64.nan()], 0),
    ([2.0, F64.infinity()], 1),
  )

  floats = each([1.753931, 1.727222, 1.720519], [1.0, 1.0, 1.0], [1.0, 0.5, 0.25])
  fractions = floats.filter_map(x => Fraction.of_float(x))
  expect sequence(floats, three_steps, powers: powers) fails :bad_power(position)
  expect series(floats, powers: powers) fails :bad_power(position)
  expect extrapolate.exact_sequence(fractions, powers: powers) fails :bad_power(position)
  expect extrapolate.exact_series(fractions, powers: powers) fails :bad_power(position)
}

expect sequence([1.0, 1.0, 1.0], powers: [0.02, 20.0]) is :reliable(_)

test "two values with their steps and a power get a limit, and a doubt" {
  values = [1.727222, 1.720519]
  expect sequence(values, [0.25, 0.125], powers: [2.0]) is :unreliable(found, :too_few_to_check)
    and found.limit.round_to(7) == 1.7182847
    and 0.0067 <= found.error <= 0.0068
    and found.convergence == :irregular
    and found.order is :unknown
  expect sequence(values, [0.25, 0.125]) fails :too_few_values
  expect sequence(values, powers: [2.0]) fails :too_few_values
  expect sequence(values[..1], [0.25], powers: [2.0]) fails :too_few_values
  expect sequence([], powers: [2.0]) fails :too_few_values
}

test "so do two fractions, and two terms of a series" {
  steps = [Fraction(1, 2), Fraction(1, 3)]
  answer = extrapolate.exact_sequence([Fraction(10), Fraction(5)], steps, powers: [2.0, 4.0])
  expect "{answer}" == """
    1 ± 12 (irregular)
    unreliable: there are too few values to check the powers
      Richardson: 1 ± 12
    """
  expect extrapolate.exact_series([Fraction(10), Fraction(-5)], steps, powers: [2.0]) == answer
  expect series([10.0, -5.0], [3.0, 2.0], noise: 0.0, powers: [2.0]).finding().limit.round_to(12)
    == 1.0
}

test "the error of two values has what their noise can add" {
  found = sequence([4.0, 1.0], [2.0, 1.0], noise: 0.3, powers: [2.0]).finding()
  expect found.error.round_to(12) == 3.5
}

test "that of two equal values comes from their guessed rounding alone" {
  expect sequence([2.5, 2.5], [2.0, 1.0], powers: [2.0]) is :unreliable(found, :too_few_to_check)
    and found.limit == 2.5
    and found.error.round_to(4) == 0.0833
  expect sequence([2.5, 2.5], [2.0, 1.0], noise: 0.0, powers: [2.0]).finding().error < 1e-14
}

test "two values are checked like any others" {
  expect sequence([1.0, F64.nan()], [2.0, 1.0], powers: [2.0]) fails :not_finite(1)
  expect sequence([1.0, 2.0], [1.0, 2.0], powers: [2.0]) fails :bad_step(1)
  expect sequence([1.0, 2.0], [2.0], powers: [2.0]) fails :wrong_step_count
  expect sequence([1.0, 2.0], [2.0, 1.0], noise: -1.0, powers: [2.0]) fails :bad_noise
  expect sequence([1.0, 2.0], [1.0000000000000002, 1.0], powers: [2.0]) fails :too_few_values
}

test "a longer call that's too few values gets the answer of its last two" {
  values = [2.31, 2.35, 2.36]
  steps = [1.0, 0.5, 0.25]
  expect sequence(values, steps) fails :too_few_values
  expect sequence(values, powers: [2.0]) fails :too_few_values
  expect sequence(values, steps, powers: [2.0]) is :unreliable(found, :too_few_to_check)
    and found.limit.round_to(5) == 2.36333
    and 0.01 <= found.error <= 0.05
    and found == sequence(values[1..], steps[1..], powers: [2.0]).finding()
}

test "three values at the wrong order get the error of their last two" {
  values = [0.97, 0.999375, 1.000703]
  expect sequence(values, three_steps) is :reliable(baseline)
    and baseline.limit.round_to(6) == 1.000766
    and baseline.error.round_to(6) == 0.000095
  answer = sequence(values, three_steps, powers: [2.0])
  expect answer is :unreliable(found, :powers_unconfirmed)
    and found.limit == sequence(values, three_steps).finding().limit
    and 0.00132 <= found.error <= 0.0014
  expect order_of(answer) == 4.47

  // The same goes for three that are kept from more.
  expect sequence(values + [7.0], Steps.halved.list(4, from: 0.5), powers: [2.0])
      is :unreliable(kept, :later_left_out)
    and 0.00132 <= kept.error <= 0.0014
}

test "confirmed powers don't lift the doubt from rounded terms that level off" {
  terms = Steps.even.list(200).map(h => max(h * h, 0.00012).round_to(5))
  baseline = series(terms)
  expect baseline is :unreliable(_, :no_steady_pattern)
  expect series(terms, powers: [1.0]) is :unreliable(found, :no_steady_pattern)
    and found.estimates != baseline.finding().estimates
}

test "a difference that wavers in its rounding stays reliable with its powers" {
  steps = Steps.halved.list(14, from: 0.5)
  values = steps.map(h => ((1.0 + h).sin() - (1.0 - h).sin()) / (2.0 * h))
  expect finds(sequence(values, steps, powers: [2.0, 4.0]), 1.0.cos(), 1e-12)
  expect sequence(values, steps, powers: [3.0])
    == :unreliable(sequence(values, steps).finding(), :powers_unconfirmed)
}

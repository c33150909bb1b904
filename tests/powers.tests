// The caller states the powers of the step in the error.
import extrapolate { Answer, Fraction, sequence, series }

const three_steps: List<F64> = [0.5, 0.25, 0.125]

fn halvings(count: Int) -> List<F64> { List.filled_by(count, at => 0.5.powi(at + 1)) }

fn even_steps(count: Int) -> List<F64> { List.filled_by(count, at => 1.0 / F64(at + 1)) }

fn order_of(answer: Answer<F64>) -> F64 {
  :power(order) = answer.finding().order else panic("the order is a power")
  order.round_to(2)
}

fn finds(answer: Answer<F64>, truth: F64, within: F64) -> Bool {
  answer is :reliable(found) and (found.limit - truth).abs() <= found.error < within
}

test "three grids that show their order lose two powers" {
  answer = sequence([1.753931, 1.727222, 1.720519], three_steps, powers: [2.0, 4.0])
  expect answer is :reliable(found)
    and found.limit.round_to(7) == 1.7182824
    and 0.00335 <= found.error <= 0.0034
  expect order_of(answer) == 1.99
}

test "a first-order scheme doesn't pass for a second-order one" {
  values = [5.0844, 5.0352, 5.0106]
  plain = sequence(values, three_steps)
  expect plain.finding().limit.round_to(9) == 4.986 and order_of(plain) == 1.0
  expect sequence(values, three_steps, powers: [2.0])
    == :unreliable(plain.finding(), :powers_unconfirmed)
  expect sequence(values, three_steps, powers: [1.0]) is :reliable(found)
    and found.limit.round_to(9) == 4.986
}

test "the observed order may differ from the first power by a tenth of that power" {
  power = each(0.5, 2.0, 8.0)
  (share, is_confirmed) = each((0.899, false), (0.901, true), (1.099, true), (1.101, false))
  values = three_steps.map(h => 0.7.sqrt() + h.pow(share * power))
  expect (sequence(values, three_steps, powers: [power]) is :reliable(_)) == is_confirmed
}

fn trapezoid_of_root(panels: [Int], powers: [F64]) -> Answer<F64> {
  values = panels.map(count => {
    (List.filled_by(count, at => (F64(at) / F64(count)).sqrt()).sum() + 0.5) / F64(count)
  })

  sequence(values, panels.map(count => 1.0 / F64(count)), powers: powers)
}

test "unevenly spaced powers are removed at any steps" {
  expect trapezoid_of_root([1, 2, 4, 8, 16, 32], []).finding().error.round_to(5) == 9e-5
  expect finds(trapezoid_of_root([1, 2, 4, 8, 16, 32], [1.5, 2.0, 4.0]), 2.0 / 3.0, 1e-6)
  expect finds(trapezoid_of_root([2, 3, 4, 6, 8, 12], [1.5, 2.0, 4.0]), 2.0 / 3.0, 1e-5)
}

test "fractions lose whole powers exactly" {
  resolutions = [2, 3, 5, 7, 11]
  values = resolutions.map(n => Fraction(2 * n.pow(5) + 3 * n.pow(3) - 1, n.pow(5)))
  steps = resolutions.map(n => Fraction(1, n))
  expect extrapolate.exact_sequence(values, steps, powers: [2.0, 5.0]) is :reliable(found)
    and found.limit == Fraction(2)
    and found.error == 0.0
}

test "exact geometric sums and settled values ignore valid powers" {
  halves = [Fraction(1), Fraction(1, 2), Fraction(1, 4)]
  steps: List<Fraction> = if each(true, false) { halves } else { [] }
  expect extrapolate.exact_series(halves, steps, powers: [3.0]) is :reliable(found)
    and found.limit == Fraction(2)
    and found.error == 0.0

  sums = [0, 4, 6, 7].map(n => Fraction(n))
  expect extrapolate.exact_sequence(sums, powers: [3.0]) == extrapolate.exact_sequence(sums)
  expect sequence([1.5, 1.5, 1.5], three_steps, powers: [3.0]) is :reliable(settled)
    and settled == sequence([1.5, 1.5, 1.5], three_steps).finding()
}

test "so do those that later values were left out of" {
  terms = [9, -3, 1, 50, -400].map(n => Fraction(n))
  steps = [9, 8, 7, 6, 5].map(n => Fraction(n))
  expect extrapolate.exact_series(terms, steps, powers: [2.0])
    == extrapolate.exact_series(terms, steps)
  values = [1001.0, 1001.0, 1002.0, 1003.0]
  expect sequence(values, halvings(4), powers: [2.0]) == sequence(values, halvings(4))
}

test "a table that fits confirms powers that the order doesn't show yet" {
  terms = even_steps(50).map(h => h * h + 0.01 * h.pow(1.5))
  answer = series(terms, powers: [0.5, 1.0])
  expect finds(answer, 1.671057820335, 0.0001) and order_of(answer) == 0.95
  expect series(terms) is :reliable(plain) and (plain.limit - 1.671057820335).abs() > plain.error
}

test "the stated estimate joins the other methods, which may disagree with it" {
  steps = even_steps(20)
  values = steps.map(h => 2.0 + h * h - 0.1 * h)
  expect sequence(values, steps, powers: [1.0]) is :unreliable(found, :methods_disagree)
    and found.estimates[0].method == :richardson
    and (found.estimates[0].limit - 2.0).abs() < 1e-9
    and found.estimates[1..] == sequence(values, steps).finding().estimates
}

test "the powers are checked on the values that are kept, and applied to them" {
  steps = halvings(40)
  values = steps.map(h => ((1.0 + h).sin() - 1.0.sin()) / h)
  plain = sequence(values, steps)
  expect sequence(values, steps, powers: [1.0]) is :unreliable(found, :later_left_out)
    and (found.limit - 1.0.cos()).abs() < 1e-9
    and found.estimates[0] != plain.finding().estimates[0]
  expect sequence(values, steps, powers: [2.0]) == plain
}

test "alternating terms don't confirm a power by their order" {
  terms = List.filled_by(each(20, 32), at => (-1.0).powi(at + 1) / F64(at + 1))
  expect order_of(series(terms)) == 1.0
  expect series(terms, powers: [1.0]) == :unreliable(series(terms).finding(), :powers_unconfirmed)
}

test "three values whose correction is 0 by chance confirm nothing" {
  values = [3, 1, 0].map(n => Fraction(n))
  steps = [3, 2, 1].map(n => Fraction(n))
  expect extrapolate.exact_sequence(values, steps, powers: [1.0])
    is :unreliable(_, :powers_unconfirmed)
}

expect sequence([1.0, 2.0, 3.0], [4.0, 2.0, 1.0], powers: [2.0]) fails :not_converging

test "a bad power is refused with its position, whatever the values" {
  (powers, position) = each<(List<F64>, Int)>(
    ([2.0, 2.0], 1),
    ([2.0, 21.0], 1),
    ([1.0, 3.0, 2.0], 2),
    ([0.0], 0),
    ([0.0199], 0),
    ([F64.nan()], 0),
    ([2.0, F64.infinity()], 1),
  )

  floats = each([1.753931, 1.727222, 1.720519], [1.0, 1.0, 1.0], [1.0, 0.5, 0.25])
  fractions = floats.filter_map(x => Fraction.of_float(x))
  expect sequence(floats, three_steps, powers: powers) fails :bad_power(position)
  expect series(floats, powers: powers) fails :bad_power(position)
  expect extrapolate.exact_sequence(fractions, powers: powers) fails :bad_power(position)
  expect extrapolate.exact_series(fractions, powers: powers) fails :bad_power(position)
}

expect sequence([1.0, 1.0, 1.0], powers: [0.02, 20.0]) is :reliable(_)

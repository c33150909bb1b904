// Whatever the input, the package fails with a reason or gives numbers that can be used.
import extrapolate { Answer, Fraction }
import ./judging { Form, Steps }

fn is_usable(answer: Answer<F64>) -> Bool {
  found = answer.finding()
  has_order = match found.order {
    :power(number) | :ratio(number) => number.is_finite()
    :unknown => true
  }

  has_error =
    found.error >= 0.0 and (found.error.is_finite() or answer is :unreliable(_, :methods_disagree))
  has_estimates = found.estimates.all(each => each.limit.is_finite() and each.error.is_finite())
  has_order
    and has_error
    and has_estimates
    and found.limit.is_finite()
    and not "{answer}".contains("NaN")
}

test "any floats" (numbers: List<F64>, steps: List<F64>, noise: F64?) {
  expect is_usable(extrapolate.series(numbers, steps, noise) catch _ { return })
}

// Random floats seldom get past the checks, so these are built to shrink.
fn shrinking(first: F64, ratios: [i8]) -> List<F64> {
  var numbers: List<F64> = [first]
  for ratio in ratios {
    numbers.push(numbers[numbers.size - 1] * (F64(ratio) / 128.0))
  }

  numbers
}

test "terms that shrink at random" (first: F64, ratios: List<i8>, noise: F64?) {
  terms = shrinking(first, ratios)
  answer = if each(true, false) {
    extrapolate.series(terms, noise: noise) catch _ { return }
  } else {
    extrapolate.sequence(terms.map(term => term.abs())) catch _ { return }
  }

  expect is_usable(answer)
}

type Shrink = i8 where it > 0

test "steps that shrink at random" (first: F64, first_step: F64, ratios: List<(Shrink, Shrink)>) {
  values = shrinking(first, ratios.map(pair => pair.0))
  steps = shrinking(first_step.abs(), ratios.map(pair => pair.1))
  expect is_usable(extrapolate.sequence(values, steps) catch _ { return })
}

test "floats at the ends of their range" {
  scale = each(5e-324, 1e-320, 1e-308, 1e-300, 1e300, 1e308, F64.max_value())
  ratio = each(-127, -64, 1, 64, 127)
  numbers = shrinking(scale, List.filled(each(2, 3, 20), i8(ratio)))
  steps: List<F64> = if each(true, false) { numbers.map(number => number.abs()) } else { [] }
  expect is_usable(each(Form.all).answer(numbers, steps) catch _ { return })
}

type SmallTerms = List<i8> where it.size <= 12

test "any small fractions" (tops: SmallTerms) {
  terms = List.filled_by(tops.size, at => Fraction(tops[at], 4.pow(at)))
  answer = extrapolate.exact_series(terms) catch _ { return }
  expect answer.finding().error >= 0.0 and not "{answer}".contains("NaN")
}

test "fractions too small for floats never claim to be exact" {
  var terms: List<Fraction> = [Fraction(1)]
  for n in 1..200 { terms.push(terms[n - 1].mul(Fraction(1, n))) }
  expect extrapolate.exact_series(terms, table_size: 6) is :reliable(found)
    and found.limit.to_fixed(30) == "2.718281828459045235360287471353"
    and 0.0 < found.error < 1e-300
}

test "an error that's too large for a float is refused" {
  huge = Fraction.of_float(1e300) else panic("it's finite")
  terms = List.filled_by(12, at => Fraction((-1).pow(at), at + 1).mul(huge).mul(huge))
  expect extrapolate.exact_series(terms) fails :no_estimate
}

test "so is one that noise, a zero divisor or a doubtful order makes too large" {
  expect extrapolate.sequence([1.0, 1.0, 1.0], noise: 5e307) fails :no_estimate
  expect extrapolate.series([1e307, -1e308, 1e308, -5e307, -5e307], noise: 0.0) fails :no_estimate
  terms = [16e307, 0.0, -10e307, -11e307, -5e307]
  expect extrapolate.series(terms, [16.0, 8.0, 4.0, 2.0, 1.0], noise: 0.0) fails :no_estimate
}

test "a disagreement is reported even if it's too wide for a float" {
  terms = [7, -1, -16, 5, -10, 7].map(n => F64(n) * 1e307)
  expect extrapolate.series(terms, noise: 0.0) is :unreliable(found, :methods_disagree)
    and found.error == F64.infinity()
    and found.estimates.size == 2
}

type FewRatios = List<i8> where 2 <= it.size <= 8

test "terms near the largest float never give an infinite error" (size: u8, ratios: FewRatios) {
  terms = shrinking(F64(size) * 7e305, ratios)
  steps = Steps.halved.list(each(0, terms.size))
  noise = each(0.0, 1e305, 1e307)
  expect is_usable(extrapolate.series(terms, steps, noise) catch _ { return })
}

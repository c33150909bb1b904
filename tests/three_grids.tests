// Three values and their steps, which is all that many simulations can afford.
import extrapolate { Answer, Fraction }
import ./judging { exactly }

fn gives(answer: Answer<F64>, limit: F64, places: Int, least_error: F64) -> Bool {
  answer is :reliable(found)
    and found.limit.round_to(places) == limit
    and found.error >= least_error
}

test "a standard study matches working by hand" {
  steps = [4500.0, 8000.0, 18_000.0].map(cells => 1.0 / cells.sqrt())
  answer = extrapolate.sequence([5.863, 5.972, 6.063], steps)
  expect gives(answer, 6.1685, places: 4, least_error: 0.158)
  expect answer.finding().order is :power(order) and order.round_to(3) == 1.534
}

test "a round order that happens to fit doesn't shrink the error" {
  halved = extrapolate.sequence([5.0844, 5.0352, 5.0106], [0.5, 0.25, 0.125])
  expect gives(halved, 4.986, places: 9, least_error: 0.0369)
  gentler = extrapolate.sequence([5.22, 5.124, 5.07], [0.5, 0.375, 0.28125])
  expect gives(gentler, 5.00057, places: 5, least_error: 0.104)
}

test "in fractions, only a geometric series has no error" {
  halves = [Fraction(1), Fraction(1, 2), Fraction(1, 4)]
  expect extrapolate.exact_sequence([Fraction(1), Fraction(3, 2), Fraction(7, 4)], halves)
      is :reliable(found)
    and found.limit == Fraction(2)
    and found.error >= 0.375
  expect extrapolate.exact_series(halves, halves) is :reliable(sum)
    and sum.limit == Fraction(2)
    and sum.error == 0.0
}

// Round orders and equal factors come up often here, since those are what other tables can fit.
type Tenths = Int where 1 <= it <= 60
type Eighths = Int where 9 <= it <= 32
type Nonzero = i8 where it != 0

data Study { order: Tenths, coarse: Eighths, fine: Eighths?, limit: i8, scale: Nonzero }

fn Study.steps(self) -> List<F64> {
  middle = F64(@fine else @coarse) / 8.0
  [middle * F64(@coarse) / 8.0, middle, 1.0]
}

// The finest step is 1, so the correction to the last value is the scale.
fn Study.values(self) -> List<F64> {
  @steps().map(step => F64(@limit) + F64(@scale) * step.pow(F64(@order) / 10.0))
}

fn Study.is_reported_by(self, limit: F64, error: F64) -> Bool {
  (limit - F64(@limit)).abs() < 1e-8 and error >= 1.5 * (limit - @values()[2]).abs()
}

// A study's numbers are exact, which has to be said if they all happen to be short decimals.
fn unrounded(numbers: [F64]) -> F64? {
  is_short = numbers.all(
    number => number.abs().decimal_digits() is some((digits, _)) and digits < 10.pow(14)
  )
  if is_short { 0.0 } else { none }
}

test "a coarse study in whole numbers is too few values, unless it's said to be exact" {
  terms = [25.0, -5.0, -4.0]
  steps = [1.5625, 1.25, 1.0]
  expect extrapolate.series(terms, steps) fails :too_few_values
  expect gives(extrapolate.series(terms, steps, noise: 0.0), 0.0, places: 8, least_error: 24.0)
}

test "any three floats give the limit at their order, and 1.5 times the correction" (study: Study) {
  values = study.values()
  terms = [values[0], values[1] - values[0], values[2] - values[1]]
  noise = each<F64?>(none, 0.0, 1e-6)
  expect extrapolate.sequence(values, study.steps(), noise else unrounded(values))
      is :reliable(found)
    and study.is_reported_by(found.limit, found.error)

  // Rounding the large second term moves the later sums, and the limit with them.
  shift = (terms[0] + terms[1]) - values[1]
  expect extrapolate.series(terms, study.steps(), noise else unrounded(terms)) is :reliable(sum)
    and study.is_reported_by(sum.limit - shift, sum.error)
}

// This compares fractions, since rounding the limit to a float would change the correction.
fn allows_for(error: F64, correction: Fraction) -> Bool {
  least = correction.mul(Fraction(if correction.numerator.negative { -3 } else { 3 }, 2))
  not exactly(error).sub(least).numerator.negative
}

test "so do any three fractions" (study: Study) {
  values = study.values().map(exactly)
  expect extrapolate.exact_sequence(values, study.steps().map(exactly)) is :reliable(found)
    and (found.limit.to_float() - F64(study.limit)).abs() < 1e-8
    and allows_for(found.error, found.limit.sub(values[2]))
}

test "a whole order gives fractions their exact limit, and no error is rounded down" (
  scale: Nonzero,
  divisor: Eighths,
) {
  steps = [Fraction(each(4, 9)), Fraction(each(2, 3)), Fraction(1)]
  correction = Fraction(scale, divisor)
  is_square = each(true, false)
  values = steps.map(h => Fraction(1, 3).add(correction.mul(if is_square { h.mul(h) } else { h })))
  expect extrapolate.exact_sequence(values, steps) is :reliable(found)
    and found.limit == Fraction(1, 3)
    and allows_for(found.error, correction)
}

test "three values that move in any way at all keep to the least error" (
  numbers: [i8; 3],
  study: Study,
) {
  values = numbers.map(number => Fraction(number, 7))
  answer = extrapolate.exact_sequence(values, study.steps().map(exactly)) catch _ { return }
  expect allows_for(answer.finding().error, answer.finding().limit.sub(values[2]))
}

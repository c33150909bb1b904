// What has to be refused, over drawn input: values that diverge, and input that's bad.
import extrapolate { Fraction, Problem }
import ./judging { Form, Steps, first, partial_sums }

type Count = Int where 5 <= it <= 200
type Scale = i8 where it != 0

type Hundredths = Int where 0 <= it <= 100
type Shift = Int where 0 <= it <= 9

test "terms that fall no faster than 1/n are refused" (
  power: Hundredths,
  shift: Shift,
  scale: Scale,
  count: Count,
) {
  terms = first(count, n => F64(scale) / 7.0 * (n + F64(shift)).pow(-F64(power) / 100.0))
  expect extrapolate.series(terms) fails :not_converging
}

test "terms with a ratio of 1 or more, of either sign, are refused" (
  growth: Hundredths,
  scale: Scale,
  count: Count,
) {
  ratio = each(1.0, -1.0) * (1.0 + F64(growth) / 100.0)
  terms = first(count, n => F64(scale) / 7.0 * ratio.pow(n))
  expect extrapolate.series(terms, noise: 0.0) fails :not_converging
  expect extrapolate.series(terms, Steps.even.list(count), noise: 0.0) fails :not_converging
}

type Peak = Int where 5 <= it <= 40

test "terms are refused while they grow, even if later ones would shrink" (peak: Peak, before: u8) {
  count = 3 + Int(before) % (peak - 2)
  term = each(1.0, -1.0) * F64(peak)
  expect extrapolate.series(
    first(count, n => term.pow(n) / (n + 1.0).gamma())
  ) fails :not_converging
}

// Terms of alternating sign, whose size falls toward `floor`, as their partial sums.
fn hopping(floor: F64, count: Int) -> List<F64> {
  partial_sums(first(count, n => (-1.0).pow(n) * (floor + 1.0 / n)))
}

expect extrapolate.sequence(hopping(100.0, each(5, 6))) fails :not_converging

type Floor = Int where 5 <= it <= 2000

test "alternating terms that level off above zero are refused" (tenths: Floor, count: Count) {
  // Until then, terms such as 1, 0.83, 0.75 and 0.7 could well be a low power of n.
  is_plain = count >= 8 or tenths >= 100
  if is_plain {
    expect extrapolate.sequence(hopping(F64(tenths) / 10.0, count)) fails :not_converging
  }
}

type Thousandths = Int where 1 <= it <= 19
type FewSteps = Int where 3 <= it <= 12

test "an order below 0.02 is refused, and one a little above is found" (
  low: Thousandths,
  count: FewSteps,
) {
  steps = Steps.halved.list(count, from: 0.5)
  too_low = steps.map(h => 1.0 + h.pow(F64(low) / 1000.0))
  expect extrapolate.sequence(too_low, steps) fails :not_converging

  order = 0.02 + F64(low) / 1000.0
  expect extrapolate.sequence(steps.map(h => 1.0 + h.pow(order)), steps) is :reliable(found)
    and found.order is :power(observed)
    and (observed - order).abs() < 1e-9
}

type LongCount = Int where 12 <= it <= 200

test "so is an order below 0.02 in a series without steps" (low: Thousandths, count: LongCount) {
  too_low = first(count, n => n.pow(-1.0 - F64(low) / 1000.0))
  expect extrapolate.series(too_low) fails :not_converging

  order = 0.03 + F64(low) / 1000.0
  expect extrapolate.series(first(count, n => n.pow(-1.0 - order))).finding().order
      is :power(observed)
    and (observed / order - 1.0).abs() < 0.2
}

test "so is an order below 0.02 in alternating terms" (low: Thousandths, count: Count) {
  too_low = first(count, n => (-1.0).pow(n) * n.pow(-F64(low) / 1000.0))
  expect extrapolate.series(too_low) fails :not_converging

  order = 0.022 + F64(low) / 1000.0
  expect extrapolate.series(first(count, n => (-1.0).pow(n) * n.pow(-order))) is :reliable(found)
    and found.order is :power(observed)
    and (observed / order - 1.0).abs() < 0.05
}

type Nines = Int where 1 <= it <= 6

test "but a steady ratio can be as near -1 as it likes" (nines: Nines, count: Count) {
  ratio = 10.0.powi(-nines) - 1.0
  expect extrapolate.series(first(count, n => ratio.pow(n)), noise: 0.0) is :reliable(found)
    and (found.limit - ratio / (1.0 - ratio)).abs() <= found.error
}

// The values before the bad one are reliable, so this also shows that it's never just left out.
test "a number that isn't finite is refused, wherever it is" (count: FewSteps, place: u8) {
  at = Int(place) % count
  var numbers = first(count, n => 0.25.pow(n))
  numbers[at] = each(F64.nan(), F64.infinity(), -F64.infinity())
  steps = Steps.halved.list(each(0, count), from: 0.5)
  expect each(Form.all).answer(numbers, steps) fails :not_finite(position) and position == at
}

test "so is a step that isn't positive and less than the one before" (count: FewSteps, place: u8) {
  at = 1 + Int(place) % (count - 1)
  numbers = first(count, n => 0.25.pow(n))
  var steps = Steps.halved.list(count, from: 0.5)
  steps[at] = each(0.0, -steps[at], steps[at - 1], 1.0, F64.nan(), F64.infinity())
  expect each(Form.all).answer(numbers, steps) fails :bad_step(position) and position == at
}

test "and so are such steps in fractions, even for a geometric series" (
  count: FewSteps,
  place: u8,
) {
  at = 1 + Int(place) % (count - 1)
  numbers = List.filled_by(count, n => Fraction(1, 4.pow(n)))
  var steps = List.filled_by(count, n => Fraction(1, 2.pow(n)))
  expect extrapolate.exact_series(numbers, steps[..at]) fails :wrong_step_count
  expect extrapolate.exact_sequence(numbers[..at], steps) fails :wrong_step_count

  steps[at] = each(Fraction(0), Fraction(-1, 9), steps[at - 1], Fraction(2))
  expect extrapolate.exact_series(numbers, steps) fails :bad_step(position) and position == at
  expect extrapolate.exact_sequence(numbers, steps) fails :bad_step(again) and again == at
}

test "noise is refused just when it's negative or isn't finite" (noise: F64) {
  is_bad = not (0.0 <= noise < F64.infinity())
  _ = each(Form.all).answer([1.0, 0.5, 0.25], [], noise) catch problem {
    expect (problem == :bad_noise) == is_bad
    return
  }

  expect not is_bad
}

test "the powers are checked first, then the noise, the numbers, the steps and the count" {
  terms = [1.0, F64.nan(), 0.25]
  expect extrapolate.series(terms, [1.0], noise: -1.0, powers: [0.0]) fails :bad_power(0)
  expect extrapolate.series(terms, [1.0], noise: -1.0) fails :bad_noise
  expect extrapolate.series(terms, [1.0]) fails :not_finite(1)
  expect extrapolate.series([1.0, 0.5], [1.0]) fails :wrong_step_count
}

fn reason(problem: Problem) -> Text { "{problem}" }

test reason {
  :not_finite(4)    => "the number at position 4 isn't finite, or makes a float overflow"
  :wrong_step_count => "there has to be one step size for each number, or none at all"
  :bad_step(2)      => "the step size at position 2 isn't positive and less than the one before"
  :bad_noise        => "the noise has to be finite, and not negative"
  :too_few_values   => "it takes at least three values that differ by more than their noise"
  :not_converging   => "these terms don't shrink fast enough to show a limit"
  :no_estimate      => "no table has an entry whose error can be estimated as a float"
  :bad_power(0)     => "the power at position 0 isn't from 0.02 to 20 and above the one before"
}

test "a large first value doesn't give a cycle a limit" {
  values = List.filled_by(31, at => Fraction(if at == 0 { 100 } else { 2.pow(at % 3) }))
  expect extrapolate.exact_sequence(values) is :unreliable(_, :no_steady_pattern)
}

// In tenths of a radian. Nearer 0 or π, a stretch of a wave can look like a steady fall.
type Turn = Int where 5 <= it <= 26
type WaveCount = Int where 80 <= it <= 200

test "a wave that doesn't die out is never reliable, whatever fades away before it" (
  turn: Turn,
  start: Scale,
  growth: Hundredths,
  count: WaveCount,
) {
  numbers = first(count, n => {
    wave = (F64(turn) / 10.0 * n).sin() * (1.0 + F64(growth) / 10_000.0).pow(n)
    wave + F64(start) * 0.5.pow(n)
  })

  answer = each(Form.all).answer(numbers, []) catch :not_converging { return }
  expect answer is :unreliable(_, _)
}

test "halved steps don't give the harmonic series a sum" {
  answer = extrapolate.series(first(30, n => 1.0 / n), Steps.halved.list(30, from: 0.5))
  expect answer is :unreliable(_, _)
}

type Factor = Int where 12 <= it <= 100

test "terms that fall no faster than 1/n are never reliable, by whatever factor steps shrink" (
  power: Hundredths,
  shift: Shift,
  tenths: Factor,
  count: Count,
) {
  terms = first(count, n => (n + F64(shift)).pow(-F64(power) / 100.0))
  steps = first(count, n => (F64(tenths) / 10.0).pow(-n))
  answer = extrapolate.series(terms, steps) catch :not_converging { return }
  expect answer is :unreliable(_, _)
}

test "two waves whose peaks fall by chance have no reliable sum" {
  terms = first(26, n => (3.0 * n).sin() + (4.0 * n).sin())
  expect extrapolate.series(terms) is :unreliable(_, :no_steady_pattern)
}

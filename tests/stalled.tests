// Terms and changes that have stopped shrinking, whatever the earlier ones did.
import extrapolate { Fraction, exact_sequence, exact_series, sequence, series }
import ./judging { RegularSteps, Steps, exactly, finds, first, partial_sums }

fn to_four_digits(x: F64) -> F64 {
  x.round_to(3 - (x.log10().floor().to_int() else panic("it's positive")))
}

test "values that climb on after a quick start have no reliable limit" {
  steady = first(2000, n => to_four_digits(1.0 - 0.5.pow(n) + 0.01 * n))
  expect sequence(steady) is :unreliable(_, :no_steady_pattern)
  quickening = first(5000, n => to_four_digits(1.0 - 0.5.pow(n) + 0.00001 * n * n))
  expect sequence(quickening) is :unreliable(_, :no_steady_pattern)
}

test "a series whose last 14 terms grow has no reliable sum" {
  terms = List.filled_by(44, k => (-0.5).powi(k) + 1e-9 * 1.1.powi(k))
  expect series(terms) is :unreliable(_, :no_steady_pattern)
}

test "nor has it in fractions" {
  var terms = List<Fraction>(), fading = Fraction(1), growing = Fraction(1, 10.pow(9))
  for _ in 0..44 {
    terms.push(fading.add(growing))
    fading = fading.mul(Fraction(-1, 2))
    growing = growing.mul(Fraction(11, 10))
  }

  expect exact_series(terms) is :unreliable(_, :no_steady_pattern)
}

test "nor have terms that level off well above their stated noise" {
  terms = first(100, n => (-1.0).pow(n) * (0.0123 + 0.5.pow(n)).round_to(4))
  expect series(terms, noise: 0.00005) is :unreliable(_, :no_steady_pattern)
}

test "nor have rounded terms that level off just past the middle" {
  terms = first(200, n => max(n.powi(-2), 0.00009).round_to(5))
  expect series(terms) is :unreliable(_, :no_steady_pattern)
}

test "rounded terms that go on shrinking keep their sum" {
  terms = first(100, n => ((-1.0).pow(n + 1.0) / n).round_to(4))
  expect finds(series(terms, noise: 0.00005), 2.0.ln(), within: 0.05)
}

type Accuracy = fractions | floats | guessed | stated

// Whether the terms, or else their partial sums, get a reliable answer. Floats that aren't given in
// full are rounded to `places`.
fn Accuracy.trusts(self, terms: [F64], steps: [F64], places: Int, as_sums: Bool) -> Bool {
  var numbers = if as_sums { partial_sums(terms) } else { copy terms }
  if self is :guessed | :stated { numbers = numbers.map(number => number.round_to(places)) }
  noise: F64? = if self == :stated { F64.from_decimal(5, -places - 1) } else { none }
  match (self, as_sums) {
    (:fractions, true) =>
      exact_sequence(numbers.map(exactly), steps.map(exactly), 6) is :reliable(_)
    (:fractions, false) => exact_series(numbers.map(exactly), steps.map(exactly), 6) is :reliable(_)
    (_, true) => sequence(numbers, steps, noise) is :reliable(_)
    (_, false) => series(numbers, steps, noise) is :reliable(_)
  } catch _ {
    false
  }
}

type Start = geometric | square | cube

fn Start.size(self, n: F64) -> F64 {
  match self {
    :geometric => 0.7.pow(n)
    :square => n.powi(-2)
    :cube => n.powi(-3)
  }
}

type Count = Int where 12 <= it <= 80
type Percent = Int where 20 <= it <= 74
type Growth = Int where 0 <= it <= 10
type Digits = Int where 1 <= it <= 4

test "no changes that stop shrinking before the last quarter get a reliable limit" (
  start: Start,
  accuracy: Accuracy,
  steps: RegularSteps,
  count: Count,
  stop: Percent,
  growth: Growth,
  digits: Digits,
  as_sums: Bool,
) {
  sign = each(1.0, -1.0)
  turn = F64(count * stop / 100)
  terms = first(count, n => {
    sign.pow(n) * start.size(min(n, turn)) * (1.0 + F64(growth) / 100.0).pow(max(n - turn, 0.0))
  })

  // The least term is ten units of the last place, or more.
  places = digits - (start.size(turn).log10().floor().to_int() else panic("it's positive"))
  expect not accuracy.trusts(terms, steps.list(count), places, as_sums)
}

type Tenths = Int where 2 <= it <= 30
type LongCount = Int where 400 <= it <= 1000

test "nor does a long climb, though its rounding could account for any one change" (
  tenths_of_a_unit: Tenths,
  count: LongCount,
) {
  terms = first(count, n => 0.5.pow(n) + F64(tenths_of_a_unit) * 1e-7)
  expect not each<Accuracy>(:guessed, :stated).trusts(terms, [], places: 6, as_sums: true)
}

test "uneven steps account for equal changes, however slightly their cuts deepen" {
  steps = first(each(3, 5, 20), n => 1.0 - n / 100.0)
  expect finds(sequence(steps.map(h => 0.7.sqrt() + h), steps), 0.7.sqrt())
}

test "but not for a climb that goes on whatever the cuts are" {
  steps = Steps.uneven.list(each(100..=112))
  terms = first(steps.size, n => max(n.powi(-3), 1e-6 * n))
  expect not Accuracy.guessed.trusts(terms, steps, places: 6, as_sums: false)
}

test "a climb isn't saved by a fall that's far below the rounding of its changes" {
  values = first(10_000, n => (1.0 - 1.0 / n + 1e-6 * n).round_to(8))
  expect sequence(values) is :unreliable(_, :no_steady_pattern)
}

test "a dying wave that peaks in the middle of its last quarter keeps its limit" {
  expect finds(sequence(first(14, n => 0.4.pow(n) * (0.9 * n).sin() / n)), 0.0)
}

test "a climb in fractions isn't saved by the rounding of the floats that it came from" {
  terms = first(14, n => 0.7.pow(min(n, 4.0)))
  expect not Accuracy.fractions.trusts(terms, [], places: 0, as_sums: true)
}

test "a late change that grows casts a doubt, but only if the rounding is guessed" {
  values = [3.234, 1.877, 2.006, 2.005, 1.996, 1.999]
  expect sequence(values) is :unreliable(found, :no_steady_pattern)
    and found.limit.round_to(5) == 1.99825
    and found.error.round_to(5) == 0.00804
    and sequence(values, noise: 0.0005) == :reliable(found)
}

test "irregular terms are in doubt until their mean size falls by a tenth" {
  terms = List.filled_by(17, k => 0.9.powi(k) * F64(k).cos())
  expect series(terms[..16]) is :unreliable(found, :no_steady_pattern)
    and found.convergence == :irregular
    and found.limit.round_to(6) == 0.613439
  expect series(terms) is :reliable(longer) and longer.limit.round_to(6) == 0.613439
}

// Values that plainly converge get an answer, even where their pattern can't be made out.
import extrapolate { Fraction, Method, exact_series, sequence, series }
import math { pi }
import ./judging { Steps, first, is_honest }

test "a slow iteration that has arrived gets its limit" {
  values = first(3000, n => (1.0 - 0.99.pow(n)).round_to(4))
  answer = sequence(values, noise: each<F64?>(none, 0.00005))
  expect is_honest(answer, 1.0) and (answer.finding().limit - 1.0).abs() <= 0.001
}

test "so does a grid study that has reached its last digit" {
  values = [1.883, 1.893, 1.895, 1.896, 1.896, 1.896, 1.896, 1.896]
  steps = each<Steps>(:unstated, :halved).list(8)
  found = sequence(values, steps, powers: each<List<F64>>([], [2.0])).finding()
  expect (found.limit - 1.896).abs() <= 0.001 and found.error >= 0.0005
}

test "alternating terms that shrink by fits and starts get an honest sum" {
  terms = [1, -5, 7, -11, 13, -17, 19, -23, 25].map(n => 1.0 / F64(n))
  expect is_honest(series(terms[..each(5..=9)]), pi / 12.0.sqrt())
}

test "such an answer is in doubt, and lists only Wynn" {
  values = [1.883, 1.893, 1.895, 1.896, 1.896]
  answer = sequence(values, method: each<Method?>(none, :wynn, :levin))
  expect answer is :unreliable(found, :no_steady_pattern)
    and found.convergence == :irregular
    and found.estimates is [only]
    and only.method == :wynn
}

test "fractions get one too, and neither powers nor a method change it" {
  terms = [1, -5, 7, -11, 13, -17, 19, -23, 25].map(n => Fraction(1, n))
  answer = exact_series(terms)
  expect answer is :unreliable(found, :no_steady_pattern)
    and found.limit == Fraction(653_069_891, 732_326_595)
    and found.error.round_to(4) == 0.0953
    and found.convergence == :irregular
    and found.estimates is [only]
    and only.method == :wynn
    and only.depth == 2
  expect exact_series(terms, powers: [1.0]) == answer
  expect exact_series(terms, method: :levin) == answer
}

test "rounding doesn't get the harmonic series one" {
  expect series(first(each(7, 100, 1000), n => (1.0 / n).round_to(4))) fails :not_converging
}

type Percent = Int where 10 <= it <= 99
type Places = Int where 2 <= it <= 8
type Units = Int where 10 <= it <= 100_000
type Stretch = Int where 100 <= it <= 300

test "any rounded iteration that has arrived gets an honest answer" (
  percent: Percent,
  places: Places,
  units: Units,
  stretch: Stretch,
) {
  ratio = each(1.0, -1.0) * F64(percent) / 100.0
  unit = F64.from_decimal(1, -places)

  // It starts that many units away, and goes on for at least as long as it takes to round to this.
  limit = 200_001.0 * unit
  arrival = (-F64(2 * units).ln() / ratio.abs().ln()).floor().to_int() else panic("it's small")
  count = 4 + arrival * stretch / 100
  values = first(count, n => (limit + F64(units) * unit * ratio.pow(n - 1.0)).round_to(places))
  expect is_honest(sequence(values, noise: each<F64?>(none, unit / 2.0)), limit)
}

type Gap = Int where 1 <= it <= 6
type Count = Int where 5 <= it <= 40

test "any alternating reciprocals with two gaps in turn are answered, at any length" (
  start: Gap,
  gaps: [Gap; 2],
  count: Count,
) {
  terms = List.filled_by(count, at => {
    (-1.0).powi(at) / F64(start + (at + 1) / 2 * gaps[0] + at / 2 * gaps[1])
  })

  expect series(terms, noise: 0.0) succeeds
}

// Holds the error estimates to limits that are known in closed form, as a user would see them.
import extrapolate { Fraction }
import math { pi }
import random
import ./judging { covers, partial_sums }

const euler_gamma = 0.5772156649015329

// Series that follow one of the three patterns from early on. `precision` is the error that thirty
// terms have to get below.
table Known         | sum: F64           | precision: F64 {
  basel             | pi * pi / 6.0      | 1e-9
  apery             | 1.2020569031595942 | 1e-10
  zeta_three_halves | 2.612375348685488  | 1e-8
  zeta_near_one     | 10.584448464950801 | 1e-6
  telescoping       | 1.0                | 1e-12
  gamma             | euler_gamma        | 1e-8
  log_two           | 2.0.ln()           | 1e-13
  leibniz           | pi / 4.0           | 1e-13
  eta_half          | 0.6048986434216304 | 1e-12
  inverse_e         | (-1.0).exp()       | 1e-13
  e                 | 1.0.exp()          | 1e-13
  nine_tenths       | 9.0                | 1e-10
  log_five          | 5.0.ln()           | 1e-8
  weighted_halves   | 2.0                | 1e-13
}

fn Known.term(self, n: F64) -> F64 {
  sign = (-1.0).pow(n + 1.0)
  match self {
    :basel => n.powi(-2)
    :apery => n.powi(-3)
    :zeta_three_halves => n.pow(-1.5)
    :zeta_near_one => n.pow(-1.1)
    :telescoping => 1.0 / (n * (n + 1.0))
    :gamma => 1.0 / n - (1.0 / n).log1p()
    :log_two => sign / n
    :leibniz => sign / (2.0 * n - 1.0)
    :eta_half => sign / n.sqrt()
    :inverse_e => sign / n.gamma()
    :e => 1.0 / n.gamma()
    :nine_tenths => 0.9.pow(n)
    :log_five => 0.8.pow(n) / n
    :weighted_halves => n * 0.5.pow(n)
  }
}

fn Known.terms(self, count: Int) -> List<F64> { List.filled_by(count, at => @term(F64(at + 1))) }

test "a reliable answer has the true sum within its error, at every length" {
  known = each(Known.all)
  for count in 5..=40 {
    terms = known.terms(count)
    for answer in [extrapolate.series(terms), extrapolate.sequence(partial_sums(terms))] {
      expect answer is :unreliable(_, _) or covers(answer, known.sum)
      expect answer is :reliable(_) or count < 12
    }
  }
}

test "more terms don't let noise take over" {
  known = each(Known.all)
  terms = known.terms(each(30, 100, 1000, 20_000))
  answer = extrapolate.series(terms)
  expect answer is :reliable(found) and covers(answer, known.sum) and found.error <= known.precision
}

// Twenty-five partial sums, each moved at random by up to `noise`.
fn Known.noisy_sums(self, noise: F64, seed: u64) -> List<F64> {
  var rng = random.new(seed), sums = partial_sums(@terms(25))
  for edit sum in sums { sum += noise * (2.0 * rng.float() - 1.0) }
  sums
}

test "noise that's stated is within the error" (known: Known, seed: u64) {
  noise = each(1e-6, 1e-10)
  expect covers(extrapolate.sequence(known.noisy_sums(noise, seed), noise: noise), known.sum)
}

test "noise in the observed order is within the error" {
  sums = Known.telescoping.noisy_sums(1e-6, 104_656_373_648)
  expect covers(extrapolate.sequence(sums, noise: 1e-6), 1.0)
}

test "noise doesn't make an alternating series look divergent" {
  sums = Known.eta_half.noisy_sums(1e-4, u64(each(0..20)))
  expect covers(extrapolate.sequence(sums, noise: 1e-4), Known.eta_half.sum)
}

test "the units of the terms don't matter" {
  known = each(Known.all)
  unit = each(-1.0, 1e-200, -1e200)
  answer = extrapolate.series(known.terms(30).map(term => term * unit))
  expect answer is :reliable(found)
    and covers(answer, known.sum * unit)
    and found.error <= 10.0 * known.precision * unit.abs()
}

test "fractions have honest errors too" {
  terms = List.filled_by(each(6, 12, 24), at => Fraction(1, (at + 1).pow(3)))
  apery = Fraction(1_202_056_903_159_594_285, 10.pow(18))
    .add(Fraction(399_738_161_511_449_991, 10.pow(18)).mul(Fraction(1, 10.pow(18))))
  expect extrapolate.exact_series(terms) is :reliable(found)
    and found.limit.sub(apery).to_float().abs() <= found.error
}

test "methods that are led apart are both shown" {
  // A slow drift is hidden under alternating terms, and each method makes something else of it.
  terms = List.filled_by(
    30,
    at => Known.log_two.term(F64(at + 1)) + 0.001 * Known.basel.term(F64(at + 1)),
  )
  answer = extrapolate.series(terms)
  expect answer is :unreliable(found, :methods_disagree) and found.estimates.size == 2
  expect "{answer}".contains("Wynn: 0.69") and "{answer}".contains("Levin: 0.69")
}

test "a long harmonic series that was rounded hasn't settled" {
  terms = List.filled_by(100_000, at => (1.0 / F64(at + 1)).round_to(4))
  expect extrapolate.series(terms) fails :not_converging
}

type LongCount = Int where 1000 <= it <= 20_000

test "nor does noise that adds up over a long series hide how it began" (
  known: Known,
  count: LongCount,
) {
  short = extrapolate.series(known.terms(30), noise: 1e-5).finding()
  answer = extrapolate.series(known.terms(count), noise: 1e-5)
  expect answer.finding().convergence == short.convergence
  expect covers(answer, known.sum) and answer.finding().error <= 20.0 * short.error
}

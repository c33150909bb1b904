// Terms and changes that have stopped shrinking, whatever the earlier ones did.
import extrapolate { Fraction, exact_series, sequence, series }
import ./judging { finds, first }

fn to_four_digits(x: F64) -> F64 {
  x.round_to(3 - (x.log10().floor().to_int() else panic("it's positive")))
}

test "values that climb on after a quick start have no reliable limit" {
  steady = first(2000, n => to_four_digits(1.0 - 0.5.pow(n) + 0.01 * n))
  expect sequence(steady) is :unreliable(_, :no_steady_pattern)
  quickening = first(5000, n => to_four_digits(1.0 - 0.5.pow(n) + 0.00001 * n * n))
  expect sequence(quickening) is :unreliable(_, :no_steady_pattern)
}

test "a series whose last 14 terms grow has no reliable sum" {
  terms = List.filled_by(44, k => (-0.5).powi(k) + 1e-9 * 1.1.powi(k))
  expect series(terms) is :unreliable(_, :no_steady_pattern)
}

test "nor has it in fractions" {
  var terms = List<Fraction>(), fading = Fraction(1), growing = Fraction(1, 10.pow(9))
  for _ in 0..44 {
    terms.push(fading.add(growing))
    fading = fading.mul(Fraction(-1, 2))
    growing = growing.mul(Fraction(11, 10))
  }

  expect exact_series(terms) is :unreliable(_, :no_steady_pattern)
}

test "nor have terms that level off well above their stated noise" {
  terms = first(100, n => (-1.0).pow(n) * (0.0123 + 0.5.pow(n)).round_to(4))
  expect series(terms, noise: 0.00005) is :unreliable(_, :no_steady_pattern)
}

test "nor have rounded terms that level off just past the middle" {
  terms = first(200, n => max(n.powi(-2), 0.00009).round_to(5))
  expect series(terms) is :unreliable(_, :no_steady_pattern)
}

test "rounded terms that go on shrinking keep their sum" {
  terms = first(100, n => ((-1.0).pow(n + 1.0) / n).round_to(4))
  expect finds(series(terms, noise: 0.00005), 2.0.ln(), within: 0.05)
}

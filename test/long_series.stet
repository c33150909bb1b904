// Runs series of the length that the spec speaks of through a real build.
import extrapolate { Fraction }
import math { pi }

fn finds(term: fn(F64) -> F64, sum: F64) -> Bool {
  answer = extrapolate.series(List.filled_by(2_000_000, at => term(F64(at + 1))))
  Console.print("{answer}")
  answer is :reliable(found) and (found.limit - sum).abs() <= found.error < 1e-10
}

fn main() -> u8 {
  exact = extrapolate.exact_series(List.filled_by(2000, at => Fraction(1, (at + 1).pow(2))))
  results = [
    finds(n => 1.0 / (n * n), pi * pi / 6.0),
    finds(n => (-1.0).pow(n + 1.0) / n, 2.0.ln()),
    finds(n => (1.0 - 0.5.powi(17)).pow(n) / n, 17.0 * 2.0.ln()),
    exact.finding().limit.to_fixed(30) == "1.644934066848226436472415166646",
  ]

  Console.print("{results}")
  if results.all(passed => passed) { 0 } else { 1 }
}

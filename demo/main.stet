// A tour of the package.
import extrapolate { Fraction }

fn main() {
  // Summing 1/n² directly takes a million terms for six digits.
  terms = List.filled_by(20, at => 1.0 / F64(at + 1).powi(2))
  match extrapolate.series(terms) {
    :reliable(found) => Console.print("π²/6 from 20 terms: {found.limit.to_fixed(9)}")
    :unreliable(_, doubt) => Console.print("no good estimate, since {doubt.reason}")
  }

  // A simulation that could only be run on three grids.
  drag = extrapolate.sequence([1.753931, 1.727222, 1.720519], steps: [0.5, 0.25, 0.125])
  Console.print("On an infinitely fine grid: {drag}")

  // Its scheme is meant to be of second order, but these results are of first.
  buggy = extrapolate.sequence([5.0844, 5.0352, 5.0106], [0.5, 0.25, 0.125], powers: [2.0])
  Console.print("With a bug in the scheme: {buggy}")

  geometric = extrapolate.exact_series([Fraction(1), Fraction(-2, 3), Fraction(4, 9)])
  Console.print("1 - 2/3 + 4/9 - …: {geometric}")

  leibniz = List.filled_by(30, n => Fraction(4 * (-1).pow(n), 2 * n + 1))
  if extrapolate.exact_series(leibniz) is :reliable(found) {
    Console.print("π from 30 fractions: {found.limit.to_fixed(30)}")
  }

  // Levin has the least error here, but a report may call for another method.
  log_two = List.filled_by(10, at => (-1.0).powi(at) / F64(at + 1))
  Console.print("ln 2 by Wynn: {extrapolate.series(log_two, method: :wynn)}")

  // A slow drift under alternating terms leads the methods apart.
  mixed = List.filled_by(30, at => (-1.0).powi(at) / F64(at + 1) + 0.001 / F64(at + 1).powi(2))
  Console.print("A mixed series: {extrapolate.series(mixed)}")

  _ = extrapolate.series(List.filled_by(100, at => 1.0 / F64(at + 1))) catch problem {
    Console.print("The harmonic series: {problem}")
  }
}

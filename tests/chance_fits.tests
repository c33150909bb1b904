// Three values that lie on one curve by chance, while others between them don't.
import extrapolate { Answer, Fraction, exact_sequence, sequence }
import math { pi }
import ./judging { Steps, finds, is_honest, trapezoid_study }

// The values of 1 + h² + (third h³ + fourth h⁴)/128, where h is one over each resolution.
data Study { third: Int, fourth: Int, resolutions: List<Int> = [1, 2, 3, 4] }

fn Study.steps(self) -> List<Fraction> { @resolutions.map(n => Fraction(1, n)) }

fn Study.values(self) -> List<Fraction> {
  @resolutions.map(n => {
    Fraction(128 * (n.pow(4) + n * n) + @third * n + @fourth, 128 * n.pow(4))
  })
}

fn Study.in_fractions(self, powers: [F64]) -> Answer<Fraction> {
  exact_sequence(@values(), @steps(), powers: powers)
}

fn Study.in_floats(self, powers: [F64]) -> Answer<F64> {
  sequence(floats(@values()), floats(@steps()), noise: 0.0, powers: powers)
}

fn floats(numbers: [Fraction]) -> List<F64> { numbers.map(number => number.to_float()) }

fn is_honest_about_one(answer: Answer<Fraction>) -> Bool {
  answer is not :reliable(found) or found.limit.sub(Fraction(1)).to_float().abs() <= found.error
}

test "a pure square through all but the third of four values doesn't give their limit" {
  (third, fourth, resolutions) = each<(Int, Int, List<Int>)>(
    (-90, 56, [1, 2, 3, 4]),
    (-45, 28, [1, 2, 3, 4]),
    (-99, 65, [1, 2, 5, 10]),
  )

  sign = each(1, -1)
  study = Study { third: sign * third, fourth: sign * fourth, resolutions }
  powers = each<List<F64>>([2.0], [2.0, 4.0], [])
  expect is_honest_about_one(study.in_fractions(powers))
  expect is_honest(study.in_floats(powers), 1.0)
}

test "nor does it without their steps" {
  values = Study { third: -90, fourth: 56 }.values()
  expect is_honest_about_one(exact_sequence(values, powers: [2.0]))
}

fn rippled(x: F64) -> F64 { x * x + (4.0 * pi * x).sin().powi(2) / 500.0 }

test "a ripple that only three panels see isn't left out of the integral" {
  answer = trapezoid_study([1, 2, 3, 4], rippled, powers: [2.0, 4.0])
  expect is_honest(answer, 1.0 / 3.0 + 0.001)
}

test "four values that all fit keep their tight answer" {
  study = Study { third: 0, fourth: 0 }
  expect study.in_fractions([2.0]) is :reliable(found)
    and found.limit == Fraction(1)
    and found.error == 0.0
  expect finds(study.in_floats([2.0]), 1.0, within: 1e-13)
}

test "a study that's just off a chance fit keeps its answer" {
  expect Study { third: -89, fourth: 56 }.in_floats([2.0]) is :reliable(found)
    and found.limit.round_to(5) == 1.00524
    and found.error.round_to(4) == 0.0595
}

test "values that all fit after an odd early one keep their tight answer" {
  steps = each(Steps.even, :halved, :uneven).list(each(7..=12))
  var values = steps.map(h => 0.7.sqrt() + h * h)
  values[each(0..3)] += 0.001
  expect finds(sequence(values, steps, powers: [2.0]), 0.7.sqrt(), within: 1e-13)
}

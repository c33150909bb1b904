// Three values that lie on one curve by chance, while others between them don't.
import extrapolate { Answer, Fraction, exact_sequence, exact_series, sequence }
import math { pi }
import ./judging { GivenSteps, Steps, covers, finds, is_honest, trapezoid_study }

// The values of 1 + h² + (third h³ + fourth h⁴)/128, where h is one over each resolution.
data Study { third: Int, fourth: Int, resolutions: List<Int> = [1, 2, 3, 4] }

fn Study.steps(self) -> List<Fraction> { @resolutions.map(n => Fraction(1, n)) }

fn Study.values(self) -> List<Fraction> {
  @resolutions.map(n => {
    Fraction(128 * (n.pow(4) + n * n) + @third * n + @fourth, 128 * n.pow(4))
  })
}

fn Study.in_fractions(self, powers: [F64]) -> Answer<Fraction> {
  exact_sequence(@values(), @steps(), powers: powers)
}

fn Study.in_floats(self, powers: [F64]) -> Answer<F64> {
  sequence(floats(@values()), floats(@steps()), noise: 0.0, powers: powers)
}

fn floats(numbers: [Fraction]) -> List<F64> { numbers.map(number => number.to_float()) }

fn is_honest_about_one(answer: Answer<Fraction>) -> Bool {
  answer is not :reliable(found) or found.limit.sub(Fraction(1)).to_float().abs() <= found.error
}

test "a pure square through all but the third of four values doesn't give their limit" {
  (third, fourth, resolutions) = each<(Int, Int, List<Int>)>(
    (-90, 56, [1, 2, 3, 4]),
    (-45, 28, [1, 2, 3, 4]),
    (-99, 65, [1, 2, 5, 10]),
  )

  sign = each(1, -1)
  study = Study { third: sign * third, fourth: sign * fourth, resolutions }
  powers = each<List<F64>>([2.0], [2.0, 4.0], [])
  expect is_honest_about_one(study.in_fractions(powers))
  expect is_honest(study.in_floats(powers), 1.0)
}

test "nor does it without their steps" {
  values = Study { third: -90, fourth: 56 }.values()
  expect is_honest_about_one(exact_sequence(values, powers: [2.0]))
}

test "a value that's off by only a few times its noise still counts" {
  study = Study { third: -99, fourth: 65, resolutions: [1, 2, 5, 10] }
  answer = sequence(floats(study.values()), floats(study.steps()), noise: 0.0001, powers: [2.0])
  expect is_honest(answer, 1.0)
}

fn rippled(x: F64) -> F64 { x * x + (4.0 * pi * x).sin().powi(2) / 500.0 }

test "a ripple that only three panels see isn't left out of the integral" {
  answer = trapezoid_study([1, 2, 3, 4], rippled, powers: [2.0, 4.0])
  expect is_honest(answer, 1.0 / 3.0 + 0.001)
}

test "four values that all fit keep their tight answer" {
  study = Study { third: 0, fourth: 0 }
  expect study.in_fractions([2.0]) is :reliable(found)
    and found.limit == Fraction(1)
    and found.error == 0.0
  expect finds(study.in_floats([2.0]), 1.0, within: 1e-13)
}

test "so do floats that are a few last bits off" {
  count = each(4, 9, 200)
  steps = Steps.even.list(count)
  var values = steps.map(h => 0.7.sqrt() + h * h)
  values[count - 2] += F64(each(-10, 3, 10)) * F64.epsilon()
  expect finds(sequence(values, steps, table_size: each(3, 30), powers: [2.0]), 0.7.sqrt(), 1e-14)
}

test "a study that's just off a chance fit keeps its answer" {
  expect Study { third: -89, fourth: 56 }.in_floats([2.0]) is :reliable(found)
    and found.limit.round_to(5) == 1.00524
    and found.error.round_to(4) == 0.0595
}

test "values that all fit after an odd early one keep their tight answer" {
  steps = each(Steps.even, :halved, :uneven).list(each(7..=12))
  var values = steps.map(h => 0.7.sqrt() + h * h)
  values[each(0..3)] += 0.001
  expect finds(sequence(values, steps, powers: [2.0]), 0.7.sqrt(), within: 1e-13)
}

type Count = Int where 4 <= it <= 9
type Order = Int where 1 <= it <= 2
type Bend = Int where -100 <= it <= 100

// A line in x, with a slight bend that vanishes at each of the roots.
fn bent_line(x: F64, bend: Bend, roots: [F64; 3]) -> F64 {
  0.7.sqrt() + x + F64(bend) / 10_000.0 * (x - roots[0]) * (x - roots[1]) * (x - roots[2])
}

test "a straight line through any two values and the last doesn't hide a study's limit" (
  refinement: GivenSteps,
  count: Count,
  order: Order,
  bend: Bend,
  is_stated: Bool,
) {
  steps = refinement.list(count)
  xs = steps.map(h => h.powi(order))
  powers: List<F64> = if is_stated { [F64(order), F64(2 * order)] } else { [] }
  for middle in 1..count - 1 {
    for first in 0..middle {
      roots = [xs[first], xs[middle], xs[count - 1]]
      answer = sequence(xs.map(x => bent_line(x, bend, roots)), steps, powers: powers)

      // Without powers, a study can also miss because its observed order stands still by chance.
      if is_stated or covers(answer, 0.7.sqrt()) {
        expect is_honest(answer, bent_line(0.0, bend, roots))
      }
    }
  }
}

// Levin's u is exact for 1/(n(n + 1)), whose nth sum is n times its last term short of 1. The third
// term is moved, and the fourth is chosen so that its sum is back on that curve.
test "Levin's table only calls four terms exact if they all fit" (bend: Bend) {
  moved = Fraction(bend, 100_000)
  fourth = Fraction(1, 4).sub(moved).mul(Fraction(1, 5))
  answer = exact_series([Fraction(1, 2), Fraction(1, 6), Fraction(1, 12).add(moved), fourth])
  expect answer.finding().error >= moved.to_float().abs()
  if bend == 0 {
    expect answer is :reliable(found) and found.limit == Fraction(1)
  }
}

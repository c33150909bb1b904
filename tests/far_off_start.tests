// Smooth values whose first ones are far from the rest.
import extrapolate { Answer, sequence }
import math { pi }
import ./judging { finds, first, is_honest, trapezoid_heights }

type Rule = trapezoid | midpoint

// The integral of exp(-sharpness * x²) from 0 to 1, on each number of panels.
fn Rule.study(self, sharpness: F64, panels: [Int], powers: [F64] = []) -> Answer<F64> {
  values = panels.map(count => {
    h = 1.0 / F64(count)
    heights = match self {
      :trapezoid => trapezoid_heights(count, x => bell(sharpness, x))
      :midpoint => first(count, n => bell(sharpness, (n - 0.5) * h))
    }

    h * pairwise_sum(heights)
  })

  sequence(values, panels.map(count => 1.0 / F64(count)), powers: powers)
}

fn bell(sharpness: F64, x: F64) -> F64 { (-sharpness * x * x).exp() }

// A plain sum of hundreds of numbers would have more rounding than a full float is taken to have.
fn pairwise_sum(numbers: [F64]) -> F64 {
  half = numbers.size / 2
  if half == 0 {
    numbers.sum()
  } else {
    pairwise_sum(numbers[..half]) + pairwise_sum(numbers[half..])
  }
}

const seven_grids = [1, 2, 4, 8, 16, 32, 64]

test "a grid study of a bell curve gets an honest answer" {
  rule = each(Rule.all)
  powers = each<List<F64>>([], [2.0, 4.0])
  expect is_honest(rule.study(10.0, seven_grids, powers), 0.280247390506643)
}

test "so does that of a sharper one" {
  expect is_honest(Rule.trapezoid.study(16.0, seven_grids), 0.221556727947392)
}

test "without its coarsest grid, the study stays reliable and precise" {
  expect finds(Rule.trapezoid.study(10.0, seven_grids[1..]), 0.280247390506643, within: 1e-7)
}

type Tenths = Int where 5 <= it <= 200
type GridCount = Int where 5 <= it <= 10

test "the study of any bell curve is honest, however coarse its first grids are" (
  rule: Rule,
  tenths: Tenths,
  count: GridCount,
) {
  sharpness = F64(tenths) / 10.0
  panels = List.filled_by(count, at => 2.pow(at))
  answer = rule.study(sharpness, panels, each<List<F64>>([], [2.0, 4.0]))
  expect is_honest(answer, (pi / sharpness).sqrt() / 2.0 * sharpness.sqrt().erf())
}

type Percent = Int where 30 <= it <= 95
type Count = Int where 7 <= it <= 24
type Magnitude = Int where 1 <= it <= 12

test "no first value makes a method miss the limit of the geometric run after it" (
  percent: Percent,
  count: Count,
  magnitude: Magnitude,
) {
  ratio = each(1.0, -1.0) * F64(percent) / 100.0
  var values = first(count, n => 0.7.sqrt() + ratio.pow(n))
  values[0] += each(1.0, -1.0) * 10.0.powi(magnitude)
  found = sequence(values).finding()
  expect found.estimates.all(made => (made.limit - 0.7.sqrt()).abs() <= made.error)
}

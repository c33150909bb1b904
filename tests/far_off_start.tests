// Smooth values whose first ones are far from the rest.
import extrapolate { Answer, sequence }
import ./judging { finds, first, is_honest }

type Rule = trapezoid | midpoint

// The integral of exp(-sharpness * x²) from 0 to 1, on each number of panels.
fn Rule.study(self, sharpness: F64, panels: [Int], powers: [F64] = []) -> Answer<F64> {
  values = panels.map(count => {
    h = 1.0 / F64(count)
    h * match self {
      :trapezoid =>
        first(count - 1, n => bell(sharpness, n * h)).sum() + (1.0 + bell(sharpness, 1.0)) / 2.0
      :midpoint => first(count, n => bell(sharpness, (n - 0.5) * h)).sum()
    }
  })

  sequence(values, panels.map(count => 1.0 / F64(count)), powers: powers)
}

fn bell(sharpness: F64, x: F64) -> F64 { (-sharpness * x * x).exp() }

const seven_grids = [1, 2, 4, 8, 16, 32, 64]

test "a grid study of a bell curve gets an honest answer" {
  rule = each(Rule.all)
  powers = each<List<F64>>([], [2.0, 4.0])
  expect is_honest(rule.study(10.0, seven_grids, powers), 0.280247390506643)
}

test "so does that of a sharper one" {
  expect is_honest(Rule.trapezoid.study(16.0, seven_grids), 0.221556727947392)
}

test "without its coarsest grid, the study stays reliable and precise" {
  expect finds(Rule.trapezoid.study(10.0, seven_grids[1..]), 0.280247390506643, within: 1e-7)
}

// Smooth values that only slow down because they're about to turn round.
import extrapolate { sequence }
import ./judging { Steps, finds, is_honest }

test "values at the bottom of a dip get an honest answer" {
  steps = Steps.even.list(20)
  expect is_honest(sequence(steps.map(h => 2.0 + h * h - 0.1 * h), steps), 2.0)
}

type Power = Int where 1 <= it <= 2
type Count = Int where 9 <= it <= 200
type Percent = Int where 100 <= it <= 140

test "so do any two powers that turn round within two fifths as many values again" (
  low: Power,
  gap: Power,
  count: Count,
  percent: Percent,
) {
  turn = 100.0 / F64(count * percent)
  weight = F64(low + gap) / F64(low) * turn.powi(gap)
  values = Steps.even.list(count).map(h => 0.7.sqrt() + h.powi(low + gap) - weight * h.powi(low))
  expect is_honest(sequence(values, each<Steps>(:unstated, :even).list(count)), 0.7.sqrt())
}

test "a table that really fits the turn keeps its reliable limit" {
  values = List.filled_by(each(7..=9), at => 0.7.sqrt() + 0.5.powi(at) - 0.02 * 0.8.powi(at))
  expect finds(sequence(values), 0.7.sqrt(), within: 1e-9)
}

test "rounding doesn't make geometric values turn where they pass near 0" {
  values = List.filled_by(14, at => -24.0 / 7.0 + 16.0 * 0.9.pow(F64(at + 1)))
  expect finds(sequence(values), -24.0 / 7.0, within: 1e-11)
}

// Smooth values that only slow down because they're about to turn round.
import extrapolate { sequence }
import ./judging { Steps, is_honest }

test "values at the bottom of a dip get an honest answer" {
  steps = Steps.even.list(20)
  expect is_honest(sequence(steps.map(h => 2.0 + h * h - 0.1 * h), steps), 2.0)
}

// Short decimals with no stated noise, which are taken to have been rounded.
import extrapolate

test "a steady climb isn't settled by the guess that it was rounded" {
  values = [1001.0, 1002.0, 1003.0]
  expect extrapolate.sequence(values) fails :not_converging
  expect extrapolate.sequence(values, [4.0, 2.0, 1.0]) fails :not_converging
  expect extrapolate.sequence(values, noise: 0.5) is :reliable(found)
    and found.convergence == :settled
}

expect extrapolate.sequence([1.0, 2.0, 3.0]) fails :not_converging
expect extrapolate.series(List.filled(100, 1.0)) fails :not_converging
expect extrapolate.series(List.filled_by(8, at => 0.5 * (-1.0).powi(at))) fails :not_converging

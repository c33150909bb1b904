expect apparent([1.7539, 1.7272, 1.7205]) == :within(0.00005)
expect apparent([1.0, 0.25, 0.1111, 0.0625, 0.04, 0.0278]) == :within(0.00005)
expect apparent([0.3333, 0.03704, 0.004115]) == :significant_digits(4)
expect apparent([1.0, 1.5, 1.75, 1.875]) == :within(0.0)
expect apparent([0.9, 0.09, 0.009, 0.0009]) == :within(0.0)
expect apparent([1.7539, 1.7272, 1.0 / 3.0]) == :within(0.0)
expect apparent([0.0, 0.0, F64.nan()]) == :within(0.0)
expect apparent([1.7539, 1.7272, 1.7205, 1.72, 1.72, 1.72, 1.72]) == :within(0.00005)

test "significant digits leave half a unit in the last" {
  expect (Precision.significant_digits(4).noise(0.03704) - 0.000005).abs() < 1e-18
  expect Precision.significant_digits(4).noise(0.0) == 0.0
}

import ./pattern { classify }
import ./samples { of_sequence }

expect continued([2.0], 3) == [2.0, 3.0, 4.0]
expect continued([1.5, 2.0, 4.0], 5) == [1.5, 2.0, 4.0, 6.0, 8.0]
expect continued([1.5, 2.0, 4.0], 2) == [1.5, 2.0]

fn stated(values: [F64], steps: [F64], powers: [F64], table_size: Size = 30) -> Estimate<F64> {
  given = of_sequence(values, steps)
  stated_estimate(given, classify(given), powers, table_size) else panic("there's an estimate")
}

test "three values lose two stated powers, and the error is 1.5 times the correction" {
  steps = [0.7, 0.3, 0.1]
  found = stated(steps.map(h => 5.0 + h.pow(1.5) + h.pow(2.5)), steps, [1.5])
  expect found.depth == 2 and (found.limit - 5.0).abs() < 1e-14
  expect 0.0 < found.error - 1.5 * (0.1.pow(1.5) + 0.1.pow(2.5)) < 1e-13
}

test "three values keep the first power if the second is a zero divisor" {
  steps = [0.7, 0.3, 0.1]
  found = stated(steps.map(h => 5.0 + h * h), steps, [2.0, 2.0000000000000004])
  expect found.depth == 1 and (found.limit - 5.0).abs() < 1e-14 and found.error >= 0.015
}

test "without steps, the stated powers are those of 1/n" {
  found = stated(List.filled_by(12, at => 5.0 + F64(at + 1).pow(-0.7)), [], [0.7])
  expect (found.limit - 5.0).abs() <= found.error < 1e-11
}

test "the stated estimate stops where noise takes over, or at the table's size" {
  steps = List.filled_by(40, at => 1.0 / F64(at + 1))
  values = steps.map(h => h.exp())
  found = stated(values, steps, [1.0])
  expect 4 <= found.depth < 20 and (found.limit - 1.0).abs() <= found.error < 1e-9
  table_size = each(3, 4, 5)
  small = stated(values, steps, [1.0], table_size)
  expect small.depth < table_size and found.error < (small.limit - 1.0).abs() <= small.error
}

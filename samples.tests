import ./fraction { Fraction }

fn values_of(samples: [Sample<F64>]) -> List<F64> { samples.map(sample => sample.value.value) }

fn tidied(terms: [F64]) -> Text {
  match tidy(of_series(terms)) {
    :moving(samples) => "moving {values_of(samples)}"
    :settled(last) => "settled at {last.value}"
  }
}

test "a series and its partial sums give the same values" {
  expect values_of(of_series([1.0, 0.5, 0.25])) == [1.0, 1.5, 1.75]
  samples = of_sequence([1.0, 1.5, 1.75])
  expect samples.map(sample => sample.change?.value) == [none, 0.5, 0.25]
}

test "rounding doesn't build up in a long sum" {
  expect values_of(of_series(List.filled(10_000, 0.1))).last() == 1000.0
}

test "the noise of a sum covers that of all its terms" {
  expect of_series([1.0, 0.5, 0.25], [], :within(0.01))[2].value.noise >= 0.03
  expect of_series([Fraction(1), Fraction(1, 3), Fraction(1, 9)])[2].value.noise == 0.0
}

test "numbers that floats can't hold are refused" {
  bad = each(F64.nan(), F64.infinity(), -F64.infinity())
  expect of_sequence([1.0, bad, 2.0]) fails :not_finite(1)
  expect of_series([1.0, 2.0, bad]) fails :not_finite(2)
  expect of_series([1e308, 1e308, 1.0]) fails :not_finite(1)
  expect of_sequence([1.0, 1e308, -1e308]) fails :not_finite(2)
  expect of_sequence([1.0, 2.0, 3.0], [], :within(bad)) fails :bad_noise
  expect of_sequence([1.0, 2.0, 3.0], [bad, 2.0, 1.0]) fails :bad_step(0)
}

expect of_sequence([1.0, 2.0, 3.0], [], :within(-0.1)) fails :bad_noise
expect of_sequence([1.0, 2.0, 3.0], [2.0, 1.0]) fails :wrong_step_count
expect of_sequence([1.0, 2.0, 3.0], [2.0, 1.0, 0.0]) fails :bad_step(2)
expect of_sequence([1.0, 2.0, 3.0], [2.0, 2.0, 1.0]) fails :bad_step(1)
expect of_sequence([1.0, 2.0, 3.0], [1.0, 2.0, 4.0]) fails :bad_step(1)
expect of_series([1.0, 0.5]) fails :too_few_values
expect of_series(List<F64>()) fails :too_few_values

test "steps default to 1/n" {
  expect step_at(of_sequence([1.0, 2.0, 3.0, 4.0]), 3).value == 0.25
  expect step_at(of_sequence([1.0, 2.0, 3.0], [9.0, 8.0, 7.0]), 2).value == 7.0
}

test tidied {
  [0.0, 4.0, 0.0, 2.0, 0.0, 1.0, 0.0]           => "moving [4, 6, 7]"
  [4.0, 0.0, 0.0, 2.0, 0.0, 0.0, 1.0, 0.0, 0.0] => "moving [4, 6, 7]"
  [4.0, 2.0, 1.0, 0.0, 0.0]                     => "settled at 7"
  [5.0, 0.0, 0.0]                               => "settled at 5"
  [0.0, 0.0, 0.0]                               => "settled at 0"
}

expect tidied([4.0, 0.0, 2.0]) fails :too_few_values

test "a tail that fades into rounding is cut off" {
  samples = of_series(List.filled_by(200, n => 0.5.powi(n)))
  expect tidy(samples) is :moving(kept) and 45 <= kept.size <= 53
}

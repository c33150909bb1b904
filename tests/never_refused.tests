// With step sizes, values that gave a reliable answer are never refused for what comes after them.
import extrapolate { Fraction }
import ./judging { Form, Steps, fractions, is_left_out }

test "later values that dwarf the changes of the earlier ones" {
  values = [1.0, 1.001, 1.0011, 1.2345, 2.3456]
  steps = [4.0, 2.0, 1.0, 0.5, 0.25]
  expect extrapolate.sequence(values[..3], steps[..3], noise: 0.0) is :reliable(good)
    and extrapolate.sequence(values, steps, noise: 0.0) == :unreliable(good, :later_left_out)
}

test "a later value whose digits stop the earlier ones from looking rounded" {
  values = [1.0, 1.0, 2.0, 50.0.sqrt()]
  steps = [8.0, 4.0, 2.0, 1.0]
  expect extrapolate.sequence(values[..3], steps[..3]) is :reliable(good)
    and extrapolate.sequence(values, steps) == :unreliable(good, :later_left_out)
}

test "later terms that end an exact geometric series" {
  terms = fractions([9, -3, 1, 50, -400])
  steps = fractions([9, 8, 7, 6, 5])
  expect extrapolate.exact_series(terms, steps) is :unreliable(found, :later_left_out)
    and found.limit == Fraction(27, 4)
}

test "later values that grow out of the noise that the earlier ones had settled in" {
  values = [0.0, 0.25, 0.3, 5.0, 50.0, 500.0]
  steps = [32.0, 16.0, 8.0, 4.0, 2.0, 1.0]
  expect extrapolate.sequence(values[..3], steps[..3], noise: 0.1) is :reliable(good)
    and extrapolate.sequence(values, steps, noise: 0.1) == :unreliable(good, :later_left_out)
}

type Rising = Int where 2 <= it <= 60
type Later = Int where 1 <= it <= 100

// Only the last of the good terms makes them reliable, so no other place to cut them will do.
fn survives_a_break(rising: Int, later: Int) -> Bool {
  good = List.filled_by(rising, at => F64(at + 1)) + [0.75, 0.375, 0.1875, 0.09375]
  terms = good + List.filled_by(later, at => 1000.0 * F64(at + 1))
  extrapolate.series(good, Steps.even.list(good.size), noise: 0.0) is :reliable(_)
    and is_left_out(extrapolate.series(terms, Steps.even.list(terms.size), noise: 0.0))
}

expect survives_a_break(rising: each(54, 60), later: each(1, 7, 40))

test "a pattern that only shows just before it breaks" (rising: Rising, later: Later) {
  expect survives_a_break(rising, later)
}

type FewNumbers = List<i16> where 4 <= it.size <= 10
type Places = Int where 0 <= it <= 4

test "any later numbers, however they were rounded and whatever their noise" (
  numbers: FewNumbers,
  places: Places,
  noise: u8?,
) {
  form = each(Form.all)
  given = numbers.map(number => (F64(number) / 7.0).round_to(places))
  steps = Steps.halved.list(given.size)
  stated = noise.map(size => F64(size) / 16.0)
  var was_reliable = false
  for count in 3..=given.size {
    answer = form.answer(given[..count], steps[..count], stated) catch _ {
      expect not was_reliable
      continue
    }

    was_reliable = was_reliable or answer is :reliable(_)
  }
}

test "later values after a start that only its powers made reliable" {
  steps = Steps.halved.list(7)
  values = steps[..6].map(h => 2.0 + h - 4.0 * h * h + 3.0 * h.powi(3)) + [50.0]
  expect extrapolate.sequence(values, steps, noise: 0.0) fails :not_converging
  expect extrapolate.sequence(values, steps, noise: 0.0, powers: [2.0]) fails :not_converging
  expect extrapolate.sequence(values[..6], steps[..6], noise: 0.0, powers: [1.0]) is :reliable(good)
    and extrapolate.sequence(values, steps, noise: 0.0, powers: [1.0])
      == :unreliable(good, :later_left_out)
}

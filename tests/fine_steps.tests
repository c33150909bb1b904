// Steps that get so fine that rounding, or something else, takes over from the pattern.
import extrapolate { Answer }

const cos_one = 0.5403023058681398

fn halvings(count: Int) -> List<F64> { List.filled_by(count, at => 0.5.powi(at + 1)) }

fn at_steps(steps: [F64], value: fn(F64) -> F64) -> Answer<F64> {
  extrapolate.sequence(steps.map(value), steps)
}

// The limit is that near the truth, and an answer that's reliable has the truth within its error.
fn is_near(answer: Answer<F64>, truth: F64, within: F64) -> Bool {
  miss = (answer.finding().limit - truth).abs()
  miss <= within and (answer is :unreliable(_, _) or miss <= answer.finding().error)
}

fn has_order(answer: Answer<F64>, order: F64) -> Bool {
  answer.finding().order is :power(observed) and (observed - order).abs() < 0.1
}

test "a forward difference keeps its limit and its order, wherever the run ends" {
  count = each(8..=60)
  answer = at_steps(halvings(count), h => ((1.0 + h).sin() - 1.0.sin()) / h)
  expect is_near(answer, cos_one, 1e-9) and has_order(answer, 1.0)
  expect answer is :reliable(_) or count > 8
}

test "so does a central difference" {
  answer = at_steps(halvings(each(8..=60)), h => ((1.0 + h).sin() - (1.0 - h).sin()) / (2.0 * h))
  expect is_near(answer, cos_one, 1e-10) and has_order(answer, 2.0)
}

test "values that rounding drives apart aren't refused" {
  steps = List.filled_by(each(6..=18), at => F64.from_decimal(1, -at - 1))
  answer = at_steps(steps, h => ((1.0 + h).exp() - 1.0.exp()) / h)
  expect is_near(answer, 2.718281828459045, 1e-7)
}

expect extrapolate.sequence([1.0, 2.0, 3.0], [4.0, 2.0, 1.0]) fails :not_converging

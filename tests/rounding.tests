// Short decimals with no stated noise, which are taken to have been rounded.
import extrapolate { Answer, Problem }
import ./judging { Form, Steps, finds, is_honest }

test "a steady climb isn't settled by the guess that it was rounded" {
  values = [1001.0, 1002.0, 1003.0]
  expect extrapolate.sequence(values) fails :not_converging
  expect extrapolate.sequence(values, [4.0, 2.0, 1.0]) fails :not_converging
  expect extrapolate.sequence(values, noise: 0.5) is :reliable(found)
    and found.convergence == :settled
}

expect extrapolate.sequence([1.0, 2.0, 3.0]) fails :not_converging
expect extrapolate.series(List.filled(100, 1.0)) fails :not_converging
expect extrapolate.series(List.filled_by(8, at => 0.5 * (-1.0).powi(at))) fails :not_converging

type Outcome = answered(Answer<F64>) | refused(Problem)

fn Form.outcome(self, numbers: [F64], steps: [F64] = [], noise: F64? = none) -> Outcome {
  :answered(@answer(numbers, steps, noise) catch problem { return :refused(problem) })
}

fn Outcome.is_settled(self) -> Bool {
  self is :answered(answer) and answer.finding().convergence == :settled
}

fn Form.diverges_if_exact(self, numbers: [F64], steps: [F64] = []) -> Bool {
  @outcome(numbers, steps, noise: 0.0) == :refused(:not_converging)
}

// Values that move by so few units that rounding could often account for it.
type Level = Int where 1001 <= it <= 1004
type Walk = List<Level> where 3 <= it.size <= 9

// The values themselves, or the terms that add up to them.
fn Form.numbers(self, walk: Walk) -> List<F64> {
  List.filled_by(
    walk.size,
    at => F64(if self == :series and at > 0 { walk[at] - walk[at - 1] } else { walk[at] }),
  )
}

test "the guess is refused just where it would settle values that diverge if exact" (
  form: Form,
  walk: Walk,
) {
  numbers = form.numbers(walk)
  guessed = form.outcome(numbers)
  stated = form.outcome(numbers, noise: 0.5)
  if stated.is_settled() and form.diverges_if_exact(numbers) {
    expect guessed == :refused(:not_converging)
  } else if stated is :answered(answer) {
    expect guessed is :answered(same) and same.finding() == answer.finding()
  } else {
    expect guessed == stated
  }
}

test "with steps, that refusal gives way only to a start that's reliable" (form: Form, walk: Walk) {
  numbers = form.numbers(walk)
  steps = Steps.halved.list(walk.size)
  :answered(:reliable(stated)) = form.outcome(numbers, steps, noise: 0.5) else return
  if stated.convergence != :settled { return }

  guessed = form.outcome(numbers, steps)
  has_reliable_start = any count in 3..walk.size {
    form.outcome(numbers[..count], steps[..count]) is :answered(:reliable(_))
  }

  if not form.diverges_if_exact(numbers, steps) {
    expect guessed is :answered(answer) and answer.finding() == stated
  } else if has_reliable_start {
    expect guessed is :answered(:unreliable(_, :later_left_out))
  } else {
    expect guessed == :refused(:not_converging)
  }
}

test "a reliable start is never refused for a climb that follows it" {
  values = [1001.0, 1001.0, 1002.0, 1003.0]
  expect extrapolate.sequence(values, Steps.halved.list(4), noise: 0.0) fails :not_converging
  expect extrapolate.sequence(values[..3], Steps.halved.list(3)) is :reliable(good)
    and extrapolate.sequence(values, Steps.halved.list(4)) == :unreliable(good, :later_left_out)
}

test "a start that diverges if exact isn't settled before a break either" (walk: Walk) {
  form = Form.sequence
  values = form.numbers(walk) + [2001.0, 9001.0]
  guessed = form.outcome(values, Steps.halved.list(values.size))
  if guessed.is_settled() and guessed is :answered(answer) {
    expect any count in 3..=walk.size {
      values[count - 1] == answer.finding().limit
        and not form.diverges_if_exact(values[..count], Steps.halved.list(count))
    }
  }
}

test "rounded terms that level off above zero have no reliable sum" {
  terms = List.filled_by(100, at => (-1.0).powi(at) * (0.0123 + 0.5.powi(at)).round_to(4))
  expect extrapolate.series(terms) is :unreliable(_, :no_steady_pattern)
}

// In units of the last place. Changes of one or two could be rounding alone.
type Floor = Int where 3 <= it <= 400
type FinePlaces = Int where 3 <= it <= 6
type LongCount = Int where 50 <= it <= 120

test "nor do any that stop shrinking, however few units of their last place are left" (
  form: Form,
  floor: Floor,
  places: FinePlaces,
  count: LongCount,
) {
  sign = each(1, -1)
  var units =
    List.filled_by(count, at => sign.pow(at) * (floor + 10.pow(places) / 2.pow(min(at, 30))))
  if form == :sequence {
    for at in 1..count { units[at] += units[at - 1] }
  }

  numbers = units.map(number => F64.from_decimal(number, -places))
  steps = Steps.even.list(each(0, count))
  expect form.outcome(numbers, steps) is not :answered(:reliable(_))
}

test "terms that only level off at one unit of their rounding keep their sum" {
  terms = List.filled_by(each(100..=140), at => F64(at + 1).powi(-2).round_to(4))
  expect extrapolate.series(terms) is :reliable(found)
    and (found.limit - 1.644934).abs() <= found.error
}

test "a study that was typed in with three digits claims no more" {
  values = [0.546, 0.45, 0.426, 0.42]
  expect extrapolate.sequence(values, Steps.halved.list(4)) is :reliable(found)
    and found.limit.round_to(12) == 0.418
    and 0.0005 <= found.error <= 0.005
  expect extrapolate.sequence(values, Steps.halved.list(4), noise: 0.0).finding().error < 1e-14
}

test "nor do three digits that have settled" {
  expect extrapolate.sequence([0.0371, 0.0378, 0.0378, 0.0378]) is :reliable(found)
    and found.convergence == :settled
    and found.limit == 0.0378
    and found.error >= 0.00005
}

test "nor does a study whose values differ in length" {
  expect finds(
    extrapolate.sequence([0.7941, 0.757, 0.74772, 0.7454, 0.74482], Steps.halved.list(5)),
    0.7446286,
  )
  expect finds(
    extrapolate.sequence([7.707, 7.617, 7.591, 7.5836, 7.5815], Steps.halved.list(5)),
    7.580612,
  )
}

test "nor do terms that were rounded down to 0" {
  answer = extrapolate.series(List.filled_by(50, at => F64(at + 1).powi(-3).round_to(4)))
  expect is_honest(answer, 1.202057)
}

test "zeros alone count as whole numbers" {
  expect "{extrapolate.sequence([0.0, 0.0, 0.0])}" == "0 ± 4 (settled)"
}

test "exact short decimals pay for the guess with a doubt" {
  expect extrapolate.series([1.0, 0.5, 0.25]) is :unreliable(found, _)
    and found.limit == 2.0
    and found.error.round_to(2) == 1.87
    and found.estimates is [only]
    and only.method == :levin
}

type TenThousandths = Int where 1000 <= it <= 5000

test "no study that's rounded to three digits is reliable and wrong" (
  limit: TenThousandths,
  scale: TenThousandths,
) {
  truth = F64(limit) / 10_000.0
  steps = Steps.halved.list(each(3, 4, 5))
  order = each(1, 2)
  values = steps.map(h => (truth + F64(scale) / 10_000.0 * h.powi(order)).round_to(3))
  answer = extrapolate.sequence(values, steps) catch :too_few_values {
    // Values such as 0.550, 0.470, 0.450 only show two digits, which may be too coarse.
    expect values.all(value => value == value.round_to(2))
    return
  }

  expect is_honest(answer, truth)
}

// Steps that get so fine that rounding, or something else, takes over from the pattern.
import extrapolate { Answer, Fraction }
import random
import ./judging { GivenSteps, Steps, fractions, has_order, is_left_out }

const cos_one = 0.5403023058681398

fn at_steps(steps: [F64], value: fn(F64) -> F64) -> Answer<F64> {
  extrapolate.sequence(steps.map(value), steps)
}

// The limit is that near the truth, and an answer that's reliable has the truth within its error.
fn is_near(answer: Answer<F64>, truth: F64, within: F64) -> Bool {
  miss = (answer.finding().limit - truth).abs()
  miss <= within and (answer is :unreliable(_, _) or miss <= answer.finding().error)
}

test "a forward difference keeps its limit and its order, wherever the run ends" {
  count = each(8..=60)
  answer = at_steps(Steps.halved.list(count, from: 0.5), h => ((1.0 + h).sin() - 1.0.sin()) / h)
  expect is_near(answer, cos_one, 1e-9) and has_order(answer, 1.0)
  expect answer is :reliable(_) or count > 8
}

test "so does a central difference" {
  answer = at_steps(
    Steps.halved.list(each(8..=60), from: 0.5),
    h => ((1.0 + h).sin() - (1.0 - h).sin()) / (2.0 * h),
  )
  expect is_near(answer, cos_one, 1e-10) and has_order(answer, 2.0)
}

test "values that rounding drives apart aren't refused" {
  steps = List.filled_by(each(6..=18), at => F64.from_decimal(1, -at - 1))
  answer = at_steps(steps, h => ((1.0 + h).exp() - 1.0.exp()) / h)
  expect is_near(answer, 2.718281828459045, 1e-7)
}

expect extrapolate.sequence([1.0, 2.0, 3.0], [4.0, 2.0, 1.0]) fails :not_converging

type Curve = sine | exponential | logarithm | arctangent

fn Curve.at(self, x: F64) -> F64 {
  match self {
    :sine => x.sin()
    :exponential => x.exp()
    :logarithm => x.ln()
    :arctangent => x.atan()
  }
}

fn Curve.slope(self, x: F64) -> F64 {
  match self {
    :sine => x.cos()
    :exponential => x.exp()
    :logarithm => 1.0 / x
    :arctangent => 1.0 / (1.0 + x * x)
  }
}

// From 1 to 1.4, where no curve's leading error term is near zero.
type Thousandths = Int where 1000 <= it <= 1400
type Halvings = Int where 25 <= it <= 60

test "any central difference that's halved into its rounding keeps its limit and order" (
  curve: Curve,
  place: Thousandths,
  count: Halvings,
) {
  x = F64(place) / 1000.0
  answer = at_steps(
    Steps.halved.list(count, from: 0.5),
    h => (curve.at(x + h) - curve.at(x - h)) / (2.0 * h),
  )
  expect is_near(answer, curve.slope(x), 1e-10) and has_order(answer, 2.0)
  expect answer is :reliable(_) or is_left_out(answer)
}

// Steps that start fine enough for the lowest power of the step to lead.
fn fine_steps(kind: Steps, count: Int) -> List<F64> {
  kind.list(count, from: if kind == :uneven { 0.5 } else { 0.25 })
}

type Break = scatters | grows | freezes | freezes_elsewhere
type Power = Int where 1 <= it <= 2
type GoodCount = Int where 6 <= it <= 10
type LaterCount = Int where 2 <= it <= 30

test "any break leaves the limit, class and order of the values before it" (
  refinement: GivenSteps,
  kind: Break,
  power: Power,
  good: GoodCount,
  later: LaterCount,
  seed: u64,
) {
  steps = fine_steps(refinement, good + later)
  var values = steps[..good].map(h => 0.7.sqrt() + h.powi(power) * (1.0 + h / 7.0))
  before = extrapolate.sequence(values, steps[..good]).finding()
  last = values[good - 1]
  move = values[good - 2] - last
  var rng = random.new(seed)
  for at in 1..=later {
    values.push(match kind {
      :scatters => last + move * (-1.0).powi(at) * (3.0 + rng.float())
      :grows => last + move * 2.0.powi(at)
      :freezes => last
      :freezes_elsewhere => 0.0
    })
  }

  answer = extrapolate.sequence(values, steps)
  expect is_left_out(answer) and has_order(answer, F64(power))
  expect answer.finding().convergence == before.convergence
  expect (answer.finding().limit - 0.7.sqrt()).abs() <= answer.finding().error < move / 10.0
}

type Tail = List<i16> where it.size <= 12

test "no later values turn a reliable answer into a refusal" (
  refinement: GivenSteps,
  start: [i8; 3],
  tail: Tail,
) {
  values = start.map(n => F64(n)) + tail.map(n => F64(n))
  steps = fine_steps(refinement, values.size)
  var was_reliable = false
  for count in 3..=values.size {
    answer = extrapolate.sequence(values[..count], steps[..count], noise: 0.0) catch _ {
      expect not was_reliable
      continue
    }

    was_reliable = was_reliable or answer is :reliable(_)
  }

  expect extrapolate.sequence(
    [1.0, 1.5, 1.75] + values,
    [4.0, 2.0, 1.0] + steps,
    noise: 0.0,
  ) succeeds
}

test "noise that swamps a long, slow run is left out, though it's small" {
  var rng = random.new(1)
  noise = each(1e-6, 1e-8)
  steps = Steps.even.list(5000)
  values = steps.map(h => (1.0 + h).pow(1.0 / h) + noise * (2.0 * rng.float() - 1.0))
  answer = extrapolate.sequence(values, steps)
  expect is_left_out(answer) and answer.finding().convergence == :slower

  // A few dozen early values still come nearer than the last one does.
  expect is_near(answer, 1.0.exp(), (1.0.exp() - values[4999]) / 2.0)
}

test "fractions and series can break too" {
  steps = List.filled_by(9, at => Fraction(1, 2.pow(at)))
  terms = fractions([729, 243, 81, 27, 9, 3, 50, -400, 3000])
  expect extrapolate.exact_series(terms, steps) is :unreliable(found, doubt)
    and found.limit == Fraction(2187, 2)
    and doubt.reason.contains("left out")
}

test "values that plainly diverge are refused, or unreliable if they began by converging" {
  refinement = each<Steps>(:halved, :thirded, :even, :uneven)
  steps = fine_steps(refinement, each(6, 12, 40))
  expect extrapolate.sequence(steps.map(h => 1.0 / h), steps, noise: 0.0) fails :not_converging
  expect at_steps(steps, h => h.ln()) fails :not_converging
  expect is_left_out(at_steps(Steps.halved.list(each(12, 40), from: 0.5), h => h * h + 1e-5 / h))
}

test "values that go on converging are all used" {
  steps = Steps.halved.list(each(6, 10, 20, 40), from: 0.5)
  values = steps.map(h => 2.0 + h * h + 0.001 * h)
  expect extrapolate.sequence(values, steps, noise: 0.0) is :reliable(mixed)
    and (mixed.limit - 2.0).abs() <= mixed.error < 1e-12
  expect at_steps(steps, h => 2.0 + (-1.0 / h).exp()) is :reliable(fast)
    and (fast.limit - 2.0).abs() <= fast.error < 1e-6
}

test "three values that look steady by accident don't make the rest a break" {
  steps = Steps.even.list(each(12, 25, 40))
  terms = steps.map(h => h * (1.0 / h).sin())
  expect extrapolate.series(terms, steps).finding().convergence == :irregular
}

test "sinking into noise that's known isn't a break" {
  steps = Steps.halved.list(each(12, 20, 40), from: 0.5)
  expect at_steps(steps, h => 2.0 + h.powi(4)) is :reliable(_)
  expect at_steps(steps, h => (0.7.sqrt() + h * h).round_to(6)) is :reliable(_)
}

test "a little more rounding than expected costs neither the order nor trust" {
  answer = at_steps(Steps.halved.list(14, from: 0.5), h => {
    count = (1.0 / h).to_int() else panic("it's a small power of two")
    h * List.filled_by(count, at => ((F64(at) + 0.5) * h).exp()).sum()
  })

  expect answer is :reliable(_) and is_near(answer, 1.0.expm1(), 1e-13) and has_order(answer, 2.0)
}

test "a difference that starts too fine isn't trusted when it drops to 0" {
  steps = List.filled_by(14, at => F64.from_decimal(1, -at - 8))
  expect at_steps(steps, h => ((1.0 + h).sin() - 1.0.sin()) / h) is :unreliable(_, _)
}

type FirstPlace = Int where 1 <= it <= 12

test "wherever a difference starts, the 0 that rounding ends it at isn't reliable" (
  curve: Curve,
  place: Thousandths,
  start: FirstPlace,
) {
  x = F64(place) / 1000.0
  steps = List.filled_by(30 - start, at => F64.from_decimal(1, -at - start))
  expect at_steps(steps, h => (curve.at(x + h) - curve.at(x)) / h) is :unreliable(_, _)
}

test "scatter that happens to shrink for a while is still a break" {
  steps = fine_steps(:even, 19)
  good = steps[..7].map(h => 0.7.sqrt() + h * (1.0 + h / 7.0))
  scatter = [
    0.89306867, 0.972465, 0.89620569, 0.97896813, 0.89736231, 0.98105616, 0.89464845, 0.97923627,
    0.89700006, 0.97688764, 0.89975883, 0.97340444,
  ]

  answer = extrapolate.sequence(good + scatter, steps)
  expect is_left_out(answer) and is_near(answer, 0.7.sqrt(), 1e-3)
}

type SlowPercent = Int where 95 <= it <= 99

// At uneven steps, a change can grow within a pattern.
test "values that move further than their pattern did have left it, however smoothly" (
  power: Power,
  good: GoodCount,
  later: LaterCount,
  percent: SlowPercent,
) {
  refinement = each<Steps>(:halved, :thirded, :even)
  steps = fine_steps(refinement, good + later)
  var values = steps[..good].map(h => 0.7.sqrt() + h.powi(power) * (1.0 + h / 7.0))
  last = values[good - 1]
  move = values[good - 2] - last
  for at in 1..=later {
    values.push(last + 9.0 * move * (-F64(percent) / 100.0).powi(at))
  }

  answer = extrapolate.sequence(values, steps)
  expect is_left_out(answer) and is_near(answer, 0.7.sqrt(), move / 10.0)
}

test "steps that were typed with four places don't make a break" {
  steps = Steps.even.list(10, from: 1.0 / 3.0)
  answer = extrapolate.sequence(steps.map(h => 0.7.sqrt() + h * h), steps.map(h => h.round_to(4)))
  expect answer is :reliable(_) and is_near(answer, 0.7.sqrt(), 2e-4)
}

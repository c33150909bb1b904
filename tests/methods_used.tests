// Which methods each kind of run gets, how it's classified, and that each covers the true limit.
import extrapolate { Answer, Convergence, Fraction, Method }
import ./judging { Steps, first }

fn is_found(answer: Answer<F64>, limit: F64, kind: Convergence, methods: [Method]) -> Bool {
  answer is :reliable(found)
    and found.convergence == kind
    and found.estimates.map(estimate => estimate.method) == methods
    and found.estimates.all(estimate => (estimate.limit - limit).abs() <= estimate.error)
}

// A limit, and a multiple of a curve that goes to zero.
data Run { sevenths: i8, scale: Scale }
type Scale = i8 where it != 0

fn Run.limit(self) -> F64 { F64(@sevenths) / 7.0 }

fn Run.answer(self, curve: [F64], steps: [F64] = []) -> Answer<F64> {
  extrapolate.sequence(curve.map(off => @limit() + F64(@scale) * off), steps, noise: 0.0)
}

type Count = Int where 12 <= it <= 60
type Percent = Int where 40 <= it <= 90
type Tenths = Int where 5 <= it <= 30

test "alternating and geometric values get Wynn and Levin" (
  run: Run,
  percent: Percent,
  count: Count,
) {
  (sign, kind) = each((1.0, Convergence.geometric), (-1.0, Convergence.alternating))
  curve = first(count, n => (sign * F64(percent) / 100.0).pow(n))
  answer = run.answer(curve)

  // Levin's transform divides by the changes, so it can drop out once they sink into the rounding.
  has_faded = curve[count - 1].abs() < 1e-12
  expect is_found(answer, run.limit(), kind, [:wynn, :levin])
    or has_faded and is_found(answer, run.limit(), kind, [:wynn])
}

test "so do those that alternate like a power" (run: Run, tenths: Tenths, count: Count) {
  answer = run.answer(first(count, n => (-1.0).pow(n) * n.pow(-F64(tenths) / 10.0)))
  expect is_found(answer, run.limit(), :alternating, [:wynn, :levin])
}

test "slower values get all three, and no Wynn if they have steps" (
  run: Run,
  tenths: Tenths,
  count: Count,
) {
  curve = first(count, n => n.pow(-F64(tenths) / 10.0))
  expect is_found(run.answer(curve), run.limit(), :slower, [:richardson, :wynn, :levin])
  steps = Steps.even.list(count)
  expect is_found(run.answer(curve, steps), run.limit(), :slower, [:richardson, :levin])
}

type GridCount = Int where 5 <= it <= 8
type Factor = Int where 15 <= it <= 30

test "steps that shrink by one factor get all three" (
  run: Run,
  tenths: Tenths,
  factor: Factor,
  count: GridCount,
) {
  steps = first(count, n => (F64(factor) / 10.0).pow(1.0 - n))
  answer = run.answer(steps.map(h => h.pow(F64(tenths) / 10.0)), steps)
  expect is_found(answer, run.limit(), :geometric, [:richardson, :wynn, :levin])
}

test "uneven steps get only Richardson" (run: Run, tenths: Tenths, count: GridCount) {
  steps = Steps.uneven.list(count)
  answer = run.answer(steps.map(h => h.pow(F64(tenths) / 10.0)), steps)
  expect is_found(answer, run.limit(), :slower, [:richardson])
}

type Turn = Int where 7 <= it <= 20

test "irregular values get only Wynn, and are reliable only if it's decisive" (
  percent: Percent,
  tenths: Turn,
  count: Count,
) {
  values = first(count, n => (F64(percent) / 100.0).pow(n) * (F64(tenths) / 10.0 * n).sin() / n)
  answer = extrapolate.sequence(values, noise: 0.0)
  found = answer.finding()
  expect found.convergence == :irregular and found.estimates.map(each => each.method) == [:wynn]
  is_decisive = found.error <= 0.001 * (found.limit - values[count / 2]).abs()

  // The last quarter can be too short to show that a wave is dying.
  late = List.filled_by(count - 1, at => (values[at + 1] - values[at]).abs()).last_items(count / 4)
  half = late.size / 2
  has_stalled = late[..late.size - half].all(
    early => late.last_items(half).any(size => size >= 0.95 * early)
  ) and late.last_items(half).sum() >= 0.7 * late[..half].sum()
  expect (answer is :reliable(_)) == (is_decisive and not has_stalled)
}

type Power = Int where 1 <= it <= 3
type Share = Int where 1 <= it <= 100
type Halvings = Int where 6 <= it <= 24

test "values that go over to a lower order aren't left out" (
  power: Power,
  share: Share,
  count: Halvings,
) {
  steps = Steps.halved.list(count, from: 0.5)
  values = steps.map(h => 0.7.sqrt() + h.powi(power + 1) + F64(share) / 1000.0 * h.powi(power))
  answer = extrapolate.sequence(values, steps)
  expect answer is not :unreliable(_, :later_left_out)
  expect (answer.finding().limit - 0.7.sqrt()).abs() <= answer.finding().error
}

type Places = Int where 6 <= it <= 12
type ManyHalvings = Int where 6 <= it <= 50

test "nor are those that fade into the noise that was stated" (
  power: Power,
  places: Places,
  count: ManyHalvings,
) {
  steps = Steps.halved.list(count, from: 0.5)
  values = steps.map(h => (0.7.sqrt() + h.powi(power)).round_to(places))
  expect extrapolate.sequence(values, steps, noise: 0.5 * 10.0.powi(-places)) is :reliable(found)
    and (found.limit - 0.7.sqrt()).abs() <= found.error
}

type TableSize = Int where 3 <= it <= 8

test "no estimate comes from deeper than the table size allows" (size: TableSize, count: Count) {
  sign = each(1.0, -1.0)
  found = extrapolate.series(first(count, n => sign.pow(n) / (n * n)), table_size: size).finding()
  expect found.estimates.all(estimate => 1 <= estimate.depth < size)
}

test "a larger table gives fractions more digits" {
  (size, error) = each((3, "0.371"), (5, "0.000185"), (10, "3.74e-11"), (30, "1.68e-15"))
  terms = List.filled_by(20, at => Fraction(1, (at + 1).pow(2)))
  sum = Fraction(1_644_934_066_848_226_436, 10.pow(18))
  answer = extrapolate.exact_series(terms, table_size: size)
  expect answer is :reliable(found) and found.limit.sub(sum).to_float().abs() <= found.error
  expect "{answer}".contains(" ± {error} ")
}

test "steps that are close together aren't mistaken for even ones" {
  steps = first(100, n => (2000.0 + n).pow(-0.5))
  found = extrapolate.sequence(steps.map(h => 1.0 + h), steps).finding()
  expect found.order is :power(order) and (order - 1.0).abs() < 0.01
}

type Cells = Int where 10 <= it <= 10_000
type ManyGrids = Int where 5 <= it <= 200

test "the order is a power of the step, however the step goes with the number of cells" (
  tenths: Tenths,
  cells: Cells,
  count: ManyGrids,
) {
  dimensions = each(0.5, 2.0, 3.0)
  steps = first(count, n => (1.0 + n / F64(cells)).pow(-1.0 / dimensions))
  order = F64(tenths) / 10.0
  found = extrapolate.sequence(steps.map(h => 0.7.sqrt() + h.pow(order)), steps).finding()
  expect found.order is :power(observed) and (observed / order - 1.0).abs() < 0.01
}

test "an order that drifts a little at each of many small cuts is within the error" {
  steps = first(20, n => n.pow(-0.5))
  found = extrapolate.sequence(steps.map(h => 1.0 + h.pow(0.7) * (1.0 + 0.3 * h)), steps).finding()
  expect (found.limit - 1.0).abs() <= found.error
}

type Bend = Int where -30 <= it <= 50

test "so is that of any power with a next term, at steps that shrink gently" (
  tenths: Tenths,
  bend: Bend,
  count: Count,
) {
  steps = first(count, n => 0.5 / n.sqrt())
  values = steps.map(h => 0.7.sqrt() + h.pow(F64(tenths) / 10.0) * (1.0 + F64(bend) / 100.0 * h))
  found = extrapolate.sequence(values, steps).finding()
  expect (found.limit - 0.7.sqrt()).abs() <= found.error
}

test "geometric values aren't irregular where they pass through 0" {
  run = Run { sevenths: 15, scale: -99 }
  expect run.answer(first(39, n => 0.9.pow(n))).finding().convergence == :geometric
}

type SlowPercent = Int where 80 <= it <= 99

test "they keep their ratio wherever that is" (
  scale: Scale,
  percent: SlowPercent,
  crossing: Count,
  count: Count,
) {
  ratio = F64(percent) / 100.0
  values = first(count, n => F64(scale) * (ratio.pow(n) - ratio.pow(F64(crossing) - 0.5)))
  found = extrapolate.sequence(values, noise: 0.0).finding()
  expect found.convergence == :geometric
  expect found.order is :ratio(observed) and (observed - ratio).abs() < 1e-6
}

// How tests make a run of numbers, and hold its answer to the true limit.
import extrapolate { Answer, Fraction, Method, sequence, series }

// The first `count` numbers of a sequence that's numbered from 1.
pub fn first(count: Int, nth: fn(F64) -> F64) -> List<F64> {
  List.filled_by(count, at => nth(F64(at + 1)))
}

pub fn partial_sums(terms: [F64]) -> List<F64> {
  var sums = List<F64>()
  for term in terms { sums.push((sums.last() else 0.0) + term) }
  sums
}

pub fn fractions(numbers: [Int]) -> List<Fraction> { numbers.map(number => Fraction(number)) }

pub fn exactly(number: F64) -> Fraction { Fraction.of_float(number) else panic("it's finite") }

pub type Steps = unstated | even | halved | thirded | uneven

// The kinds that a test may draw, if it needs steps or if its rule leaves out uneven ones.
pub type GivenSteps = Steps where it != :unstated
pub type RegularSteps = Steps where it != :uneven

// The first `count` step sizes that are no coarser than `from`.
pub fn Steps.list(self, count: Int, from: F64 = 1.0) -> List<F64> {
  if self == :unstated { return [] }
  var skipped = 0
  while @size_at(skipped) > from { skipped += 1 }
  List.filled_by(count, at => @size_at(skipped + at))
}

fn Steps.size_at(self, at: Int) -> F64 {
  match self {
    :unstated | :even => 1.0 / F64(at + 1)
    :halved => 0.5.powi(at)
    :thirded => 3.0.powi(-at)
    :uneven => [1.0, 0.5, 0.2][at % 3] * 0.1.powi(at / 3)
  }
}

// The mean of these is the trapezoid rule for the integral of f from 0 to 1.
pub fn trapezoid_heights(panels: Int, f: fn(F64) -> F64) -> List<F64> {
  first(panels - 1, n => f(n / F64(panels))) + [(f(0.0) + f(1.0)) / 2.0]
}

// Extrapolates that rule from each number of panels.
pub fn trapezoid_study(
  panels: [Int],
  f: fn(F64) -> F64,
  powers: [F64] = [],
  method: Method? = none,
) -> Answer<F64> {
  values = panels.map(count => trapezoid_heights(count, f).sum() / F64(count))
  sequence(values, panels.map(count => 1.0 / F64(count)), powers: powers, method: method)
}

pub type Form = sequence | series

pub fn Form.answer(self, numbers: [F64], steps: [F64] = [], noise: F64? = none) -> Answer<F64> {
  match self {
    :sequence => sequence(numbers, steps, noise)
    :series => series(numbers, steps, noise)
  }
}

// Whether the true limit is within the answer's error, even if the answer is unreliable.
pub fn covers(answer: Answer<F64>, limit: F64) -> Bool {
  (answer.finding().limit - limit).abs() <= answer.finding().error
}

// Whether the answer is reliable, covers the true limit, and is that precise.
pub fn finds(answer: Answer<F64>, limit: F64, within: F64 = F64.infinity()) -> Bool {
  answer is :reliable(found) and covers(answer, limit) and found.error < within
}

pub fn is_honest(answer: Answer<F64>, limit: F64) -> Bool {
  answer is :unreliable(_, _) or finds(answer, limit)
}

pub fn has_order(answer: Answer<F64>, order: F64, within: F64 = 0.1) -> Bool {
  answer.finding().order is :power(observed) and (observed - order).abs() < within
}

pub fn is_left_out(answer: Answer<F64>) -> Bool { answer is :unreliable(_, :later_left_out) }

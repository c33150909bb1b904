// Runs that are very short, that pause or that stop, over drawn input.
import extrapolate { Fraction }
import ./judging { fractions }

// How many times each value is repeated.
type Repeats = Int where 0 <= it <= 3
type Pauses = List<Repeats> where 3 <= it.size <= 8
type Stop = Int where 0 <= it <= 8

test "values settle once they've repeated twice, and for over twice as long as any pause" (
  pauses: Pauses,
  stop: Stop,
) {
  var values = List<F64>()
  for at, repeats in pauses.map(Int) + [stop] { values.grow_by(1 + repeats, 3.0 + 0.5.powi(at)) }
  found = extrapolate.sequence(values, noise: 0.0).finding()
  is_settled = stop >= 2 and pauses.all(pause => stop > 2 * pause)
  expect (found.convergence == :settled) == is_settled
  expect found.estimates.is_empty() == is_settled
  expect found.limit == if is_settled { values[values.size - 1] } else { 3.0 }
}

type Shape = alternating | geometric | slower

fn Shape.term(self, n: Int) -> Fraction {
  match self {
    :alternating => Fraction((-1).pow(n), n)
    :geometric => Fraction(1, n * 3.pow(n))
    :slower => Fraction(1, n * n)
  }
}

test "zero terms and repeated values change nothing" (shape: Shape, pauses: Pauses) {
  var terms = List<Fraction>(), padded = List<Fraction>()
  var sums = List<Fraction>(), repeated: List<Fraction> = [Fraction(0)]
  for at, zeros in pauses + [0] {
    terms.push(shape.term(at + 1))
    padded.push(terms[at])
    padded.grow_by(zeros, Fraction(0))
    sums.push(terms[at].add(sums.last() else Fraction(0)))
    repeated.grow_by(1 + zeros, sums[at])
  }

  expect extrapolate.exact_series(padded) == extrapolate.exact_series(terms)
  expect extrapolate.exact_sequence(repeated[1..]) == extrapolate.exact_sequence(sums)
}

test "a last term of 0 is passed over, unless it has a step or another 0 follows" {
  terms = [Fraction(1), Fraction(1, 2), Fraction(1, 4), Fraction(0)]
  expect "{extrapolate.exact_series(terms)}" == "2 ± 0 (geometric, ratio 0.5)"
  expect extrapolate.exact_series(terms, fractions([8, 4, 2, 1]))
      is :unreliable(found, :later_left_out)
    and found.limit == Fraction(2)
    and found.error.round_to(12) == 0.375
  expect "{extrapolate.exact_series(terms + [Fraction(0)])}" == "7/4 ± 0 (settled)"
}

type Ratio = Int where -15 <= it <= 15 and it != 0
type Nonzero = i8 where it != 0

test "three terms with equal ratios are geometric, and three values aren't" (
  first: Nonzero,
  sixteenths: Ratio,
) {
  ratio = F64(sixteenths) / 16.0
  numbers = List.filled_by(3, at => F64(first) * ratio.powi(at))
  expect extrapolate.series(numbers, noise: 0.0) is :reliable(found)
    and (found.limit - F64(first) / (1.0 - ratio)).abs() <= found.error < 1e-8
    and found.order == :ratio(ratio)
  expect extrapolate.sequence(numbers, noise: 0.0) is :unreliable(_, :no_steady_pattern)
}

type Miss = Int where 1 <= it <= 9

test "four values without steps are reliable only if a table all but fits them" (
  sixteenths: Ratio,
  miss: Miss,
) {
  ratio = F64(sixteenths) / 32.0
  var values = List.filled_by(4, at => 2.0 + ratio.powi(at))
  expect extrapolate.sequence(values, noise: 0.0) is :reliable(_)
  values[3] += F64(miss) / 100.0 * (values[3] - values[2])
  expect extrapolate.sequence(values, noise: 0.0) is :unreliable(_, _)
}

// After terms of one sign, a last term that doesn't shrink is refused before any table is built.
type NegativeBase = Int where -30 <= it <= -2

// Seven terms would also have a table of every third, which the zero divisor doesn't reach.
type GoodCount = Int where 3 <= it <= 5

test "a zero divisor at the latest term leaves the earlier terms' limit, as unreliable" (
  base: NegativeBase,
  count: GoodCount,
) {
  terms = fractions(List.filled_by(count, at => base.pow(count - 1 - at)) + [1])
  answer = extrapolate.exact_series(terms)
  limit = Fraction(base.pow(count), base - 1)
  expect answer is :unreliable(found, :latest_unused) and found.limit == limit

  // The error reaches the latest partial sum.
  latest = Fraction(base.pow(count) - 1, base - 1).add(Fraction(1))
  expect answer.finding().error >= limit.sub(latest).to_float().abs()
}

type Count = Int where 5 <= it <= 14

test "fractions have an error of 0 only if their limit is exact" (shape: Shape, count: Count) {
  expect extrapolate.exact_series(List.filled_by(count, at => shape.term(at + 1))).finding().error
    > 0.0
}

type Base = Int where -5 <= it <= 5 and it.abs() >= 2
type Bases = List<Base> where 1 <= it.size <= 3

test "and for a sum of geometric series, it then is" (bases: Bases, count: Count) {
  var terms = List.filled(count, Fraction(0)), sum = Fraction(0)
  for base in bases {
    for at in 0..count { terms[at] = terms[at].add(Fraction(1, base.pow(at))) }
    sum = sum.add(Fraction(base, base - 1))
  }

  found = (extrapolate.exact_series(terms) catch _ { return }).finding()
  if found.error == 0.0 { expect found.limit == sum }
}

test "with steps, a sequence's geometric changes aren't taken to be exact" {
  values = fractions([16, 8, 4, 2, 1])
  expect extrapolate.exact_sequence(values).finding().error == 0.0
  expect extrapolate.exact_sequence(values, fractions([100, 50, 20, 10, 5])).finding().error > 0.0
}

// These are the terms of (7 - n) (-1/2)^n, and the last three that aren't 0 have equal ratios.
test "two ratios that are equal by chance don't make a wrong sum exact" {
  terms = List.filled_by(8, at => Fraction(6 - at, (-2).pow(at + 1)))
  found = extrapolate.exact_series(terms).finding()
  expect found.limit.sub(Fraction(-19, 9)).to_float().abs() <= found.error
}

test "an error of 0 means the exact sum, wherever the terms pass through 0" {
  base = each(-3, -2, 2, 3)
  root = each(1..=10)
  count = each(6..=12)
  terms = List.filled_by(count, n => Fraction(n - root, base.pow(n)))
  sum = Fraction(base, (base - 1).pow(2)).sub(Fraction(root * base, base - 1))
  found = (extrapolate.exact_series(terms) catch :not_converging { return }).finding()
  if found.error == 0.0 { expect found.limit == sum }
}

test "a zero before a geometric series doesn't lose its exact sum" {
  ratio = Fraction(1 - 10.pow(15), 10.pow(15))
  var terms = fractions([0, 1])
  for at in 1..6 { terms.push(terms[at].mul(ratio)) }
  expect extrapolate.exact_series(terms) == extrapolate.exact_series(terms[1..])
}

type Nines = Int where 1 <= it <= 18

test "nor do any zeros or repeats, however near 1 or -1 its ratio is" (
  nines: Nines,
  pauses: Pauses,
) {
  ratio = Fraction(each(1, -1) * (10.pow(nines) - 1), 10.pow(nines))
  var terms = List<Fraction>(), term = Fraction(1), sums = fractions([5])
  for zeros in pauses {
    terms.grow_by(zeros, Fraction(0))
    terms.push(term)
    term = term.mul(ratio)
  }

  for at, next in terms { sums.push(sums[at].add(next)) }
  sum = Fraction(1).div(Fraction(1).sub(ratio)) else panic("the ratio isn't 1")
  expect extrapolate.exact_series(terms) is :reliable(found)
    and found.limit == sum
    and found.error == 0.0
  expect extrapolate.exact_sequence(sums) is :reliable(again)
    and again.limit == sum.add(Fraction(5))
    and again.error == 0.0
}

test "a settled answer's error grows with how far its values are spread" {
  still = extrapolate.sequence([1.0, 1.0, 1.0], noise: 0.1).finding()
  spread = extrapolate.sequence([1.25, 0.75, 1.0], noise: 0.1).finding()
  expect spread.convergence == :settled and spread.error >= still.error + 0.25
}

test "values that go on moving beyond their noise aren't settled" {
  values = List.filled_by(each(5, 100), at => F64(at + 1))
  expect extrapolate.sequence(values, noise: 0.2) fails :not_converging
}

fn settles(values: [F64], noise: F64) -> Bool {
  answer = extrapolate.sequence(values, noise: noise) catch _ { return false }
  answer.finding().convergence == :settled
}

// The gap between two values has the noise of both, so twice its noise is 4 here.
test "a climb is settled only if all but its first value are within twice their noise of the last" {
  rise = (F64(each(0..100)) + 0.5) / 10.0
  count = each(3..=12)
  values = List.filled_by(count, at => rise * F64(at))
  expect settles(values, noise: 1.0) == (rise * F64(max(count - 2, 2)) < 4.0)
}

test "values that fade into their noise after two others aren't settled" {
  answer = extrapolate.sequence([0.0, 8.0, 12.0, 12.1, 12.2], noise: 0.1)
  expect answer is :unreliable(found, :no_steady_pattern) and found.convergence != :settled
}

test "values that stay within their noise are settled only after at most one other" {
  others = each(0..=6)
  approach = List.filled_by(others, at => 12.0 - 2.0.powi(others - at))
  still = List.filled_by(each(3..=12), at => 12.0 + 0.1 * F64(at % 3))
  expect settles(approach + still, noise: 0.1) == (others <= 1)
}

// Three values and their steps, which is all that many simulations can afford.
import extrapolate { Answer, Fraction }

fn gives(answer: Answer<F64>, limit: F64, places: Int, least_error: F64) -> Bool {
  answer is :reliable(found)
    and found.limit.round_to(places) == limit
    and found.error >= least_error
}

test "a standard study matches working by hand" {
  steps = [4500.0, 8000.0, 18_000.0].map(cells => 1.0 / cells.sqrt())
  answer = extrapolate.sequence([5.863, 5.972, 6.063], steps)
  expect gives(answer, 6.1685, places: 4, least_error: 0.158)
  expect answer.finding().order is :power(order) and order.round_to(3) == 1.534
}

test "a round order that happens to fit doesn't shrink the error" {
  halved = extrapolate.sequence([5.0844, 5.0352, 5.0106], [0.5, 0.25, 0.125])
  expect gives(halved, 4.986, places: 9, least_error: 0.0369)
  gentler = extrapolate.sequence([5.22, 5.124, 5.07], [0.5, 0.375, 0.28125])
  expect gives(gentler, 5.00057, places: 5, least_error: 0.104)
}

test "in fractions, only a geometric series has no error" {
  halves = [Fraction(1), Fraction(1, 2), Fraction(1, 4)]
  expect extrapolate.exact_sequence([Fraction(1), Fraction(3, 2), Fraction(7, 4)], halves)
      is :reliable(found)
    and found.limit == Fraction(2)
    and found.error >= 0.375
  expect extrapolate.exact_series(halves, halves) is :reliable(sum)
    and sum.limit == Fraction(2)
    and sum.error == 0.0
}

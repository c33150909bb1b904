// Values that plainly converge get an answer, even where their pattern can't be made out.
import extrapolate { sequence, series }
import math { pi }
import ./judging { Steps, first, is_honest }

test "a slow iteration that has arrived gets its limit" {
  values = first(3000, n => (1.0 - 0.99.pow(n)).round_to(4))
  answer = sequence(values, noise: each<F64?>(none, 0.00005))
  expect is_honest(answer, 1.0) and (answer.finding().limit - 1.0).abs() <= 0.001
}

test "so does a grid study that has reached its last digit" {
  values = [1.883, 1.893, 1.895, 1.896, 1.896, 1.896, 1.896, 1.896]
  steps = each<Steps>(:unstated, :halved).list(8)
  found = sequence(values, steps, powers: each<List<F64>>([], [2.0])).finding()
  expect (found.limit - 1.896).abs() <= 0.001 and found.error >= 0.0005
}

test "alternating terms that shrink by fits and starts get an honest sum" {
  terms = [1, -5, 7, -11, 13, -17, 19, -23, 25].map(n => 1.0 / F64(n))
  expect is_honest(series(terms[..each(5..=9)]), pi / 12.0.sqrt())
}

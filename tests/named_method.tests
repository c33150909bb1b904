// The caller names the method whose limit they want.
import extrapolate { Answer, Fraction, Method, exact_sequence, exact_series, sequence, series }
import ./judging { Steps, fractions, trapezoid_study }

fn log_two_terms(count: Int) -> List<F64> {
  List.filled_by(count, at => (-1.0).powi(at) / F64(at + 1))
}

fn listed(answer: Answer<F64>) -> List<Method> {
  answer.finding().estimates.map(made => made.method)
}

fn limit_listed_for(method: Method, answer: Answer<F64>) -> F64? {
  answer.finding().estimates.first_where(made => made.method == method)?.limit
}

test "a method with a larger error gives its own limit and error" {
  answer = series(log_two_terms(10), method: :wynn)
  expect answer is :reliable(found)
    and found.limit.round_to(9) == 0.693147142
    and 1.5e-6 <= found.error <= 1.6e-6
    and found.convergence == :alternating
  expect listed(answer) == [:wynn]
}

test "the method with the least error gives the usual limit and error" {
  usual = series(log_two_terms(10)).finding()
  answer = series(log_two_terms(10), method: :levin)
  expect usual.limit.round_to(9) == 0.693147181 and usual.error.round_to(12) == 3.47e-10
  expect answer is :reliable(found) and found.limit == usual.limit and found.error == usual.error
  expect listed(answer) == [:levin]
}

test "fractions take a method too" {
  terms = List.filled_by(8, at => Fraction((-1).pow(at), at + 1))
  expect exact_series(terms, method: :wynn) is :reliable(found)
    and found.limit == Fraction(9607, 13860)

  sums = [840, 420, 700, 490, 658, 518, 638, 533].map(n => Fraction(n, 840))
  expect exact_sequence(sums, method: :wynn) is :reliable(summed)
    and summed.limit == Fraction(9607, 13860)
}

test "a method that has no estimate leaves the usual finding, with a doubt" {
  alternating = series(log_two_terms(10), method: :richardson)
  expect alternating == :unreliable(series(log_two_terms(10)).finding(), :method_unavailable)
  expect listed(alternating) == [:wynn, :levin]

  grids = sequence([1.753931, 1.727222, 1.720519], Steps.halved.list(3, from: 0.5), method: :levin)
  expect grids is :unreliable(found, :method_unavailable)
    and found.limit.round_to(7) == 1.7182732
    and found.error.round_to(5) == 0.00337
  expect listed(grids) == [:richardson]
}

const six_grids = [1, 2, 4, 8, 16, 32]

test "without powers, Richardson means the estimate that's usually listed" {
  answer = trapezoid_study(six_grids, x => x.sqrt(), [], :richardson)
  expect answer is :reliable(found)
    and found.limit.round_to(7) == 0.666661
    and found.error.round_to(6) == 0.000136
  expect listed(answer) == [:richardson]
}

test "with confirmed powers, Richardson means the stated estimate" {
  answer = trapezoid_study(six_grids, x => x.sqrt(), [1.5, 2.0, 4.0], :richardson)
  expect answer is :reliable(found)
    and found.limit.round_to(10) == 0.6666666666
    and found.error.round_to(10) == 2.81e-8
  expect listed(answer) == [:richardson]
}

test "powers can be confirmed by an estimate that isn't the named one" {
  answer = trapezoid_study(six_grids, x => x.sqrt(), [1.5, 2.0, 4.0], :wynn)
  expect answer is :reliable(found)
    and found.limit.round_to(7) == 0.6666663
    and found.error.round_to(6) == 0.000151
  expect listed(answer) == [:wynn]
}

test "later values are left out as usual, and one method is printed" {
  steps = Steps.halved.list(40, from: 0.5)
  values = steps.map(h => ((1.0 + h).sin() - 1.0.sin()) / h)
  answer = sequence(values, steps, method: :richardson)
  expect answer is :unreliable(found, :later_left_out)
    and found.limit == limit_listed_for(:richardson, sequence(values, steps))
    and (found.limit - 1.0.cos()).abs() < 1e-10
  printed = "{answer}"
  expect printed.lines() is [_, doubt, only]
    and doubt.ends_with("the later values were left out")
    and only.starts_with("  Richardson: 0.5403023058")
}

test "powers that aren't confirmed keep their doubt and their raised error" {
  answer = sequence(
    [0.97, 0.999375, 1.000703],
    Steps.halved.list(3, from: 0.5),
    powers: [2.0],
    method: :richardson,
  )
  expect answer is :unreliable(found, :powers_unconfirmed)
    and found.limit.round_to(6) == 1.000766
    and 0.00132 <= found.error <= 0.0014
    and found.estimates is [own]
    and own.error.round_to(6) == 0.000095
}

test "two values get the usual answer, whichever method is named" {
  values = [1.727222, 1.720519]
  answer = sequence(values, [0.25, 0.125], powers: [2.0], method: each(Method.all))
  expect answer == sequence(values, [0.25, 0.125], powers: [2.0])
  expect answer is :unreliable(_, :too_few_to_check)
}

test "settled values ignore the method" {
  values = [0.0371, 0.0378, 0.0378, 0.0378]
  answer = sequence(values, method: each(Method.all))
  expect answer is :reliable(found) and found.convergence == :settled and found.limit == 0.0378
  expect answer == sequence(values)
}

test "so do exact geometric sums" {
  method = each(Method.all)
  halves = [Fraction(1), Fraction(1, 2), Fraction(1, 4)]
  expect exact_series(halves, halves[..each(0, 3)], method: method) is :reliable(found)
    and found.limit == Fraction(2)
    and found.error == 0.0

  with_zeros = fractions([4, 0, 2, 0, 1])
  expect exact_series(with_zeros, method: method) == exact_series(fractions([4, 2, 1]))
  sums = fractions([0, 4, 6, 7])
  expect exact_sequence(sums, method: method) == exact_series(fractions([4, 2, 1]))
}

test "and so do both, where later values were left out of them" {
  method = each(Method.all)
  terms = fractions([9, -3, 1, 50, -400])
  steps = fractions([9, 8, 7, 6, 5])
  expect exact_series(terms, steps, method: method) == exact_series(terms, steps)
  values = [1001.0, 1001.0, 1002.0, 1003.0]
  expect sequence(values, Steps.halved.list(4, from: 0.5), method: method)
    == sequence(values, Steps.halved.list(4, from: 0.5))
}

test "no method saves values that diverge" {
  expect sequence([1.0, 2.0, 3.0], [4.0, 2.0, 1.0], method: each(Method.all)) fails :not_converging
}

test "methods that disagree are each shown, beside the named one's limit" {
  method = each(Method.wynn, Method.levin)
  terms = List.filled_by(30, at => (-1.0).powi(at) / F64(at + 1) + 0.001 / F64(at + 1).powi(2))
  usual = series(terms)
  answer = series(terms, method: method)
  expect answer is :unreliable(found, :methods_disagree)
    and found.limit == limit_listed_for(method, usual)
    and found.error == usual.finding().error + (found.limit - usual.finding().limit).abs()
  expect "{answer}".contains("Wynn: 0.69") and "{answer}".contains("Levin: 0.69")
  expect series(terms, method: :richardson) == usual
}

test "the error of a disagreement is widened again from the named limit" {
  values = List.filled_by(20, at => 0.7.sqrt() + F64(at + 1).powi(-2) + 0.06 / F64(at + 1))
  usual = sequence(values).finding()
  expect sequence(values, method: :levin) is :unreliable(found, :methods_disagree)
    and found.error == usual.error + (found.limit - usual.limit).abs()
    and found.estimates is [_, wynn, _]
    and usual.error < (found.limit - wynn.limit).abs() <= found.error
}

test "a named limit covers the truth where the usual one does" {
  terms = List.filled_by(22, at => (-1.0).powi(at) / F64(at + 1) + 0.01 / F64(at + 1).powi(2))
  expect series(terms, method: :levin) is :reliable(found)
    and found.limit.round_to(6) == 0.709013
    and found.error.round_to(6) == 0.000632
    and (found.limit - 0.7095965).abs() <= found.error
    and found.estimates is [own]
    and own.error.round_to(6) == 0.000227
}

test "a disagreement's error reaches a method on the far side of the usual limit" {
  values = List.filled_by(24, at => 2.0 + F64(at + 1).powi(-3) - 0.1 / F64(at + 1))
  expect sequence(values, powers: [1.0], method: :levin) is :unreliable(found, :methods_disagree)
    and found.limit.round_to(5) == 1.98797
    and found.error.round_to(4) == 0.0295
    and found.estimates is [_, wynn, _]
    and (found.limit - wynn.limit).abs() <= found.error
}

test "the method stays the same as the series changes" {
  method = each(Method.richardson, Method.levin)
  for hundredths in 150..=300 {
    terms = List.filled_by(20, at => F64(at + 1).pow(-F64(hundredths) / 100.0))
    expect series(terms, method: method).finding().limit == limit_listed_for(method, series(terms))
  }
}

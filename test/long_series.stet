// Runs series of the length that the spec speaks of through a real build.
import extrapolate { Fraction, Method }
import math { pi }

fn finds(term: fn(F64) -> F64, sum: F64) -> Bool {
  answer = extrapolate.series(List.filled_by(2_000_000, at => term(F64(at + 1))))
  Console.print("{answer}")
  answer is :reliable(found) and (found.limit - sum).abs() <= found.error < 1e-10
}

// Partial sums of 1/n² at a million steps, of which the last `spoiled` are far off.
fn survives(step: fn(F64) -> F64, spoiled: Int) -> Bool {
  count = 1_000_000
  steps = List.filled_by(count, at => step(F64(at + 1)))
  terms = List.filled_by(count, at => if at < count - spoiled { F64(at + 1).powi(-2) } else { 1.0 })
  answer = extrapolate.series(terms, steps)
  Console.print("{answer}")
  is_marked = if spoiled == 0 {
    answer is :reliable(_)
  } else {
    answer is :unreliable(_, :later_left_out)
  }

  is_marked and (answer.finding().limit - pi * pi / 6.0).abs() <= answer.finding().error < 1e-8
}

// Each start of these would be settled by the guess at its rounding, and has to be checked as
// exact.
fn refuses_a_long_hop() -> Bool {
  count = 1_000_000
  values = List.filled_by(count, at => F64(1001 + at % 2))
  steps = List.filled_by(count, at => 1.0 / F64(at + 1))
  _ = extrapolate.sequence(values, steps) catch problem { return problem == :not_converging }
  false
}

// The tables are as large as they can be, so only noise ends them.
fn uses_its_powers() -> Bool {
  count = 1_000_000
  terms = List.filled_by(count, at => F64(at + 1).powi(-2) + 0.01 * F64(at + 1).pow(-1.5))
  answer = extrapolate.series(terms, table_size: count, powers: [0.5, 1.0])
  Console.print("{answer}")
  answer is :reliable(found) and (found.limit - 1.6710578203350814).abs() <= found.error < 1e-9
}

// Each of the first starts has to be tried with the powers before this is refused.
fn refuses_despite_powers() -> Bool {
  count = 1_000_000
  steps = List.filled_by(count, at => 1.0 / F64(at + 1))
  _ = extrapolate.series(steps, steps, powers: [1.0]) catch problem {
    return problem == :not_converging
  }

  false
}

fn finds_by(method: Method) -> Bool {
  terms = List.filled_by(2_000_000, at => F64(at + 1).powi(-2))
  answer = extrapolate.series(terms, method: method)
  Console.print("{answer}")
  answer is :reliable(found)
    and found.estimates is [only]
    and only.method == method
    and (found.limit - pi * pi / 6.0).abs() <= found.error < 1e-10
}

// Each change is one unit of the rounding, so only a long stretch shows that these still climb.
fn doubts_a_long_climb() -> Bool {
  values = List.filled_by(1_000_000, at => (1.0 - 1.0 / F64(at + 1) + 1e-8 * F64(at)).round_to(8))
  extrapolate.sequence(values) is :unreliable(_, :no_steady_pattern)
}

fn answers_a_long_iteration() -> Bool {
  values = List.filled_by(2_000_000, at => (1.0 - 0.99999.powi(at)).round_to(6))
  found = extrapolate.sequence(values).finding()
  (found.limit - 1.0).abs() <= found.error < 0.001
}

fn main() -> u8 {
  exact = extrapolate.exact_series(List.filled_by(2000, at => Fraction(1, (at + 1).pow(2))))
  results = [
    finds(n => 1.0 / (n * n), pi * pi / 6.0),
    finds(n => (-1.0).pow(n + 1.0) / n, 2.0.ln()),
    finds(n => (1.0 - 0.5.powi(17)).pow(n) / n, 17.0 * 2.0.ln()),
    survives(n => 1.0 / n, spoiled: 0),
    survives(n => 1.0 / n, spoiled: 300_000),
    refuses_a_long_hop(),
    uses_its_powers(),
    refuses_despite_powers(),
    doubts_a_long_climb(),
    answers_a_long_iteration(),
    Method.all.all(finds_by),
    exact.finding().limit.to_fixed(30) == "1.644934066848226436472415166646",
  ]

  Console.print("{results}")
  if results.all(passed => passed) { 0 } else { 1 }
}

import ./fraction { Fraction }

// Six good values, which were reliable, and then some that wavered and gave `whole_limit` ± 0.01.
fn after_wavering(whole_limit: F64, powers: [F64]) -> Answer<F64> {
  steps = List.filled_by(6, at => 0.5.powi(at + 2))
  call = Call { form: :sequence, numbers: steps.map(h => h.exp()), steps, table_size: 30 }
  earlier = call.outcome_with_fallbacks(call.samples()).answer
  whole = Finding { ..earlier.finding(), limit: whole_limit, error: 0.01 }
  with_powers(
    call,
    call.samples(),
    Outcome { answer: earlier, basis: :before_wavering(6, whole) },
    powers,
  )
}

test "later values that waver have to bear out the stated estimate" {
  expect after_wavering(1.005, [1.0]) is :reliable(found)
    and found.limit.round_to(7) == 1.0
    and found.error.round_to(7) == 0.015
  expect after_wavering(1.02, [1.0]) is :unreliable(_, :later_left_out)
  expect after_wavering(1.005, [2.0]) is :unreliable(_, :powers_unconfirmed)
}

test "a stated estimate doesn't lift the doubt from a zero divisor" {
  given = samples.of_series([81, -27, 9, -3, 1, 1].map(n => Fraction(n)))
  estimate = Estimate { method: :richardson, limit: Fraction(243, 4), error: 0.0, depth: 1 }
  expect answer_from_all_values(given, 30, estimate) is :unreliable(found, :latest_unused)
    and found.estimates.map(made => made.method) == [:richardson, :wynn]
}

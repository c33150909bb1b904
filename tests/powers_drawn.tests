// The rules for stated powers, on drawn input.
import extrapolate { Finding, sequence, series }
import ./judging { GivenSteps }
import ./runs { Count, Run }

type Halves = Int where 1 <= it <= 6

// The two ways to confirm powers, as far as a finding shows them.
fn shows_confirmation(found: Finding<F64>, power: F64, values: [F64]) -> Bool {
  richardson = found.estimates.first_where(made => made.method == :richardson) else return false
  is_near = found.order is :power(order) and 0.9 * power <= order + 1e-12 <= 1.1 * power + 2e-12
  is_near and found.convergence != :alternating
    or values.any(last => 100.0 * richardson.error <= (richardson.limit - last).abs())
}

test "powers are either confirmed, or change no more than the doubt" (run: Run, halves: Halves) {
  values = run.values()
  steps: List<F64> = if each(true, false) { run.steps() } else { [] }
  power = F64(halves) / 2.0
  baseline = sequence(values, steps) catch problem {
    answer = sequence(values, steps, powers: [power]) catch again {
      expect again == problem and (problem != :too_few_values or steps.is_empty())
      return
    }

    expect answer is :unreliable(_, :later_left_out)
      or problem == :too_few_values and answer is :unreliable(_, :too_few_to_check)
    return
  }

  answer = sequence(values, steps, powers: [power])
  before = baseline.finding()
  found = answer.finding()
  expect found.convergence == before.convergence and found.order == before.order
  expect found.estimates.filter(made => made.method != :richardson)
    == before.estimates.filter(made => made.method != :richardson)
  if before.convergence == :settled {
    expect answer == baseline
  } else if not shows_confirmation(found, power, values) {
    doubt: extrapolate.Doubt = if baseline is :unreliable(_, kept) {
      kept
    } else {
      :powers_unconfirmed
    }

    expect answer == :unreliable(Finding { ..before, error: found.error }, doubt)
    expect found.error >= before.error
  }
}

test "finer steps never turn an answer that's reliable with powers into a refusal" (run: Run) {
  values = run.values()
  steps = run.steps()
  var was_reliable = false
  for count in 2..=values.size {
    answer = sequence(values[..count], steps[..count], powers: [1.0]) catch _ {
      expect not was_reliable
      continue
    }

    was_reliable = was_reliable or answer is :reliable(_)
  }
}

test "a second-order study that's reliable with its powers reaches the truth" (
  refinement: GivenSteps,
  count: Count,
  third: i8,
  fourth: i8,
) {
  steps = refinement.list(count)
  values = steps.map(h => 0.7.sqrt() + h * h * (1.0 + h * (F64(third) + h * F64(fourth)) / 128.0))
  answer = sequence(values, steps, powers: [2.0]) catch _ { return }
  if answer is :reliable(found) { expect (found.limit - 0.7.sqrt()).abs() <= found.error }
}

type Ratios = List<(i8, u8)> where 1 <= it.size <= 6
type Rise = Int where 1 <= it <= 500

test "no numbers, steps or powers give a NaN" (first: F64, ratios: Ratios, rises: [Rise; 2]) {
  var numbers: List<F64> = [first], steps: List<F64> = [1e150]
  shrink = each(1.0, 1e-40)
  for at, (ratio, cut) in ratios {
    numbers.push(numbers[at] * (F64(ratio) / 128.0))
    steps.push(steps[at] * shrink * F64(Int(cut) + 1) / 257.0)
  }

  powers = [F64(rises[0]) / 50.0, F64(rises[0] + rises[1]) / 50.0]
  answer = series(numbers, steps, powers: powers) catch _ { return }
  found = answer.finding()
  expect found.limit.is_finite() and not "{answer}".contains("NaN")
  expect found.error.is_finite() or answer is :unreliable(_, :methods_disagree)
}

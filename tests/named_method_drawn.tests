// The rules for a named method, on drawn input.
import extrapolate { Answer, Doubt, Method, sequence }
import ./runs { Run }

fn doubt_of(answer: Answer<F64>) -> Doubt? {
  if answer is :unreliable(_, doubt) { doubt } else { none }
}

// Checks the method's answer against the usual one.
fn compare_with_usual(values: [F64], steps: [F64], powers: [F64], method: Method) {
  usual = sequence(values, steps, powers: powers) catch problem {
    expect sequence(values, steps, powers: powers, method: method) fails problem
    return
  }

  answer = sequence(values, steps, powers: powers, method: method)
  before = usual.finding()
  own = before.estimates.filter(made => made.method == method)
  if own.is_empty() {
    is_doubted = usual is :reliable(_) and before.convergence != :settled
    expect answer == if is_doubted { :unreliable(before, :method_unavailable) } else { usual }
    return
  }

  found = answer.finding()
  [made] = own else panic("a method is listed once")
  var errors: List<F64> = [made.error, before.error + (made.limit - before.limit).abs()]
  if usual is :unreliable(_, :methods_disagree) {
    errors += before.estimates.map(other => (made.limit - other.limit).abs())
  }

  expect found.limit == made.limit and found.error == errors.max()
  expect found.convergence == before.convergence and found.order == before.order
  expect doubt_of(answer) == doubt_of(usual)
  if doubt_of(usual) == :methods_disagree {
    expect found.estimates == before.estimates
  } else {
    expect found.estimates == own
  }
}

test "any study gets the usual answer with the named method's limit" (run: Run, method: Method) {
  steps: List<F64> = if each(true, false) { run.steps() } else { [] }
  compare_with_usual(run.values(), steps, each<List<F64>>([], [1.0]), method)
}

type Hundredths = Int where -10 <= it <= 10

test "so does one whose mixed orders can lead the methods apart" (
  first: Hundredths,
  half: Hundredths,
  method: Method,
) {
  values = List.filled_by(each(12, 20), at => {
    h = 1.0 / F64(at + 1)
    0.7.sqrt() + h * h + (F64(first) * h + F64(half) * h.sqrt()) / 100.0
  })

  compare_with_usual(values, [], each<List<F64>>([], [0.5, 1.0]), method)
}

test "three grids keep to their least error with any method" (
  first: i8,
  ratio: i8,
  method: Method,
) {
  change = F64(first) / 7.0
  values = [0.7.sqrt(), 0.7.sqrt() + change, 0.7.sqrt() + change * (1.0 + F64(ratio) / 128.0)]
  powers = each<List<F64>>([], [1.0], [2.0])
  answer = sequence(values, [0.5, 0.25, 0.125], powers: powers, method: method) catch _ { return }
  found = answer.finding()
  expect found.error >= 1.5 * (found.limit - values[2]).abs()
}

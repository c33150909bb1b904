pub const steady = Pattern { convergence: :slower, order: :power(1.00321), is_steady: true }
pub const unsteady = Pattern { convergence: :irregular, order: :unknown, is_steady: false }

pub fn wynn_and_levin(wynn: (F64, F64), levin: (F64, F64)) -> List<Estimate<F64>> {
  [
    Estimate { method: :wynn, limit: wynn.0, error: wynn.1, depth: 1 },
    Estimate { method: :levin, limit: levin.0, error: levin.1, depth: 1 },
  ]
}

test "methods whose errors just touch agree, and the tighter one gives the limit" {
  answer = judge(wynn_and_levin((2.0, 0.75), (3.0, 0.25)), steady, 0.0)
  expect answer is :reliable(_)
  expect "{answer}" == "3 ± 0.25 (slower, order 1)"
}

test "methods that disagree are each shown, and the error reaches them all" {
  answer = judge(wynn_and_levin((2.0, 0.7499), (3.0, 0.25)), steady, 0.0)
  expect "{answer}" == """
    3 ± 1 (slower, order 1)
    unreliable: the methods disagree beyond their error estimates
      Wynn: 2 ± 0.75
      Levin: 3 ± 0.25
    """
}

test "two methods can disagree though each agrees with a third" {
  third = Estimate { method: :richardson, limit: 2.5, error: 0.25, depth: 1 }
  answer = judge(wynn_and_levin((2.0, 0.3), (3.0, 0.3)) + [third], steady, 0.0)
  expect answer is :unreliable(_, :methods_disagree)
}

test "without a steady pattern, only a decisive table is trusted" {
  expect judge(wynn_and_levin((3.0, 0.5), (3.0, 0.01)), unsteady, 2.0)
    is :unreliable(_, :no_steady_pattern)
  expect judge(wynn_and_levin((3.0, 0.5), (3.0, 0.0001)), unsteady, 2.0) is :reliable(_)
}

test "a ratio near 1 isn't shown as 1" {
  slow = Pattern { convergence: :geometric, order: :ratio(0.99999), is_steady: true }
  expect "{judge(wynn_and_levin((3.0, 0.5), (3.0, 0.25)), slow, 0.0)}"
    == "3 ± 0.25 (geometric, ratio 0.99999)"
}

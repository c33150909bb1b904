const steady = Pattern { convergence: :slower, order: :power(1.00321), is_steady: true }
const unsteady = Pattern { convergence: :irregular, order: :unknown, is_steady: false }

fn wynn_and_levin(wynn: (F64, F64), levin: (F64, F64)) -> List<Estimate<F64>> {
  [
    Estimate { method: :wynn, limit: wynn.0, error: wynn.1, depth: 1 },
    Estimate { method: :levin, limit: levin.0, error: levin.1, depth: 1 },
  ]
}

test "methods whose errors just touch agree, and the tighter one gives the limit" {
  answer = judge(wynn_and_levin((2.0, 0.75), (3.0, 0.25)), steady, 0.0)
  expect answer is :reliable(_)
  expect "{answer}" == "3 ± 0.25 (slower, order 1)"
}

test "methods that disagree are each shown, and the error reaches them all" {
  answer = judge(wynn_and_levin((2.0, 0.7499), (3.0, 0.25)), steady, 0.0)
  expect "{answer}" == """
    3 ± 1 (slower, order 1)
    unreliable: the methods disagree beyond their error estimates
      Wynn: 2 ± 0.75
      Levin: 3 ± 0.25
    """
}

test "two methods can disagree though each agrees with a third" {
  third = Estimate { method: :richardson, limit: 2.5, error: 0.25, depth: 1 }
  answer = judge(wynn_and_levin((2.0, 0.3), (3.0, 0.3)) + [third], steady, 0.0)
  expect answer is :unreliable(_, :methods_disagree)
}

test "without a steady pattern, only a decisive table is trusted" {
  expect judge(wynn_and_levin((3.0, 0.5), (3.0, 0.01)), unsteady, 2.0)
    is :unreliable(_, :no_steady_pattern)
  expect judge(wynn_and_levin((3.0, 0.5), (3.0, 0.0001)), unsteady, 2.0) is :reliable(_)
}

test brief {
  0.0        => "0"
  -0.49996   => "-0.5"
  1.23456e-9 => "1.23e-9"
  1995.0     => "2000"
}

test "a ratio near 1 isn't shown as 1" {
  slow = Pattern { convergence: :geometric, order: :ratio(0.99999), is_steady: true }
  expect "{judge(wynn_and_levin((3.0, 0.5), (3.0, 0.25)), slow, 0.0)}"
    == "3 ± 0.25 (geometric, ratio 0.99999)"
}

test "a named method gives the limit, and is the only one shown" {
  estimates = wynn_and_levin((2.5, 0.75), (3.0, 0.25))
  expect by_method(judge(estimates, steady, 0.0), :wynn) == judge(estimates[..1], steady, 0.0)
  expect "{by_method(judge(estimates, unsteady, 0.0), :wynn)}" == """
    2.5 ± 0.75 (irregular)
    unreliable: the terms show no steady pattern
      Wynn: 2.5 ± 0.75
    """
}

test "an error that was widened is still covered with a named method" {
  usual = without_latest(judge(wynn_and_levin((2.5, 0.75), (3.0, 0.25)), steady, 0.0), 5.0)
  expect "{by_method(usual, :wynn)}" == """
    2.5 ± 2.75 (slower, order 1)
    unreliable: a zero divisor kept the latest terms out of the tables
      Wynn: 2.5 ± 0.75
    """
}

test "a named method doesn't hide those that disagree with it" {
  usual = judge(wynn_and_levin((2.0, 0.5), (3.0, 0.25)), steady, 0.0)
  expect "{by_method(usual, :wynn)}" == """
    2 ± 2 (slower, order 1)
    unreliable: the methods disagree beyond their error estimates
      Wynn: 2 ± 0.5
      Levin: 3 ± 0.25
    """
}

test "a method that isn't listed casts a doubt, unless there's one already" {
  estimates = wynn_and_levin((2.5, 0.75), (3.0, 0.25))
  expect "{by_method(judge(estimates, steady, 0.0), :richardson)}" == """
    3 ± 0.25 (slower, order 1)
    unreliable: the named method has no estimate for these values
      Wynn: 2.5 ± 0.75
      Levin: 3 ± 0.25
    """
  doubted = judge(estimates, unsteady, 0.0)
  expect by_method(doubted, :richardson) == doubted
}

test "a named method's error is infinite if no float covers the usual one" {
  usual = judge(wynn_and_levin((1e308, 1.5e308), (0.0, 1e308)), steady, 0.0)
  expect by_method(usual, :wynn) is :reliable(found) and found.error == F64.infinity()
}

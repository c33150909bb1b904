import ./verdict { judge, steady, unsteady, without_latest, wynn_and_levin }

test "a named method gives the limit, and is the only one shown" {
  estimates = wynn_and_levin((2.5, 0.75), (3.0, 0.25))
  expect by_method(judge(estimates, steady, 0.0), :wynn) == judge(estimates[..1], steady, 0.0)
  expect "{by_method(judge(estimates, unsteady, 0.0), :wynn)}" == """
    2.5 ± 0.75 (irregular)
    unreliable: the terms show no steady pattern
      Wynn: 2.5 ± 0.75
    """
}

test "an error that was widened is still covered with a named method" {
  usual = without_latest(judge(wynn_and_levin((2.5, 0.75), (3.0, 0.25)), steady, 0.0), 5.0)
  expect "{by_method(usual, :wynn)}" == """
    2.5 ± 2.75 (slower, order 1)
    unreliable: a zero divisor kept the latest terms out of the tables
      Wynn: 2.5 ± 0.75
    """
}

test "a named method doesn't hide those that disagree with it" {
  usual = judge(wynn_and_levin((2.0, 0.5), (3.0, 0.25)), steady, 0.0)
  expect "{by_method(usual, :wynn)}" == """
    2 ± 2 (slower, order 1)
    unreliable: the methods disagree beyond their error estimates
      Wynn: 2 ± 0.5
      Levin: 3 ± 0.25
    """
}

test "a method that isn't listed casts a doubt, unless there's one already" {
  estimates = wynn_and_levin((2.5, 0.75), (3.0, 0.25))
  expect "{by_method(judge(estimates, steady, 0.0), :richardson)}" == """
    3 ± 0.25 (slower, order 1)
    unreliable: the named method has no estimate for these values
      Wynn: 2.5 ± 0.75
      Levin: 3 ± 0.25
    """
  doubted = judge(estimates, unsteady, 0.0)
  expect by_method(doubted, :richardson) == doubted
}

test "a named method's error is infinite if no float covers the usual one" {
  usual = judge(wynn_and_levin((1e308, 1.5e308), (0.0, 1e308)), steady, 0.0)
  expect by_method(usual, :wynn) is :reliable(found) and found.error == F64.infinity()
}

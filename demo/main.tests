import system { FakeLog, FakeStdout }

test "the demo shows each kind of answer" {
  var stdout = FakeStdout.new()
  code = with Console = edit stdout, Log = FakeLog.new() { main() }
  printed = stdout.out.utf8_lossy()
  expect code == 0
  expect printed.contains("20 terms: 1.644934067\n")
  expect printed.contains("fine grid: 1.7182")
  expect printed.contains("unreliable: the values don't confirm the stated powers")
  expect printed.contains("3/5 ± 0 (alternating, ratio -0.667)\n")
  expect printed.contains("3.141592653589793238462643383280\n")
  expect printed.contains("by Wynn: 0.693147142")
  expect printed.contains("unreliable: the methods disagree")
  expect printed.contains("harmonic series: these terms don't shrink")
}

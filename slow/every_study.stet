// Tries every second-order study that tests/powers_drawn.tests can draw. A chance fit is too rare
// among them for drawing to find one.
import extrapolate

// The steps of tests/judging.tests, which a script can't import.
const spacings: List<List<F64>> = [
  List.filled_by(12, at => 1.0 / F64(at + 1)),
  List.filled_by(12, at => 0.5.powi(at)),
  List.filled_by(12, at => 3.0.powi(-at)),
  List.filled_by(12, at => [1.0, 0.5, 0.2][at % 3] * 0.1.powi(at / 3)),
]

fn is_honest(steps: [F64], third: Int, fourth: Int) -> Bool {
  values = steps.map(h => 0.7.sqrt() + h * h * (1.0 + h * (F64(third) + h * F64(fourth)) / 128.0))
  answer = extrapolate.sequence(values, steps, powers: [2.0]) catch _ { return true }
  answer is not :reliable(found) or (found.limit - 0.7.sqrt()).abs() <= found.error
}

// Prints each study at these steps that's reliable and misses, and returns how many do.
fn misses_at(steps: [F64]) -> Int {
  var misses = 0
  for third in -128..=127 {
    for fourth in -128..=127 {
      if is_honest(steps, third, fourth) { continue }
      Console.print("({third}, {fourth}) misses at {steps}")
      misses += 1
    }
  }

  misses
}

fn main() -> u8 {
  var misses = 0
  for steps in spacings {
    for count in 2..=steps.size { misses += misses_at(steps[..count]) }
  }

  Console.print("{misses} studies miss")
  if misses == 0 { 0 } else { 1 }
}

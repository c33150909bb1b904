// How tests make a run of numbers, and hold its answer to the true limit.
import extrapolate { Answer }

// The first `count` numbers of a sequence that's numbered from 1.
pub fn first(count: Int, nth: fn(F64) -> F64) -> List<F64> {
  List.filled_by(count, at => nth(F64(at + 1)))
}

pub type Steps = unstated | even | halved | thirded | uneven

// The kinds that a test may draw, if it needs steps or if its rule leaves out uneven ones.
pub type GivenSteps = Steps where it != :unstated
pub type RegularSteps = Steps where it != :uneven

// The first `count` step sizes that are no coarser than `from`.
pub fn Steps.list(self, count: Int, from: F64 = 1.0) -> List<F64> {
  if self == :unstated { return [] }
  var skipped = 0
  while @size_at(skipped) > from { skipped += 1 }
  List.filled_by(count, at => @size_at(skipped + at))
}

fn Steps.size_at(self, at: Int) -> F64 {
  match self {
    :unstated | :even => 1.0 / F64(at + 1)
    :halved => 0.5.powi(at)
    :thirded => 3.0.powi(-at)
    :uneven => [1.0, 0.5, 0.2][at % 3] * 0.1.powi(at / 3)
  }
}

// Whether the answer is reliable, has the true limit within its error, and is that precise.
pub fn finds(answer: Answer<F64>, limit: F64, within: F64 = F64.infinity()) -> Bool {
  answer is :reliable(found) and (found.limit - limit).abs() <= found.error < within
}

pub fn is_honest(answer: Answer<F64>, limit: F64) -> Bool {
  answer is :unreliable(_, _) or finds(answer, limit)
}

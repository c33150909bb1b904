// How tests make a run of numbers, and hold its answer to the true limit.
import extrapolate { Answer }

// The first `count` numbers of a sequence that's numbered from 1.
pub fn first(count: Int, nth: fn(F64) -> F64) -> List<F64> {
  List.filled_by(count, at => nth(F64(at + 1)))
}

pub type Steps = unstated | even | halved

pub fn Steps.list(self, count: Int) -> List<F64> {
  match self {
    :unstated => []
    :even => first(count, n => 1.0 / n)
    :halved => first(count, n => 0.5.pow(n - 1.0))
  }
}

// Whether the answer is reliable, has the true limit within its error, and is that precise.
pub fn finds(answer: Answer<F64>, limit: F64, within: F64 = F64.infinity()) -> Bool {
  answer is :reliable(found) and (found.limit - limit).abs() <= found.error < within
}

pub fn is_honest(answer: Answer<F64>, limit: F64) -> Bool {
  answer is :unreliable(_, _) or finds(answer, limit)
}

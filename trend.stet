// Whether the changes are dying out, judged by how far the values move over long stretches.
//
// A pattern is only looked for in changes that are each far above their noise, so it can come from
// a small start of the run. A long stretch shows through much more noise than its changes do.
import ./answer { Answer }
import ./noisy { Noisy, Scalar, whole }
import ./samples { Sample, move_over, without_repeats }
import ./steps { refinement, spacing_of }

// From one half of the last quarter to the other, terms like 1/√n fall to a little less than this.
const level_share = 0.95

// Whether the changes have stopped shrinking for the last quarter of the run, and neither noise nor
// uneven steps can account for that.
pub fn has_stalled<T: Scalar>(given: [Sample<T>]) -> Bool {
  // A long run is slow to copy.
  if given.any(sample => sample.is_repeat()) {
    stalls_at_the_end(without_repeats(given).0)
  } else {
    stalls_at_the_end(given)
  }
}

fn stalls_at_the_end<T: Scalar>(samples: [Sample<T>]) -> Bool {
  if samples.size < 3 { return false }

  // Each stretch begins with the sample that its first change starts from.
  count = max(2, samples.size / 4)
  quarter = samples.last_items(count + 1)
  first_half = quarter.first_items(count / 2 + 1)
  second_half = quarter.last_items(count / 2 + 1)
  earlier = travel(first_half)
  later = travel(second_half)
  is_moving = is_beyond_noise(later, second_half)

  // A deeper cut in the step moves converging values further, but less than in proportion.
  if spacing_of(samples) == :uneven {
    deepening = cut_over(second_half) / cut_over(first_half)
    if deepening > 1.0 + 1e-9 {
      return is_moving
        and later.size() + later.noise >= deepening * (earlier.size() - earlier.noise)
    }
  }

  // A wave is better judged by its peaks, unless it collapses right after the last one. An odd
  // change in the middle counts with the first half.
  if is_moving and any_grows(quarter) {
    return peak(second_half) >= level_share * peak(quarter[..=count.ceil_div(2)])
      and later.size() >= 0.7 * earlier.size()
  }

  // A slight fall may be the last trace of an early part, unless single changes show it.
  fall = earlier.sub(later)
  if is_moving and later.size() >= level_share * earlier.size() {
    // Fractions that were made from floats have their rounding, but no noise to show it.
    is_real = fall.value.roughly() > summed_noise(first_half) + summed_noise(second_half)
      and fall.div(earlier) is some(share)
      and share.size() > 1e-12
    return not is_real
  }

  if fall.is_positive() { return false }

  // Noise leaves it open, so the whole quarter is weighed against the one before.
  if samples.size <= 2 * count { return false }
  last = travel(quarter)
  before = travel(samples[..samples.size - count].last_items(count + 1))
  last.stands_out(8.0) and not before.sub(last).is_positive()
}

// Unless it's settled, the answer is only reliable if the changes haven't stopped shrinking.
pub spec fn is_heeded_by<T: Scalar>(answer: Answer<T>, given: [Sample<T>]) -> Bool {
  answer is not :reliable(found) or found.convergence == :settled or is_shrinking(given)
}

spec fn is_shrinking<T: Scalar>(given: [Sample<T>]) -> Bool {
  opaque

  has_stalled(given) returns _ and not has_stalled(given)
}

// Rounding can hold terms level at one unit of their last place, which is twice their noise, and a
// sequence's changes at two. It can only carry a sequence a few units one way.
fn is_beyond_noise<T: Scalar>(traveled: Noisy<T>, stretch: [Sample<T>]) -> Bool {
  traveled.size() > 2.5 * summed_noise(stretch) or traveled.stands_out(4.5)
}

fn summed_noise<T: Scalar>(stretch: [Sample<T>]) -> F64 {
  stretch[1..].sum(sample => sample.known_change().noise)
}

// The sizes of the changes, added up.
fn travel<T: Scalar>(stretch: [Sample<T>]) -> Noisy<T> {
  // A sequence that never clearly turns back only has the noise of its two ends.
  move = move_over(stretch)
  turns_back = stretch[1..].any(sample => {
    change = sample.known_change()
    change.stands_out() and is_negative(change) != is_negative(move)
  })

  if not turns_back { return magnitude(move) }
  var total = whole<T>(0)
  for sample in stretch[1..] { total = total.add(magnitude(sample.known_change())) }
  total
}

fn peak<T: Scalar>(stretch: [Sample<T>]) -> F64 {
  stretch[1..].map(sample => sample.known_change().size()).max() else panic("it has a change")
}

// The logarithm of the factor by which the step shrinks.
fn cut_over<T: Scalar>(stretch: [Sample<T>]) -> F64 {
  List.filled_by(stretch.size - 1, at => refinement(stretch, at + 1).log1p()).sum()
}

fn any_grows<T: Scalar>(stretch: [Sample<T>]) -> Bool {
  for at in 2..stretch.size {
    change = stretch[at].known_change()
    before = stretch[at - 1].known_change()
    if change.size() - change.noise > before.size() + before.noise { return true }
  }

  false
}

fn magnitude<T: Scalar>(number: Noisy<T>) -> Noisy<T> {
  if is_negative(number) { whole<T>(0).sub(number) } else { number }
}

fn is_negative<T: Scalar>(number: Noisy<T>) -> Bool { number.value.roughly() < 0.0 }

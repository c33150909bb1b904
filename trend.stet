// Three checks of whether the changes have stopped shrinking. Each keeps some answers from being
// reliable that the other two would pass.
//
// - `has_stalled` compares how far the values move in the two halves of the last quarter. A pattern
//   is only looked for in changes that are each far above their noise, so it can come from a small
//   start of the run, while a long stretch shows through much more noise. This check is for all
//   values, in `analysis.unless_stalled`, and it rules out a rough answer too.
// - `is_undamped` compares the whole last quarter with the one before, and ignores noise. It's only
//   for irregular changes, where a table may fit a wave that never dies out. The pattern records
//   it, and `verdict.judge` then trusts no fit, however close.
// - `has_large_late_change` looks for a single change that's as large as those of the quarter
//   before. It's only for values whose rounding is guessed, in `Call.check_guess`, since the guess
//   may pass off real movement as noise.
import ./answer { Answer }
import ./noisy { Noisy, Scalar, largest, whole }
import ./samples { Sample, largest_change, move_over, without_repeats }
import ./steps { refinement, spacing_of }

// Whether the changes have stopped shrinking for the last quarter of the run, and neither noise nor
// uneven steps can account for that.
pub fn has_stalled<T: Scalar>(given: [Sample<T>]) -> Bool {
  // A long run is slow to copy.
  if given.any(sample => sample.is_repeat()) {
    stalls_at_the_end(without_repeats(given).0)
  } else {
    stalls_at_the_end(given)
  }
}

// Irregular changes are dying out if they fall to less than this share.
const damped_share = 0.9

// Whether the later half of these changes has failed to fall below the earlier half. Samples of a
// steady wave can make either the largest or the mean size fall, but seldom both.
pub fn is_undamped<T: Scalar>(changes: [Noisy<T>]) -> Bool {
  earlier = changes[..changes.size.ceil_div(2)]
  later = changes[earlier.size..]
  is_falling = largest(later) < damped_share * largest(earlier)
    and mean_size(later) < damped_share * mean_size(earlier)
  not is_falling
}

// Whether a change in the last quarter stands clear of its noise, and is as large as any in the
// quarter before. At uneven steps that says nothing, since a change can grow within a pattern.
pub fn has_large_late_change<T: Scalar>(samples: [Sample<T>]) -> Bool {
  last_quarter = samples.size * 3 / 4
  before = largest_change(samples[samples.size / 2..last_quarter])

  // Equal changes can differ as floats. Half their noise is still less than a unit of rounding.
  is_as_large = samples[last_quarter..].any(sample => {
    sample.change is some(change)
      and change.stands_out(2.0)
      and change.size() + change.noise / 2.0 >= before
  })

  is_as_large and spacing_of(samples) != :uneven
}

// Unless it's settled, the answer is only reliable if the changes haven't stopped shrinking.
pub spec fn is_heeded_by<T: Scalar>(answer: Answer<T>, given: [Sample<T>]) -> Bool {
  answer is not :reliable(found) or found.convergence == :settled or is_shrinking(given)
}

spec fn is_shrinking<T: Scalar>(given: [Sample<T>]) -> Bool {
  opaque

  has_stalled(given) returns _ and not has_stalled(given)
}

// The first of these judgments that applies decides.
fn stalls_at_the_end<T: Scalar>(samples: [Sample<T>]) -> Bool {
  if samples.size < 3 { return false }
  quarter = last_quarter_of(samples)
  is_moving = quarter.ends_beyond_noise()
  if spacing_of(samples) == :uneven and quarter.deepening() is some(factor) {
    is_moving and quarter.may_grow_by(factor)
  } else if is_moving and any_grows(quarter.stretch) {
    quarter.keeps_its_peaks()
  } else if is_moving and quarter.hardly_falls() {
    not quarter.has_a_real_fall()
  } else {
    not quarter.fall().is_positive() and quarter.keeps_up_with_the_one_before(samples)
  }
}

// The last quarter of a run's changes, and how far the values travel in each half of it. A stretch
// begins with the sample that its first change starts from.
type Quarter<T: Scalar> {
  stretch: [Sample<T>],
  first_half: [Sample<T>],
  second_half: [Sample<T>],
  earlier: Noisy<T>,
  later: Noisy<T>,
}

fn last_quarter_of<T: Scalar>(samples: [Sample<T>]) -> Quarter<T> {
  count = max(2, samples.size / 4)
  stretch = samples.last_items(count + 1)
  first_half = stretch.first_items(count / 2 + 1)
  second_half = stretch.last_items(count / 2 + 1)
  Quarter {
    stretch,
    first_half,
    second_half,
    earlier: travel(first_half),
    later: travel(second_half),
  }
}

// Rounding can hold terms level at one unit of their last place, which is twice their noise, and a
// sequence's changes at two. So it can account for changes of up to this many times their noise.
const held_margin = 2.5

// But it can only carry a sequence a few units one way.
const carried_margin = 4.5

fn Quarter.ends_beyond_noise(self) -> Bool {
  @later.size() > held_margin * summed_noise(@second_half) or @later.stands_out(carried_margin)
}

// Cuts in the step that differ by less than this share are equal, but for rounding.
const least_deepening = 1e-9

// How many times deeper the step is cut in the second half. Returns none if it's no deeper.
fn Quarter.deepening(self) -> F64? {
  factor = cut_over(@second_half) / cut_over(@first_half)
  if factor > 1.0 + least_deepening { factor } else { none }
}

// A deeper cut in the step moves converging values further, but by less than its own factor.
fn Quarter.may_grow_by(self, factor: F64) -> Bool {
  @later.size() + @later.noise >= factor * (@earlier.size() - @earlier.noise)
}

// From one half of the last quarter to the other, terms like 1/√n fall to a little less than this.
const level_share = 0.95

// A wave whose travel falls to less than this share has collapsed right after its last peak.
const collapsed_share = 0.7

// A wave is better judged by its peaks. An odd change in the middle counts with the first half.
fn Quarter.keeps_its_peaks(self) -> Bool {
  peak(@second_half) >= level_share * peak(@stretch[..=@stretch.size / 2])
    and @later.size() >= collapsed_share * @earlier.size()
}

fn Quarter.hardly_falls(self) -> Bool { @later.size() >= level_share * @earlier.size() }

fn Quarter.fall(self) -> Noisy<T> { @earlier.sub(@later) }

// Fractions that were made from floats have their rounding, but no noise to show it. So a fall has
// to be by more than this share.
const least_fall = 1e-12

// A slight fall may be the last trace of an early part, unless single changes show it.
fn Quarter.has_a_real_fall(self) -> Bool {
  fall = @fall()
  fall.value.roughly() > summed_noise(@first_half) + summed_noise(@second_half)
    and fall.div(@earlier) is some(share)
    and share.size() > least_fall
}

// A quarter that travels no more than this many times its noise may have arrived.
const arrived_margin = 8.0

// Where noise hides whether the halves fall, the whole quarter is weighed against the one before.
fn Quarter.keeps_up_with_the_one_before(self, run: [Sample<T>]) -> Bool {
  count = @stretch.size - 1
  if run.size <= 2 * count { return false }
  last = travel(@stretch)
  before = travel(run[..run.size - count].last_items(count + 1))
  last.stands_out(arrived_margin) and not before.sub(last).is_positive()
}

fn summed_noise<T: Scalar>(stretch: [Sample<T>]) -> F64 {
  stretch[1..].sum(sample => sample.known_change().noise)
}

// The sizes of the changes, added up.
fn travel<T: Scalar>(stretch: [Sample<T>]) -> Noisy<T> {
  // A sequence that never clearly turns back only has the noise of its two ends.
  move = move_over(stretch)
  turns_back = stretch[1..].any(sample => {
    change = sample.known_change()
    change.stands_out() and is_negative(change) != is_negative(move)
  })

  if not turns_back { return magnitude(move) }
  var total = whole<T>(0)
  for sample in stretch[1..] { total = total.add(magnitude(sample.known_change())) }
  total
}

fn peak<T: Scalar>(stretch: [Sample<T>]) -> F64 {
  stretch[1..].map(sample => sample.known_change().size()).max() else panic("it has a change")
}

fn mean_size<T: Scalar>(changes: [Noisy<T>]) -> F64 {
  changes.sum(change => change.size() / F64(changes.size))
}

// The logarithm of the factor by which the step shrinks.
fn cut_over<T: Scalar>(stretch: [Sample<T>]) -> F64 {
  List.filled_by(stretch.size - 1, at => refinement(stretch, at + 1).log1p()).sum()
}

fn any_grows<T: Scalar>(stretch: [Sample<T>]) -> Bool {
  for at in 2..stretch.size {
    change = stretch[at].known_change()
    before = stretch[at - 1].known_change()
    if change.size() - change.noise > before.size() + before.noise { return true }
  }

  false
}

fn magnitude<T: Scalar>(number: Noisy<T>) -> Noisy<T> {
  if is_negative(number) { whole<T>(0).sub(number) } else { number }
}

fn is_negative<T: Scalar>(number: Noisy<T>) -> Bool { number.value.roughly() < 0.0 }

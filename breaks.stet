// Finds where values with step sizes leave their pattern, as they do once rounding takes over.
//
// A value's pace is the factor by which its change shrank. Its drift is how far the pace moved, as
// a share of the pace's distance from 0 or ±1. In a steady pattern the drifts die away, and noise
// makes them grow again.
import ./answer { Answer, Finding }
import ./noisy { Noisy, Scalar, distance, rounded }
import ./outcome { Outcome }
import ./pattern { values_for_a_pattern }
import ./samples { Sample, largest_change }
import ./steps { Spacing, observed_order }

// A change within this many times its noise has no pace that could be measured.
const quiet_margin = 8.0

// A pace that drifts by more than this has left its pattern.
const most_drift = 0.5

// A few values that drift by more than this may only look like a pattern.
const rough_drift = 0.01

// Up to this many values, it's cheap enough to try cutting them short at every place.
pub const short_run = 64

// The first `count` values, and how much they drift at their end. That's infinite if they end in no
// pattern.
pub data Cut { count: Int, drift: F64 }

// The values before a break, and what they show.
pub data Earlier<T: Scalar> { cut: Cut, found: Finding<T> }

pub fn Earlier.without_the_rest(self) -> Outcome<T> {
  Outcome { answer: :unreliable(@found, :later_left_out), basis: :before_break(@cut.count) }
}

// Leaves off the repeats at the end, except for one that shows whether the values stopped too soon.
pub fn up_to_freeze<T: Scalar>(samples: [Sample<T>]) -> [Sample<T>] {
  claim result.size <= samples.size and identical(result, samples[..result.size])

  var count = samples.size
  while count > 3 and is_quiet(samples[count - 1]) and is_quiet(samples[count - 2]) { count -= 1 }
  samples[..count]
}

// Whether the last clear change is larger than the first one was. Rounding ends a run like that,
// as when a finite difference scatters more and more and then drops to 0.
pub fn ends_with_a_jump<T: Scalar>(samples: [Sample<T>]) -> Bool {
  later = samples[2..]
  at = later.find_last_where(sample => not is_quiet(sample)) else return false
  largest_change(later[at..]) > largest_change(samples[..2])
}

// Whether the latest drifts are still dying away.
pub fn ends_steadily<T: Scalar>(samples: [Sample<T>], spacing: Spacing) -> Bool {
  drifts = last_drifts(samples, spacing) else return false
  for at in 1..drifts.size {
    if beyond_noise(drifts[at]) > drifts[at - 1].size() { return false }
  }

  true
}

// The places where the values could be cut short, steadiest first, and latest first among equals. A
// long run only gets a few, since each may cost a pass over it.
pub fn cuts<T: Scalar>(samples: [Sample<T>], spacing: Spacing) -> List<Cut> {
  claim samples.size > 3 or result.is_empty()

  var found = List<Cut>(), count = samples.size
  while count > 3 {
    count = if count > short_run { count * 7 / 8 } else { count - 1 }
    drift = match last_drifts(samples[..count], spacing) {
      // Three values have no drift, so nothing speaks for them.
      some(drifts) => drifts.last_items(2).map(beyond_noise).max() else most_drift
      none => F64.infinity()
    }

    found.push(Cut { count, drift })
  }

  found.sorted_by(cut => cut.drift)
}

// The cuts at which the values were steady, and moved less than the latest one does. Those are
// breaks however steadily the values end, since scatter can shrink for a while by chance.
pub fn outgrown_cuts<T: Scalar>(samples: [Sample<T>], spacing: Spacing) -> List<Cut> {
  claim samples.size > 3 or result.is_empty()

  // At uneven steps, a change can grow within a pattern.
  latest = samples[samples.size - 1]
  if spacing == :uneven or not samples.any(sample => moves_further(latest, sample)) { return [] }
  cuts(samples, spacing).filter(cut => {
    cut.count >= values_for_a_pattern
      and cut.drift <= rough_drift
      and moves_further(latest, samples[cut.count - 1])
  })
}

fn moves_further<T: Scalar>(sample: Sample<T>, other: Sample<T>) -> Bool {
  sample.change is some(change)
    and other.change is some(less)
    and change.size() - less.size() > quiet_margin * (change.noise + less.noise)
}

// Chooses between the answer from all of the values, and that from their steadiest part.
pub fn weigh<T: Scalar>(
  samples: [Sample<T>],
  spacing: Spacing,
  whole: Answer<T>,
  earlier: Earlier<T>,
) -> Outcome<T> {
  claim if whole.is_sound_without_method() and earlier.found.is_sound_and_undisputed() {
    result.answer.is_sound_without_method()
  }

  claim result.is_consistent() and result.basis is not :shorter_call(_) | :rough

  // A doubt about the whole never gives way to a reliable answer.
  claim identical(result.answer, whole)
    or result.answer is :unreliable(found, :later_left_out) and identical(found, earlier.found)
    or whole is :reliable(wavering)
      and wavering.convergence == :irregular
      and result.answer is :reliable(widened)
      and identical(widened, Finding { ..earlier.found, error: widened.error })

  // If the pace has only wavered, the later values may still be good.
  if whole is :reliable(found) and last_drifts(samples, spacing) is some(drifts) {
    is_borne_out = bears_out(found, earlier.found)
    if found.convergence == :irregular and is_borne_out {
      widened = covering(found, earlier.found) else return Outcome { answer: whole }
      return Outcome {
        answer: :reliable(widened),
        basis: :before_wavering(earlier.cut.count, found),
      }
    }

    // Noise can make a table stand still at the wrong limit. Uneven steps get the benefit of the
    // doubt, since those that are typed in with a few digits make the pace waver by themselves.
    may_be_chance = spacing != :uneven
      and not is_borne_out
      and not is_changing_order(drifts, samples.size, earlier.cut)
    if found.convergence != :irregular and not may_be_chance { return Outcome { answer: whole } }
  }

  if goes_on_converging(samples, earlier) {
    Outcome { answer: whole }
  } else {
    earlier.without_the_rest()
  }
}

// Whether the error from all of the values covers the limit from the earlier ones.
pub fn bears_out<T: Scalar>(whole: Finding<T>, earlier: Finding<T>) -> Bool {
  distance(whole.limit, earlier.limit) <= whole.error
}

// The earlier finding, with an error that covers the whole's too. Returns none if that overflows.
pub fn covering<T: Scalar>(whole: Finding<T>, earlier: Finding<T>) -> Finding<T>? {
  claim if result is some(widened) {
    identical(widened, Finding { ..earlier, error: widened.error })
      and widened.error.is_finite()
      and (widened.error >= earlier.error or not earlier.error.is_finite())
  }

  error = max(earlier.error, whole.error + distance(whole.limit, earlier.limit))
  if error.is_finite() { Finding { ..earlier, error } } else { none }
}

// Whether the pace is moving one way, as it does from one order to another. Noise can do that too,
// so it has to have gone on for all three drifts, or else from the start.
fn is_changing_order(drifts: [Noisy<F64>], count: Int, cut: Cut) -> Bool {
  is_one_way = drifts.all(drift => drift.value > 0.0) or drifts.all(drift => drift.value < 0.0)
  is_one_way and (count - cut.count >= 3 or cut.count < values_for_a_pattern)
}

// Whether the later changes still shrink, which those of noise don't. It's then the earlier values
// that were out of the ordinary.
fn goes_on_converging<T: Scalar>(samples: [Sample<T>], earlier: Earlier<T>) -> Bool {
  // They may have sunk well below anything that the pattern left unexplained.
  cut = earlier.cut
  wobble = cut.drift * largest_change(samples[cut.count - 1..cut.count])
  is_far_below =
    largest_change(samples.last_items(2)) < min(0.01 * earlier.found.error, 0.1 * wobble)
  if is_far_below and falls_to(0.5, samples[samples.size / 2..]) { return true }

  // A few values can look like a pattern by accident, so any clear fall in the rest outweighs them.
  is_accident = cut.count < values_for_a_pattern and cut.drift > rough_drift
  later = samples[min(cut.count, samples.size - 2)..]
  is_accident and not is_quiet(samples[samples.size - 1]) and falls_to(0.75, later)
}

// Whether the changes in the later half are under that share of the largest in the earlier half.
fn falls_to<T: Scalar>(share: F64, samples: [Sample<T>]) -> Bool {
  middle = samples.size.ceil_div(2)
  largest_change(samples[middle..]) < share * largest_change(samples[..middle])
}

// The last three drifts, or as many as there are. Returns none if those values keep to no pattern.
fn last_drifts<T: Scalar>(samples: [Sample<T>], spacing: Spacing) -> List<Noisy<F64>>? {
  start = max(3, samples.size - 3)
  var previous = try last_pace(samples[..start], spacing), drifts = List<Noisy<F64>>()
  for count in start + 1..=samples.size {
    pace = try last_pace(samples[..count], spacing)
    room = min(previous.size(), (1.0 - previous.size()).abs())
    drift = try pace.sub(previous).div(rounded(room))
    if beyond_noise(drift) > most_drift { return none }
    drifts.push(drift)
    previous = pace
  }

  drifts
}

// Returns none unless the last change shrank. Unless the steps are scaled, a steady order doesn't
// give a steady ratio, so the pace is then what the ratio would be if the step had halved.
fn last_pace<T: Scalar>(samples: [Sample<T>], spacing: Spacing) -> Noisy<F64>? {
  change = try samples[samples.size - 1].change
  ratio = (try change.div(try samples[samples.size - 2].change)).to_float()
  if spacing == :scaled or ratio.value + ratio.noise < 0.0 {
    return if ratio.size() - ratio.noise < 1.0 { ratio } else { none }
  }

  low = 0.5.pow(try observed_order(samples, ratio.value - ratio.noise))
  high = 0.5.pow(observed_order(samples, ratio.value + ratio.noise) else 0.0)

  // The order is found in floats, even for fractions.
  Noisy { value: (low + high) / 2.0, noise: (high - low) / 2.0 + 1e-14 * high }
}

fn beyond_noise(drift: Noisy<F64>) -> F64 { max(drift.size() - 2.0 * drift.noise, 0.0) }

fn is_quiet<T: Scalar>(sample: Sample<T>) -> Bool {
  sample.change?.stands_out(quiet_margin) == false
}

// Works out how the values converge from how their changes behave.
import ./noisy { Noisy, Scalar, largest }
import ./problem { Problem }
import ./ratios {
  Slope, geometric_slope, mean_of_last_two, ratios_of, reversals, shrinks_of, slope_of, slopes_of,
  swings_of,
}
import ./samples { Sample, clear_margin, step_at }
import ./steps { Spacing, observed_order, refinement, spacing_of }
import ./trend

pub type Convergence =
  | alternating  // The changes shrink, and alternate in sign.
  | geometric    // They keep their sign, and shrink by a steady factor or faster.
  | slower       // They keep their sign, and shrink like a power of the step.
  | irregular    // They shrink on the whole, in none of those ways.
  | settled      // They've stopped.

pub type Order =
  | power(F64)  // The error goes like the step to this power. Without step sizes, the step is 1/n.
  | ratio(F64)  // Each error is this multiple of the one before.
  | unknown

pub spec fn Order.is_nan(self) -> Bool {
  self is :power(number) | :ratio(number) and number.is_nan()
}

pub data Pattern {
  convergence: Convergence,
  order: Order,

  // How far a power may be off, as a share of itself, through noise or because it's still moving.
  uncertainty: F64 = 0.0,

  // How much a power has yet to rise, where step sizes show that through the noise.
  drift_left: F64 = 0.0,

  // Whether there are enough values to see the pattern, and it shows no sign of changing.
  is_steady: Bool,

  // Whether the ratio of the changes keeps going from one side of its limit to the other.
  is_swinging: Bool = false,

  // Whether irregular changes fell at first, but have lately stopped falling.
  is_undamped: Bool = false,

  // Whether the changes are heading through zero, so that the values will turn round.
  is_turning: Bool = false,
}

// Values that are still moving aren't called settled, and their order is a number if it's known.
pub spec fn Pattern.is_of_moving_values(self) -> Bool {
  @convergence != :settled and not @order.is_nan()
}

// With fewer values than this, almost anything looks like a pattern.
pub const values_for_a_pattern = 5

// The harmonic series has a slope of 1. One that's this close can't be told from it.
const harmonic_slope = 0.98

// A slope that's taken from step sizes is rougher, so one above this may well be 1.
const sinking_slope = 0.7

// A value near 0 can have more rounding than its size shows. A ratio has to move by more than this
// to be a sign of a turn.
const hidden_rounding = 1e-10

pub fn classify<T: Scalar>(all: [Sample<T>]) -> Pattern fails Problem {
  claim if succeeds { result.is_of_moving_values() }

  samples = clear_start(all)
  changes = samples.filter_map(sample => sample.change).filter(change => change.stands_out(2.0))
  if changes.size < 2 { fail :too_few_values }

  ratios = ratios_of(later_half(changes))
  is_alternating = ratios[0].value < 0.0
  if ratios.any(ratio => (ratio.value < 0.0) != is_alternating) { return irregular(changes) }

  // A ratio that turns may still be closing in on one number, as a fixed-point iteration's does.
  spacing = spacing_of(all)
  turn_count = if spacing == :uneven { 0 } else { reversals(ratios) }
  is_closing_in = is_alternating and turn_count > 0 and swings_die_out(changes)
  is_erratic = turn_count > 1 and not is_closing_in
  if is_alternating and is_cycling(ratios, is_erratic) { fail :not_converging }
  if is_erratic { return irregular(changes) }

  was_growing = ratios.any(ratio => ratio.size() - ratio.noise > 1.0)
  if turn_count > 1 {
    order = Order.ratio(-mean_of_last_two(ratios))
    return Pattern {
      convergence: :alternating,
      order,
      is_steady: not was_growing,
      is_swinging: true,
    }
  }

  // The caller's steps say what a short run of values can't.
  is_short = all.size < values_for_a_pattern
  has_steps = all[0].step is not none
  if not is_alternating and has_steps and (is_short or spacing != :even) {
    return by_steps(samples, spacing)
  }

  var pattern = if is_closing_in {
    Pattern { convergence: :alternating, order: last_ratio(changes), is_steady: true }
  } else if is_alternating {
    alternating(changes, spacing)
  } else {
    monotone(samples, changes)
  }

  // While the run has no need of blocks, the caller's steps also give a closer order.
  if pattern.convergence == :slower and has_steps and block_size(samples) == 1 {
    return by_steps(samples, spacing)
  }

  // If fast changes have gone on far into their noise, any turn is already among the later values.
  has_faded = 5 * samples.size <= 4 * all.size and ratios[ratios.size - 1].size() < 0.75
  pattern.is_turning = pattern.convergence == :geometric
    and not has_faded
    and (is_collapsing(ratios) or is_nearing_collapse(samples))

  if is_short or was_growing or is_collapsing(ratios) or pattern.is_turning {
    pattern.is_steady = false
  }

  pattern
}

// Early terms often behave differently, and it's the later ones that lead to the limit.
fn later_half<T: Scalar>(changes: [Noisy<T>]) -> [Noisy<T>] {
  changes.last_items(max(4, changes.size / 2))
}

// Leaves off the values that move too little for their ratios to be measured through the noise. A
// long run can afford to be strict about that.
pub fn clear_start<T: Scalar>(samples: [Sample<T>]) -> [Sample<T>] {
  var count = samples.size
  while count > 6 {
    margin = if count > 64 { clear_margin * clear_margin } else { clear_margin }
    last = samples[count - 1].value
    earlier = [samples[count - 2].value, samples[count - 1 - wide_block(count)].value]
    if earlier.any(value => last.sub(value).stands_out(margin)) { break }
    count = count * 7 / 8
  }

  samples[..count]
}

// Neighboring ratios in a long run differ by less than their noise, so trends are measured over
// blocks. Four wide ones cover the later half of the run.
fn wide_block(count: Int) -> Int { max(1, count / 8) }

// Wide blocks bias the order by a percent or two, so narrow ones are used where the noise allows.
fn block_size<T: Scalar>(samples: [Sample<T>]) -> Int {
  narrow = max(1, samples.size / 32)
  move = samples[samples.size - 1].value.sub(samples[samples.size - 1 - narrow].value)
  if move.stands_out(clear_margin.powi(3)) { narrow } else { wide_block(samples.size) }
}

// How far the values moved over each of the last `count` blocks.
fn last_moves<T: Scalar>(samples: [Sample<T>], block: Int, count: Size) -> List<Noisy<T>> {
  List.filled_by(count, at => {
    end = samples.size - 1 - (count - 1 - at) * block
    samples[end].value.sub(samples[end - block].value)
  })
}

// Whether the ratio of alternating changes swings less and less about a number between -1 and 0.
// Fails if the swings die out and the changes don't, as when an iteration falls into a cycle.
fn swings_die_out<T: Scalar>(changes: [Noisy<T>]) -> Bool fails Problem {
  ratios = ratios_of(changes.last_items(max(6, changes.size / 2)))
  swings = swings_of(ratios)
  mean = mean_of_last_two(ratios)
  if swings.size < 2 or shrinks_of(ratios).any(shrink => shrink <= 0.0) { return false }
  half = swings.size.ceil_div(2)

  // Swings that level off above zero shrink far more slowly than either the changes or 1/n do.
  // Those that don't shrink every time have to halve, since they could fall a little by chance.
  fall = if ratios_of(swings).all(ratio => ratio.size() - ratio.noise < 1.0) {
    max(mean.powi(half), 1.0 - F64(half) / F64(changes.size)).pow(0.25)
  } else {
    0.5
  }

  // Rounding keeps a ratio that has settled from swinging any less.
  negligible = 0.01 * mean * (1.0 - mean)
  if largest(swings[half..]) >= max(fall * largest(swings[..half]), negligible) { return false }

  // Changes that shrink like a power have a ratio that's heading for -1. An even block compares
  // changes on the same side of a swing.
  alternating_slope(changes, wide_block(changes.size).round_up(2))?.is_power() != true
}

// Whether alternating changes have all but stopped shrinking, as those of an iteration do when it
// ends up hopping between two values. Every table would put the limit halfway between them.
fn is_cycling(ratios: [Noisy<F64>], is_erratic: Bool) -> Bool {
  // A steady ratio can be as near -1 as it likes, unless rounding could make up the difference.
  if not is_erratic {
    return ratios.size >= 3 and shrinks_of(ratios.last_items(3)).all(shrink => shrink.abs() < 1e-12)
  }

  // Sums of whole pairs of changes even out the swings.
  block = (ratios.size + 1) / 4 * 2
  var sizes: List<F64> = [1.0]
  for at, ratio in ratios.last_items(2 * block - 1) { sizes.push(sizes[at] * ratio.size()) }
  sizes[block..].sum() > 0.98 * sizes[..block].sum()
}

// Ratios that fall faster and faster belong to changes that are about to pass through zero. Until
// they do, those look just like very good convergence.
fn is_collapsing(ratios: [Noisy<F64>]) -> Bool {
  [first, second, third] = ratios.last_items(3) else return false
  noise = first.noise + second.noise + third.noise + hidden_rounding * first.size()
  second.size() - third.size() > max(first.size() - second.size(), 0.0) + 4.0 * noise
}

// Well before that, their slope falls faster and faster, or on below 0. The slope of changes that
// are really geometric levels off at 0.
fn is_nearing_collapse<T: Scalar>(samples: [Sample<T>]) -> Bool {
  block = wide_block(samples.size)
  moves = last_moves(samples, block, min(5, samples.size - 1))
    .map(move => Noisy { ..move, noise: move.noise + hidden_rounding * move.size() })
  slopes = slopes_of(moves)
  [before, now] = slopes.last_items(2) else return false
  fall = before.sub(now)
  is_quickening = slopes.size == 3 and fall.sub(slopes[0].sub(before)).is_positive()
  fall.is_positive() and (is_quickening or now.value + now.noise < 0.0)
}

fn irregular<T: Scalar>(changes: [Noisy<T>]) -> Pattern fails Problem {
  middle = changes.size - changes.size / 2

  // A few samples of a steady wave can miss its peaks, so a slight fall isn't enough.
  if largest(changes[middle..]) >= 0.75 * largest(changes[..middle]) { fail :not_converging }

  // One large early change is enough to pass that, so the later half has to fall by itself too.
  is_undamped = trend.is_undamped(later_half(changes))
  Pattern { convergence: :irregular, order: :unknown, is_steady: false, is_undamped }
}

fn last_ratio<T: Scalar>(changes: [Noisy<T>]) -> Order fails Problem {
  :ratio(ratios_of(changes.last_items(2))[0].value)
}

// The slope of the changes that are `block` apart. Fails if those plainly level off.
fn alternating_slope<T: Scalar>(changes: [Noisy<T>], block: Int) -> Slope? fails Problem {
  count = min(4, changes.size.ceil_div(block))
  sizes = List.filled_by(count, at => changes[changes.size - 1 - (count - 1 - at) * block])
  slope = try slope_of(sizes, F64(changes.size) / F64(block))
  if slope.levels_off(margin: slope.ahead.noise) { fail :not_converging }
  slope
}

fn alternating<T: Scalar>(changes: [Noisy<T>], spacing: Spacing) -> Pattern fails Problem {
  claim if succeeds { result.is_of_moving_values() }

  slope = alternating_slope(changes, wide_block(changes.size))
  if slope?.is_too_low_a_power() == true { fail :not_converging }

  is_steady = spacing != :uneven and slope?.levels_off() != true
  order: Order = match slope {
    some(found) if found.is_power() and spacing == :even => :power(1.0 / found.now.value)
    else => last_ratio(changes)
  }

  Pattern { convergence: :alternating, order, is_steady }
}

fn monotone<T: Scalar>(samples: [Sample<T>], changes: [Noisy<T>]) -> Pattern fails Problem {
  claim if succeeds { result.is_of_moving_values() }

  block = block_size(samples)
  sizes = if block == 1 { changes.last_items(4).list() } else { last_moves(samples, block, 4) }
  geometric = Pattern { convergence: :geometric, order: last_ratio(changes), is_steady: true }
  spaces = F64(samples.size) / F64(block)
  slope = slope_of(sizes, spaces) else return geometric
  now = slope.now.value
  ahead = slope.ahead
  if not slope.is_power() {
    is_between = now >= geometric_slope and ahead.value + ahead.noise > 0.1 * now
    return Pattern { ..geometric, is_steady: not is_between }
  }

  if max(now, ahead.value - ahead.noise) >= harmonic_slope { fail :not_converging }

  // The error is the sum of the changes to come, so its power is one less than theirs.
  scale = now * (1.0 - now)
  drift = (ahead.value - now).abs() / scale
  Pattern {
    convergence: :slower,
    order: :power(1.0 / now - 1.0),
    uncertainty: drift + slope.now.noise / scale,

    // Even a pure power seems to drift when it's measured over only a few spaces.
    is_steady: drift <= 0.01 + 4.0 / (spaces * spaces),
  }
}

// Takes the order from the last three values and their steps, and checks it with the three before.
fn by_steps<T: Scalar>(samples: [Sample<T>], spacing: Spacing) -> Pattern fails Problem {
  claim if succeeds { result.is_of_moving_values() }

  order = last_order(samples) else fail :not_converging
  lowest = last_order(samples, noises: 1.0) else 0.0
  earlier = if samples.size == 3 { order } else { last_order(samples[..samples.size - 1]) else 0.0 }
  drift = (order - earlier).abs() / order

  // The order goes on drifting until the step is 0, which is this many cuts like the last one away.
  cuts_left = max(1.0, 1.0 / refinement(samples, samples.size - 1))
  is_drift_clear = (order - earlier).abs() > 2.0 * (order - lowest)
  convergence: Convergence = if spacing == :scaled { :geometric } else { :slower }
  Pattern {
    convergence,
    order: :power(order),
    uncertainty: drift * cuts_left + 1.0 - lowest / order,
    drift_left: if is_drift_clear { (order - earlier) * cuts_left } else { 0.0 },
    is_steady: drift <= 0.25 and not is_sinking(samples, order),
  }
}

// Whether the order has been heading for 0 over the last quarter of the run. For changes like the
// harmonic series' it drifts less and less, but 1/order keeps rising as fast as ln(1/step) does.
fn is_sinking<T: Scalar>(samples: [Sample<T>], order: F64) -> Bool {
  count = samples.size * 3 / 4
  if count < 3 { return false }
  earlier = last_order(samples[..count]) else return false
  factor = step_at(samples, count - 2).div(step_at(samples, samples.size - 2)) else return false
  1.0 / order - 1.0 / earlier > sinking_slope * factor.size().ln()
}

// The order, if the last ratio is really that many times its noise larger than it seems.
fn last_order<T: Scalar>(samples: [Sample<T>], noises: F64 = 0.0) -> F64? {
  ratio = try (try samples[samples.size - 1].change).div(try samples[samples.size - 2].change)
  observed_order(samples, ratio.size() + noises * ratio.noise)
}

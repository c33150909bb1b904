// Works out how the values converge from how their changes behave.
import ./answer { Convergence, Order }
import ./noisy { Noisy, Scalar, largest }
import ./problem { Problem }
import ./ratios {
  Slope, mean_of_last_two, ratios_of, reversals, shrinks_of, slope_of, slopes_of, swings_of,
}
import ./samples { Sample, clear_margin, step_at }
import ./steps { Spacing, observed_order, refinement, spacing_of }
import ./trend

pub data Pattern {
  convergence: Convergence,
  order: Order,

  // How far a power may be off, as a share of itself, through noise or because it's still moving.
  uncertainty: F64 = 0.0,

  // How much a power has yet to rise, where step sizes show that through the noise.
  drift_left: F64 = 0.0,

  // Whether there are enough values to see the pattern, and it shows no sign of changing.
  is_steady: Bool,

  // Whether the ratio of the changes keeps going from one side of its limit to the other.
  is_swinging: Bool = false,

  // Whether irregular changes fell at first, but have lately stopped falling.
  is_undamped: Bool = false,

  // Whether the changes are heading through zero, so that the values will turn round.
  is_turning: Bool = false,
}

// Values that are still moving aren't called settled, and their order is a number if it's known.
pub spec fn Pattern.is_of_moving_values(self) -> Bool {
  @convergence != :settled and not @order.is_nan()
}

// With fewer values than this, almost anything looks like a pattern.
pub const values_for_a_pattern = 5

// What a pattern is judged from.
type Run<T: Scalar> {
  all: [Sample<T>],
  clear: [Sample<T>],    // The start of them that moves far more than its noise.
  changes: [Noisy<T>],   // The changes of that start, without any that noise may account for.
  ratios: [Noisy<F64>],  // The ratios of the later half of those.
  spacing: Spacing,
}

pub fn classify<T: Scalar>(all: [Sample<T>]) -> Pattern fails Problem {
  claim if succeeds { result.is_of_moving_values() }

  clear = clear_start(all)
  changes = clear.filter_map(sample => sample.change).filter(change => change.stands_out(2.0))
  if changes.size < 2 { fail :too_few_values }

  ratios = ratios_of(later_half(changes))
  is_alternating = ratios[0].value < 0.0
  if ratios.any(ratio => (ratio.value < 0.0) != is_alternating) { return irregular(changes) }

  run = Run { all, clear, changes, ratios, spacing: spacing_of(all) }
  if is_alternating { alternating(run) } else { one_way(run) }
}

// Leaves off the values that move too little for their ratios to be measured through the noise. A
// long run can afford to be strict about that.
pub fn clear_start<T: Scalar>(samples: [Sample<T>]) -> [Sample<T>] {
  var count = samples.size
  while count > 6 {
    margin = if count > 64 { clear_margin * clear_margin } else { clear_margin }
    last = samples[count - 1].value
    earlier = [samples[count - 2].value, samples[count - 1 - wide_block(count)].value]
    if earlier.any(value => last.sub(value).stands_out(margin)) { break }
    count = count * 7 / 8
  }

  samples[..count]
}

// Early terms often behave differently, and it's the later ones that lead to the limit.
fn later_half<T: Scalar>(changes: [Noisy<T>]) -> [Noisy<T>] {
  changes.last_items(max(4, changes.size / 2))
}

fn Run.is_short(self) -> Bool { @all.size < values_for_a_pattern }

fn Run.was_growing(self) -> Bool { @ratios.any(ratio => ratio.size() - ratio.noise > 1.0) }

// Whether there's enough of a smooth ratio to go by, with no sign that it's a passing phase.
fn Run.has_a_lasting_ratio(self) -> Bool {
  not (@is_short() or @was_growing() or is_collapsing(@ratios))
}

// At uneven steps, the ratio goes up and down within any pattern.
fn Run.reversal_count(self) -> Int {
  if @spacing == :uneven { 0 } else { reversals(@ratios) }
}

fn last_ratio<T: Scalar>(changes: [Noisy<T>]) -> Order fails Problem {
  :ratio(ratios_of(changes.last_items(2))[0].value)
}

fn irregular<T: Scalar>(changes: [Noisy<T>]) -> Pattern fails Problem {
  middle = changes.size - changes.size / 2

  // A few samples of a steady wave can miss its peaks, so a slight fall isn't enough.
  if largest(changes[middle..]) >= 0.75 * largest(changes[..middle]) { fail :not_converging }

  // One large early change is enough to pass that, so the later half has to fall by itself too.
  is_undamped = trend.is_undamped(later_half(changes))
  Pattern { convergence: :irregular, order: :unknown, is_steady: false, is_undamped }
}

fn alternating<T: Scalar>(run: Run<T>) -> Pattern fails Problem {
  // An iteration can end up hopping between two values, and every table would put its limit halfway
  // between them. So changes that have all but stopped shrinking are refused.
  match course_of(run) {
    :erratic if hardly_shrinks(run.ratios) => fail :not_converging
    :erratic => irregular(run.changes)
    _ if is_cycling(run.ratios) => fail :not_converging
    :swinging => Pattern {
      convergence: :alternating,
      order: :ratio(-mean_of_last_two(run.ratios)),
      is_steady: not run.was_growing(),
      is_swinging: true,
    }
    :closing_in => Pattern {
      convergence: :alternating,
      order: last_ratio(run.changes),
      is_steady: run.has_a_lasting_ratio(),
    }
    :smooth => smoothly_alternating(run)
  }
}

// How the ratio of alternating changes moves.
type Course =
  | smooth      // It reverses at most once, and isn't seen to close in on anything.
  | closing_in  // It reverses once, as it closes in on a number between -1 and 0.
  | swinging    // It keeps reversing as it closes in, as that of a fixed-point iteration does.
  | erratic     // It keeps reversing, and doesn't close in.

fn course_of<T: Scalar>(run: Run<T>) -> Course fails Problem {
  match run.reversal_count() {
    0 => :smooth
    1 => if swings_die_out(run.changes) { :closing_in } else { :smooth }
    else => if swings_die_out(run.changes) { :swinging } else { :erratic }
  }
}

// Whether the ratio of alternating changes swings less and less about a number between -1 and 0.
// Fails if the swings die out and the changes don't, as when an iteration falls into a cycle.
fn swings_die_out<T: Scalar>(changes: [Noisy<T>]) -> Bool fails Problem {
  ratios = ratios_of(changes.last_items(max(6, changes.size / 2)))
  swings = swings_of(ratios)
  mean = mean_of_last_two(ratios)
  if swings.size < 2 or shrinks_of(ratios).any(shrink => shrink <= 0.0) { return false }
  half = swings.size.ceil_div(2)

  // Swings that level off above zero shrink far more slowly than either the changes or 1/n do.
  // Those that don't shrink every time have to halve, since they could fall a little by chance.
  fall = if ratios_of(swings).all(ratio => ratio.size() - ratio.noise < 1.0) {
    max(mean.powi(half), 1.0 - F64(half) / F64(changes.size)).pow(0.25)
  } else {
    0.5
  }

  // Rounding keeps a ratio that has settled from swinging any less.
  negligible = 0.01 * mean * (1.0 - mean)
  if largest(swings[half..]) >= max(fall * largest(swings[..half]), negligible) { return false }

  // Changes that shrink like a power have a ratio that's heading for -1. An even block compares
  // changes on the same side of a swing.
  alternating_slope(changes, wide_block(changes.size).round_up(2))?.is_power() != true
}

// A steady ratio can be as near -1 as it likes, unless rounding could make up the difference.
fn is_cycling(ratios: [Noisy<F64>]) -> Bool {
  ratios.size >= 3 and shrinks_of(ratios.last_items(3)).all(shrink => shrink.abs() < 1e-12)
}

// An erratic ratio is judged by sums of whole pairs of changes, which even out its swings.
fn hardly_shrinks(ratios: [Noisy<F64>]) -> Bool {
  block = (ratios.size + 1) / 4 * 2
  var sizes: List<F64> = [1.0]
  for at, ratio in ratios.last_items(2 * block - 1) { sizes.push(sizes[at] * ratio.size()) }
  sizes[block..].sum() > 0.98 * sizes[..block].sum()
}

fn smoothly_alternating<T: Scalar>(run: Run<T>) -> Pattern fails Problem {
  claim if succeeds { result.is_of_moving_values() }

  slope = alternating_slope(run.changes, wide_block(run.changes.size))
  if slope?.is_too_low_a_power() == true { fail :not_converging }

  is_steady = run.spacing != :uneven and slope?.levels_off() != true and run.has_a_lasting_ratio()
  order: Order = match slope {
    some(found) if found.is_power() and run.spacing == :even => :power(1.0 / found.now.value)
    else => last_ratio(run.changes)
  }

  Pattern { convergence: :alternating, order, is_steady }
}

// The slope of the changes that are `block` apart. Fails if those plainly level off.
fn alternating_slope<T: Scalar>(changes: [Noisy<T>], block: Int) -> Slope? fails Problem {
  count = min(4, changes.size.ceil_div(block))
  sizes = List.filled_by(count, at => changes[changes.size - 1 - (count - 1 - at) * block])
  slope = try slope_of(sizes, F64(changes.size) / F64(block))
  if slope.levels_off(margin: slope.ahead.noise) { fail :not_converging }
  slope
}

fn one_way<T: Scalar>(run: Run<T>) -> Pattern fails Problem {
  claim if succeeds { result.is_of_moving_values() }

  if run.reversal_count() > 1 { return irregular(run.changes) }
  match order_source(run) {
    :steps => by_steps(run.clear, run.spacing)
    :slope(slope) => slower(run, slope)
    :last_ratio(slope) => geometric(run, slope)
  }
}

// What gives the order of changes that keep their sign.
type OrderSource =
  | steps               // The caller's step sizes.
  | slope(Slope)        // Their slope, which is that of a power.
  | last_ratio(Slope?)  // Their last ratio, since any slope that they have is too gentle or fading.

fn order_source<T: Scalar>(run: Run<T>) -> OrderSource fails Problem {
  // The caller's steps say what a short run of values can't.
  has_steps = run.all[0].step is not none
  if has_steps and (run.is_short() or run.spacing != :even) { return :steps }

  block = block_size(run.clear)
  sizes = if block == 1 {
    run.changes.last_items(4).list()
  } else {
    last_moves(run.clear, block, 4)
  }

  slope = slope_of(sizes, F64(run.clear.size) / F64(block)) else return :last_ratio(none)
  if not slope.is_power() { return :last_ratio(slope) }
  if slope.may_be_harmonic() { fail :not_converging }

  // While the run has no need of blocks, the caller's steps give a closer order than the slope.
  if has_steps and block == 1 { :steps } else { :slope(slope) }
}

fn slower<T: Scalar>(run: Run<T>, slope: Slope) -> Pattern {
  // The error is the sum of the changes to come, so its power is one less than theirs.
  now = slope.now.value
  scale = now * (1.0 - now)
  drift = (slope.ahead.value - now).abs() / scale
  Pattern {
    convergence: :slower,
    order: :power(1.0 / now - 1.0),
    uncertainty: drift + slope.now.noise / scale,

    // Even a pure power seems to drift when it's measured over only a few spaces.
    is_steady: drift <= 0.01 + 4.0 / (slope.spaces * slope.spaces) and run.has_a_lasting_ratio(),
  }
}

fn geometric<T: Scalar>(run: Run<T>, slope: Slope?) -> Pattern fails Problem {
  is_turning = is_about_to_turn(run)
  Pattern {
    convergence: :geometric,
    order: last_ratio(run.changes),
    is_steady: slope?.may_yet_be_a_power() != true and run.has_a_lasting_ratio() and not is_turning,
    is_turning,
  }
}

fn is_about_to_turn<T: Scalar>(run: Run<T>) -> Bool {
  // If fast changes have gone on far into their noise, any turn is already among the later values.
  has_faded =
    5 * run.clear.size <= 4 * run.all.size and run.ratios[run.ratios.size - 1].size() < 0.75
  not has_faded and (is_collapsing(run.ratios) or is_nearing_collapse(run.clear))
}

// A value near 0 can have more rounding than its size shows. A ratio has to move by more than this
// to be a sign of a turn.
const hidden_rounding = 1e-10

// Ratios that fall faster and faster belong to changes that are about to pass through zero. Until
// they do, those look just like very good convergence.
fn is_collapsing(ratios: [Noisy<F64>]) -> Bool {
  [first, second, third] = ratios.last_items(3) else return false
  noise = first.noise + second.noise + third.noise + hidden_rounding * first.size()
  second.size() - third.size() > max(first.size() - second.size(), 0.0) + 4.0 * noise
}

// Well before that, their slope falls faster and faster, or on below 0. The slope of changes that
// are really geometric levels off at 0.
fn is_nearing_collapse<T: Scalar>(samples: [Sample<T>]) -> Bool {
  block = wide_block(samples.size)
  moves = last_moves(samples, block, min(5, samples.size - 1))
    .map(move => Noisy { ..move, noise: move.noise + hidden_rounding * move.size() })
  slopes = slopes_of(moves)
  [before, now] = slopes.last_items(2) else return false
  fall = before.sub(now)
  is_quickening = slopes.size == 3 and fall.sub(slopes[0].sub(before)).is_positive()
  fall.is_positive() and (is_quickening or now.value + now.noise < 0.0)
}

// Takes the order from the last three values and their steps, and checks it with the three before.
fn by_steps<T: Scalar>(samples: [Sample<T>], spacing: Spacing) -> Pattern fails Problem {
  claim if succeeds { result.is_of_moving_values() }

  order = last_order(samples) else fail :not_converging
  lowest = last_order(samples, noises: 1.0) else 0.0
  earlier = if samples.size == 3 { order } else { last_order(samples[..samples.size - 1]) else 0.0 }
  drift = (order - earlier).abs() / order

  // The order goes on drifting until the step is 0, which is this many cuts like the last one away.
  cuts_left = max(1.0, 1.0 / refinement(samples, samples.size - 1))
  is_drift_clear = (order - earlier).abs() > 2.0 * (order - lowest)
  convergence: Convergence = if spacing == :scaled { :geometric } else { :slower }
  Pattern {
    convergence,
    order: :power(order),
    uncertainty: drift * cuts_left + 1.0 - lowest / order,
    drift_left: if is_drift_clear { (order - earlier) * cuts_left } else { 0.0 },
    is_steady: drift <= 0.25 and not is_sinking(samples, order),
  }
}

// A slope that's taken from step sizes is rougher, so one above this may well be 1.
const sinking_slope = 0.7

// Whether the order has been heading for 0 over the last quarter of the run. For changes like the
// harmonic series' it drifts less and less, but 1/order keeps rising as fast as ln(1/step) does.
fn is_sinking<T: Scalar>(samples: [Sample<T>], order: F64) -> Bool {
  count = samples.size * 3 / 4
  if count < 3 { return false }
  earlier = last_order(samples[..count]) else return false
  factor = step_at(samples, count - 2).div(step_at(samples, samples.size - 2)) else return false
  1.0 / order - 1.0 / earlier > sinking_slope * factor.size().ln()
}

// The order, if the last ratio is really that many times its noise larger than it seems.
fn last_order<T: Scalar>(samples: [Sample<T>], noises: F64 = 0.0) -> F64? {
  ratio = try (try samples[samples.size - 1].change).div(try samples[samples.size - 2].change)
  observed_order(samples, ratio.size() + noises * ratio.noise)
}

// Neighboring ratios in a long run differ by less than their noise, so trends are measured over
// blocks. Four wide ones cover the later half of the run.
fn wide_block(count: Int) -> Int { max(1, count / 8) }

// Wide blocks bias the order by a percent or two, so narrow ones are used where the noise allows.
fn block_size<T: Scalar>(samples: [Sample<T>]) -> Int {
  narrow = max(1, samples.size / 32)
  move = samples[samples.size - 1].value.sub(samples[samples.size - 1 - narrow].value)
  if move.stands_out(clear_margin.powi(3)) { narrow } else { wide_block(samples.size) }
}

// How far the values moved over each of the last `count` blocks.
fn last_moves<T: Scalar>(samples: [Sample<T>], block: Int, count: Size) -> List<Noisy<T>> {
  List.filled_by(count, at => {
    end = samples.size - 1 - (count - 1 - at) * block
    samples[end].value.sub(samples[end - block].value)
  })
}

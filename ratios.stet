// Measures how fast changes shrink, by their ratios and by the slope of those.
import ./noisy { Noisy, Scalar, largest, rounded }
import ./problem { Problem }
import ./steps { least_order }

// Each change divided by the one before. A ratio that can't be formed is growth beyond measure.
pub fn ratios_of<T: Scalar>(changes: [Noisy<T>]) -> List<Noisy<F64>> fails Problem {
  claim if succeeds {
    every ratio in result { not ratio.value.is_nan() }
  }

  var ratios = List<Noisy<F64>>()
  for at in 1..changes.size {
    ratio = changes[at].div(changes[at - 1]) else fail :not_converging
    ratios.push(ratio.to_float())
  }

  ratios
}

// How far each ratio is from the one before, where noise can't account for that.
pub fn swings_of(ratios: [Noisy<F64>]) -> List<Noisy<F64>> {
  List
    .filled_by(ratios.size - 1, at => ratios[at + 1].sub(ratios[at]))
    .filter(swing => swing.stands_out(2.0))
}

// How often the ratios go from rising to falling, or back.
pub fn reversals(ratios: [Noisy<F64>]) -> Int {
  // A value near 0 may be a difference of larger ones, and have more rounding than its size shows.
  least = 1e-12 * min(largest(ratios), 1.0)
  var directions =
    swings_of(ratios).filter(swing => swing.size() > least).map(swing => swing.value > 0.0)
  directions.dedup()
  max(directions.size - 1, 0)
}

// The share of its size that a change loses over two terms, where any swing cancels.
pub fn shrinks_of(ratios: [Noisy<F64>]) -> List<F64> {
  List.filled_by(ratios.size - 1, at => 1.0 - ratios[at].value * ratios[at + 1].value)
}

// The size of a ratio that swings is better measured over two changes, where the swings cancel.
pub fn mean_of_last_two(ratios: [Noisy<F64>]) -> F64 {
  ratios[ratios.size - 1].size().sqrt() * ratios[ratios.size - 2].size().sqrt()
}

// For sizes that fall like 1/(n + c)^q, the number -1/ln(ratio) rises by 1/q with each, whatever c
// is. That's their slope, and for geometric sizes it's 0. `ahead` is where the slope is heading,
// and `spaces` is how many times the gap between two of the sizes goes into the whole run.
pub data Slope { now: Noisy<F64>, ahead: Noisy<F64>, spaces: F64 }

// Takes up to four sizes that are evenly spaced, and the number of such spaces in the whole run.
// Returns none if fewer than three of them are shrinking, and fails if the last isn't.
pub fn slope_of<T: Scalar>(sizes: [Noisy<T>], spaces: F64) -> Slope? fails Problem {
  var spans = List<Noisy<F64>>()
  for ratio in ratios_of(sizes) {
    if ratio.size() + ratio.noise < 1.0 {
      span = -1.0 / ratio.size().ln()
      spans.push(Noisy {
        value: span,
        noise: span * span * ratio.noise / max(ratio.size(), ratio.noise),
      })
    } else {
      spans.clear()
    }
  }

  match spans {
    [] => fail :not_converging
    [first, second] => Slope { now: second.sub(first), ahead: second.sub(first), spaces }
    [first, second, third] => {
      now = third.sub(second)
      bend = now.sub(second.sub(first))
      Slope { now, ahead: now.add(bend.mul(rounded((spaces - 2.0) / 2.0))), spaces }
    }
    else => none
  }
}

// The slope of each three neighbors. It's empty unless every size is below the one before.
pub fn slopes_of<T: Scalar>(sizes: [Noisy<T>]) -> List<Noisy<F64>> {
  var slopes = List<Noisy<F64>>()
  for end in 3..=sizes.size {
    slope = (slope_of(sizes[end - 3..end], 3.0) catch _ { return [] }) else return []
    slopes.push(slope.now)
  }

  slopes
}

// A gentler slope than this, which is that of terms like 1/n^10, counts as geometric.
const geometric_slope = 0.1

// The slope of terms like r^n/n fades away as n grows, and that of a true power doesn't.
pub fn Slope.is_power(self) -> Bool {
  @now.value >= geometric_slope and @ahead.value >= 0.6 * @now.value
}

// Whether the slope is steep enough for a power, and may not be fading away.
pub fn Slope.may_yet_be_a_power(self) -> Bool {
  @now.value >= geometric_slope and @ahead.value + @ahead.noise > 0.1 * @now.value
}

// The harmonic series has a slope of 1. One that's this close can't be told from it.
const harmonic_slope = 0.98

pub fn Slope.may_be_harmonic(self) -> Bool {
  max(@now.value, @ahead.value - @ahead.noise) >= harmonic_slope
}

// Alternating changes with so low an order can't be told from those that hop between two values.
pub fn Slope.is_too_low_a_power(self) -> Bool {
  @is_power() and @now.value - @now.noise > 1.0 / least_order
}

// Terms that level off above zero have a slope that keeps rising.
pub fn Slope.levels_off(self, margin: F64 = 0.0) -> Bool {
  @now.value > 1.0 and @ahead.value - 1.3 * @now.value > margin
}

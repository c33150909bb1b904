// A last resort for values that plainly converge, but whose pattern can't be made out.
//
// A pattern is judged from a few late changes. Noise, or a ratio that goes up and down, can make
// those look divergent or leave too few of them, while the run as a whole is closing in.
import ./analysis { TableSize }
import ./answer { Estimate, Finding, all_finite }
import ./methods
import ./noisy { Noisy, Scalar, distance }
import ./pattern { Pattern, values_for_a_pattern }
import ./ratios { ratios_of, reversals, slopes_of }
import ./samples { Sample, all_numbers }
import ./selection
import ./trend

// A fall to less than this share is too much for chance.
const clear_share = 0.75

// Returns none unless the values plainly converge, and something obscures how.
pub fn finding<T: Scalar>(given: [Sample<T>], table_size: TableSize) -> Finding<T>? {
  claim if result is some(found) { given.size > 3 and found.convergence == :irregular }
  claim if result is some(found) and all_numbers(given) { found.is_sound_and_undisputed() }

  if given.size < values_for_a_pattern or not converges_obscurely(given) { return none }

  // Column 0 of Wynn's table is the values themselves.
  late = spread(given[given.size / 2..])
  last = Estimate {
    method: :wynn,
    limit: given[given.size - 1].value.value,
    error: selection.safety * (late.size() + late.noise),
    depth: 0,
  }

  best = by_wynn(given, table_size).first_where(made => made.error < last.error) else last
  if not (0.0 <= best.error < F64.infinity()) { return none }
  Finding {
    limit: best.limit,
    error: best.error,
    convergence: :irregular,
    order: :unknown,
    estimates: [best],
  }
}

fn by_wynn<T: Scalar>(given: [Sample<T>], table_size: TableSize) -> List<Estimate<T>> {
  claim all_finite(result)

  irregular = Pattern { convergence: :irregular, order: :unknown, is_steady: false }
  methods.estimates(given, irregular, table_size)
}

fn converges_obscurely<T: Scalar>(given: [Sample<T>]) -> Bool {
  changes = given.last_items(6).filter_map(sample => sample.change)
  is_zigzagging_in =
    zigzags(changes) and changes[changes.size - 1].size() < clear_share * changes[0].size()
  is_fading_out = ends_in_noise(given) and (closes_in(given) or has_arrived(given))
  (is_zigzagging_in or is_fading_out) and not trend.has_stalled(given)
}

// Whether the changes alternate and shrink every time, with a slope that goes up and down.
fn zigzags<T: Scalar>(changes: [Noisy<T>]) -> Bool {
  ratios = ratios_of(changes) catch _ { return false }
  slopes = slopes_of(changes)
  ratios.all(ratio => ratio.value < 0.0) and not slopes.is_empty() and reversals(slopes) > 0
}

// Whether the last changes are too noisy to have a part in the pattern.
fn ends_in_noise<T: Scalar>(samples: [Sample<T>]) -> Bool {
  pattern.clear_start(samples).size < samples.size
    or not samples[samples.size - 1].known_change().stands_out(2.0)
}

// Whether the values spread clearly less when the run doubles. The harmonic series spreads just as
// far with each doubling, and so does a cycle.
fn closes_in<T: Scalar>(given: [Sample<T>]) -> Bool {
  middle = (given.size - 1) / 2
  late = spread(given[middle..])
  before = spread(given[middle / 2..=middle])
  late.size() + late.noise < clear_share * (before.size() - before.noise)
}

// Whether the values came a long way, and have stayed within their noise for the last quarter.
fn has_arrived<T: Scalar>(given: [Sample<T>]) -> Bool {
  late = spread(given.last_items(max(3, given.size / 4)))
  not given[given.size - 1].known_change().stands_out(2.0)
    and not late.stands_out(2.0)
    and spread(given).size() > 8.0 * max(late.size(), late.noise / 2.0)
}

// How far the last value is from the one that's furthest from it.
fn spread<T: Scalar>(stretch: [Sample<T>]) -> Noisy<T> {
  last = stretch[stretch.size - 1].value
  furthest = stretch.max_by(sample => distance(sample.value.value, last.value))
    else panic("the stretch has a value")
  last.sub(furthest.value)
}

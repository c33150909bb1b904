import ./samples { of_series }

// Classifies the first `count` terms of a series, whose terms are numbered from 1.
fn of_terms(count: Int, term: fn(F64) -> F64) -> Pattern {
  classify(of_series(List.filled_by(count, at => term(F64(at + 1)))))
}

fn sign(n: F64) -> F64 { (-1.0).pow(n + 1.0) }

test "terms like a power of n are slower, and the sum's order is one less" {
  power = each(1.5, 2.0, 4.0)
  shift = each(0.0, 5.0)
  found = of_terms(each(12, 40, 5000), n => (n + shift).pow(-power))
  expect found.convergence == :slower and found.is_steady
  expect found.order is :power(order) and (order - (power - 1.0)).abs() < 0.05 * power
}

test "terms with a steady ratio are geometric" {
  ratio = each(0.01, 0.5, 0.999)
  found = of_terms(each(5, 12, 100), n => ratio.pow(n))
  expect found.convergence == :geometric and found.is_steady
  expect found.order is :ratio(observed) and (observed - ratio).abs() < 1e-12
}

test "a power of n doesn't hide a ratio, and a factorial counts as geometric" {
  expect of_terms(40, n => 0.8.pow(n) / n).convergence == :geometric
  expect of_terms(40, n => 0.8.pow(n) * n).convergence == :geometric
  expect of_terms(12, n => 1.0 / n.gamma()).convergence == :geometric
}

test "alternating terms have a power or a negative ratio" {
  slow = of_terms(each(10, 1000), n => sign(n) / n.sqrt())
  expect slow.convergence == :alternating and slow.is_steady
  expect slow.order is :power(order) and (order - 0.5).abs() < 0.01
  expect of_terms(10, n => (-0.5).pow(n))
    == Pattern { convergence: :alternating, order: :ratio(-0.5), is_steady: true }
}

test "signs or sizes without a simple pattern are irregular" {
  expect of_terms(30, n => n.sin() / n).convergence == :irregular
  expect of_terms(30, n => (2.0 + sign(n)) / (n * n)).convergence == :irregular
}

test "a pattern that's short or changing isn't steady" {
  expect not of_terms(4, n => sign(n) / n).is_steady
  expect not of_terms(12, n => (12.5 - n) / n.powi(3)).is_steady
  expect not of_terms(15, n => 0.95.pow(n) / n).is_steady
}

test "divergent series are refused" {
  count = each(6, 10, 25, 1000)
  expect of_terms(count, n => 1.0 / n) fails :not_converging
  expect of_terms(count, n => 1.0 / (2.0 * n + 9.0)) fails :not_converging
  expect of_terms(count, n => 1.0 / n.sqrt()) fails :not_converging
  expect of_terms(count, _ => 0.1) fails :not_converging
  expect of_terms(count, n => 1.1.pow(n)) fails :not_converging
  expect of_terms(count, n => (-1.1).pow(n)) fails :not_converging
  expect of_terms(count, n => sign(n)) fails :not_converging
  expect of_terms(count, n => sign(n) * (1.0 + 1.0 / n)) fails :not_converging
  expect of_terms(count, n => (2.0 * n).cos()) fails :not_converging
}

test "terms that have only just begun to shrink aren't steady" {
  expect not of_terms(10, n => (n - 5.0) / n.powi(3)).is_steady
}

test "an order that keeps sinking isn't steady" {
  expect not of_terms(each(12, 100, 1000), n => 1.0 / ((n + 1.0) * (n + 1.0).ln())).is_steady
}

test "rounding doesn't unsettle a sum that has nearly converged" {
  expect of_terms(200, n => n.powi(-7)).is_steady
}

type Percent = Int where 60 <= it <= 90

// With fewer terms, the widest of these swings could still be heading for -1, which is irregular.
type SwingCount = Int where 14 <= it <= 24

// Each ratio is on the other side of its limit from the one before, and `fade` times as far from
// it.
fn swinging_terms(limit: F64, fade: F64, count: Int) -> List<F64> {
  var terms: List<F64> = [1.0]
  for at in 1..count {
    terms.push(terms[at - 1] * limit * (1.0 + 0.8 * (-fade).powi(at)))
  }

  terms
}

test "a swinging ratio is steady only once the later half of the terms all shrink" (
  limit: Percent,
  fade: Percent,
  count: SwingCount,
) {
  terms = swinging_terms(-F64(limit) / 100.0, F64(fade) / 100.0, count)
  found = classify(of_series(terms))
  later = terms.last_items(count / 2)
  expect found.convergence == :alternating and found.is_swinging
  expect found.is_steady == every at in 1..later.size { later[at].abs() <= later[at - 1].abs() }

  // The ratio that's reported is the geometric mean of the last two.
  mean = -(terms[count - 1] / terms[count - 3]).sqrt()
  expect found.order is :ratio(shown) and (shown - mean).abs() < 1e-14
}

test "a swinging ratio that was lately beyond -1 isn't steady" {
  early = classify(of_series(swinging_terms(-0.9, 0.8, 12)))
  expect early.is_swinging and not early.is_steady
  expect classify(of_series(swinging_terms(-0.9, 0.8, 20))).is_steady
}

test "alternating changes at uneven steps aren't steady" {
  terms = List.filled_by(8, at => (-0.5).powi(at))
  expect classify(of_series(terms, [128.0, 64.0, 32.0, 16.0, 8.0, 4.0, 2.0, 1.0])).is_steady
  expect not classify(of_series(terms, [100.0, 50.0, 20.0, 10.0, 5.0, 2.0, 1.0, 0.5])).is_steady
}

test "nor are those that would be levelling off, but for their noise" {
  terms = List.filled_by(12, at => sign(F64(at)) * (1.0 + 1.0 / F64(at + 1)))
  expect classify(of_series(terms)) fails :not_converging
  expect not classify(of_series(terms, [], :within(1e-4))).is_steady
}

test "irregular changes are undamped unless their largest and mean sizes both fall by a tenth" {
  peak_share = each(0.6, 0.89, 0.91, 1.2)
  mean_share = each(0.7, 0.89, 0.91, 1.1)
  peak = 5.0 * peak_share
  rest = (8.0 * mean_share - peak) / 3.0
  early: List<F64> = [90.0, 80.0, -70.0, 60.0, 50.0, -40.0, 30.0, 20.0]
  found = classify(of_series(early + [5.0, 1.0, -1.0, 1.0] + [peak, rest, -rest, rest]))
  expect found.convergence == :irregular
  expect found.is_undamped == (peak_share > 0.9 or mean_share > 0.9)
}

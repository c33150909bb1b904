// Sums a geometric series of fractions. The sum is what the first column of Wynn's table would
// give, but no float takes part in recognizing it, so it's found however near 1 the ratio is.
import ./answer { Estimate, Finding }
import ./fraction { Fraction }

// There are at least three terms, each is `ratio` times the one before, and -1 < ratio < 1.
pub spec fn converges_geometrically(terms: [Fraction], ratio: Fraction) -> Bool {
  terms.size >= 3
    and is_below_one(ratio)
    and every at in 1..terms.size { follows(terms[at], terms[at - 1], ratio) }
}

// `sum` is first / (1 - ratio).
pub spec fn is_geometric_sum(sum: Fraction, first: Fraction, ratio: Fraction) -> Bool {
  sum.is_ratio(first.top() * ratio.bottom(), first.bottom() * (ratio.bottom() - ratio.top()))
}

spec fn is_below_one(ratio: Fraction) -> Bool { -ratio.bottom() < ratio.top() < ratio.bottom() }

spec fn follows(term: Fraction, previous: Fraction, ratio: Fraction) -> Bool {
  term.is_ratio(previous.top() * ratio.top(), previous.bottom() * ratio.bottom())
}

pub data Series { ratio: Fraction, sum: Fraction }

// Returns none unless the terms begin a convergent geometric series. Any two terms would, so it
// takes three.
pub fn recognize(terms: [Fraction]) -> Series? {
  claim if result is some(found) {
    converges_geometrically(terms, found.ratio)
      and is_geometric_sum(found.sum, terms[0], found.ratio)
  }

  claim every ratio: Fraction {
    if converges_geometrically(terms, ratio) {
      result is some(found) and is_geometric_sum(found.sum, terms[0], ratio)
    }
  }

  if terms.size < 3 { return none }

  // A series that starts with zero is geometric only if it's all zeros, and then any ratio will do.
  first = terms[0]
  ratio = terms[1].div(first) else Fraction(0)
  prove every other: Fraction {
    if converges_geometrically(terms, other) {
      converges_geometrically(terms, ratio) and (first.top() == 0 or is_same(ratio, other))
    }
  } by {
    first_ratio_serves(terms, ratio, other)
  }

  if ratio.numerator.abs().compare(ratio.denominator) >= 0 { return none }
  for at in 1..terms.size {
    if not is_next(terms[at], terms[at - 1], ratio) { return none }
  }

  sum = sum_from(first, ratio)
  prove every other: Fraction {
    if first.top() == 0 or is_same(ratio, other) { is_geometric_sum(sum, first, other) }
  } by {
    sum_is_the_same(sum, first, ratio, other)
  }

  Series { ratio, sum }
}

fn is_next(term: Fraction, previous: Fraction, ratio: Fraction) -> Bool {
  claim result == follows(term, previous, ratio)

  top = previous.numerator.mul(ratio.numerator)
  bottom = previous.denominator.mul(ratio.denominator)
  term.numerator.mul(bottom).compare(top.mul(term.denominator)) == 0
}

fn sum_from(first: Fraction, ratio: Fraction) -> Fraction {
  claim is_geometric_sum(result, first, ratio)

  top = first.numerator.mul(ratio.denominator)
  bottom = first.denominator.mul(ratio.denominator.sub(ratio.numerator))
  Fraction.of_integers(top, bottom) else panic("the ratio isn't 1")
}

// The finding for values whose changes are geometric, and which have this limit.
pub fn finding(limit: Fraction, ratio: Fraction) -> Finding<Fraction> {
  claim result.is_sound_and_undisputed()

  Finding {
    limit,
    error: 0.0,
    convergence: if ratio.numerator.negative { :alternating } else { :geometric },
    order: :ratio(ratio.to_float()),
    estimates: [Estimate { method: :wynn, limit, error: 0.0, depth: 1 }],
  }
}

// The rest shows that the ratio of the first two terms is as good as any that the caller has in
// mind. Proofs can't use `==` for that, since they don't know that fractions are in lowest terms.
spec fn is_same(a: Fraction, b: Fraction) -> Bool { a.is_ratio(b.top(), b.bottom()) }

proof fn first_ratio_serves(terms: [Fraction], ratio: Fraction, other: Fraction) {
  require converges_geometrically(terms, other)
  require if terms[0].top() == 0 {
    ratio.top() == 0
  } else {
    ratio.is_ratio(terms[1].top() * terms[0].bottom(), terms[1].bottom() * terms[0].top())
  }

  claim converges_geometrically(terms, ratio)
  claim terms[0].top() == 0 or is_same(ratio, other)

  if terms[0].top() == 0 {
    prove every at in 0..terms.size { terms[at].top() == 0 } by { zeros_follow(terms, other, at) }
  } else {
    ratio_is_unique(terms[0], terms[1], ratio, other)
    same_is_below_one(ratio, other)
  }
}

proof fn zeros_follow(terms: [Fraction], ratio: Fraction, at: Int) {
  require converges_geometrically(terms, ratio), terms[0].top() == 0, 0 <= at < terms.size

  claim terms[at].top() == 0

  if at > 0 {
    zeros_follow(terms, ratio, at - 1)
    prove follows(terms[at], terms[at - 1], ratio)
  }
}

proof fn ratio_is_unique(first: Fraction, second: Fraction, ratio: Fraction, other: Fraction) {
  require first.top() != 0, follows(second, first, other)
  require ratio.is_ratio(second.top() * first.bottom(), second.bottom() * first.top())

  claim is_same(ratio, other)

  cancel(second.bottom() * first.top(), ratio.top() * other.bottom(), other.top() * ratio.bottom())
}

proof fn same_is_below_one(ratio: Fraction, other: Fraction) {
  require is_same(ratio, other), is_below_one(other)

  claim is_below_one(ratio)
}

proof fn sum_is_the_same(sum: Fraction, first: Fraction, ratio: Fraction, other: Fraction) {
  require is_geometric_sum(sum, first, ratio), is_below_one(ratio)
  require first.top() == 0 or is_same(ratio, other)

  claim is_geometric_sum(sum, first, other)
}

proof fn cancel(factor: Int, a: Int, b: Int) {
  require factor != 0, factor * a == factor * b

  claim a == b
}

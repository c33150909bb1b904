// What a caller gets back, and how it prints.
part soundness

import ./noisy { Scalar, distance }

// This is a variant, and not a flag, so that a caller can't overlook a doubt.
pub type Answer<T: Scalar> = reliable(Finding<T>) | unreliable(Finding<T>, Doubt)

// The finding, whether or not it's reliable.
pub fn Answer.finding(self) -> read Finding<T> {
  match self {
    :reliable(finding) | :unreliable(finding, _) => finding
  }
}

pub data Finding<T: Scalar> {
  limit: T,

  // An estimate of the distance from `limit` to the true limit, and not a guaranteed bound.
  error: F64,

  convergence: Convergence,
  order: Order,

  // What each suitable method made of the values. If the caller named one of them, only that one is
  // listed, unless they disagree. Values that have settled list none.
  estimates: List<Estimate<T>>,
}

pub type Convergence =
  | alternating  // The changes shrink, and alternate in sign.
  | geometric    // They keep their sign, and shrink by a steady factor or faster.
  | slower       // They keep their sign, and shrink like a power of the step.
  | irregular    // They shrink on the whole, in none of those ways.
  | settled      // They've stopped.

pub type Order =
  | power(F64)  // The error goes like the step to this power. Without step sizes, the step is 1/n.
  | ratio(F64)  // Each error is this multiple of the one before.
  | unknown

// One method's limit. `depth` is the column of its table that the limit came from.
pub data Estimate<T: Scalar> { method: Method, limit: T, error: F64, depth: Int }

pub table Method | title: Str {
  richardson     | "Richardson"
  wynn           | "Wynn"
  levin          | "Levin"
}

pub table Doubt      | reason: Str {
  methods_disagree   | "the methods disagree beyond their error estimates"
  no_steady_pattern  | "the terms show no steady pattern"
  latest_unused      | "a zero divisor kept the latest terms out of the tables"
  later_left_out     | "the values left their pattern, so the later values were left out"
  powers_unconfirmed | "the values don't confirm the stated powers"
  too_few_to_check   | "there are too few values to check the powers"
  method_unavailable | "the named method has no estimate for these values"
}

Answer<T: Scalar + Shown> is Shown {
  fn text(self) -> Text {
    finding = @finding()
    var text = "{finding.limit} ± {brief(finding.error)} ({finding.convergence}"
    text += match finding.order {
      :power(power) => ", order {brief(power)})"

      // Three digits would make a ratio that's just below 1 look like divergence.
      :ratio(ratio) if ratio.abs() > 0.999 => ", ratio {ratio.round_to(12)})"
      :ratio(ratio) => ", ratio {brief(ratio)})"
      :unknown => ")"
    }

    if self is :unreliable(_, doubt) {
      text += "\nunreliable: {doubt.reason}"
      for estimate in finding.estimates {
        text += "\n  {estimate.method.title}: {estimate.limit} ± {brief(estimate.error)}"
      }
    }

    text
  }
}

// Writes a number with three significant digits.
fn brief(x: F64) -> Text {
  (digits, exponent) = x.abs().decimal_digits() else return "{x}"
  extra = max("{digits}".size - 3, 0)
  kept = (digits + 10.pow(extra) / 2) / 10.pow(extra)
  "{F64.from_decimal(kept, exponent + extra).copysign(x)}"
}

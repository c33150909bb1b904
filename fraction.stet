// Exact fractions of any size.
import big { Integer }

// A fraction in lowest terms, so `==` compares values.
pub type Fraction { pub readonly numerator: Integer, pub readonly denominator: Integer }
  claim @denominator.value() > 0

Fraction is Equal

Fraction is Shown {
  fn text(self) -> Text {
    if @denominator.to_int() == 1 { "{@numerator}" } else { "{@numerator}/{@denominator}" }
  }
}

// The numerator and the denominator, for use in claims.
pub spec fn Fraction.top(self) -> Int { @numerator.value() }
pub spec fn Fraction.bottom(self) -> Int { @denominator.value() }

// Whether this fraction equals `top` divided by `bottom`.
pub spec fn Fraction.is_ratio(self, top: Int, bottom: Int) -> Bool {
  @top() * bottom == top * @bottom()
}

pub fn Fraction.new(numerator: Int, denominator: Int = 1) -> Fraction {
  require denominator != 0

  claim result.is_ratio(numerator, denominator)

  reduced(Integer.from_int(numerator), Integer.from_int(denominator))
}

// Returns none if the denominator is zero.
pub fn Fraction.of_integers(numerator: Integer, denominator: Integer) -> Fraction? {
  claim (result is none) == (denominator.value() == 0)
  claim if result is some(fraction) { fraction.is_ratio(numerator.value(), denominator.value()) }

  if denominator.is_zero() { return none }
  reduced(numerator, denominator)
}

// Returns the float's exact value, or none for an infinity or a NaN.
pub fn Fraction.of_float(x: F64) -> Fraction? {
  (mantissa, exponent) = x.frexp()
  whole = try Integer.from_float(mantissa.ldexp(53))
  shift = exponent - 53
  Fraction.of_integers(whole.shl(max(shift, 0)), Integer.from_int(1).shl(max(-shift, 0)))
}

fn reduced(numerator: Integer, denominator: Integer) -> Fraction {
  proved require denominator.value() != 0

  claim result.is_ratio(numerator.value(), denominator.value())

  common = numerator.magnitude.gcd(denominator.magnitude).to_integer()
  factor = if denominator.negative { common.neg() } else { common }
  Fraction {
    numerator: without_factor(numerator, factor),
    denominator: without_factor(denominator, factor),
  }
}

// big's gcd has no proof, so this checks that it really is a factor.
fn without_factor(number: Integer, factor: Integer) -> Integer {
  claim result.value() * factor.value() == number.value()

  division = number.div_rem_truncated(factor) else panic("a common factor is never zero")
  if not division.remainder.is_zero() { panic("a common factor leaves no remainder") }
  division.quotient
}

pub fn Fraction.is_zero(self) -> Bool {
  claim result == (@top() == 0)

  @numerator.is_zero()
}

pub fn Fraction.add(self, other: Fraction) -> Fraction {
  claim result.is_ratio(
    @top() * other.bottom() + other.top() * @bottom(),
    @bottom() * other.bottom(),
  )

  numerator = @numerator.mul(other.denominator).add(other.numerator.mul(@denominator))
  reduced(numerator, @denominator.mul(other.denominator))
}

pub fn Fraction.sub(self, other: Fraction) -> Fraction {
  claim result.is_ratio(
    @top() * other.bottom() - other.top() * @bottom(),
    @bottom() * other.bottom(),
  )
  claim (result.top() == 0) == @is_ratio(other.top(), other.bottom())

  numerator = @numerator.mul(other.denominator).sub(other.numerator.mul(@denominator))
  reduced(numerator, @denominator.mul(other.denominator))
}

pub fn Fraction.mul(self, other: Fraction) -> Fraction {
  claim result.is_ratio(@top() * other.top(), @bottom() * other.bottom())

  reduced(@numerator.mul(other.numerator), @denominator.mul(other.denominator))
}

// Returns none if the divisor is zero.
pub fn Fraction.div(self, divisor: Fraction) -> Fraction? {
  claim (result is none) == (divisor.top() == 0)
  claim if result is some(quotient) {
    quotient.is_ratio(@top() * divisor.bottom(), @bottom() * divisor.top())
  }

  Fraction.of_integers(@numerator.mul(divisor.denominator), @denominator.mul(divisor.numerator))
}

// Returns the nearest float, which is an infinity if the fraction is beyond the range of floats.
pub fn Fraction.to_float(self) -> F64 {
  claim not result.is_nan()

  beyond = if @numerator.negative { -F64.infinity() } else { F64.infinity() }
  nearest = @numerator.divide_to_float(@denominator) else beyond

  // big's rounding has no proof either.
  if nearest.is_nan() { panic("a quotient of integers is a number") }
  nearest
}

// Writes the fraction as a decimal with that many places. A tie is rounded to an even digit.
pub fn Fraction.to_fixed(self, places: Size) -> Text {
  scaled = @numerator.mul(Integer.from_int(10).pow(places))
  units = scaled.div_rounded(@denominator, :half_even) else panic("a denominator is never zero")
  var digits = units.magnitude.decimal().pad_start(places + 1, '0')
  if places > 0 { digits.insert(digits.size - places, ".") }
  if units.negative { "-{digits}" } else { digits }
}

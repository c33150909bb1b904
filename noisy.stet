// Arithmetic that tracks how far noise may have moved each result. The rest of the package is
// written once on top of this, for both floats and fractions.
import ./fraction { Fraction }

// The smallest positive float.
const tiny = 5e-324

pub trait Scalar: Copy + Owned {
  plus(self, other: Self) -> Self uses nothing
  minus(self, other: Self) -> Self uses nothing
  times(self, other: Self) -> Self uses nothing

  // Returns none if the divisor is zero, or the quotient overflows.
  over(self, divisor: Self) -> Self? uses nothing

  // A nearby float with the same sign, which is zero only if the number is.
  roughly(self) -> F64 uses nothing

  // How far rounding may have moved a result of this size.
  rounding(self) -> F64 uses nothing

  // Returns none for an infinity or a NaN.
  from_float(x: F64) -> Self? uses nothing
  from_int(n: Int) -> Self uses nothing

  // The partial sums, each with about one rounding however many terms it has.
  running_sums(terms: [Self]) -> List<Self> uses nothing

  // Whether it's neither an infinity nor a NaN.
  spec is_number(self) -> Bool
}

F64 is Scalar {
  fn plus(self, other: F64) -> F64 { self + other }
  fn minus(self, other: F64) -> F64 { self - other }
  fn times(self, other: F64) -> F64 { self * other }
  fn over(self, divisor: F64) -> F64? { if_finite(self / divisor) }
  fn roughly(self) -> F64 { self }
  fn rounding(self) -> F64 { @abs() * (F64.epsilon() / 2.0) + tiny }
  fn from_float(x: F64) -> F64? { if_finite(x) }
  fn from_int(n: Int) -> F64 { F64(n) }
  spec fn is_number(self) -> Bool { @is_finite() }

  // Neumaier's summation, which keeps what each addition rounds away.
  fn running_sums(terms: [F64]) -> List<F64> {
    var sums = List<F64>(), sum = 0.0, lost = 0.0
    for term in terms {
      next = sum + term
      lost += if sum.abs() >= term.abs() { (sum - next) + term } else { (term - next) + sum }
      sum = next
      sums.push(sum + lost)
    }

    sums
  }
}

fn if_finite(x: F64) -> F64? {
  if x.is_finite() { x } else { none }
}

Fraction is Scalar {
  fn plus(self, other: Fraction) -> Fraction { @add(other) }
  fn minus(self, other: Fraction) -> Fraction { @sub(other) }
  fn times(self, other: Fraction) -> Fraction { @mul(other) }
  fn over(self, divisor: Fraction) -> Fraction? { @div(divisor) }

  fn roughly(self) -> F64 {
    claim if @top() == 0 { result == 0.0 } else { result.abs() == max(@to_float().abs(), tiny) }
    claim (result > 0.0) == (@top() > 0) and (result < 0.0) == (@top() < 0)

    if @is_zero() { return 0.0 }
    size = max(@to_float().abs(), tiny)
    if @numerator.negative { -size } else { size }
  }

  fn rounding(self) -> F64 { 0.0 }
  fn from_float(x: F64) -> Fraction? { Fraction.of_float(x) }
  fn from_int(n: Int) -> Fraction { Fraction(n) }
  spec fn is_number(self) -> Bool { true }

  fn running_sums(terms: [Fraction]) -> List<Fraction> {
    var sums = List<Fraction>(), sum = Fraction(0)
    for term in terms {
      sum = sum.add(term)
      sums.push(sum)
    }

    sums
  }
}

pub fn distance<T: Scalar>(a: T, b: T) -> F64 { a.minus(b).roughly().abs() }

// The claims about disagreement and about errors rest on `distance`, so these say what it is.
pub proof fn distance_of_floats(a: F64, b: F64) { claim identical(distance(a, b), (a - b).abs()) }

pub proof fn distance_of_fractions(a: Fraction, b: Fraction) {
  claim if distance(a, b) returns gap {
    if a.is_ratio(b.top(), b.bottom()) {
      gap == 0.0
    } else {
      gap > 0.0 and gap == max(a.sub(b).to_float().abs(), tiny)
    }
  }
}

// A number that may be off by as much as `noise`.
pub data Noisy<T: Scalar> { value: T, noise: F64 }

// A value that had this much noise before it was rounded.
pub fn rounded<T: Scalar>(take value: T, noise: F64 = 0.0) -> Noisy<T> {
  Noisy { noise: noise + value.rounding(), value }
}

pub fn whole<T: Scalar>(n: Int) -> Noisy<T> { Noisy { value: T.from_int(n), noise: 0.0 } }

pub fn Noisy.size(self) -> F64 { @value.roughly().abs() }

pub fn largest<T: Scalar>(numbers: [Noisy<T>]) -> F64 {
  numbers.map(number => number.size()).max() else panic("there's a number")
}

// Only a float can fail this. A fraction has no rounding, whatever its size.
pub fn Noisy.is_finite(self) -> Bool { @noise.is_finite() }

pub fn Noisy.to_float(self) -> Noisy<F64> { rounded(@value.roughly(), @noise) }

// Whether the number is more than `margin` times its noise away from zero.
pub fn Noisy.stands_out(self, margin: F64 = 1.0) -> Bool { @size() > margin * @noise }

// Whether the number is above zero, whatever its noise did.
pub fn Noisy.is_positive(self) -> Bool { @value.roughly() > @noise }

pub fn Noisy.add(self, other: Noisy<T>) -> Noisy<T> {
  rounded(@value.plus(other.value), @noise + other.noise)
}

pub fn Noisy.sub(self, other: Noisy<T>) -> Noisy<T> {
  rounded(@value.minus(other.value), @noise + other.noise)
}

pub fn Noisy.mul(self, other: Noisy<T>) -> Noisy<T> {
  noise = scaled(@noise, other.value) + scaled(other.noise, @value) + @noise * other.noise
  rounded(@value.times(other.value), noise)
}

// Returns none for a zero divisor, which is any that noise alone could account for.
pub fn Noisy.div(self, divisor: Noisy<T>) -> Noisy<T>? {
  least = divisor.size() - divisor.noise
  if not (least > 0.0) { return none }
  quotient = try @value.over(divisor.value)
  noise = (@noise + scaled(divisor.noise, quotient)) / least
  rounded(quotient, noise)
}

// A float is a zero divisor if it's within its noise of zero, or so small that the quotient
// overflows.
pub proof fn zero_divisor_of_floats(number: Noisy<F64>, divisor: Noisy<F64>) {
  claim (number.div(divisor) is not none)
    == (divisor.value.abs() > divisor.noise and (number.value / divisor.value).is_finite())
}

// An exact fraction is a zero divisor only if it's 0.
pub proof fn zero_divisor_of_fractions(number: Noisy<Fraction>, divisor: Noisy<Fraction>) {
  require divisor.noise == 0.0

  claim if number.div(divisor) returns quotient { (quotient is none) == (divisor.value.top() == 0) }
}

// Raises a positive number to a positive power, and returns none if that overflows. A small whole
// power of a fraction is exact. Any other has the precision of a float, and the noise to match.
pub fn Noisy.pow(self, exponent: F64) -> Noisy<T>? {
  if exponent == exponent.round() and exponent.to_int(1, 64) is some(count) {
    var product = self
    for _ in 1..count { product = product.mul(self) }
    return if product.is_finite() { product } else { none }
  }

  base = @to_float()
  power = base.value.pow(exponent)
  noise = power * (exponent * base.noise / base.value + F64.epsilon())
  rounded(try T.from_float(power), noise)
}

// Like `pow`, but a whole power of a fraction is exact however large it is.
pub fn Noisy.exact_pow(self, exponent: F64) -> Noisy<T>? {
  if exponent != exponent.round() { return @pow(exponent) }
  count = try exponent.to_int(1, Int.max_value())
  var product = self
  for bit in reverse 0..count.bit_width() - 1 {
    product = product.mul(product)
    if (count >> bit) % 2 == 1 { product = product.mul(self) }
  }

  if product.is_finite() { product } else { none }
}

// Exact numbers stay exact, even beyond the range of floats, where the product would be a NaN.
fn scaled<T: Scalar>(noise: F64, factor: T) -> F64 {
  if noise == 0.0 { 0.0 } else { noise * factor.roughly().abs() }
}

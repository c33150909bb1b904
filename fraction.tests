type Denominator = i16 where it != 0

expect "{Fraction(6, -4)}" == "-3/2"
expect "{Fraction(0, -4)}" == "0"
expect "{Fraction(Int.min_value(), -1)}" == "9223372036854775808"
expect Fraction(1).div(Fraction(0)) is none
expect Fraction.of_integers(Integer.from_int(1), Integer.from_int(0)) is none

test "arithmetic matches the school rules" (
  a: i16,
  b: Denominator,
  c: Denominator,
  d: Denominator,
) {
  left = Fraction(a, b)
  right = Fraction(c, d)
  expect left.add(right) == Fraction(Int(a) * d + Int(c) * b, Int(b) * d)
  expect left.sub(right) == Fraction(Int(a) * d - Int(c) * b, Int(b) * d)
  expect left.mul(right) == Fraction(Int(a) * c, Int(b) * d)
  expect left.div(right) == Fraction(Int(a) * d, Int(b) * c)
}

test "a fraction is kept in lowest terms" (top: i16, bottom: Denominator, factor: Denominator) {
  expect Fraction(Int(top) * factor, Int(bottom) * factor) == Fraction(top, bottom)
}

test "a finite float converts to a fraction and back" (x: F64) {
  expect Fraction.of_float(x)?.to_float() == if x.is_finite() { some(x) } else { none }
}

expect Fraction.of_float(-0.375) == Fraction(-3, 8)
expect Fraction.of_float(5e-324)?.to_float() == 5e-324

test "a fraction beyond the range of floats converts to an infinity" {
  huge = Fraction.of_float(F64.max_value()) else panic("it's finite")
  expect huge.mul(Fraction(-2)).to_float() == -F64.infinity()
}

expect Fraction(2, 3).to_fixed(25) == "0.6666666666666666666666667"
expect Fraction(-1, 8).to_fixed(2) == "-0.12"
expect Fraction(-1, 800).to_fixed(2) == "0.00"
expect Fraction(35, 2).to_fixed(0) == "18"

type Operation = add | sub | mul | div

fn apply<T: Scalar>(operation: Operation, a: Noisy<T>, b: Noisy<T>) -> Noisy<T>? {
  match operation {
    :add => a.add(b)
    :sub => a.sub(b)
    :mul => a.mul(b)
    :div => a.div(b)
  }
}

fn exact(top: Int, bottom: Int) -> Noisy<Fraction> { rounded(Fraction(top, bottom)) }

test "the noise covers the exact result" (operation: Operation, a: i16, b: i16) {
  // Each float is off by the whole of its noise, in either direction.
  left = rounded(F64(a) / 7.0 + each(-0.25, 0.25), 0.2500001)
  right = rounded(F64(b) / 3.0 + each(-0.5, 0.5), 0.5000001)
  found = apply(operation, left, right) else return
  truth = apply(operation, exact(a, 7), exact(b, 3)) else panic("the divisor was clear of zero")
  expect truth.noise == 0.0
  expect (found.value - truth.value.to_float()).abs() <= found.noise
}

test "the noise covers rounding" {
  sum = rounded(0.1).add(rounded(0.2))
  expect sum.value != 0.3 and not sum.sub(rounded(0.3)).stands_out()
}

test "a divisor that's lost in its noise counts as zero" {
  expect rounded(1.0).div(rounded(0.0)) is none
  expect rounded(1.0).div(rounded(1e-9, 1e-9)) is none
  expect rounded(1.0).div(rounded(2e-9, 1e-9)) is not none
  expect rounded(1e300).div(rounded(1e-300)) is none
  expect exact(1, 1).div(exact(0, 1)) is none
}

test "fractions stay exact beyond the range of floats" {
  var small = exact(1, 10)
  for _ in 0..10 { small = small.mul(small) }
  large = exact(1, 1).div(small) else panic("it isn't zero")
  expect small.stands_out()
  expect large.mul(small) == exact(1, 1)
}

test "a whole power of a fraction is exact, and any other has noise" {
  expect exact(2, 3).pow(3.0) == exact(8, 27)
  root = exact(2, 1).pow(0.5) else panic("it doesn't overflow")
  miss = root.mul(root).sub(exact(2, 1))
  expect miss.size() > 0.0 and not miss.stands_out()
  expect rounded(1e200).pow(each(2.0, 2.5)) is none
}

fn exactly(x: F64) -> Fraction { Fraction.of_float(x) else panic("it's finite") }

test "the distance of two fractions is that of the same floats" (a: F64, b: F64) {
  if not (a.is_finite() and b.is_finite()) { return }

  // Subtracting floats rounds the exact difference once, to the nearest.
  expect distance(exactly(a), exactly(b)) == (a - b).abs()
}

test "the distance of two fractions is rounded only once" (a: i16, b: u8, c: i16, d: u8) {
  left = Fraction(a, Int(b) + 1)
  right = Fraction(c, Int(d) + 1)
  top = Int(a) * (Int(d) + 1) - Int(c) * (Int(b) + 1)
  expect distance(left, right) == F64(top.abs()) / F64((Int(b) + 1) * (Int(d) + 1))
}

test "fractions that floats can't tell apart still have a distance" {
  one = Fraction(1)
  expect distance(one.add(exactly(1e-30)), one) == 1e-30
  expect distance(one, one.add(exactly(1e-300).mul(exactly(1e-300)))) == tiny
}

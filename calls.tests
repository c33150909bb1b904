// How far the package takes each number to be off.
fn noise_of(form: Form, numbers: [F64], noise: F64? = none) -> List<F64> {
  given = Call { form, numbers, steps: [], noise, table_size: 30 }.samples()
  match form {
    :sequence => given.map(sample => sample.value.noise)
    :series => given.filter_map(sample => sample.change?.noise)
  }
}

// A number is `units` times 10^`exponent`, and has up to 14 digits.
type Length = Int where 1 <= it <= 14
type Exponent = Int where -25 <= it <= 10
data Short { digits: Int, length: Length, exponent: Exponent }
type Shorts = List<Short> where 3 <= it.size <= 8

fn Short.units(self) -> Int { @digits % 10.pow(@length) }
fn Short.value(self) -> F64 { F64.from_decimal(@units(), @exponent) }

fn half_unit(exponent: Int) -> F64 { F64.from_decimal(5, exponent - 1) }

test "numbers rounded to any place are never taken as more accurate" (
  form: Form,
  drawn: Shorts,
  exponent: Exponent,
) {
  numbers = drawn.map(number => F64.from_decimal(number.units(), exponent))

  // Zeros alone can't show that they were rounded to tens or more.
  known = if numbers.all(number => number == 0.0) { min(exponent, 0) } else { exponent }
  expect noise_of(form, numbers).all(noise => noise >= half_unit(known))
}

test "nor are numbers rounded to any count of significant digits" (
  form: Form,
  drawn: Shorts,
  length: Length,
) {
  least = 10.pow(length - 1)
  numbers = drawn.map(
    number => F64.from_decimal(least + number.digits.floor_mod(9 * least), number.exponent)
  )
  for at, noise in noise_of(form, numbers) { expect noise >= half_unit(drawn[at].exponent) }
}

// The powers of ten that a number shows, from its first digit to its last that isn't 0.
fn Short.powers_shown(self) -> List<Int> {
  text = "{@units().abs()}"
  last = text.bytes.find_last_where(digit => digit != '0') else return []
  List.filled_by(last + 1, at => @exponent + text.size - 1 - at)
}

test "each is off by half the finest place or half its own kth digit, whichever is larger" (
  form: Form,
  drawn: Shorts,
) {
  shown = drawn.map(number => number.powers_shown())
  finest = shown.filter_map(powers => powers.last()).min() else 0
  most_digits = shown.map(powers => powers.size).max() else panic("there are three or more")
  for at, noise in noise_of(form, drawn.map(number => number.value())) {
    own = shown[at].first().map(first => first - most_digits + 1) else finest

    // The rounding of floats adds up to 5% at 14 digits.
    expect 1.0 <= noise / half_unit(max(finest, own)) < 1.05
  }
}

test "a stated noise, or one longer float, leaves nothing to guess" (form: Form, drawn: Shorts) {
  numbers = drawn.map(number => number.value())
  for at, noise in noise_of(form, numbers, noise: 0.0) {
    expect noise < 1e-15 * numbers[at].abs() + 1e-300
  }

  var mixed = copy numbers
  mixed.insert(each(0, 1, numbers.size), 1.23456789012345)
  expect noise_of(form, mixed) == noise_of(form, mixed, noise: 0.0)
}

fn basis_of(values: [F64]) -> outcome.Basis<F64> {
  steps = List.filled_by(values.size, at => 0.5.powi(at))
  call = Call { form: :sequence, numbers: values, steps, table_size: 30 }
  call.outcome_with_fallbacks(call.samples()).basis
}

test "an outcome says which values its limit comes from" {
  steady = List.filled_by(6, at => 0.7.sqrt() + 0.25.powi(at))
  expect basis_of(steady) is :all
  expect basis_of(steady + [5.0, -40.0]) is :before_break(6)
  expect basis_of([1.0, 1.0, 2.0, 50.0.sqrt()]) is :shorter_call(3)
}

// How far the caller's numbers may be off.
//
// Results are often printed to a few digits and read back in. Taken as exact, their rounding would
// look like a trend, and the error estimate would claim digits that were never there.

pub type Precision =
  | within(F64)       // Each number is off by at most this.
  | rounded(Written)  // Each was rounded to these digits or these places, whichever is coarser.

// How many significant digits and decimal places are shown. Trailing zeros don't count, so 1200 has
// two digits and -2 places.
pub data Written { digits: Int, places: Int }

// How far a number of this size may be off.
pub fn Precision.noise(self, size: F64) -> F64 {
  match self {
    :within(noise) => noise
    :rounded(most) => F64.from_decimal(5, -last_place(size, most) - 1)
  }
}

// The decimal place at which a number is taken to have been rounded.
fn last_place(number: F64, most: Written) -> Int {
  own = written(number) else return most.places
  min(most.places, own.places + most.digits - own.digits)
}

// A float that was never rounded to decimal usually needs more digits than this.
const most_digits = 14

// Takes the numbers to be rounded unless one is too long for that. They can't show whether they
// were, or whether it was to a number of places or of digits, so this allows for the worst.
pub fn apparent(numbers: [F64]) -> Precision {
  claim if result is :rounded(shown) {
    is_shown(shown, numbers)
      or shown.places == 0 and every number in numbers { written(number) is none }
  } else {
    any number in numbers { written(number) is some(own) and own.digits > 14 }
  }

  var most: Written? = none
  for number in numbers {
    own = written(number) else continue
    if own.digits > most_digits { return :within(0.0) }
    before = most else own
    most = Written {
      digits: max(before.digits, own.digits),
      places: max(before.places, own.places),
    }
  }

  // Zeros alone show no place. They may still have been rounded, so they count as whole numbers.
  :rounded(most else Written { digits: 1, places: 0 })
}

// One of the numbers has that many digits, and one has that many places.
spec fn is_shown(most: Written, numbers: [F64]) -> Bool {
  (any number in numbers { written(number)?.digits == most.digits })
    and any number in numbers { written(number)?.places == most.places }
}

// The shortest decimal form. Returns none for a zero, an infinity or a NaN, which show no digits.
fn written(number: F64) -> Written? {
  (mantissa, exponent) = try number.abs().decimal_digits()
  if mantissa == 0 { none } else { Written { digits: mantissa.ilog10() + 1, places: -exponent } }
}

// If short decimals were rounded to `count` places, or to `count` significant digits, none is
// taken to have been rounded at a finer place than it was.
pub proof fn guess_is_no_finer_than_the_rounding(numbers: [F64], count: Int) {
  require every number in numbers {
    if written(number) is some(own) { own.digits <= 14 }
  }

  spec fits_places = every number in numbers {
    if written(number) is some(own) { own.places <= count }
  }

  spec fits_digits = every number in numbers {
    if written(number) is some(own) { own.digits <= count }
  }

  spec shows_a_digit = any number in numbers { written(number) is not none }

  claim apparent(numbers) is :rounded(_)
  claim if apparent(numbers) is :rounded(most) and fits_places and (shows_a_digit or count >= 0) {
    every number in numbers { last_place(number, most) <= count }
  }

  claim if apparent(numbers) is :rounded(most) and fits_digits {
    every number in numbers {
      if written(number) is some(own) {
        own.digits + (last_place(number, most) - own.places) <= count
      }
    }
  }
}

// How far the caller's numbers may be off.
//
// Results are often printed to a few digits and read back in. Taken as exact, their rounding would
// look like a trend, and the error estimate would claim digits that were never there.

pub type Precision =
  | within(F64)  // Each number is off by at most this.
  | significant_digits(Int)

// How far a number of this size may be off.
pub fn Precision.noise(self, size: F64) -> F64 {
  match self {
    :within(noise) => noise
    :significant_digits(_) if size == 0.0 => 0.0
    :significant_digits(count) => 0.5 * 10.0.pow(size.log10().floor() + 1.0 - F64(count))
  }
}

// Numbers with fewer digits than this, such as 0.25, are more likely exact than rounded.
const fewest_digits = 4

// A float that was never rounded to decimal usually needs more digits than this.
const most_digits = 14

data Written { digits: Int, places: Int }

// Takes the numbers to be rounded if at least half of them stop at the same last digit, and none
// goes on. Exact decimals, such as the powers of 0.5, have many different lengths.
pub fn apparent(numbers: [F64]) -> Precision {
  var written = List<Written>()
  for at, number in numbers {
    // A value that has stopped changing would otherwise outvote the rest.
    if at > 0 and number == numbers[at - 1] { continue }
    (mantissa, exponent) = number.abs().decimal_digits() else continue
    digits = "{mantissa}".size
    if digits > most_digits { return :within(0.0) }
    if mantissa != 0 { written.push(Written { digits, places: -exponent }) }
  }

  digits = written.map(number => number.digits).max() else return :within(0.0)
  places = written.map(number => number.places).max() else return :within(0.0)
  same_digits = written.count(number => number.digits == digits)
  same_places = written.count(number => number.places == places)
  if digits < fewest_digits or 2 * max(same_digits, same_places) < written.size {
    return :within(0.0)
  }

  if same_places >= same_digits {
    :within(F64.from_decimal(5, -places - 1))
  } else {
    :significant_digits(digits)
  }
}

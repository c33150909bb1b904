import ./fraction { Fraction }
import ./noisy { rounded }

type Coefficients = List<i8> where it.size <= 5

fn exact(top: Int, bottom: Int = 1) -> Noisy<Fraction> { rounded(Fraction(top, bottom)) }

fn shown(columns: Columns<Fraction>) -> Text {
  columns.map(column => column.map(entry => "{entry.value}").join(" ")).join(" | ")
}

test "Wynn's table for ln 2 holds its Padé approximants" {
  sums = [exact(47, 60), exact(7, 12), exact(5, 6), exact(1, 2), exact(1)]
  expect shown(wynn(sums)) == "47/60 7/12 5/6 1/2 1 | 25/36 29/42 7/10 | 52/75"
}

test "Wynn's second column removes two geometric sequences" (limit: i8) {
  values = List.filled_by(5, n => exact(limit).add(exact(1, 2.pow(n))).add(exact(5, (-3).pow(n))))
  expect wynn(values)[2] == [exact(limit)]
}

test "a zero divisor ends Wynn's table, and the entries before it stay" {
  values = [exact(8), exact(7), exact(5), exact(5), exact(2), exact(1)]
  expect shown(wynn(values[..3])) == "8 7 5 | 9"
  expect shown(wynn(values)) == "8 7 5 5 | 9"
}

test "a zero divisor in the middle of a row keeps the start of that row" {
  values = List.filled_by(9, n => exact(2.pow(n) + 3))
  expect shown(wynn(values)) == "4 5 7 11 | 3 3"
}

test "a divisor that's only rounding ends a table of floats" {
  columns = wynn(List.filled_by(30, n => rounded(0.1 + 0.7.powi(30 - n))))
  expect columns.size == 2 and columns[1].all(entry => (entry.value - 0.1).abs() <= entry.noise)
}

fn is_prefix(short: Columns<Fraction>, long: Columns<Fraction>) -> Bool {
  for depth, column in short {
    if long.get(depth)?.first_items(column.size) != column { return false }
  }

  true
}

// With so few different numbers, most of these tables meet a zero divisor.
type Digit = Int where -2 <= it <= 2
type Digits = List<(Digit, Digit)> where it.size <= 8

test "further values never change an entry" (digits: Digits) {
  values = digits.map(pair => exact(pair.0))
  points = List.filled_by(digits.size, n => {
    Point { value: values[n], remainder: exact(digits[n].1), node: exact(n + 1) }
  })

  for count in 0..digits.size {
    expect is_prefix(wynn(values[..count]), wynn(values))
    expect is_prefix(fit(points[..count]), fit(points))
  }
}

test "the fit is exact for a remainder times a polynomial" (limit: i8, coefficients: Coefficients) {
  points = List.filled_by(coefficients.size + 2, n => {
    node = exact(n * n + 1, 50)
    var polynomial = exact(0)
    for coefficient in coefficients { polynomial = polynomial.mul(node).add(exact(coefficient)) }
    remainder = exact((-2).pow(n))
    Point { value: exact(limit).add(remainder.mul(polynomial)), remainder, node }
  })

  expect fit(points)[coefficients.size] == [exact(limit), exact(limit)]
}

test "a zero divisor ends a fit, and the entries before it stay" {
  points = List.filled_by(5, n => {
    Point { value: exact(n), remainder: exact([1, 2, 2, 3, 0][n]), node: exact(n + 1) }
  })

  expect shown(fit(points)) == "0 1 2 | -1"
  expect shown(fit([points[0], points[1], points[4], points[3]])) == "0 1 | -1"
}

type Gap = Int where 1 <= it <= 20
type Terms = List<(Gap, i8)> where it.size <= 5

test "any whole powers are removed exactly, at any steps" (
  limit: i8,
  terms: Terms,
  gaps: [Gap; 7],
) {
  powers = List.filled_by(terms.size + 1, at => terms.first_items(at + 1).sum(term => term.0))
  steps = List.filled_by(terms.size + 2, at => exact(gaps[..=at].sum(), 7))
  values = steps.map(step => {
    var value = exact(limit)
    for at, (_, coefficient) in terms {
      var term = exact(coefficient)
      for _ in 0..powers[at] { term = term.mul(step) }
      value = value.add(term)
    }

    value
  })

  columns = remove_powers(values, steps, powers.map(power => F64(power)))
  expect columns[terms.size] == [exact(limit), exact(limit)]
}

test "evenly spaced powers give the same table as the fit" (numbers: [i8; 5]) {
  steps = [2, 3, 5, 9, 10].map(n => exact(n))
  values = numbers.map(number => exact(number))
  points = List.filled_by(5, at => {
    square = steps[at].mul(steps[at])
    Point { value: values[at], remainder: square.mul(steps[at]), node: square }
  })

  expect remove_powers(values, steps, [3.0, 5.0, 7.0, 9.0]) == fit(points)
}

test "powers that aren't whole are removed to within the noise" {
  steps = [0.1, 0.15, 0.4, 0.5]
  values = steps.map(h => rounded(3.0 + h.sqrt() - 2.0 * h.pow(1.3), 1e-15))
  columns = remove_powers(values, steps.map(h => rounded(h)), [0.5, 1.3, 2.1])
  expect columns[2].all(entry => (entry.value - 3.0).abs() <= entry.noise < 1e-12)
}

test "a zero divisor or an overflow ends the removal of powers, and the entries before it stay" {
  values = [1.0, 2.0, 4.0, 9.0, 20.0].map(value => rounded(value))
  steps = [1.0, 2.0, 4.0, each(4.000000000000001, 1e200), 1e201].map(h => rounded(h))
  columns = remove_powers(values, steps, [2.0, 3.0, 4.0, 5.0])
  expect columns[0] == values[..4]
  expect columns[1..] == remove_powers(values[..3], steps[..3], [2.0, 3.0])[1..]
}

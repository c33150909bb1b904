fn sum_of(terms: [Int]) -> Text? {
  recognize(terms.map(term => Fraction(term))).map(found => "{found.sum}")
}

test sum_of {
  [9, 3, 1]        => "27/2"
  [-8, 4, -2, 1]   => "-16/3"
  [7, 0, 0]        => "7"
  [0, 0, 0]        => "0"
  [9, 3]           => none
  [0, 2, 1]        => none
  [1, 1, 1]        => none
  [1, -1, 1]       => none
  [1, 2, 4]        => none
  [16, 8, 4, 2, 2] => none
}

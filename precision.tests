fn guessed_noise(numbers: [F64]) -> List<F64> {
  numbers.map(number => apparent(numbers).noise(number.abs()))
}

expect guessed_noise([1.7539, 1.7272, 1.7205]) == [5e-5, 5e-5, 5e-5]

expect guessed_noise([1.0, 0.25, 0.1111, 0.0625, 0.04, 0.0278])
  == [5e-4, 5e-5, 5e-5, 5e-5, 5e-5, 5e-5]

expect guessed_noise([0.3333, 0.03704, 0.004115]) == [5e-5, 5e-6, 5e-7]
expect guessed_noise([1.0, 1.5, 1.75, 1.875]) == [5e-4, 5e-4, 5e-4, 5e-4]
expect guessed_noise([0.9, 0.09, 0.009, 0.0009]) == [5e-2, 5e-3, 5e-4, 5e-5]
expect guessed_noise([1.7539, 1.7272, 1.7205, 1.72, 1.72, 1.72, 1.72]) == List.filled(7, 5e-5)
expect guessed_noise([1200.0, -3000.0, 0.0]) == [50.0, 50.0, 50.0]
expect guessed_noise([0.3333, 0.0, 0.03704]) == [5e-5, 5e-6, 5e-6]
expect guessed_noise([0.0, 0.0, F64.nan()]) == [0.5, 0.5, 0.5]
expect guessed_noise([1.7539, 1.7272, 1.0 / 3.0]) == [0.0, 0.0, 0.0]
expect guessed_noise([1.0, 1.2345678901234]) == [5e-14, 5e-14]
expect guessed_noise([1.0, 1.23456789012345]) == [0.0, 0.0]

test "a number next to a power of ten isn't put on its other side" {
  expect guessed_noise([9.9999999999999e299, 1e300]) == [5e285, 5e286]
  expect guessed_noise([1e-320, 1e-322]) == [5e-321, 5e-323]
}

// Geometric series and sequences that are rounded, or have stated noise.
import extrapolate { sequence, series }
import ./judging { finds, first, is_honest }

test "seven rounded powers of 0.99 get an honest sum" {
  terms = [1.0, 0.99, 0.98, 0.97, 0.961, 0.951, 0.941]
  expect is_honest(series(terms, noise: each<F64?>(none, 0.0005)), 100.0)
}

test "a slow sequence to five places gets an honest limit" {
  expect is_honest(sequence(first(10, n => (1.0 - 0.99.pow(n)).round_to(5))), 1.0)
}

test "so does a slow series whose noise is only stated" {
  expect is_honest(series(first(20, n => 0.999.pow(n - 1.0)), noise: 0.0001), 1000.0)
}

test "terms that show their ratio clearly stay reliable and precise" {
  expect finds(series(first(20, n => 0.999.pow(n - 1.0))), 1000.0, within: 1e-5)
  expect finds(series(first(20, n => 0.9.pow(n - 1.0).round_to(6))), 10.0, within: 0.02)
}

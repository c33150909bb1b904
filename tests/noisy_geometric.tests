// Geometric series and sequences that are rounded, or have stated noise.
import extrapolate { sequence, series }
import random
import ./judging { RegularSteps, Steps, finds, first, is_honest }

test "seven rounded powers of 0.99 get an honest sum" {
  terms = [1.0, 0.99, 0.98, 0.97, 0.961, 0.951, 0.941]
  expect is_honest(series(terms, noise: each<F64?>(none, 0.0005)), 100.0)
}

test "a slow sequence to five places gets an honest limit" {
  expect is_honest(sequence(first(10, n => (1.0 - 0.99.pow(n)).round_to(5))), 1.0)
}

test "so does a slow series whose noise is only stated" {
  expect is_honest(series(first(20, n => 0.999.pow(n - 1.0)), noise: 0.0001), 1000.0)
}

test "Levin's table doesn't give the start of the series for its sum" {
  found = series(first(20, n => 0.999.pow(n - 1.0)), noise: 0.0001).finding()
  expect found.estimates.all(estimate => (estimate.limit - 1000.0).abs() < 1.0)
}

test "a ratio that noise disguises as a power gets a doubt" {
  expect series([4.25227, 4.24614, 4.24002, 4.23391, 4.22781]) is :unreliable(_, :no_steady_pattern)
}

test "so do three grids whose noise leaves room for a ratio of 1" {
  expect sequence([0.0019, 0.0039, 0.0058], [4.0, 2.0, 1.0]) is :unreliable(_, :no_steady_pattern)
}

test "an error that falls a little short of the limit is widened" {
  answer = sequence(first(7, n => (0.0887 + 1.2 * 0.34.pow(n)).round_to(3)), Steps.halved.list(7))
  expect finds(answer, 0.0887, within: 0.003)
  expect answer.finding().estimates.any(estimate => estimate.error < answer.finding().error)
}

test "terms that show their ratio clearly stay reliable and precise" {
  expect finds(series(first(20, n => 0.999.pow(n - 1.0))), 1000.0, within: 1e-5)
  expect finds(series(first(20, n => 0.9.pow(n - 1.0).round_to(6))), 10.0, within: 0.02)
}

type Blur = guessed | rounded_and_stated | only_stated | scattered
type Places = Int where 1 <= it <= 10
type Count = Int where 3 <= it <= 80
type Scale = i8 where it != 0

// The ratio's size is 1 - 10^(-nearness / 100), which is from 0.02 to 0.9999.
type Nearness = Int where 1 <= it <= 400

test "no rounding or noise gets a geometric run a reliable answer that misses" (
  nearness: Nearness,
  scale: Scale,
  count: Count,
  places: Places,
  blur: Blur,
  steps: RegularSteps,
  seed: u64,
) {
  ratio = each(1.0, -1.0) * (1.0 - 10.0.pow(-F64(nearness) / 100.0))
  start = F64(scale) / 17.0
  half_unit = F64.from_decimal(5, -places - 1)
  var rng = random.new(seed), numbers = first(count, n => start * ratio.pow(n - 1.0))
  for edit number in numbers {
    number = match blur {
      :guessed | :rounded_and_stated => number.round_to(places)
      :only_stated => number
      :scattered => number + half_unit * (2.0 * rng.float() - 1.0)
    }
  }

  noise: F64? = if blur == :guessed { none } else { half_unit }
  (answer, limit) = (if each(true, false) {
    (series(numbers, steps.list(count), noise), start / (1.0 - ratio))
  } else {
    (sequence(numbers, steps.list(count), noise), 0.0)
  }) catch _ {
    // Noise can hide that the terms shrink at all.
    return
  }

  expect is_honest(answer, limit) or answer.finding().convergence == :settled
}

# extrapolate
Some sums need millions of terms for six digits, and some simulations can only be run at a few resolutions. This Stet package estimates the limit from the first terms that you have. It works out how they converge, tries whichever of Richardson's, Wynn's and Levin's methods suit them, and stops where noise takes over. Twenty terms of 1/n² give π²/6 to nine places, which would take a billion by plain summing.

**The error that comes with a limit is an estimate, and not a bound,** since no first terms can fix a limit. It's usually ten to a thousand times too large, but even an answer that's marked reliable can miss. [Limits](#limits) says when.

## Getting started
Add the package to your project with `stet add PATH/TO/THIS/FOLDER numerics/extrapolate`. Then save this as src/main.stet, and run it with `stet run`.

```stet
import numerics/extrapolate { Fraction }

fn main() {
  // The first twenty terms of 1 + 1/4 + 1/9 + …
  terms = List.filled_by(20, at => 1.0 / F64(at + 1).powi(2))
  match extrapolate.series(terms) {
    :reliable(found) => Console.print(found.limit.to_fixed(9))
    :unreliable(_, doubt) => Console.print(doubt.reason)
  }

  // Three runs of a simulation, each at half the step of the one before.
  drag = extrapolate.sequence([1.753931, 1.727222, 1.720519], steps: [0.5, 0.25, 0.125])
  Console.print("{drag}")

  // A geometric series in exact fractions.
  sum = extrapolate.exact_series([Fraction(1), Fraction(-2, 3), Fraction(4, 9)])
  Console.print("{sum}")
}
```
It prints:
```text
1.644934067
1.7182731633010095 ± 0.00337 (geometric, order 1.99)
3/5 ± 0 (alternating, ratio -0.667)
```
For a longer tour, with stated powers and a named method, run `stet run demo/main.stet` in this folder.

## What you pass
Call `sequence` with floats that approach the limit, or `series` with floats whose sum you want. `exact_sequence` and `exact_series` do the same with `Fraction`s, which can have any size. Each call needs at least three numbers, and its other arguments are optional.

**`steps`** has a step size for each value or partial sum, from the coarsest to the finest. You don't have to know where rounding takes over. If the later values leave the pattern of the earlier ones, you get the earlier ones' limit, marked as unreliable, and its error speaks only for them.

**`noise`** is how far each float may be off. Give it if your results come from a solver with a tolerance, from 32-bit floats or from sampling. Without it, your numbers are taken as rounded, unless one of them has more than 14 significant digits. Pass `noise: 0.0` to say that short decimals are exact.

**`table_size`** is the most values that one of a method's tables uses, which is 30 by default. With fractions, a larger one gives more digits.

**`powers`** are the powers of the step in your error, lowest first, such as `[2.0, 4.0]` for a second-order scheme with only even powers. If the values confirm them, Richardson's method removes just those. If they don't, as when a bug has lowered your order, the answer is unreliable. With steps and powers, two values are enough for an unreliable answer.

**`method`** is `:richardson`, `:wynn` or `:levin`. The *usual answer* comes from whichever method has the least error, and naming one gets you its limit instead. The others still run and check it, so this saves no time.

## What you get
An answer is `:reliable(found)` or `:unreliable(found, doubt)`, and `answer.finding()` gives `found` from either. An unreliable answer also prints its doubt and each method's estimate.

- `found.limit` and `found.error` are the limit and its estimated error.
- `found.convergence` is `:alternating`, `:geometric` or `:slower`. It's `:irregular` if the terms follow none of those patterns, and `:settled` if the values have stopped.
- `found.order` is `:power(p)` if the error goes like step^p (or 1/n^p), `:ratio(r)` if it shrinks by r each time, or `:unknown`.
- `found.estimates` lists each suitable method's limit and error, and their depth in its table. If you name one of them, it's the only one listed, unless they disagree.

A call is refused, which means that it fails with a `Problem`, if the input is bad, if there are too few values, if the terms don't shrink fast enough to show a limit, or if the error is too large for a float. [NOTES.md](NOTES.md) has the exact rules.

## What's proved
**No proof says that a reliable answer is near the true limit,** apart from an exact geometric sum. These statements are about calls that don't crash. They hold for floats and fractions alike, unless they name one. One that's marked *(one step)* is proved of the step that does that job, and it's only tested that each call takes the step and passes on its result.

**Exact sums.** Given three or more terms of a convergent geometric series, `exact_series` returns its exact sum as reliable, with an error of 0. If you pass steps or bad powers, it may refuse those instead. Only numbers whose terms or changes are geometric are summed this way. That sum is only tested for `exact_sequence`, or where zeros are passed over. Arithmetic on fractions is exact, though each canceled factor is checked on every call, and lowest terms are only tested.

**Zero divisors** *(one step each).* A table that ends keeps every entry that it had. Only a zero divisor ends one, though that's only tested for the table of stated powers. A table offers the latest entry of its column with the least error, and a method offers the best entry that it accepts. If the latest values leave every table empty, earlier ones are used.

**Disagreement.** An answer is marked `:methods_disagree` exactly when two of its listed estimates are further apart than their errors add up to, and its error then reaches each of them. If the estimates from all of your values disagree, you're shown them all, or, with steps, told that later values were left out. That leaves out exact geometric sums, and with powers it's proved only if the answer without them uses all of the values and isn't settled. Unless it's settled, the usual answer has the limit of the listed estimate with the least error, and no smaller an error.

**Finer steps.** If up to 64 numbers with their steps get a reliable answer, adding more never gets them refused, unless the longer input is bad.

**Terms that have stopped shrinking.** If the check of the run's last quarter finds such terms, the answer isn't reliable, unless it's settled or an exact geometric sum. That the check finds them is only tested.

**Stated powers.** Numbers that are refused without powers never get a reliable answer with them. Apart from settled values and exact geometric sums, an answer with powers is reliable only if your values, or some first ones, confirm them. Unconfirmed powers only add a doubt or raise the error *(one step)*, and powers are accepted exactly when they rise and are each from 0.02 to 20 *(one step)*. It's only tested that those first values are the ones that were kept, and that confirmed powers really are removed.

**A named method.** If the usual answer lists your method, you get the limit that's listed for it, with an error that covers all that the usual answer's does, as worked out in floats. Otherwise you get the usual limit and error. Naming a method never lifts a doubt, changes the class or the order, or changes whether you're refused, or why.

**Guessed rounding.** If you rounded your floats to a fixed number of places or digits, and none has more than 14 digits, the guess at their rounding is no finer than yours, except that zeros alone count as whole numbers *(one step)*. Reading the digits is only tested. If such numbers would be refused as not converging with `noise: 0.0`, they're never called settled, except in an answer that leaves out later values.

**Three grids.** With three numbers and their steps, the error is at least 1.5 times the distance from the limit to the last value or partial sum, as worked out in floats. Only an exact geometric series does better.

**No NaN.** The limit, the error and the order are never NaN. Every limit is finite, and so is every error, except that of a disagreement or a named method. For errors, and for fractions that are turned into floats, this is checked on every call.

## What's only tested
The package aims to put the true limit within the error whenever the terms follow one of its three patterns, and to keep noise from ruining the answer as you add terms or go on to finer steps. That's only tested, and so is everything else, including:
- that no call crashes
- that bad input and divergent series are refused, and that convergent ones aren't
- how much noise a number has, which values are set aside, whether they've settled, and where they leave their pattern
- the class, the order, and the choice of methods and tables
- that three values aren't called an exact fit if one between them is off it
- each table's entries and their errors, and so that a limit listed as Richardson's, Wynn's or Levin's really is that method's
- that a fraction is turned into the right float, as it is when estimates are compared

The tests compare answers with known limits, at lengths from five terms to two million, with and without noise. They also try the rules in NOTES.md on drawn input.

## Limits
**A reliable answer can miss** in these cases:
- The terms mix two behaviors, as 1/n² + 0.01/n^1.5 does, or hold a logarithm. Confirmed powers don't rule that out, since a small term of a lower order can pass if it moves the observed order by less than a tenth.
- There are ten terms or fewer, at an order of about 0.1 or less. The limit can then even have the wrong sign. Five terms of 1/(n + 3)^1.1 are a reliable -0.117 ± 6.09, and their sum is 8.82.
- The terms haven't yet settled into their final pattern. That includes a few coarse steps that are close together, and an iteration that's still far off: 16 values of Newton's method for √2 from 10⁶ are a reliable 0.
- They've only just passed through zero. Values that are about to turn round get a doubt, but that can be missed in about five values, in rounded ones, or at steps that shrink by a factor.
- They're a Fourier series. A thousand terms of sin²(3n)/n² miss by thousands of errors.
- They're irregular, and a table fits the last few by chance. Twelve midpoints from bisecting for √2, in fractions, are a reliable 181/128 ± 0.
- A longer run fits a table by chance. Three values only count as an exact fit if those between them fit too, but a long run has just 20 of those checked, and a fit of four or more values isn't checked this way. The trapezoid rule for x² + sin²(6πx)/5000 on one to six panels, with its steps and powers, is a reliable 1/3 ± 6e-16. It misses by 0.0001, since only four and five panels see the ripple. Without powers, the last four values can also share a slightly wrong order by chance.
- They have noise that you don't state. With steps, it goes unseen while it's too small to break the pattern, most often in the last few steps before it does. Without steps, even rounding that grows goes unseen.
- The steps were rounded. They're taken as exact, so give them in full.

Rounding a convergent geometric series or sequence, or stating its noise, doesn't make a reliable answer miss. That leaves out values that look settled, uneven steps, and rounding to more than 14 digits that you don't state.

**Terms that stop shrinking only within the last quarter of the run may still get a reliable limit.** Those that have stopped for all of that quarter don't, unless noise or uneven steps can account for it, as when they level off within a unit or two of their rounding. These divergent runs can pass too:
- Terms that are still falling can pass, such as those that diverge as slowly as 1/(n ln n), or alternating ones that aren't yet down to about twice the size at which they level off.
- Rounded ones pass more easily. Twenty values of √n to two places are reliable, and so are 30 values of (-1)ⁿ(1 + 1/n) to four.
- A short irregular run can pass, and so can a wave whose peaks happen to fall in the last quarter.

**Zeros and repeats are taken at their word,** so don't pad your numbers.
- Without steps, three equal values at the end can be settled whatever came before. So twenty terms of 1/n² and then 0, 0 aren't extrapolated, and a series whose gaps double, such as x + x² + x⁴ + …, can be settled in a gap.
- A single one is passed over. So 1, 1/2, 1/4, 0 sums to 2 in fractions, and a tie can make a grid study reliable although its last change grew.

**Some good values get a doubt or a refusal.**
- Exact short decimals get a wider error or a doubt, and a coarse study may be refused as too few values. The series 1, 0.5, 0.25 is an unreliable 2 ± 1.87, and with `noise: 0.0` it's a reliable 2 ± 2e-14.
- Terms that only peak in the last quarter get a doubt, and so can a dying wave whose peaks happen not to fall there. So can values that speed up as Newton's do, since that looks like a turn.
- A sum of two convergent geometric series, such as 0.9ⁿ + 0.01 × 0.99ⁿ, can be refused at the lengths where the slower one is taking over.
- Rounding can hide that a slow run converges, until it has nearly arrived.
- Values that only become reliable after the first 64 can be refused for what follows them, since trying every start would take quadratic time.

**A named method may have no estimate.** You then get the usual limit, as unreliable. An answer that already has a doubt keeps that one, so check that `estimates` lists your method before you report the limit as its own.

**Long runs of fractions are slow.** A million floats take about a tenth of a second, or about twice that with powers. A thousand fractions such as 1/n take about a third of a second, and ten thousand take twenty seconds. Widely spaced powers cost more: a thousand terms of 1/n² take 0.15 s without powers, 0.5 s with `[1.0, 2.0]`, 12 s with `[1.0, 10.0]` and a minute with `[1.0, 20.0]`.

## Working on the code
Start at extrapolate.stet, which has the four calls, and answer.stet, which has what they return. The top of response.stet maps the path of a call, and tests/judging.tests has the helpers that the tests share. A change has to pass `stet prove --thorough` and `stet test --thorough --scripts`. If it touches the tables or their errors, also build and run slow/every_study.stet, which tries 2.9 million grid studies in about three minutes.

# extrapolate
A Stet package that estimates the limit of a slowly converging sequence or series from its first terms. It works out how the terms behave, builds the Richardson, Wynn and Levin tables that suit them, and stops where noise takes over. Twenty terms of 1/n² give π²/6 to nine places, which would take a billion by plain summing.

Add it to your project with `stet add PATH/TO/THIS/FOLDER numerics/extrapolate`.

```stet
import numerics/extrapolate { Fraction }

fn main() {
  terms = List.filled_by(20, at => 1.0 / F64(at + 1).powi(2))
  match extrapolate.series(terms) {
    :reliable(found) => Console.print(found.limit.to_fixed(9))  // 1.644934067
    :unreliable(_, doubt) => Console.print(doubt.reason)
  }

  // Three runs of a simulation. This prints 1.7182731633010095 ± 0.00337 (geometric, order 1.99)
  drag = extrapolate.sequence([1.753931, 1.727222, 1.720519], steps: [0.5, 0.25, 0.125])
  Console.print("{drag}")

  sum = extrapolate.exact_series([Fraction(1), Fraction(-2, 3), Fraction(4, 9)])
  Console.print("{sum}")  // 3/5 ± 0 (alternating, ratio -0.667)
}
```
demo/main.stet shows more, and `stet run demo/main.stet` runs it.

## Calls
| Call | What you pass |
|-|-|
| `sequence(values, steps, noise, table_size)` | Floats that approach the limit |
| `series(terms, steps, noise, table_size)` | Floats whose sum is wanted |
| `exact_sequence(values, steps, table_size)`, `exact_series(terms, steps, table_size)` | The same as `Fraction`s, which can have any size |

Only the first argument is needed, and it takes at least three numbers.
- `steps` has a step size for each value or partial sum, from the coarsest to the finest.
- `noise` is how far each number may be off. Give it if your results come from a solver with a tolerance, from 32-bit floats or from sampling. Without it, numbers that all stop at about the same decimal digit are taken to have been rounded there, and others to be good to the last bit or two.
- `table_size` is the most values that one table uses, 30 by default. With fractions, a larger one gives more digits.

An answer is `:reliable(found)` or `:unreliable(found, doubt)`, and `answer.finding()` gives `found` from either. Printing an unreliable answer shows the doubt and each method.

| In `found` | Meaning |
|-|-|
| `limit`, `error` | The estimate with the least error. If the methods disagree, the error is widened to reach each of their limits |
| `convergence` | `:alternating`, `:geometric` or `:slower`. Otherwise `:irregular`, or `:settled` if the values have stopped |
| `order` | `:power(p)` if the error goes like step^p (or 1/n^p), `:ratio(r)` if it shrinks by r each time, or `:unknown` |
| `estimates` | Each suitable method's `limit`, `error` and `depth` in its table |

A call fails with a `Problem` if the input is bad, if there are too few values, or if the terms don't shrink fast enough to show a limit.

| The terms | Methods |
|-|-|
| Alternating or geometric | Wynn's epsilon, and Levin's t and u |
| Alternating, with a ratio that keeps swinging about its limit, as in x → cos x | Wynn's epsilon |
| Slower | Richardson, Levin's u, and (without steps) Wynn's epsilon on every doubling of n |
| Steps that shrink by one factor | Richardson, Wynn's epsilon and Levin's t |
| Uneven steps | Richardson |
| Three values that move one way, with steps | Richardson, at the observed order |
| Irregular | Wynn's epsilon |

Three values that converge from one side, with their steps, are reliable. Nothing can check their order, so the error is at least 1.5 times the correction to the last value. Only a geometric series in fractions does better, and keeps its exact sum.

A million floats take about a tenth of a second. A thousand fractions such as 1/n take about a third of a second, and ten thousand take twenty seconds.

## When the steps get too fine
Rounding often grows as the step shrinks, as it does in a finite difference. You don't have to know where it takes over. If values with step sizes converge in a steady pattern, and later ones leave it by scattering, growing again or freezing, the call isn't refused. The limit, class and order come from the values before the break, up to where the pattern was steadiest.

A break may be a real change and not noise, so the answer is then unreliable, with the doubt `:later_left_out`, and its error speaks only for the earlier values. Later values that merely waver, and whose own error still covers the earlier limit, leave the answer reliable.

**Noise that's too small to break the pattern goes unseen unless you state it** with `noise`. The error can then be too small, most often in the last few steps before a break.

## What's proved
- Given three or more terms of a convergent geometric series, `exact_series` returns its exact sum as reliable, with an error of 0. If you pass step sizes, it may refuse those instead.
- An answer is marked `:methods_disagree` exactly when two of the estimates that it shows are further apart than their errors add up to. Weighing the estimates drops none of them. How that distance is measured is only tested.
- Adding a row to a table leaves the earlier rows as they were. A row that's cut short ends the table, and nothing is added after it. That a zero divisor is what cuts it short is only tested.
- Adding, subtracting, multiplying and dividing fractions is exact. That the common factor which is canceled really is one is checked on every call, and lowest terms are only tested.

## What's only tested
Everything else: the classification, the transforms, the order, the refusal of bad input and of divergent series, finding a break, and the error estimates, including the least error of three grids. The tests compare these with known limits, at lengths from five terms to two million, with and without noise.

**The error is an estimate, and not a bound,** since no first terms can fix a limit. It's usually ten to a thousand times too large. It can be too small if the terms mix two behaviors, as 1/n² + 0.01/n^1.5 does, if they hold a logarithm, or if they haven't yet settled into their final pattern.

# extrapolate
A Stet package that estimates the limit of a slowly converging sequence or series from its first terms. It works out how the terms behave, builds the Richardson, Wynn and Levin tables that suit them, and stops where noise takes over. Twenty terms of 1/n² give π²/6 to nine places, which would take a billion by plain summing.

Add it to your project with `stet add PATH/TO/THIS/FOLDER numerics/extrapolate`.

```stet
import numerics/extrapolate { Fraction }

fn main() {
  terms = List.filled_by(20, at => 1.0 / F64(at + 1).powi(2))
  match extrapolate.series(terms) {
    :reliable(found) => Console.print(found.limit.to_fixed(9))  // 1.644934067
    :unreliable(_, doubt) => Console.print(doubt.reason)
  }

  // Three runs of a simulation. This prints 1.7182731633010095 ± 0.00337 (geometric, order 1.99)
  drag = extrapolate.sequence([1.753931, 1.727222, 1.720519], steps: [0.5, 0.25, 0.125])
  Console.print("{drag}")

  sum = extrapolate.exact_series([Fraction(1), Fraction(-2, 3), Fraction(4, 9)])
  Console.print("{sum}")  // 3/5 ± 0 (alternating, ratio -0.667)
}
```
demo/main.stet shows more, and `stet run demo/main.stet` runs it.

## Calls
| Call | What you pass |
|-|-|
| `sequence(values, steps, noise, table_size, powers, method)` | Floats that approach the limit |
| `series(terms, steps, noise, table_size, powers, method)` | Floats whose sum is wanted |
| `exact_sequence(values, steps, table_size, powers, method)`, `exact_series(terms, steps, table_size, powers, method)` | The same as `Fraction`s, which can have any size |

Only the first argument is needed, and it takes at least three numbers, or two if you give steps and powers.
- `steps` has a step size for each value or partial sum, from the coarsest to the finest.
- `noise` is how far each number may be off. Give it if your results come from a solver with a tolerance, from 32-bit floats or from sampling. `noise: 0.0` means exact, which for a float is good to the last bit or two. Without `noise`, short decimals are taken as rounded (see below).
- `table_size` is the most values that one table uses, 30 by default. With fractions, a larger one gives more digits.
- `powers` are the powers of the step in your error, if you know them (see below).
- `method` is `:richardson`, `:wynn` or `:levin`, if you want that one's limit (see below).

An answer is `:reliable(found)` or `:unreliable(found, doubt)`, and `answer.finding()` gives `found` from either. Printing an unreliable answer shows the doubt and each method that it lists.

| In `found` | Meaning, if you name no method |
|-|-|
| `limit`, `error` | The estimate with the least error. If the methods disagree, the error is widened to reach each of their limits |
| `convergence` | `:alternating`, `:geometric` or `:slower`. Otherwise `:irregular`, or `:settled` if the values have stopped |
| `order` | `:power(p)` if the error goes like step^p (or 1/n^p), `:ratio(r)` if it shrinks by r each time, or `:unknown` |
| `estimates` | Each suitable method's `limit`, `error` and `depth` in its table |

A call fails with a `Problem` if the input is bad, if there are too few values, if the terms don't shrink fast enough to show a limit, or if the error is too large for a float.

Five or more values that plainly converge, but whose pattern is lost in noise or in alternating terms that shrink unevenly, get a *rough answer* in place of a refusal. It's irregular and unreliable, and its limit is Wynn's or just the last value.

| The terms | Methods |
|-|-|
| Alternating or geometric | Wynn's epsilon, and Levin's t and u |
| Alternating, with a ratio that keeps swinging about its limit, as in x → cos x | Wynn's epsilon |
| Slower | Richardson, Levin's u, and (without steps) Wynn's epsilon on every doubling of n |
| Steps that shrink by one factor | Richardson, Wynn's epsilon and Levin's t |
| Uneven steps | Richardson |
| Three values that move one way, with steps | Richardson, at the observed order |
| Irregular | Wynn's epsilon |
| Any that confirm your powers | Richardson with just those powers, and the other methods above |

Three values that converge from one side, with their steps, are reliable if their changes, and the fall from one to the other, stand clear of their noise. Nothing else in them can check their order, so the error is at least 1.5 times the correction to the last value. Only a geometric series in fractions does better, and keeps its exact sum.

A million floats take about a tenth of a second. A thousand fractions such as 1/n take about a third of a second, and ten thousand take twenty seconds. With powers, floats take about twice as long. Fractions take longer the wider the powers are spaced: a thousand terms of 1/n² take 0.15 s without powers, 0.5 s with `[1.0, 2.0]`, 12 s with `[1.0, 10.0]` and a minute with `[1.0, 20.0]`.

## Stating the powers
If you know your scheme's order, say so. The package then checks that the values show it, and removes just those powers.

```stet
import numerics/extrapolate

fn main() {
  // A second-order scheme with only even powers, on three grids.
  steps = [0.5, 0.25, 0.125]
  drag = extrapolate.sequence([1.753931, 1.727222, 1.720519], steps, powers: [2.0, 4.0])
  Console.print("{drag}")  // 1.7182823777777776 ± 0.00336 (geometric, order 1.99)

  // A bug has made it first-order. This prints 4.986000000000001 ± 0.0373 (geometric, order 1),
  // and "unreliable: the values don't confirm the stated powers".
  buggy = extrapolate.sequence([5.0844, 5.0352, 5.0106], steps, powers: [2.0, 4.0])
  Console.print("{buggy}")

  // Two grids. This prints 1.7182846666666665 ± 0.0067 (irregular),
  // and "unreliable: there are too few values to check the powers".
  rough = extrapolate.sequence([1.727222, 1.720519], steps[1..], powers: [2.0])
  Console.print("{rough}")
}
```

List them lowest first, each from 0.02 to 20. Without steps, they're powers of 1/n. The list goes on by its last gap, or by 1 after a single power, so `[2.0]` means 2, 3, 4, …, and `[1.5, 2.0, 4.0]` goes on 6, 8, …. An empty list states nothing, and a bad power fails with `:bad_power(position)`.

The *stated estimate* is Richardson's, removing those powers in turn, at any spacing of steps. In fractions, whole powers are removed exactly. Its *correction* is the distance from its limit to the last value. From three values it removes two powers, and its error is 1.5 times the correction, plus what noise can add.

The values confirm the powers if either holds:
- They don't alternate, and their observed order is within a tenth of the first power.
- There are more than three, and the stated estimate's error is at most a hundredth of its correction.

| The values | What you get |
|-|-|
| Confirm the powers | The stated estimate replaces Richardson's, or joins the methods. The others may still disagree with it, and other doubts still apply |
| Don't, or give no stated estimate | The answer or refusal that you'd get without powers, but a reliable answer gets the doubt `:powers_unconfirmed`. With three values and their steps, the error is at least that of the last two alone |
| Are two, with steps, or are more but would be refused as too few | The limit from the last two without the first power, as irregular, with the doubt `:too_few_to_check`. The error is three times the correction, plus what noise can add |
| Have settled, get a rough answer, or are an exact geometric sum | The same answer as without powers |

The class and order are always the observed ones. Where later values are left out, the powers are checked on, and applied to, those that are kept. If a start is reliable only with your powers, and the whole would be refused, you get that start's answer with the doubt `:later_left_out`.

**Confirming the powers doesn't rule out a small term of a lower order.** One that moves the observed order by less than a tenth can pass, and the error can then be too small.

## Naming a method
The *usual answer* comes from whichever method has the least error, and that can change from one input to the next. Name a method to get its limit instead.

```stet
import numerics/extrapolate

fn main() {
  terms = List.filled_by(10, at => (-1.0).powi(at) / F64(at + 1))
  wynn = extrapolate.series(terms, method: :wynn)
  Console.print(wynn.finding().limit.to_fixed(9))  // 0.693147142, where Levin has 0.693147181

  // Richardson doesn't suit alternating terms. This prints the usual limit, which is Levin's,
  // and "unreliable: the named method has no estimate for these values".
  Console.print("{extrapolate.series(terms, method: :richardson)}")
}
```

| The usual answer | What you get |
|-|-|
| Lists your method | That method's limit. The error is the larger of its own, and the usual error plus the distance between the two limits, so it covers all that the usual answer's does. It's the only method listed, and has its own error there. The class, the order, the values that are left out and any doubt are as usual |
| Lists it, but the methods disagree | The same, except that each method is still listed. The error reaches each of their limits |
| Doesn't list it | The usual answer, but a reliable one gets the doubt `:method_unavailable` |
| Is settled, or an exact geometric sum | The usual answer |

With confirmed powers, Richardson means the stated estimate. All of the suitable methods still run and check each other, so naming one saves no time.

**An answer that's already unreliable keeps its doubt, even if your method has no estimate.** So before you report its limit as that method's, check that `estimates` lists it.

## Short decimals
Numbers can't say whether they were rounded. So without `noise`, if none of your values or terms has more than 14 significant digits in its shortest decimal form, all are taken as rounded. Each may be off by the larger of:
- half a unit in the finest decimal place that any of them shows
- half a unit in its own kth significant digit, where k is the most digits that any shows

Trailing zeros don't count as shown, and a zero gets the finest place. So 12.5, 0.25 and 0 may be off by 0.05, 0.005 and 0.005. If any float is longer, all are taken as exact. Steps and fractions always are.

**The price is that exact short decimals get a wider error or a doubt,** and that coarse studies may be refused as too few values. The series 1, 0.5, 0.25 gets an unreliable 2 ± 1.87. Pass `noise: 0.0` to say that it's exact, and it gets a reliable 2 ± 2e-14.

If values would be settled under this guess, but are refused as not converging with `noise: 0.0`, as 1001, 1002, 1003 are, they're refused for that reason. As with any refusal, if there are step sizes and a start of the values is reliable, its answer is given as unreliable instead.

## When the steps get too fine
Rounding often grows as the step shrinks, as it does in a finite difference. You don't have to know where it takes over. If values with step sizes converge in a steady pattern, and later ones leave it by scattering, growing again or freezing, the call isn't refused. The limit, class and order come from the values before the break, up to where the pattern was steadiest.

A break may be a real change and not noise, so the answer is then unreliable, with the doubt `:later_left_out`, and its error speaks only for the earlier values. Later values that merely waver, and whose own error still covers the earlier limit, leave the answer reliable.

**Noise that's too small to break the pattern goes unseen unless you state it** with `noise`. The error can then be too small, most often in the last few steps before a break.

## What's proved
These hold for floats and fractions alike, unless they name one. **None says that a reliable answer is near the true limit,** apart from an exact geometric sum.

Several rules share these limits:
- They're about calls that don't crash. That no call crashes is only tested.
- A rule marked *(one step)* is proved of the step that does that job. That each call takes the step, and passes on what it gives, is only tested.
- What they say of the listed estimates, and of which one gives the limit, is about the usual answer. "A named method" says what changes if you name one.

**Exact sums**
- Given three or more terms of a convergent geometric series, `exact_series` returns its exact sum as reliable, with an error of 0, whichever method you name. If you pass step sizes or bad powers, it may refuse those instead.
- Only numbers whose terms or changes are geometric are summed this way, without tables. Without steps, that's judged after zeros and repeats are passed over, so 1, 1/2, 1/4, 0 sums to 2. The sum that you then get is only tested, as is that from `exact_sequence`.
- Adding, subtracting, multiplying and dividing fractions is exact. Each canceled factor is checked on every call, and lowest terms are only tested.

**Zero divisors** *(one step each)*
- A table takes in every value that it's given until it meets a zero divisor, and nothing else ends it. For the table of stated powers, that's only tested.
- For a float, a zero divisor is one within its noise of zero, or one that makes the quotient overflow. For a fraction with no noise, it's just 0.
- A table that ends keeps every entry that it had, unchanged.
- A table offers the latest entry of the column with the least error, among those whose error can be estimated as a float. A method offers the best of the entries that it accepts from its tables. Which it passes over or gives a wider error, and which becomes the stated estimate, is only tested.
- If the latest values leave every table empty, they're set aside one by one, within `table_size`. The first estimates that turn up are all listed, unless a stated estimate replaces Richardson's.

**Disagreement**
- An answer is marked `:methods_disagree` exactly when two of its listed estimates are further apart than their errors add up to. Its error then reaches each of them, whether or not you name a method.
- If the estimates from all of your values disagree, the answer is unreliable and lists just those. With step sizes it may be marked `:later_left_out` instead, and list those of a reliable start. An exact geometric sum needs no tables, and is let off.
- With powers, that holds if the answer without them uses all of the values and isn't settled. A confirmed stated estimate then takes the place of Richardson's.
- Every method that offers an entry is listed *(one step)*. But three grids that move one way get only Richardson, and an estimate from three grids is dropped if its least error overflows.
- The limit is that of the listed estimate with the least error, and the answer's error is no less. Only a settled answer lists no estimates.
- Two fractions are compared by their exact difference, converted to a float, which is 0 only if they're equal. The conversion is only tested.

**Finer steps**
- If up to 64 numbers with their steps get a reliable answer, adding more never gets them refused with the same powers, unless the longer input fails the checks for bad input. A start that only becomes reliable after 64 numbers can be missed, since trying every start would take quadratic time.

**Terms that have stopped shrinking**
- If the check of the last quarter finds that your terms or changes have stopped shrinking, the answer isn't reliable, whatever steps, powers or method you give. Settled answers and exact geometric sums are left out of this proof. That the check finds such terms is only tested.

**Stated powers**
- Apart from settled values and exact geometric sums, an answer with powers is reliable only if your values, or some first ones, confirm them. It then lists the stated estimate of those values, and has their class and order. Three things are only tested: that the estimate really removes your powers, that those first values are the ones that were kept, and that values which confirm the powers do get the stated estimate.
- Numbers that are refused without powers never get a reliable answer with them.
- If the powers aren't confirmed, the limit, class, order, estimates and any doubt stay as they were. The error is no less, and a reliable answer gets `:powers_unconfirmed` *(one step)*. How far the error is raised, and the limit and error from two values, are only tested.
- Powers are accepted exactly when they rise and are each from 0.02 to 20. Otherwise the first wrong one is named *(one step)*.

**A named method**
- If the usual answer lists your method, you get the limit that's listed for it, and the larger of its own error, and the usual error plus the distance between the two limits. That's worked out in floats. It's the only one listed, unless the methods disagree. The answer then keeps that doubt and lists them all, and its error is raised if it doesn't yet reach one.
- If it doesn't, you get the usual answer, and a reliable one gets `:method_unavailable`. Settled values and exact geometric sums are let off that doubt. The proof would also let off any answer that looks like such a sum: in fractions, with a ratio, an error of 0 and only Wynn.
- Naming a method never makes the error smaller, changes the class or the order, or removes or replaces a doubt. So an answer is reliable only if the usual one is.
- It never changes whether you're refused, or why.

**Guessed rounding,** for floats without `noise`
- If no number has more than 14 significant digits, they're guessed to be rounded. If you rounded them to a fixed number of places or of significant digits, the guess for each is no finer than yours, except that numbers which are all 0 count as whole numbers *(one step)*. Reading their digits is only tested.
- If such numbers would be refused as not converging with `noise: 0.0`, they're never called settled, except in an answer marked `:later_left_out`. That they're refused in place of being settled is only tested. So is the same rule for the start that such an answer comes from.

**Three grids**
- With three numbers and their steps, the error is at least 1.5 times the distance from the limit to the last value or partial sum, whichever method you name, apart from an exact geometric series. That's worked out in floats, and that rounding leaves it no less in exact fractions is only tested.

**No NaN**
- The limit, the error and the order are never NaN. Every limit is finite, and so is every error, except that of a disagreement or a named method, which can overflow. For errors this is checked on every call: an entry whose error isn't finite is passed over, and a call that's left with such an error fails. That no fraction turns into a NaN is checked on every call too.

## What's only tested
Everything else, including:
- whether the true limit is within the error, even for a geometric series that's rounded or noisy
- that bad input and divergent series are refused, and that convergent ones aren't
- how much noise a number has, which values are set aside as repeats or noise, whether they've settled, and where they break
- the class, the order, and the choice of methods and tables
- each table's entries and their errors, and so that a limit listed as Richardson's, Wynn's or Levin's really is that method's

The tests compare these with known limits, at lengths from five terms to two million, with and without noise, and try the rules in NOTES.md on drawn input.

## Limits
**The error is an estimate, and not a bound,** since no first terms can fix a limit. It's usually ten to a thousand times too large. A reliable answer can still miss in these cases:
- The terms mix two behaviors, as 1/n² + 0.01/n^1.5 does, or hold a logarithm.
- They haven't yet settled into their final pattern. That includes a few coarse steps that are close together, and an iteration that's still far off: 16 values of Newton's method for √2 from 10⁶ are a reliable 0.
- They've only just passed through zero. Values that are about to turn round get a doubt, but that can be missed in about five values, in rounded ones, or at steps that shrink by a factor.
- They're a Fourier series. A thousand terms of sin²(3n)/n² miss by thousands of errors.
- They're irregular, and a table fits the last few by chance. Twelve midpoints from bisecting for √2, in fractions, are a reliable 181/128 ± 0.
- They have noise that you don't state. Without steps, that includes rounding that grows, since no break is looked for.
- The steps were rounded. They're taken as exact, so give them in full.

Rounding a convergent geometric series or sequence, or stating its noise, doesn't make a reliable answer miss. That leaves out values that look settled, uneven steps, and rounding to more than 14 digits that you don't state.

**Terms that stop shrinking only within the last quarter of the run may still get a reliable limit.** Those that have stopped for all of that quarter don't, unless noise or uneven steps can account for it, as when they level off within a unit or two of their rounding. These divergent runs can pass too:
- Terms that are still falling, such as those that diverge as slowly as 1/(n ln n), or alternating ones that aren't yet down to about twice the size at which they level off.
- Rounded ones pass more easily. Twenty values of √n to two places are reliable, and so are 30 values of (-1)ⁿ(1 + 1/n) to four.
- A short irregular run, or a wave whose peaks happen to fall in the last quarter.

**Zeros and repeats are taken at their word,** so don't pad your numbers.
- Without steps, three equal values at the end can be settled whatever came before. So twenty terms of 1/n² and then 0, 0 aren't extrapolated, and a series whose gaps double, such as x + x² + x⁴ + …, can be settled in a gap.
- A single one is passed over. So 1, 1/2, 1/4, 0 sums to 2 in fractions, and a tie can make a grid study reliable although its last change grew.

**Some good values get a doubt or a refusal.**
- Terms that only peak in the last quarter get a doubt, and so can a dying wave whose peaks happen not to fall there. So can values that speed up as Newton's do, since that looks like a turn.
- A sum of two convergent geometric series, such as 0.9ⁿ + 0.01 × 0.99ⁿ, can be refused at the lengths where the slower one is taking over.
- Rounding can hide that a slow run converges, until it has nearly arrived.

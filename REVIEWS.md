# Reviews

## 2027-01-08, at f2363e4
I tried all four calls through a caller that isn't committed:
- about 80 series with known sums, and about 25 that diverge, at many lengths, in full and rounded
- 60,000 grid studies with known limits, and finite differences down to a step of 10⁻⁶⁰
- 120,000 odd inputs, with zeros, ties, and floats from 5e-324 to 1.7e308, which gave no crash and no NaN
- each named method against the usual answer on 30,000 inputs, where rules 12 to 14 held
- the times for up to 1,000 fractions

Below, n counts from 1, and a call has no other argument than those that are shown.

### Bugs, worst first
**1. A slow geometric series with a little rounding or noise gets a reliable limit that's wildly wrong, even in sign.** The terms follow one pattern, and the answer has the right class and ratio. So it should cover the true limit (the first aim in NOTES.md), or be unreliable. None of README.md's exceptions applies.

| Input | True limit | The program gave |
|-|-|-|
| `series([1.0, 0.99, 0.98, 0.97, 0.961, 0.951, 0.941])`, the powers of 0.99 to three places. These terms alone add up to 6.793 | 100 | Reliable, -0.149 ± 4.04. With `noise: 0.0005`, -0.243 ± 14.2 |
| `sequence([0.01, 0.0199, 0.0297, 0.0394, 0.04901, 0.05852, 0.06793, 0.07726, 0.08648, 0.09562])`, which is 1 − 0.99ⁿ to five places | 1 | Reliable, -0.0035 ± 0.104 |
| `series` of 20 full floats 0.999ⁿ⁻¹, with `noise: 0.0001` | 1000 | Reliable, -0.172 ± 7.3 |

It isn't rare. The sequence 1 − 0.999ⁿ to six places is reliable and misses at 68 of the lengths from 5 to 300. In each row the limit is Levin's, and Wynn's is listed and is close.

**2. Values that climb steadily after a quick start get a reliable limit.** They plainly diverge, so rule 6 calls for a refusal or a doubt.
- `sequence` of 2,000 values of 1 − 2⁻ⁿ + 0.01n, to four significant digits (0.51, 0.77, 0.905, …, 20.98, 20.99, 21), is a reliable **1 ± 0.16**. The last value is 21. With `noise: 0.0` it's refused.
- `sequence` of 5,000 values of 1 − 2⁻ⁿ + 0.00001n², to four significant digits (0.5, 0.75, …, 250.9, 251), is a reliable **-54 ± 2440**, although the changes grow.

Neither is a known bug, since no noise is stated, and the changes stop shrinking in the first 20 values. README.md allows for terms that level off within a unit or two of their rounding, as the last changes here do. But these values rise by thousands of such units, which no rounding of them could explain.

**3. A slow geometric sequence is refused as not converging, even after it has arrived.** `sequence` of 3,000 values of 1 − 0.99ⁿ, to four places, ends with 2,015 values that are all exactly 1. The answer should be about 1, and by the rule in NOTES.md on repeats these values are settled. The call fails with "these terms don't shrink fast enough to show a limit", as it does with `noise: 0.00005`. With `noise: 0.0` it's settled at 1. These are refused in the same way:
- `sequence` of 1,000 values of 1 − 0.95ⁿ, to three places
- `sequence` of 100,000 partial sums of 1/(n + 100)², to six places
- `series` of 100 terms of sin²(n)/n², to six places, which in full get an unreliable answer

**4. Rounded numbers that keep hopping between about 1 and -1 get a reliable limit.** There's no limit, and in full floats both inputs below are refused. README.md only lets such terms pass "until they're down to about twice" the size at which they level off.
- `sequence` of 30 values of (-1)ⁿ(1 + 1/n), to four places (-2, 1.5, …, -1.0345, 1.0333), is a reliable 0.0000086 ± 0.00074.
- `series` of 500 terms of (-1)ⁿ(1 + 1/n²), to five places, is a reliable -1.3225 ± 0.0048. Its last 53 terms are exactly ±1, so this breaks rule 6. That may be the second known bug, but 60 terms are reliable too.

**5. Fourier series get a reliable answer whose error is too small by thousands or millions of times.** All are `series` of full floats. The answer should be unreliable, or cover the sum.

| Terms | True sum | The program gave |
|-|-|-|
| 31 of sin(0.1n)/n. Every length from 25 to 31 misses by 900 errors or more | (π − 0.1)/2 = 1.5208 | Reliable, 1.80167178 ± 1.1e-8, geometric |
| 65 of sin(0.3n)/n | (π − 0.3)/2 = 1.4208 | Reliable, 1.38357 ± 0.000084, irregular |
| 1,000 of sin²(3n)/n² | 3(π − 3)/2 = 0.212389 | Reliable, 0.2118882 ± 9.7e-8, irregular |

README.md does warn of terms that haven't settled into their final pattern, which is why this comes last. But the first is called a reliable geometric series while its ratio falls from 0.91 to 0.29 over the last twelve terms, and the others show three or more whole waves.

### For the owner to decide
These gaps are named in README.md or NOTES.md, or look deliberate. I saw each, and each could hurt a user.
- **Falling terms that diverge pass more easily when they're rounded.** The sequence √n to two places is a reliable 6.2 ± 14 from 20 values, and 29 ± 53 from 500. In full floats, the 20 are refused.
- **Mixed orders can miss by far.** Thirteen values of 1 + 1/n³ − 0.01/√n are a reliable 0.9976842 ± 6.7e-7, which is 3,500 errors from 1. As in bug 5, their changes are about to pass through zero.
- **Unstated noise can too.** The sequence (ln(3 + h) − ln 3)/h, with its steps h = 2⁻¹ to 2⁻¹⁷, is a reliable 0.3333333333358 ± 1.1e-15, which is 2,300 errors from 1/3.
- **A last term of 0 doesn't stop an exact geometric sum.** `exact_series` of 1, 1/2, 1/4, 0 is a reliable 2 ± 0. With one more 0, it's a reliable 7/4 ± 0.
- **A named method can be missing with no word of it.** The sequence 0.97, 0.999375, 1.000703 at steps 1/2, 1/4, 1/8, with the power 2 and Levin, gets Richardson's limit, and only the doubt about the powers.
- **A named limit can miss where the usual one doesn't.** Ten values of 1 + h⁴ − 0.1h^1.5, with steps h = 1/n, `noise: 0.0` and Levin, are a reliable 0.9918 ± 0.0057. The usual answer is 1.0001 ± 0.004.
- **A start that's only reliable after 64 values can be lost.** The series of 103 terms of n × 0.99ⁿ, with steps 1/n, is a reliable 9900. With one more term, of 100, it's refused.
- **Widely spaced powers are slow in fractions.** A thousand terms of 1/n² take 0.14 s without powers, 11 s with `[1.0, 10.0]` and 53 s with `[1.0, 20.0]`. README.md says up to about fifteen times as long.

Both known bugs in NOTES.md still show.

## 2027-01-08, second review, at a9b203d
I looked where the first review didn't, again through a caller that isn't committed:
- real computations: the trapezoid and midpoint rules on about 130 integrands, bisection, Newton's method, continued fractions and Archimedes' polygons
- 20,000 sums of two shrinking geometric parts, and 22,000 in which one part doesn't shrink
- 13 ways to space the steps, table sizes from 3 to 2⁵⁶, and the same terms scaled by up to 2¹⁰⁰⁰ either way
- zero terms, repeats, and one far-off value at either end
- 5,000 geometric series and sequences in fractions, which all got their exact limit
- 10,000 three-grid studies, where rule 8 held, and 10,000 studies with a wrong power, where no reliable answer missed
- the times for a million values with steps, all under 0.2 s, and for fractions with steps and powers

I saw no crash. Below, n counts from 1 and k from 0, floats are given in full, and a call has no other argument than those that are shown.

### Bugs, worst first
**1. A first value that's far from the rest can shrink a reliable error by thousands of times, so that it misses.** This happens in an ordinary grid study of a smooth function. The answer should cover the true limit, or be unreliable.

| `sequence` of | True limit | The program gave |
|-|-|-|
| The trapezoid rule for exp(-10x²) from 0 to 1, on 1, 2, 4, …, 64 panels, with its steps | 0.2802473905 | Reliable, 0.2802473721 ± 4.2e-11, of order 1.97. That's 444 errors away |
| The same for exp(-16x²) | 0.221556727947 | Reliable, 0.221556727874 ± 6.2e-16, which is 118,000 errors away |
| The midpoint rule for exp(-10x²) on those panels, with its steps and `powers: [2.0, 4.0]` | 0.2802473905 | Reliable, 0.2802473997 ± 1.0e-11, which is 916 errors away |
| 21 values of 1 + 0.2ᵏ + 10⁻⁷ × 0.9ᵏ | 1 | Reliable, 1.0000000122 ± 3.2e-13, with the right ratio of 0.9. That's 38,000 errors away |

To twelve places, the first row is 0.500022699965, 0.291053849294, 0.280243922561, 0.280246303619, 0.280247101325, 0.28024731702, 0.280247372059, and those miss in the same way.

README.md warns of terms that mix behaviors or haven't settled, but these values hold enough for the right answer. **Without its coarsest grid,** the first row is a reliable 0.2802473909 ± 3.4e-8, and the last row without its first three values is a reliable 1 ± 5.7e-13. In each row the limit is Wynn's, and is all but the last value. In the first, the error is also over a thousand times smaller than the last change.

It can spoil an unreliable answer too. At steps 1, 1/2, …, 1/64, the values 500, 1.125, 1.03125, 1.007812, 1.001953, 1.000488, 1.000122 get the limit 1.000122, and the methods disagree. With 5 in place of 500, they're a reliable 1 ± 0.0000035.

**2. Terms that have been growing steadily get a reliable sum, against rule 6.** Take 44 terms of (-0.5)ᵏ + 10⁻⁹ × 1.1ᵏ, as an iteration with one unstable part would give. Each of the last 14 is positive and larger than the one before, and together they rise from 1.4e-8 to 6.0e-8. They've stopped shrinking and have no sum, so they should be refused or unreliable.
- `series` gave a reliable **0.6666666567 ± 2.3e-12**, with or without `noise: 0.0`.
- `exact_series` gave a reliable **199999997/300000000 ± 0**.

In floats, every length from 28 to 44 is reliable, as it is for 0.5ᵏ + 10⁻⁹ × (-1.1)ᵏ. Unlike the known bugs and those of the first review, this needs no rounding or noise.

**3. Irregular values get a reliable limit that's called exact, and is wrong.** NOTES.md says that an error is 0 only if nothing was left to estimate. Take the midpoints from bisecting [1, 2] for √2 = 1.41421356, which are 3/2, 5/4, 11/8, and so on. The answer should cover √2, or be unreliable.

| Call | The program gave | Off by |
|-|-|-|
| `exact_sequence` of 12 | Reliable, **181/128 ± 0**, irregular | 1.5e-4 |
| `exact_sequence` of 18 | Reliable, **28963/20480 ± 0**, irregular | 4.6e-6 |
| `sequence` of 18 | Reliable, 1.414208984375 ± 1.7e-14, irregular | 4.6e-6 |

In fractions, 29 of the 58 lengths from 3 to 60 are reliable with an error of 0. A short run that happens to be geometric throughout can't be helped. But the answers in the table themselves say that the values follow no pattern.

**4. A sum of two convergent geometric series is refused as not converging, though fewer terms or more get the right answer.** These should get an answer, if only an unreliable one. Each fails with "these terms don't shrink fast enough to show a limit".
- `exact_series` of ten terms of 10⁻ⁿ + 10⁻⁶ × 2⁻ⁿ, where no term is over 0.37 times the one before. Eight terms, or eleven, give the exact sum, 1000009/9000000.
- `series` of 0.9ⁿ + 0.01 × 0.99ⁿ, at every length from 42 to 78. Twenty terms give the sum, 9.99, as reliable, with an error of 1.7e-8.
- Either call with 9 to 12 terms of 0.5ⁿ + 0.01 × 0.9ⁿ.

Unlike in the first review's bug 3, the terms aren't rounded.

### For the owner to decide
These follow from rules in README.md or NOTES.md. I saw each, and each could hurt a user.
- **Without steps, three equal values at the end outweigh all that came before.** Thirty values of 1 − 0.7ⁿ and then 0, 0, 0, as a failed solver or an unfilled list might leave, are a reliable 0 ± 8e-323. So are 40 of Archimedes' polygons for π, from a hexagon by s → √(2 − √(4 − s²)), whose sides rounding takes to 0. With halved steps, those get π and a doubt.
- **Two zeros of padding turn off extrapolation.** Twenty terms of 1/n² and then 0, 0 are a reliable 1.59616 ± 4.3e-15, where the twenty alone give 1.644934.
- **A series whose gaps double can be "settled" in a gap.** The power series x + x² + x⁴ + x⁸ + … at 9/10, given in fractions up to x¹⁵ with its zeros, is a reliable 2.79657 ± 0, and the sum is 3.01739. At x = 1, where it diverges, it's a reliable 4 ± 0.
- **A tie makes a bad grid study reliable.** At steps 8, 4, 2, 1, the values 1.2345, 1.3456, 1.3456, 1.3756 are a reliable 1.3771 ± 0.0024, of order 2.18, although their last change grew from 0 to 0.03. With 1.3455 or 1.3457 as the third, they're refused.
- **Without steps, growing rounding still ruins a reliable answer.** The central difference of exp at 1, for h = 2⁻¹ to 2⁻²⁷, is a reliable 2.7182818353 ± 2.1e-15, which is three million errors from e. With its steps, it covers e, and says that later values were left out.
- **An iteration that's still far off can be sure of the wrong limit.** Sixteen values of Newton's method for √2, from 10⁶ down to 30.5, are a reliable 2.7e-11 ± 6.7e-10.

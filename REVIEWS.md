# Reviews

## 2027-01-08, at f2363e4
I tried all four calls through a caller that isn't committed:
- about 80 series with known sums, and about 25 that diverge, at many lengths, in full and rounded
- 60,000 grid studies with known limits, and finite differences down to a step of 10⁻⁶⁰
- 120,000 odd inputs, with zeros, ties, and floats from 5e-324 to 1.7e308, which gave no crash and no NaN
- each named method against the usual answer on 30,000 inputs, where rules 12 to 14 held
- the times for up to 1,000 fractions

Below, n counts from 1, and a call has no other argument than those that are shown.

### Bugs, worst first
**1. A slow geometric series with a little rounding or noise gets a reliable limit that's wildly wrong, even in sign.** The terms follow one pattern, and the answer has the right class and ratio. So it should cover the true limit (the first aim in NOTES.md), or be unreliable. None of README.md's exceptions applies.

| Input | True limit | The program gave |
|-|-|-|
| `series([1.0, 0.99, 0.98, 0.97, 0.961, 0.951, 0.941])`, the powers of 0.99 to three places. These terms alone add up to 6.793 | 100 | Reliable, -0.149 ± 4.04. With `noise: 0.0005`, -0.243 ± 14.2 |
| `sequence([0.01, 0.0199, 0.0297, 0.0394, 0.04901, 0.05852, 0.06793, 0.07726, 0.08648, 0.09562])`, which is 1 − 0.99ⁿ to five places | 1 | Reliable, -0.0035 ± 0.104 |
| `series` of 20 full floats 0.999ⁿ⁻¹, with `noise: 0.0001` | 1000 | Reliable, -0.172 ± 7.3 |

It isn't rare. The sequence 1 − 0.999ⁿ to six places is reliable and misses at 68 of the lengths from 5 to 300. In each row the limit is Levin's, and Wynn's is listed and is close.

**2. Values that climb steadily after a quick start get a reliable limit.** They plainly diverge, so rule 6 calls for a refusal or a doubt.
- `sequence` of 2,000 values of 1 − 2⁻ⁿ + 0.01n, to four significant digits (0.51, 0.77, 0.905, …, 20.98, 20.99, 21), is a reliable **1 ± 0.16**. The last value is 21. With `noise: 0.0` it's refused.
- `sequence` of 5,000 values of 1 − 2⁻ⁿ + 0.00001n², to four significant digits (0.5, 0.75, …, 250.9, 251), is a reliable **-54 ± 2440**, although the changes grow.

Neither is a known bug, since no noise is stated, and the changes stop shrinking in the first 20 values. README.md allows for terms that level off within a unit or two of their rounding, as the last changes here do. But these values rise by thousands of such units, which no rounding of them could explain.

**3. A slow geometric sequence is refused as not converging, even after it has arrived.** `sequence` of 3,000 values of 1 − 0.99ⁿ, to four places, ends with 2,015 values that are all exactly 1. The answer should be about 1, and by the rule in NOTES.md on repeats these values are settled. The call fails with "these terms don't shrink fast enough to show a limit", as it does with `noise: 0.00005`. With `noise: 0.0` it's settled at 1. These are refused in the same way:
- `sequence` of 1,000 values of 1 − 0.95ⁿ, to three places
- `sequence` of 100,000 partial sums of 1/(n + 100)², to six places
- `series` of 100 terms of sin²(n)/n², to six places, which in full get an unreliable answer

**4. Rounded numbers that keep hopping between about 1 and -1 get a reliable limit.** There's no limit, and in full floats both inputs below are refused. README.md only lets such terms pass "until they're down to about twice" the size at which they level off.
- `sequence` of 30 values of (-1)ⁿ(1 + 1/n), to four places (-2, 1.5, …, -1.0345, 1.0333), is a reliable 0.0000086 ± 0.00074.
- `series` of 500 terms of (-1)ⁿ(1 + 1/n²), to five places, is a reliable -1.3225 ± 0.0048. Its last 53 terms are exactly ±1, so this breaks rule 6. That may be the second known bug, but 60 terms are reliable too.

**5. Fourier series get a reliable answer whose error is too small by thousands or millions of times.** All are `series` of full floats. The answer should be unreliable, or cover the sum.

| Terms | True sum | The program gave |
|-|-|-|
| 31 of sin(0.1n)/n. Every length from 25 to 31 misses by 900 errors or more | (π − 0.1)/2 = 1.5208 | Reliable, 1.80167178 ± 1.1e-8, geometric |
| 65 of sin(0.3n)/n | (π − 0.3)/2 = 1.4208 | Reliable, 1.38357 ± 0.000084, irregular |
| 1,000 of sin²(3n)/n² | 3(π − 3)/2 = 0.212389 | Reliable, 0.2118882 ± 9.7e-8, irregular |

README.md does warn of terms that haven't settled into their final pattern, which is why this comes last. But the first is called a reliable geometric series while its ratio falls from 0.91 to 0.29 over the last twelve terms, and the others show three or more whole waves.

### For the owner to decide
These gaps are named in README.md or NOTES.md, or look deliberate. I saw each, and each could hurt a user.
- **Falling terms that diverge pass more easily when they're rounded.** The sequence √n to two places is a reliable 6.2 ± 14 from 20 values, and 29 ± 53 from 500. In full floats, the 20 are refused.
- **Mixed orders can miss by far.** Thirteen values of 1 + 1/n³ − 0.01/√n are a reliable 0.9976842 ± 6.7e-7, which is 3,500 errors from 1. As in bug 5, their changes are about to pass through zero.
- **Unstated noise can too.** The sequence (ln(3 + h) − ln 3)/h, with its steps h = 2⁻¹ to 2⁻¹⁷, is a reliable 0.3333333333358 ± 1.1e-15, which is 2,300 errors from 1/3.
- **A last term of 0 doesn't stop an exact geometric sum.** `exact_series` of 1, 1/2, 1/4, 0 is a reliable 2 ± 0. With one more 0, it's a reliable 7/4 ± 0.
- **A named method can be missing with no word of it.** The sequence 0.97, 0.999375, 1.000703 at steps 1/2, 1/4, 1/8, with the power 2 and Levin, gets Richardson's limit, and only the doubt about the powers.
- **A named limit can miss where the usual one doesn't.** Ten values of 1 + h⁴ − 0.1h^1.5, with steps h = 1/n, `noise: 0.0` and Levin, are a reliable 0.9918 ± 0.0057. The usual answer is 1.0001 ± 0.004.
- **A start that's only reliable after 64 values can be lost.** The series of 103 terms of n × 0.99ⁿ, with steps 1/n, is a reliable 9900. With one more term, of 100, it's refused.
- **Widely spaced powers are slow in fractions.** A thousand terms of 1/n² take 0.14 s without powers, 11 s with `[1.0, 10.0]` and 53 s with `[1.0, 20.0]`. README.md says up to about fifteen times as long.

Both known bugs in NOTES.md still show.

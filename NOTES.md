# Notes

## Rules that must always hold
1. In exact fractions, a convergent geometric series gives me its exact sum.
2. A zero divisor ends its table, and I keep the entries that came before it.
3. If the methods disagree beyond their error estimates, I'm told that the answer is unreliable, I see each one, and my error reaches each one's limit, whether or not I name a method.
4. If I round my numbers to a fixed number of places or of significant digits, and none has more than 14, they're never taken as more accurate than that rounding.
5. Going on to finer steps never turns a reliable answer from up to 64 values into a refusal. Refusals don't take quadratic time.
6. Terms or changes that plainly diverge never give me a reliable limit. They plainly diverge if they've stopped shrinking for the last quarter of the run, and neither uneven steps nor any noise that I state or that's guessed can account for that stretch. Terms that are still falling may pass. So may a steady wave, if its peaks happen to fall from one half of that quarter to the other.
7. Bad input is refused with a reason. I never get a crash or a NaN.
8. Three grids never claim less error than 1.5 times their correction, apart from an exact geometric series.
9. Guessing at my rounding never makes values "settled" that, taken as exact, are refused as not converging.
10. Apart from settled values and exact geometric sums, my answer is reliable only if the values confirm the powers that I state.
11. Stating powers never gets me a reliable answer for values that are refused without them.
12. If the usual answer, which I'd get without naming a method, lists the method that I name, I get that method's limit.
13. With a named method, my error covers all that the usual answer's does, so it's never smaller.
14. Naming a method never changes whether I'm refused, or why.
15. Rounding a convergent geometric series or sequence, or stating its noise, never gets me a reliable answer that misses its limit. The exceptions are values that look settled, values at uneven steps, and rounding to more than 14 digits that I don't state.
16. With the power 2, a reliable answer for L + h² + (ah³ + bh⁴)/128 reaches L, for all whole a and b from -128 to 127. That's for 2 to 12 values, at the even, halved, thirded and uneven steps that the tests draw.

## Other rules
An estimate's *correction* is the distance from its limit to the last value.

### Input and rounding
- Bad powers are refused first, then bad noise, numbers that aren't finite, bad steps, and too few values.
- A number whose rounding is guessed may be off by half a unit in the finest decimal place that any of them shows, or by half a unit in its own kth significant digit if that's more, where k is the most digits that any shows. Digits are those of the shortest decimal form, without trailing zeros, and a zero gets the finest place. So 12.5, 0.25 and 0 may be off by 0.05, 0.005 and 0.005.
- Numbers that are all 0 are taken as whole numbers, so the sequence 0, 0, 0 is settled at 0 ± 4.
- Fractions are always exact. A float that's taken as exact is good to its last bit or two.
- Values that only the guess at their rounding would settle, such as 1001, 1002, 1003, are refused as not converging.
- Zero terms and repeated values aren't counted in n or in a ratio. Without steps, fractions that are geometric once those are passed over get their exact sum.
- An error is a float even for fractions, and it's 0 only if nothing was left to estimate. Sizes are compared as floats too. So irregular fractions that are all below 5e-324 are refused, and estimates that differ by less than that agree.

### Patterns
- Values are settled once they've repeated at least twice, and for more than twice as long as any earlier pause. So are three or more that stay within twice their noise of the last and follow at most one other. Only a settled answer lists no methods.
- Divergent terms are refused, even if later terms that weren't given would shrink. So are alternating changes that have all but stopped shrinking, as when an iteration hops between two values.
- An order below about 0.02 can't be told from divergence, and is refused, whether or not the terms alternate. With step sizes, one that's sinking toward 0 is no steady pattern.
- Without step sizes, fewer than five values are unreliable, unless a table fits them almost exactly. Three terms with equal ratios are taken to be geometric, but three values of a sequence aren't.
- Three values that converge from one side, with their steps, are reliable if their changes, and the fall from one to the other, stand clear of their noise.
- Changes that alternate, with a ratio that's closing in on one number between -1 and 0, are alternating. If the ratio keeps swinging, the one reported is the geometric mean of the last two. While it may still be heading for -1, or its swings don't die out, they're irregular.
- Without a steady pattern, an answer is reliable only if its best estimate's error is at most a thousandth of the distance from the middle value to the limit.
- Values that move one way are about to turn round if their ratio falls faster and faster, or is on its way to doing so. They have no steady pattern, and the thousandth is then of the distance from the last value to the limit. Richardson or Wynn has to meet it, beyond the first column.

### Changes that stop shrinking
Each of these three checks can make an answer unreliable, for showing no steady pattern.
- Any changes have stopped shrinking if their sizes add up to no less in the second half of the last quarter than in the first. A quarter has at least two changes, and values that settle by stopping dead are let off.
  - If any of its changes grows, it's their peak that has to fall by a twentieth, or else their total by three tenths.
  - A fall of under a twentieth only counts if it's more than the noise of the changes, added up, and more than one part in 10¹². A larger one that's within the noise only counts if the quarter is clearly below the one before.
  - Noise accounts for changes of up to 2.5 times their own, unless they carry a sequence more than four units of its rounding in half of the quarter. Uneven steps account for growth that's less than that of the logarithm of their cuts.
- Irregular changes also have to be still falling: both their largest and their mean size in the last quarter must be under 0.9 times that in the quarter before.
- If the rounding is guessed, no change in the last quarter may be both over twice its guessed noise, and as large as any in the quarter before. That doesn't apply at uneven steps, or if all the values are reliable with `noise: 0.0` and no powers.

### Later values, and answers in place of a refusal
- With step sizes, values break from a steady pattern by scattering, growing again or freezing. The limit, class and order then come from the values before the break, up to where the pattern was steadiest, with the doubt `:later_left_out`. Later values that merely waver, and whose own error still covers the earlier limit, leave the answer reliable.
- Values that stop dead while their pattern called for more have frozen, and with step sizes they aren't settled. Fading into the known noise is no break. If they had no pattern, and their last clear change was larger than their first, they're settled but unreliable.
- Later values that go on converging, at another order or with no simple pattern, aren't left out, unless they now move further than they did where five or more values were steady, and the steps aren't uneven.
- If values with step sizes would be refused, and the first three or more are reliable by themselves, I get that start's answer with the doubt `:later_left_out`. That includes a start that's reliable only thanks to my powers.
- A start is judged by its own digits, and is given even where a guess at the rounding would hide that the whole diverges. At halved steps, 1001, 1001, 1002, 1003 and 1, 1, 2, √50 each get the settled answer of their first three, as unreliable.
- Five or more values that would be refused, and have no reliable start, get a *rough answer* if they plainly converge, and their changes haven't stopped shrinking. Values that end in noise plainly converge if their later half spreads under three quarters as far as the quarter before it, or if their last quarter is at rest and they've come eight times as far as it spreads. So do values whose last six changes alternate, shrink each time at a pace that goes up and down, and fall by a quarter in all.
- A rough answer is irregular and unreliable. It's Wynn's estimate, or the last value if that has less error, which is eight times the spread of the later half with its noise. The last value is listed as Wynn's, at depth 0.

### Methods and tables
| The terms | Methods |
|-|-|
| Alternating or geometric | Wynn's epsilon, and Levin's t and u |
| Alternating, with a ratio that keeps swinging about its limit, as in x → cos x | Wynn's epsilon |
| Slower | Richardson, Levin's u, and (without steps) Wynn's epsilon on every doubling of n |
| Steps that shrink by one factor | Richardson, Wynn's epsilon and Levin's t |
| Uneven steps | Richardson |
| Three values that move one way, with steps | Richardson, at the observed order |
| Irregular | Wynn's epsilon |

- A method isn't listed if all of its tables end before they have an entry whose error can be estimated as a float, or if the least error of three grids overflows.
- A float is a zero divisor if it's within its noise of zero, or makes the quotient overflow. A fraction with no noise is one only if it's 0.
- Tables start from the latest value. If a zero divisor there leaves them all empty, the latest values are set aside one by one, within `table_size`, and the answer is unreliable.
- Two equal entries that end Wynn's table count as exact, unless the values go back far enough for a third and it's clearly different.
- Three values that fit Richardson's or Levin's table count as exact, unless it skipped one between them that's off their curve by more than noise accounts for. Floats that are taken as exact may be off by up to about fifty times their noise. If more than 20 values lie between the outer two, up to 20 are checked, evenly spread.
- For geometric values, Levin's method passes over an entry that they had already gone beyond by the middle of the run, unless neither it nor Wynn's has any other.
- An entry in the first column of Wynn's or Levin's table has an error of at least eight times the amount by which its correction falls short of what the latest ratio calls for.
- If the values may be exactly geometric within their noise, a reliable error is widened to reach every limit that they could then have. If that would take over eight times the error, it's left as it is, and the answer has no steady pattern.

### Stated powers
- Without steps, they're powers of 1/n. The list goes on by its last gap, or by 1 after a single power, so `[2.0]` means 2, 3, 4, …, and `[1.5, 2.0, 4.0]` goes on 6, 8, …. An empty list states nothing, and the first bad power is refused with its position.
- The *stated estimate* is Richardson's, removing those powers in turn, at any spacing of steps. In fractions, whole powers are removed exactly. From three values it removes two powers, and its error is 1.5 times the correction, plus what noise can add.
- Values confirm the powers if they don't alternate, and their observed order is within a tenth of the first power. More than three also do if the stated estimate's error is at most a hundredth of its correction.
- A confirmed estimate replaces Richardson's, or joins the methods. The others may still disagree with it, and other doubts still apply. The class and order are always the observed ones.
- If the values don't confirm the powers, or give no stated estimate, I get the answer or refusal that I'd get without them, but a reliable answer gets the doubt `:powers_unconfirmed`. Three values with their steps, even if they're kept from a longer call, then get at least the error of their last two alone.
- With steps, two values, or more that would be refused as too few, get the limit from the last two without the first power, as irregular, with the doubt `:too_few_to_check`. The error is three times the correction, plus what noise can add.
- The last two values are the last two that I gave, even if they're equal, and their rounding is guessed from all of my numbers. If a zero divisor or an overflow leaves them no estimate, a refusal stands, and no error is raised.
- Which values are left out is decided without the powers, which are then checked on, and applied to, those that are kept. If the methods disagree about those, that's the doubt that I'm given. If the later values merely wavered, the answer stays reliable only if their own error still covers the new limit.
- Settled values, rough answers and exact geometric sums ignore valid powers.

### A named method
- My error is the larger of the method's own, and the usual error plus the distance between the two limits. The method keeps its own error in the list. With confirmed powers, Richardson means the stated estimate.
- If the usual answer is reliable and doesn't list the method, it gets the doubt `:method_unavailable`. Settled values and exact geometric sums ignore the method.

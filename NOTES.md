# Notes

## Rules that must always hold
1. In exact fractions, a convergent geometric series gives me its exact sum.
2. A zero divisor ends its table, and I keep the entries that came before it.
3. If the methods disagree beyond their error estimates, I'm told that the answer is unreliable, I see each one, and my error reaches each one's limit, whether or not I name a method.
4. If I round my numbers to a fixed number of places or of significant digits, and none has more than 14, they're never taken as more accurate than that rounding.
5. Going on to finer steps never turns a reliable answer from up to 64 values into a refusal. Refusals don't take quadratic time.
6. Terms or changes that plainly diverge never give me a reliable limit. They plainly diverge if they've stopped shrinking for the last quarter of the run, and neither uneven steps nor any noise that I state or that's guessed can account for that stretch. Terms that are still falling may pass. So may a steady wave, if its peaks happen to fall from one half of that quarter to the other.
7. Bad input is refused with a reason. I never get a crash or a NaN.
8. Three grids never claim less error than 1.5 times their correction, apart from an exact geometric series.
9. Guessing at my rounding never makes values "settled" that, taken as exact, are refused as not converging.
10. Apart from settled values and exact geometric sums, my answer is reliable only if the values confirm the powers that I state.
11. Stating powers never gets me a reliable answer for values that are refused without them.
12. If the usual answer, which I'd get without naming a method, lists the method that I name, I get that method's limit.
13. With a named method, my error covers all that the usual answer's does, so it's never smaller.
14. Naming a method never changes whether I'm refused, or why.
15. Rounding a convergent geometric series or sequence, or stating its noise, never gets me a reliable answer that misses its limit. The exceptions are values that look settled, values at uneven steps, and rounding to more than 14 digits that I don't state.

## Aims
README.md says where these fall short.
- When my terms follow one of the three patterns, the true limit is within the error that I'm given.
- Giving more terms doesn't let noise ruin my answer, and going on to finer steps doesn't turn a good answer into a reliable one that noise has ruined.

## Other rules
- Divergent terms are refused, even if later terms that weren't given would shrink. With step sizes, if the first three or more values give a reliable answer by themselves, that's given as unreliable instead.
- A start is judged by its own digits, and is given even where a guess at the rounding would hide that the whole diverges. At halved steps, 1001, 1001, 1002, 1003 and 1, 1, 2, √50 each get the settled answer of their first three, as unreliable.
- Numbers that are all 0 are taken as whole numbers, so the sequence 0, 0, 0 is settled at 0 ± 4.
- With step sizes, values that stop dead while their pattern called for more have frozen, and aren't settled. Fading into the known noise is no break. If they had no pattern, and their last clear change was larger than their first, they're settled but unreliable.
- Later values that go on converging, at another order or with no simple pattern, aren't left out, unless they now move further than they did where five or more values were steady, and the steps aren't uneven.
- Without step sizes, fewer than five values are unreliable, unless a table fits them almost exactly. Three terms with equal ratios are taken to be geometric, but three values of a sequence aren't.
- Without a steady pattern, an answer is reliable only if its best estimate's error is at most a thousandth of the distance from the middle value to the limit. Irregular changes also have to be still falling: both their largest and their mean size in the last quarter must be under 0.9 times that in the quarter before.
- Changes that alternate, with a ratio that's closing in on one number between -1 and 0, are alternating. If the ratio keeps swinging, the one reported is the geometric mean of the last two. While it may still be heading for -1, or its swings don't die out, they're irregular, or refused if they hardly shrink.
- Alternating changes that have all but stopped shrinking, as when an iteration hops between two values, are refused.
- Zero terms and repeated values are passed over, and aren't counted in n or in a ratio.
- Values are settled once they've repeated at least twice, and for more than twice as long as any earlier pause. So are three or more that stay within twice their noise of the last and follow at most one other. A settled answer lists no methods.
- Changes have stopped shrinking if their sizes add up to no less in the second half of the last quarter than in the first. A quarter has at least two changes. If any of them grows, it's their peak that has to fall by a twentieth, or else their total by three tenths. Otherwise the answer has no steady pattern.
- A fall of under a twentieth only counts if it's more than the noise of the changes, added up, and more than one part in 10¹². A larger one that's within the noise only counts if the quarter is clearly below the one before. Noise accounts for changes of up to 2.5 times their own, unless they carry a sequence more than four units of its rounding in half of the quarter. Uneven steps account for growth that's less than that of the logarithm of their cuts. Values that settle by stopping dead are let off.
- If the rounding is guessed, an answer is unreliable when a change in the last quarter is over twice its guessed noise, and as large as any in the quarter before. That doesn't apply at uneven steps, or if all the values are reliable with `noise: 0.0` and no powers.
- An order below about 0.02 can't be told from divergence, and is refused, whether or not the terms alternate. With step sizes, one that's sinking toward 0 is no steady pattern.
- A method isn't listed if all of its tables end before they have an entry whose error can be estimated as a float.
- Two equal entries that end Wynn's table count as exact, unless the values go back far enough for a third and it's clearly different.
- Tables start from the latest value. If a zero divisor there leaves them all empty, the earlier values are used, and the answer is unreliable.
- An error is a float even for fractions. It's 0 only if nothing was left to estimate, and a call fails if it's too large for a float. Only a disagreement, which always has to be reported, and a named method, which can't bring on a refusal, can have an infinite error.
- Sizes are compared as floats too. So irregular fractions that are all below 5e-324 are refused, and estimates that differ by less than that agree.
- Bad powers are refused before any other bad input.
- If a start is reliable only thanks to its powers, and the whole would be refused, rule 5 comes first. I get that start's answer, as unreliable, with the later values left out.
- Three values confirm powers only by their order, even if their correction happens to be 0. Three that are kept from a longer call count as three values, so their error is raised too if they don't confirm the powers.
- Which values are left out is decided without the powers. If the methods then disagree about those that are kept, that's the doubt that I'm given.
- If later values merely waver, the powers are checked on the values before them. The answer stays reliable only if the later values' own error still covers the new limit.
- The last two values are the last two that I gave, even if they're equal, and their rounding is guessed from all of my numbers. If a zero divisor or an overflow leaves them no estimate, a refusal stands, and no error is raised.
- A named method keeps its own error in the list, even where the answer's is larger. A reliable answer prints no methods, whether or not one was named.
- If the values may be exactly geometric within their noise, a reliable error is widened to reach every limit that they could then have. If that would take over eight times the error, it's left as it is, and the answer has no steady pattern.
- For geometric values, Levin's method passes over an entry that they had already gone beyond by the middle of the run, unless neither it nor Wynn's has any other.
- An entry in the first column of Wynn's or Levin's table has an error of at least eight times the amount by which its correction falls short of what the latest ratio calls for.
- Values that move one way are about to turn round if their ratio falls faster and faster, or is on its way to doing so. They have no steady pattern, and the thousandth is then of the distance from the last value to the limit. Richardson or Wynn has to meet it, beyond the first column.
- Five or more values that would be refused, and have no reliable start, get a rough answer if they plainly converge, and their changes haven't stopped shrinking. Values that end in noise plainly converge if their later half spreads under three quarters as far as the quarter before it, or if their last quarter is at rest and they've come eight times as far as it spreads. So do values whose last six changes alternate, shrink each time at a pace that goes up and down, and fall by a quarter in all.
- A rough answer is Wynn's estimate, or the last value if that has less error, which is eight times the spread of the later half with its noise. The last value is listed as Wynn's, at depth 0. Powers don't change a rough answer.

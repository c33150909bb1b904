# Notes

## Open questions about the spec
- **What about terms that fit none of the three classes?** Two more are reported: `irregular`, when the signs or sizes follow no simple pattern, and `settled`, when the values have stopped changing.
- **What is the order of geometric convergence?** It has no power of the step, so the order is then the ratio by which the error shrinks with each term.
- **Should a divergent series get a value?** The transforms would give 1 + 2 + 4 + … the sum -1. The package fails instead, even if later terms that it wasn't given would shrink.
- **Is disagreement the only reason to distrust an answer?** Methods can agree and all be wrong, so an answer is also unreliable when the terms show no steady pattern and the tables don't make up for it.

## Rules that must always hold
1. In exact fractions, a convergent geometric series gives me its exact sum.
2. A zero divisor ends its table, and I keep the entries that came before it.
3. If the methods disagree beyond their error estimates, I'm told that the answer is unreliable, and I see each one.
4. When my terms follow one of the three patterns, the true limit is within the error that I'm given.
5. Giving more terms doesn't let noise ruin my answer.
6. Terms that plainly diverge never give me a reliable limit.
7. Bad input is refused with a reason. I never get a crash or a NaN.

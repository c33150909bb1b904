# extrapolate
A Stet package that estimates the limit of a slowly converging sequence or series. SPEC.md describes it.

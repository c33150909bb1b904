// Estimates the limit of a slowly converging sequence or series from its first terms.

pub module

import ./fraction

pub type Fraction = fraction.Fraction

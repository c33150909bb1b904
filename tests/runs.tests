// Grid studies for tests to draw.
import ./judging { GivenSteps }

pub type Count = Int where 2 <= it <= 12
pub type Places = Int where 1 <= it <= 12
pub type Later = List<i8> where it.size <= 3

// A cubic in the step whose limit is 2. It may be rounded, and then have unrelated values after it.
pub data Run {
  refinement: GivenSteps,
  count: Count,
  coefficients: [i8; 3],
  places: Places?,
  later: Later,
}

pub fn Run.steps(self) -> List<F64> { @refinement.list(@count + @later.size) }

pub fn Run.values(self) -> List<F64> {
  [a, b, c] = @coefficients.map(n => F64(n) / 7.0) else panic("there are three")
  exact = @steps()[..@count].map(h => 2.0 + h * (a + h * (b + h * c)))
  exact.map(value => if @places is some(places) { value.round_to(places) } else { value })
    + @later.map(n => F64(n))
}

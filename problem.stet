// Why no limit could be estimated. Positions count from 0.
pub type Problem =
  | not_finite(Int)
  | wrong_step_count
  | bad_step(Int)
  | bad_noise
  | too_few_values
  | not_converging
  | no_estimate
  | bad_power(Int)

Problem is Shown {
  fn text(self) -> Text {
    match self {
      :not_finite(at) => "the number at position {at} isn't finite, or makes a float overflow"
      :wrong_step_count => "there has to be one step size for each number, or none at all"
      :bad_step(at) => "the step size at position {at} isn't positive and less than the one before"
      :bad_noise => "the noise has to be finite, and not negative"
      :too_few_values => "it takes at least three values that differ by more than their noise"
      :not_converging => "these terms don't shrink fast enough to show a limit"
      :no_estimate => "no table has an entry whose error can be estimated as a float"
      :bad_power(at) => "the power at position {at} isn't from 0.02 to 20 and above the one before"
    }
  }
}

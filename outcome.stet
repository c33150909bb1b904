// What the layers of a call hand back to each other: an answer, and the values that it rests on.
import ./answer { Answer, Finding }
import ./noisy { Scalar }

// Which of the values an answer's limit comes from.
pub type Basis<T: Scalar> =
  | all
  | before_break(Int)                 // That many, since the later ones left their pattern.
  | before_wavering(Int, Finding<T>)  // That many, whose limit is borne out by this, from them all.
  | shorter_call(Int)                 // That many, as if the caller had given no more.
  | rough                             // All of them, though they show no pattern.

pub data Outcome<T: Scalar> { answer: Answer<T>, basis: Basis<T> = :all }

// Methods can only disagree about all of the values.
pub spec fn Outcome.is_consistent(self) -> Bool {
  @basis is :all or @answer is not :unreliable(_, :methods_disagree)
}

// Decides whether the unlikely states that were left out could change a budget's chance.
import ../completion { Steps, certain }
import ../states/spread { Spread }
import ../states/strips { negligible }

// A `quick` attempt leaves out the states that are less likely than its cutoff, and all of their
// chance counts as doubt. A `thorough` one leaves out only the negligible ones, and has no doubt.
pub type Attempt = quick(F64) | thorough

pub fn Attempt.cutoff(self) -> F64 {
  match self {
    :quick(cutoff) => cutoff
    :thorough => negligible
  }
}

// Returns how much higher a chance of ordering may really be than this spread says.
pub fn Attempt.doubt(self, spread: Spread) -> F64 {
  left_out = spread.chance_left_out()
  doubt = match self {
    :quick(_) => max(left_out, 0.0)
    :thorough => 0.0
  }

  // This catches too much being left out as negligible, or lost in rounding.
  if not ((left_out - doubt).abs() <= 1e-9) { panic("an album's chances total one") }

  doubt
}

// A chance that isn't a certainty, and may really be up to `doubt` higher.
pub data Estimate { chance: F64, doubt: F64 }

// The states that were left out could change the answer.
pub data InDoubt {}

// Returns the chance, rounded down.
pub fn Estimate.steps(self) -> Steps { @answer(steps => steps) }

pub fn Estimate.reaches(self, target: Steps) -> Bool { @answer(steps => steps >= target) }

// Fails unless the question has the same answer with all of the doubt added.
fn Estimate.answer<T: Equal>(self, question: fn(Steps) -> T) -> T {
  answer = question(to_steps(@chance))
  if question(to_steps(min(@chance + @doubt, 1.0))) != answer { fail InDoubt {} }
  answer
}

// A chance that's right on a step, such as a half, may have come out a little under it.
fn to_steps(chance: F64) -> Steps {
  steps = ((chance + 1e-13) * F64(certain)).to_int(0, certain) else panic("a chance is from 0 to 1")
  min(steps, certain - 1)
}

// Compares the program's rounded answers with a model's.
import ./completion { Steps, certain }
import ./fraction { Fraction }

pub fn is_close(found: F64, exact: F64) -> Bool { (found - exact).abs() <= exact * 1e-12 }

// Returns the chance, rounded down to a step.
pub fn exact_steps(chance: Fraction) -> Int? {
  chance.top.mul_int(certain).div_rounded(chance.bottom, :floor)?.to_int()
}

// The model's chances are in floating point, so one that's right on a step may be on either side.
pub fn is_rounded_down(steps: Steps, chance: F64) -> Bool {
  -1e-6 <= chance * F64(certain) - F64(steps) < 1.0 + 1e-6
}

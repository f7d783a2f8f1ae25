// Writes chances and amounts for people to read.
import big { Integer }
import ./completion { Steps, certain }

// Rounds to a hundredth of a percent, but never to an impossibility or a certainty.
pub fn percent(chance: Steps) -> Text {
  if chance == certain { return "100%" }
  if chance == certain - 1 { return ">99.99%" }
  if chance == 0 { return "<0.01%" }
  "{hundredths(Integer.from_int((chance + 1) / 2))}%"
}

pub fn ways_as_percent(ways: Integer, total: Integer) -> Text {
  if ways.is_zero() { return "0%" }
  steps = ways.mul_int(certain).div_rounded(total, :floor)?.to_int()
  percent(Steps(steps else panic("a chance is from 0 to 1")))
}

// Writes the chance exactly, in lowest terms.
pub fn ways_as_fraction(ways: Integer, total: Integer) -> Text {
  divisor = ways.magnitude.gcd(total.magnitude).to_integer()
  top = ways.div_rounded(divisor, :floor) else panic("the total isn't zero")
  bottom = total.div_rounded(divisor, :floor) else panic("the total isn't zero")
  if bottom.to_int() == 1 { "{top}" } else { "{top}/{bottom}" }
}

// Writes a count of hundredths, such as cents, with two decimal places.
pub fn hundredths(count: Integer) -> Text {
  require count.sign() >= 0

  digits = count.decimal().pad_start(3, '0')
  "{digits[..digits.size - 2].with_commas()}.{digits[digits.size - 2..]}"
}

// Writes an average that was worked out in floating point, and is given in hundredths. From a
// hundred million up, its last digits can't be trusted, so only the first six are given.
pub fn average(count: F64) -> Text {
  rounded = Integer.from_float(count.round()) else panic("an average is finite")
  if count < 1e10 { return hundredths(rounded) }

  dropped = rounded.decimal().size - 6
  kept = rounded.div_rounded(Integer.from_int(10).pow(dropped), :half_up)
    else panic("a power of ten isn't zero")
  whole = kept.decimal() + "0".repeat(dropped - 2)
  "about {whole.with_commas()}"
}

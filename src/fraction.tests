// Exact fractions, for the tests' own arithmetic.
import big { Integer }

// Always in lowest terms, so `==` compares values.
pub data Fraction { top: Integer, bottom: Integer }

pub fn ratio(top: Integer, bottom: Integer) -> Fraction {
  require bottom.sign() > 0

  divisor = top.magnitude.gcd(bottom.magnitude).to_integer()
  Fraction { top: floor_quotient(top, divisor), bottom: floor_quotient(bottom, divisor) }
}

pub fn fraction(top: Int, bottom: Int = 1) -> Fraction {
  ratio(Integer.from_int(top), Integer.from_int(bottom))
}

fn floor_quotient(a: Integer, b: Integer) -> Integer {
  a.div_rounded(b, :floor) else panic("division by zero")
}

pub fn Fraction.plus(self, other: Fraction) -> Fraction {
  ratio(@top.mul(other.bottom).add(other.top.mul(@bottom)), @bottom.mul(other.bottom))
}

pub fn Fraction.times(self, other: Fraction) -> Fraction {
  ratio(@top.mul(other.top), @bottom.mul(other.bottom))
}

pub fn Fraction.over(self, other: Fraction) -> Fraction {
  ratio(@top.mul(other.bottom), @bottom.mul(other.top))
}

pub fn Fraction.is_at_most(self, other: Fraction) -> Bool {
  @top.mul(other.bottom).compare(other.top.mul(@bottom)) <= 0
}

pub fn Fraction.to_float(self) -> F64 {
  @top.divide_to_float(@bottom) else panic("the tests' fractions are small")
}

// Rounds to the nearest hundredth of a percent, with halves going up, but not to 0% or 100%.
pub fn Fraction.as_percent(self) -> Text {
  if @top == @bottom { return "100%" }
  nearest = @times(fraction(10_000)).plus(fraction(1, 2))
  match floor_quotient(nearest.top, nearest.bottom).to_int() else panic("a chance is at most 1") {
    0 => "<0.01%"
    10_000 => ">99.99%"
    count => "{count / 100}.{(count % 100).zero_pad(2)}%"
  }
}

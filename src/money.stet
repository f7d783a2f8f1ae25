// Reads money, which is written as digits with up to two decimal places.
import big { Nat }
import ./advice { Money, Price }

// Returns none if the cents don't fit in an Int.
pub fn read_price(word: Str) -> Price? {
  digits = try digits_in_cents(word)
  Price(Money.units(try digits.parse_digits(10)))
}

// Returns the cents, however many there are.
pub fn read_amount(word: Str) -> Nat? {
  digits = try digits_in_cents(word)
  Nat.parse_decimal(digits, max_digits: digits.size)
}

// `Money.read` would also take 1e5, and 1.500, whose point may mark thousands.
fn digits_in_cents(word: Str) -> Text? {
  (whole, after_point) = word.cut('.')
  places = after_point else ""
  if places.size > 2 or (whole.is_empty() and places.is_empty()) { return none }
  digits = whole + places.pad_end(2, '0')
  if digits.bytes.all(byte => byte.is_digit()) { digits } else { none }
}

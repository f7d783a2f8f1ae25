fn cents_in(word: Str) -> Int? { read_price(word)?.units }

// Reads a price one character at a time.
fn plain_cents(word: Str) -> Int? {
  var cents = 0, place: Int? = none
  for byte in word.bytes {
    match (byte.to_digit(10), place) {
      (some(digit), none) => cents = cents * 10 + Int(digit) * 100
      (some(digit), some(worth)) if worth > 0 => {
        cents += Int(digit) * worth
        place = worth / 10
      }
      (none, none) if byte == '.' => place = 10
      else => return none
    }
  }

  if word == "." { none } else { cents }
}

test "a price is read just when it's digits with up to two decimal places" {
  var words: List<Text> = [""]
  for _ in 0..5 {
    words = words.flat_map(word => "015.,e+-".chars.map(next => "{word}{next}"))
    for word in words {
      found = cents_in(word)
      expect (word, found) == (word, plain_cents(word))
      expect (word, read_amount(word)?.to_integer().to_int()) == (word, found)
    }
  }
}

test "a price is read up to the most cents that an Int holds, however many zeros lead" {
  zeros = "0".repeat(each(0, 1, 10_000))
  expect cents_in("{zeros}92233720368547758.07") == Int.max_value()
  expect cents_in("{zeros}92233720368547758.08") is none
  expect read_amount("{zeros}92233720368547758.08") == Nat.from_u64(1 << 63)
}

// Returns the word that's quoted if the line is refused. Otherwise its comment has no effect.
fn word_refused_in(line: Str) -> Text? {
  lines = parse_lines(line) catch mistake { return mistake.message.split('"').get(1) }
  expect lines == parse_lines(line.cut('#').0)
  none
}

// Reads a comment one character at a time.
fn plain_sticker_in(comment: Str) -> Text? {
  var word = "#", has_digit = false
  for next in comment[1..].chars {
    if next is ' ' | ',' { break }
    if next is '0'..='9' { has_digit = true }
    if not has_digit and next is not 'a'..='z' | 'A'..='Z' { return none }
    word.push_char(next)
  }

  if has_digit { word } else { none }
}

test "a comment is refused just when it starts like a sticker on a line of stickers" {
  heading = each("class c", "owned", "ordered", "slots 1", "order limit", "")
  before: Text = if heading.is_empty() { "" } else { "{heading}: 1" }
  lists_stickers = heading == "class c" or heading == "owned" or heading == "ordered"
  var comments: List<Text> = ["#"]
  for _ in 0..5 {
    for comment in comments {
      expected = if lists_stickers { plain_sticker_in(comment) } else { none }
      found = word_refused_in("{before}{comment}\r\n")
      expect (comment, found) == (comment, expected)
    }

    comments = comments.flat_map(comment => "0aZ#-, é".chars.map(next => "{comment}{next}"))
  }
}

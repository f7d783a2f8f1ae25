// Splits an album's file into lines, each with a heading and a value, and drops its comments.

// All but LF. CR LF comes first, so that it's taken for one line end.
const other_line_ends: List<Text> = [
  "\r\n",
  "\r",
  "\u{b}",
  "\u{c}",
  "\u{85}",
  "\u{2028}",
  "\u{2029}",
]

const word_ends = ascii_set_where(byte => byte.is_space() or byte == ',')

// A mistake in the file as a whole has no line number.
pub data Mistake { line_number: Int?, message: Text }

pub table Setting | label: Str {
  pack_price      | "pack price"
  single_price    | "single price"
  order_limit     | "order limit"
  duplicates      | "duplicates in a pack"
}

// What comes before a line's colon.
pub type Heading = setting(Setting) | class(Text) | slots(Text) | owned | ordered

pub data Line { number: Int, heading: Heading, value: Text }

pub fn Line.mistake(self, message: Str) -> Mistake { Mistake { line_number: @number, message } }

pub fn file_mistake(message: Str) -> Mistake { Mistake { line_number: none, message } }

pub fn parse_lines(text: Str) -> List<Line> {
  var plain = Text(text.trim_prefix("\u{feff}"))
  for end in other_line_ends { plain = plain.replace(end, "\n") }

  var lines = List<Line>()
  for index, whole in plain.lines() {
    (content, comment) = whole.cut('#')
    if content.is_blank() { continue }
    number = index + 1
    (before, some(value)) = content.cut(':')
      else fail Mistake { line_number: number, message: "expected a heading and a colon" }
    heading = parse_heading(before)
      else fail Mistake { line_number: number, message: "unknown heading \"{before.trim()}\"" }
    line = Line { number, heading, value: value.trim() }
    if heading is :class(_) | :owned | :ordered and comment is some(words) {
      check_comment(line, words)
    }

    lines.push(line)
  }

  lines
}

// Fails if what follows the line's `#` starts like a sticker, as in "#12" or "#F4".
fn check_comment(line: Line, comment: Str) {
  if comment.bytes.first_where(byte => not byte.is_letter()) is some(next) and next.is_digit() {
    word = comment.split_in(word_ends)[0]
    fail line.mistake(
      "\"#{word}\" may be a sticker or a comment, so leave out the # or put a space after it"
    )
  }
}

fn parse_heading(text: Str) -> Heading? {
  words = text.words().list()
  match words {
    ["class", name] if not name.has(',') => :class(name)
    ["slots", count] => :slots(count)
    ["owned"] => :owned
    ["ordered"] => :ordered
    else => :setting(try Setting.all.first_where(setting => setting.label == words.join(" ")))
  }
}

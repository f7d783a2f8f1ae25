// Mistakes, comments and line ends in the album's file.
import server/scenarios { CommandResult }
import ../main { pairs, run, section }

table LineEnd         | text: Str {
  lf                  | "\n"
  cr                  | "\r"
  cr_lf               | "\r\n"
  vertical_tab        | "\u{b}"
  form_feed           | "\u{c}"
  next_line           | "\u{85}"
  line_separator      | "\u{2028}"
  paragraph_separator | "\u{2029}"
}

// The last comment's characters have some of the bytes of a line end, but end nothing.
table Remark | text: Str {
  nothing    | ""
  plain      | " # so far"
  lookalikes | " # Å… \u{2027}\u{202a}\u{1c} owned: 4"
}

table Extra | text: Str {
  blank     | ""
  owned     | "owned: 1"
  ordered   | "ordered: 2"
  stray     | "owned: 5"
  hashed    | "owned: #3"
}

data Ending { remark: Remark, end: LineEnd }

test "a mistake names its line" with scenarios {
  expect run("album.txt", "{pairs}\nowned: 5")
    == CommandResult { exit_code: 1, stderr: "album: line 7: sticker 5 isn't in any class\n" }
}

test "a mistake in the file as a whole names no line" with scenarios {
  expect run("album.txt", pairs.replace("order", "#"))
    == CommandResult { exit_code: 1, stderr: "album: there's no \"order limit:\" line\n" }
}

test "a comma that may mark thousands is refused" with scenarios {
  advice = "has a comma that may mark thousands, so leave it out or put a space after it"
  expect run("album.txt", pairs.replace("1-4", "1-1,200"))
    == CommandResult { exit_code: 1, stderr: "album: line 5: \"1-1,200\" {advice}\n" }
}

test "a price can't be as large as a budget can" with scenarios {
  vast = "99999999999999999999"
  expect run("album.txt --budget {vast}", pairs.replace("1.00", vast)) == CommandResult {
    exit_code: 1,
    stderr: "album: line 1: expected a price such as 1.25, with at most two decimal places\n",
  }
}

test "a class that no slot can hold is refused, even if it's all owned" with scenarios {
  expect run("album.txt", "{pairs}\nclass gold: G1-3\nowned: G1-3")
    == CommandResult { exit_code: 1, stderr: "album: no slot can hold class gold\n" }
}

test "stickers that are written with a # aren't taken for a comment" with scenarios {
  album = """
    pack price: 0.90
    single price: 0.36
    order limit: 50
    duplicates in a pack: no
    class all: 1-670
    slots 5: all
    owned: 1-400
    """
  (line, word) = each(
    ("owned: #401-640", "#401-640"),
    ("owned: 1-7, #12, #15", "#12"),
    ("class all: F1-3 #F4 #F5", "#F4"),
  )

  advice = "may be a sticker or a comment, so leave out the # or put a space after it"
  expect run("album.txt", "{album}\n{line}")
    == CommandResult { exit_code: 1, stderr: "album: line 8: \"{word}\" {advice}\n" }
}

test "other comments don't change the report" with scenarios {
  commented = """
    #1 album in the house
    pack price: 0.90 #2027 price
    single price: 0.36
    order limit: 50
    duplicates in a pack: no
    class all: 1-20 #
    slots 5: all #5 to a pack
    owned: 1-7 # 12 is on its way, and #15 too
    owned: 8 #swapped
    #owned: 9
    """
  bare = commented.lines().map(line => line.cut('#').0).join("\n")
  expect run("album.txt", commented) == run("album.txt", bare)
  expect section("Your album", commented).ends_with("all          20      8       12")
}

test "a carriage return ends a comment" with scenarios {
  album = """
    pack price: 1.00
    single price: 0.40
    order limit: 50
    duplicates in a pack: no
    class common: 1-600
    class foil: F1-20
    slots 4: common
    slots 1: common 9, foil 1
    owned: 1-400 # first book\rowned: 401-590
    """
  expect section("Advice", album) == """
    Advice: stop buying packs, and order the rest.
      That costs 12.00, and more packs wouldn't save anything on average.
    """
}

test "a file gets the same report and messages, whichever line ends it mixes" (
  endings: [Ending; 10],
  extras: [Extra; 4],
) with scenarios {
  set_time_limit(120s)
  var mixed = "", plain = ""
  for at, line in pairs.lines() + extras.map(extra => extra.text) {
    Ending { remark, end } = endings[at]
    written = line + remark.text + end.text

    // This would be no line of its own, but the rest of a CR LF.
    if written == "\n" and mixed.ends_with("\r") { continue }
    mixed.add(written)
    plain.add("{line}\n")
  }

  expect run("album.txt", mixed) == run("album.txt", plain)
}

test "a message's line number counts every kind of line end, and CR LF once" with scenarios {
  album = "{pairs.replace("\n", "\r\n")}\r\r\n\n\r\u{b}\u{c}\u{85}\u{2028}\u{2029}owned: 5"
  expect run("album.txt", album).stderr == "album: line 15: sticker 5 isn't in any class\n"
}

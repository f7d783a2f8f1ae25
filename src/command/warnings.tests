// Albums that are refused for their size, or warned of as slow.
import server/scenarios { CommandResult }
import ../main { pairs, run }

// Returns an album with this many classes of two stickers, and a slot that can hold any of them.
fn with_classes(count: Size) -> Text {
  classes = List.filled_by(count, at => "class c{at}: {2 * at + 1}-{2 * at + 2}")
  """
    pack price: 0.90
    single price: 0.36
    order limit: 50
    duplicates in a pack: no
    {classes.join("\n")}
    slots 1: {List.filled_by(count, at => "c{at} 1").join(", ")}
    """
}

const warning = "album: this may take a long time, as the album has many classes or large packs\n"

test "a ninth class is refused, even in a complete album" with scenarios {
  expect run("album.txt", "{with_classes(9)}\nowned: 1-18") == CommandResult {
    exit_code: 1,
    stderr: "album: line 13: an album can have at most 8 classes, so make one for each rarity, and not for each team or page\n",
  }
}

test "eight classes get a warning, and then their report" with scenarios {
  stdout = """
    Your album
      Class   Stickers  Owned  Missing
      c0             4      3        1
      c1             2      2        0
      c2             2      2        0
      c3             2      2        0
      c4             2      2        0
      c5             2      2        0
      c6             2      2        0
      c7             2      1        1
      In all        18     16        2

    What the next pack could add
      New stickers  In all      c0    c1    c2    c3    c4    c5    c6      c7
                 0  90.63%  96.88%  100%  100%  100%  100%  100%  100%  93.75%
                 1   9.38%   3.13%    0%    0%    0%    0%    0%    0%   6.25%

    Chance of completing the album with packs alone
      Packs    Cost  Chance
          3    2.70   1.12%
          7    6.30   6.48%
          9    8.10  10.14%
         17   15.30  27.09%
         29   26.10  50.55%
         49   44.10  75.47%
         75   67.50  90.03%
         96   86.40  95.06%
        146  131.40  99.02%

    When to stop buying packs
      Missing in all          Advice
      up to 2         order the rest

    Advice: stop buying packs, and order the rest.
      That costs 0.72, and more packs wouldn't save anything on average.

    Expected cost of finishing
      Plan                     Packs  Singles   Cost
      Follow the advice         0.00     2.00   0.72
      Buy one more pack first   1.00     1.91   1.59
      Never order              37.33     0.00  33.60

    """
  expect run("album.txt", "{with_classes(8)}\nclass c0: 17-18\nowned: 1-15, 17")
    == CommandResult { stdout, stderr: warning }
}

test "a pack of 20 with a mixed slot gets a warning, and then its report" with scenarios {
  album = """
    pack price: 0.90
    single price: 0.36
    order limit: 50
    duplicates in a pack: yes
    class c0: 1-40
    class c1: F1-5
    slots 19: c0
    slots 1: c0 3, c1 1
    owned: 1-38, F1-4
    """
  stdout = """
    Your album
      Class   Stickers  Owned  Missing
      c0            40     38        2
      c1             5      4        1
      In all        45     42        3

    What the next pack could add
      New stickers  In all      c0      c1
                 0  34.43%  36.32%  95.00%
                 1  48.15%  48.67%   5.00%
                 2  16.71%  15.01%      0%
                 3   0.71%      0%      0%

    Chance of completing the album with packs alone
      Packs   Cost  Chance
          2   1.80   3.78%
          3   2.70   8.49%
          4   3.60  13.77%
          7   6.30  28.34%
         14  12.60  51.14%
         28  25.20  76.22%
         45  40.50  90.06%
         59  53.10  95.15%
         90  81.00  99.01%

    When to stop buying packs
      Missing in all          Advice
      up to 3         order the rest

    Advice: stop buying packs, and order the rest.
      That costs 1.08, and more packs wouldn't save anything on average.

    Expected cost of finishing
      Plan                     Packs  Singles   Cost
      Follow the advice         0.00     3.00   1.08
      Buy one more pack first   1.00     2.16   1.68
      Never order              20.33     0.00  18.29

    """
  expect run("album.txt", album) == CommandResult { stdout, stderr: warning }
}

test "the warning is for just six classes or more, or a mixed pack of 20 or more" with scenarios {
  set_time_limit(120s)
  count = each(1..=8)
  size = each(9, 19, 20, 21)
  is_mixed = count > 1 and each(false, true)

  // Each class has a slot of its own, and one of them has a weight, which alone mixes nothing.
  var slots = List.filled_by(count, class => "slots 1: c{class}")
  slots.push("slots {size - count}: c0 3{if is_mixed { ", c1 1" } else { "" }}")
  if each(false, true) { slots.reverse() }
  album = with_classes(count).cut_text("slots").0 + slots.join("\n") + "\nowned: 2-{2 * count}"
  outcome = run("-", album.replace(": no", ": yes"))
  expect outcome.exit_code == 0 and outcome.stdout.contains("Never order")
  expect outcome.stderr == if count >= 6 or (size >= 20 and is_mixed) { warning } else { "" }
}

test "a mistake is still pointed out in an album that may take long" with scenarios {
  (line, message) = each(
    ("owned: 13", "line 12: sticker 13 isn't in any class"),
    ("slots 1: gold", `line 12: unknown class "gold"`),
    ("class c0: 3\nslots 1: gold", "line 12: sticker 3 is already in class c1"),
    ("class gold: 13\nowned: 14", "no slot can hold class gold"),
  )

  outcome = run("-", "{with_classes(6)}\n{line}")
  expect outcome.exit_code == 1 and outcome.stdout == ""
  expect outcome.stderr.trim_prefix(warning) == "album: {message}\n"
}

test "an album too large to cost still gets its odds and advice" with scenarios {
  set_time_limit(120s)
  outcome = run("album.txt", "{pairs}\nclass vast: V1-999999999999999\nslots 1: vast")
  expect outcome.exit_code == 1
  expect outcome.stdout.contains("Advice: buy another pack.")
  expect outcome.stderr == "album: too many stickers are missing to work out the expected cost\n"
}

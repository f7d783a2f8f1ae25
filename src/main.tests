// These tests run the real main on a simulated machine.
import server/scenarios { CommandResult, run_command }

// A pack is one of the six pairs of four stickers, so its odds can be worked out by hand.
const pairs = """
  pack price: 1.00
  single price: 1.50
  order limit: 2
  duplicates in a pack: no
  class plain: 1-4
  slots 2: plain
  """

fn run(arguments: Str, album: Str) -> CommandResult {
  var outcome = CommandResult {}
  scenarios.run(main, autostart: false, files: [("album.txt", album)], () => {
    outcome = run_command(arguments, input: album)
  })

  outcome
}

// Returns the part of the report that starts with this title.
fn section(title: Str, album: Str, options: Str = "") -> Text {
  outcome = run("album.txt {options}", album)
  expect outcome.exit_code == 0 and outcome.stderr == ""
  found = outcome.stdout.split_text("\n\n").first_where(part => part.starts_with(title))
  (found else panic("the report has no such section")).trim_end()
}

test "what's owned and missing" with scenarios {
  expect section("Your album", "{pairs}\nclass foil: F1-3\nslots 1: foil\nowned: 2 F1 F3") == """
    Your album
      Class   Stickers  Owned  Missing
      plain          4      1        3
      foil           3      2        1
      In all         7      3        4
    """
}

test "what the next pack could add, in all and in each class" with scenarios {
  expect section("What the next", "{pairs}\nclass foil: F1-2\nslots 1: foil\nowned: 1 2 F1") == """
    What the next pack could add
      New stickers  In all   plain    foil
                 0   8.33%  16.67%  50.00%
                 1  41.67%  66.67%  50.00%
                 2  41.67%  16.67%      0%
                 3   8.33%      0%      0%
    """
}

test "each pack halves the chance that the last sticker is still missing" with scenarios {
  expect section("Chance", "{pairs}\nowned: 1-3") == """
    Chance of completing the album with packs alone
      Packs  Cost  Chance
          1  1.00  50.00%
          2  2.00  75.00%
          4  4.00  93.75%
          5  5.00  96.88%
          7  7.00  99.22%
    """
}

test "a complete album, from standard input" with scenarios {
  expect run("-", "{pairs}\nowned: 1-4").stdout.ends_with("0\n\nThe album is complete.\n")
}

test "a mistake names its line" with scenarios {
  expect run("album.txt", "{pairs}\nowned: 5")
    == CommandResult { exit_code: 1, stderr: "album: line 7: sticker 5 isn't in any class\n" }
}

test "a file that can't be read" with scenarios {
  expect run("other.txt", pairs)
    == CommandResult { exit_code: 2, stderr: "album: \"other.txt\": no such file or folder\n" }
}

test "the advice is to buy while an order would be over the limit" with scenarios {
  expect section("Advice", "{pairs}\nowned: 1") == """
    Advice: buy another pack.
      You're missing 3, and the limit on single orders is 2.
    """
}

test "the advice is to buy while that's cheaper" with scenarios {
  expect section("Advice", "{pairs}\nowned: 1 2") == """
    Advice: buy another pack.
      Ordering the rest would cost 3.00, and buying on is cheaper on average.
    """
}

test "the advice is to order once that's cheaper" with scenarios {
  expect section("Advice", "{pairs}\nowned: 1-3") == """
    Advice: stop buying packs, and order the rest.
      That costs 1.50, and more packs wouldn't save anything on average.
    """
}

test "the stop table has a column for a class only if it matters" with scenarios {
  album = """
    pack price: 0.30
    single price: 1.00
    order limit: 5
    duplicates in a pack: yes
    class plain: 1-10
    class foil: F1-20
    slots 1: plain
    slots 1: foil
    """
  expect section("When to stop", album) == """
    When to stop buying packs
      Missing in all  Of those, foil          Advice
      up to 3                    any  order the rest
      up to 4              2 or more  order the rest
      up to 5              4 or more  order the rest
      otherwise                           buy a pack
    """
}

test "the stop table when nothing can be ordered" with scenarios {
  expect section("When to stop", pairs.replace("limit: 2", "limit: 0")) == """
    When to stop buying packs
      Missing in all      Advice
      any number      buy a pack
    """
}

test "the stop table when it's already time to stop" with scenarios {
  expect section("When to stop", "{pairs}\nowned: 1-3") == """
    When to stop buying packs
      Missing in all          Advice
      up to 1         order the rest
    """
}

test "the expected cost beside that of ordering now" with scenarios {
  // Five packs in six add something. One of those five completes the album, and four leave one.
  expect section("Expected cost", "{pairs}\nowned: 1 2") == """
    Expected cost of finishing
      Plan                Packs  Singles  Cost
      Follow the advice    1.20     0.80  2.40
      Order the rest now   0.00     2.00  3.00
      Never order          2.80     0.00  2.80
    """
}

test "the expected cost beside that of one more pack" with scenarios {
  expect section("Expected cost", "{pairs}\nowned: 1-3") == """
    Expected cost of finishing
      Plan                     Packs  Singles  Cost
      Follow the advice         0.00     1.00  1.50
      Buy one more pack first   1.00     0.50  1.75
      Never order               2.00     0.00  2.00
    """
}

test "no cost is shown for an order that's over the limit" with scenarios {
  expect not section("Expected cost", pairs).contains("Order the rest now")
}

test "an album too large to cost still gets its odds and advice" with scenarios {
  set_time_limit(120s)
  outcome = run("album.txt", "{pairs}\nclass vast: V1-999999999999999\nslots 1: vast")
  expect outcome.exit_code == 1
  expect outcome.stdout.contains("Advice: buy another pack.")
  expect outcome.stderr == "album: too many stickers are missing to work out the expected cost\n"
}

test "--packs adds rows in order, and repeats none" with scenarios {
  expect section("Chance", "{pairs}\nowned: 1-3", "--packs 1000 --packs 3 --packs 0 --packs 2")
    == """
      Chance of completing the album with packs alone
        Packs      Cost   Chance
            0      0.00   <0.01%
            1      1.00   50.00%
            2      2.00   75.00%
            3      3.00   87.50%
            4      4.00   93.75%
            5      5.00   96.88%
            7      7.00   99.22%
        1,000  1,000.00  >99.99%
      """
}

test "--packs takes only a count" with scenarios {
  outcome = run("album.txt --packs {each("-1", "2.5", "many")}", pairs)
  expect outcome.exit_code == 2 and outcome.stdout == ""
}

test "--fractions gives the next pack's chances exactly" with scenarios {
  expect section("What the next", "{pairs}\nowned: 1 2", "--fractions") == """
    What the next pack could add
      New stickers  In all
                 0     1/6
                 1     2/3
                 2     1/6
    """
  expect section("What the next", pairs, "--fractions")
    .ends_with("1       0\n             2       1")
}

test "a long stop table is summed up, unless all of it is asked for" with scenarios {
  // Each missing sticker adds 0.10, 0.05 or 0.02 to what a pack is worth.
  album = """
    pack price: 1.00
    single price: 1.00
    order limit: 40
    duplicates in a pack: yes
    class plain: 1-10
    class foil: F1-20
    class gold: G1-50
    slots 1: plain
    slots 1: foil
    slots 1: gold
    """
  expect section("When to stop", album) == """
    When to stop buying packs
      Missing in all                    Advice
      up to 10                  order the rest
      11 to 40        depends on their classes
      over 40                       buy a pack
      Run this again as the album fills, or add --full-table for every case.
    """

  // Two plain stickers and 38 gold ones are worth 0.96, and three and 37 are worth 1.04.
  rows =
    section("When to stop", album, "--full-table").lines().map(row => row.words().list().join(" "))
  expect rows.has("up to 40 any 38 or more order the rest")
  expect not rows.has("up to 40 any 37 or more order the rest")
}

test "the short stop table leaves out the states that the album is already past" with scenarios {
  // The last two plain stickers are worth 0.20, and 24 foil ones are worth 0.80.
  album = """
    pack price: 1.00
    single price: 1.00
    order limit: 40
    duplicates in a pack: yes
    class plain: 1-10
    class foil: F1-30
    class gold: G1-50
    slots 1: plain
    slots 1: foil
    slots 1: gold
    owned: 1-8
    """
  expect section("When to stop", album) == """
    When to stop buying packs
      Missing in all                    Advice
      up to 26                  order the rest
      27 to 40        depends on their classes
      over 40                       buy a pack
      Run this again as the album fills, or add --full-table for every case.
    """
  expect section("When to stop", "{album} F1-15 G1-35") == """
    When to stop buying packs
      Missing in all          Advice
      up to 32        order the rest
      Run this again as the album fills, or add --full-table for every case.
    """
}

// The stop table, the advice and the expected cost.
import server/scenarios
import ../main { pairs, section }

test "the stop table has a column for a class only if it matters" with scenarios {
  album = """
    pack price: 0.30
    single price: 1.00
    order limit: 5
    duplicates in a pack: yes
    class plain: 1-10
    class foil: F1-20
    slots 1: plain
    slots 1: foil
    """
  expect section("When to stop", album) == """
    When to stop buying packs
      Missing in all  Of those, foil          Advice
      up to 3                    any  order the rest
      up to 4              2 or more  order the rest
      up to 5              4 or more  order the rest
      otherwise                           buy a pack
    """
}

test "the stop table when nothing can be ordered" with scenarios {
  expect section("When to stop", pairs.replace("limit: 2", "limit: 0")) == """
    When to stop buying packs
      Missing in all      Advice
      any number      buy a pack
    """
}

test "the stop table when it's already time to stop" with scenarios {
  expect section("When to stop", "{pairs}\nowned: 1-3") == """
    When to stop buying packs
      Missing in all          Advice
      up to 1         order the rest
    """
}

test "a long stop table is summed up, unless all of it is asked for" with scenarios {
  // Each missing sticker adds 0.10, 0.05 or 0.02 to what a pack is worth.
  album = """
    pack price: 1.00
    single price: 1.00
    order limit: 40
    duplicates in a pack: yes
    class plain: 1-10
    class foil: F1-20
    class gold: G1-50
    slots 1: plain
    slots 1: foil
    slots 1: gold
    """
  expect section("When to stop", album) == """
    When to stop buying packs
      Missing in all                    Advice
      up to 10                  order the rest
      11 to 40        depends on their classes
      over 40                       buy a pack
      Run this again as the album fills, or add --full-table for every case.
    """

  // Two plain stickers and 38 gold ones are worth 0.96, and three and 37 are worth 1.04.
  rows =
    section("When to stop", album, "--full-table").lines().map(row => row.words().list().join(" "))
  expect rows.has("up to 40 any 38 or more order the rest")
  expect not rows.has("up to 40 any 37 or more order the rest")
}

test "the short stop table leaves out the states that the album is already past" with scenarios {
  // The last two plain stickers are worth 0.20, and 24 foil ones are worth 0.80.
  album = """
    pack price: 1.00
    single price: 1.00
    order limit: 40
    duplicates in a pack: yes
    class plain: 1-10
    class foil: F1-30
    class gold: G1-50
    slots 1: plain
    slots 1: foil
    slots 1: gold
    owned: 1-8
    """
  expect section("When to stop", album) == """
    When to stop buying packs
      Missing in all                    Advice
      up to 26                  order the rest
      27 to 40        depends on their classes
      over 40                       buy a pack
      Run this again as the album fills, or add --full-table for every case.
    """
  expect section("When to stop", "{album} F1-15 G1-35") == """
    When to stop buying packs
      Missing in all          Advice
      up to 32        order the rest
      Run this again as the album fills, or add --full-table for every case.
    """
}

test "the advice is to buy while an order would be over the limit" with scenarios {
  expect section("Advice", "{pairs}\nowned: 1") == """
    Advice: buy another pack.
      You're missing 3, and the limit on single orders is 2.
    """
}

test "the advice is to buy while that's cheaper" with scenarios {
  expect section("Advice", "{pairs}\nowned: 1 2") == """
    Advice: buy another pack.
      Ordering the rest would cost 3.00, and buying on is cheaper on average.
    """
}

test "the advice is to order once that's cheaper" with scenarios {
  expect section("Advice", "{pairs}\nowned: 1-3") == """
    Advice: stop buying packs, and order the rest.
      That costs 1.50, and more packs wouldn't save anything on average.
    """
}

test "the expected cost beside that of ordering now" with scenarios {
  // Five packs in six add something. One of those five completes the album, and four leave one.
  expect section("Expected cost", "{pairs}\nowned: 1 2") == """
    Expected cost of finishing
      Plan                Packs  Singles  Cost
      Follow the advice    1.20     0.80  2.40
      Order the rest now   0.00     2.00  3.00
      Never order          2.80     0.00  2.80
    """
}

test "the expected cost beside that of one more pack" with scenarios {
  expect section("Expected cost", "{pairs}\nowned: 1-3") == """
    Expected cost of finishing
      Plan                     Packs  Singles  Cost
      Follow the advice         0.00     1.00  1.50
      Buy one more pack first   1.00     0.50  1.75
      Never order               2.00     0.00  2.00
    """
}

test "no cost is shown for an order that's over the limit" with scenarios {
  expect not section("Expected cost", pairs).contains("Order the rest now")
}

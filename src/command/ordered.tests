// Stickers that have already been ordered.
import server/scenarios { CommandResult }
import ../main { budget_section, pairs, run, section }

const with_foils = """
  pack price: 1.00
  single price: 0.40
  order limit: 50
  duplicates in a pack: no
  class common: 1-20
  class foil: F1-4
  slots 2: common
  slots 1: common 3, foil 1
  """

const twelve = """
  pack price: 0.90
  single price: 0.25
  order limit: 40
  duplicates in a pack: yes
  class all: 1-12
  slots 3: all
  """

test "stickers that are on their way have a column, and aren't missing" with scenarios {
  album = "{with_foils}\nowned: 1-6, 8-11, 15, 16, F1\nordered: 7, 12-14, F3"
  stdout = """
    Your album
      Class   Stickers  Owned  On the way  Missing
      common        20     12           4        4
      foil           4      1           1        2
      In all        24     13           5        6

    What the next pack could add
      New stickers  In all  common    foil
                 0  44.74%  52.63%  87.50%
                 1  43.68%  40.00%  12.50%
                 2  10.92%   7.11%      0%
                 3   0.66%   0.26%      0%

    Chance of completing the album with packs alone
      Packs   Cost  Chance
          7   7.00   1.55%
         10  10.00   6.71%
         12  12.00  12.32%
         16  16.00  26.56%
         23  23.00  51.45%
         33  33.00  75.06%
         47  47.00  90.21%
         58  58.00  95.24%
         83  83.00  99.06%

    When to stop buying packs
      Missing in all          Advice
      up to 6         order the rest

    Advice: stop buying packs, and order the rest.
      That costs 2.40, and more packs wouldn't save anything on average.

    Expected cost of finishing
      Plan                     Packs  Singles   Cost
      Follow the advice         0.00     6.00   2.40
      Buy one more pack first   1.00     5.33   3.13
      Never order              26.97     0.00  26.97

    """
  expect run("album.txt", album) == CommandResult { stdout }
}

test "no cost or budget includes an ordered sticker, however often it's listed" with scenarios {
  album = """
    pack price: 0.90
    single price: 1.50
    order limit: 40
    duplicates in a pack: yes
    class all: 1-12
    slots 3: all
    ordered: 3 4 04
    owned: 1-4
    ordered: 4-6, 12  # sent for in May
    """
  stdout = """
    Your album
      Class  Stickers  Owned  On the way  Missing
      all          12      4           3        5

    What the next pack could add
      New stickers  In all
                 0  19.85%
                 1  48.90%
                 2  27.78%
                 3   3.47%

    Chance of completing the album with packs alone
      Packs   Cost  Chance
          3   2.70   2.45%
          4   3.60   8.18%
          5   4.50  17.09%
          6   5.40  27.84%
          9   8.10  59.15%
         12  10.80  79.57%
         15  13.50  90.31%
         18  16.20  95.50%
         24  21.60  99.05%

    When to stop buying packs
      Missing in all          Advice
      up to 2         order the rest
      otherwise           buy a pack

    Advice: buy another pack.
      Ordering the rest would cost 7.50, and buying on is cheaper on average.

    Expected cost of finishing
      Plan                Packs  Singles  Cost
      Follow the advice    3.47     1.84  5.88
      Order the rest now   0.00     5.00  7.50
      Never order          9.47     0.00  8.52

    Chance of finishing within a budget
      Budget  Follow the advice  Best chance  Never order
        3.30              3.81%        6.23%        2.45%
        3.90              7.39%       12.80%        8.18%
        4.20             12.08%       23.18%        8.18%
        4.80             35.07%       40.07%       17.09%
        5.70             62.79%       69.94%       27.84%
        6.60             80.96%       88.65%       39.03%
        7.00             81.92%       95.11%       39.03%
        7.50             90.89%         100%       49.65%
        8.40             95.82%         100%       59.15%
       10.20             99.18%         100%       74.05%
      For the best chance, order the rest as soon as the limit and your money allow.

    """
  expect run("album.txt --budget 7", album) == CommandResult { stdout }
}

test "an order that has all come needs no column" with scenarios {
  album = "{with_foils}\nowned: 1-17, F1-3\nordered: 16-17 f3"
  stdout = """
    Your album
      Class   Stickers  Owned  Missing
      common        20     17        3
      foil           4      3        1
      In all        24     20        4

    What the next pack could add
      New stickers   In all   common   foil
                 0  221/380  119/190  15/16
                 1  221/608   51/152   1/16
                 2  81/1520     3/80      0
                 3    1/608   1/1520      0

    Chance of completing the album with packs alone
      Packs   Cost  Chance
          4   4.00   1.47%
          6   6.00   5.60%
          8   8.00  12.37%
         11  11.00  25.38%
         17  17.00  51.24%
         26  26.00  76.12%
         38  38.00  90.39%
         48  48.00  95.25%
         72  72.00  99.03%

    When to stop buying packs
      Missing in all          Advice
      up to 4         order the rest

    Advice: stop buying packs, and order the rest.
      That costs 1.60, and more packs wouldn't save anything on average.

    Expected cost of finishing
      Plan                     Packs  Singles   Cost
      Follow the advice         0.00     4.00   1.60
      Buy one more pack first   1.00     3.52   2.41
      Never order              20.77     0.00  20.77

    """
  expect run("album.txt --fractions", album) == CommandResult { stdout }
}

test "an album that only waits for its order" with scenarios {
  album = "{with_foils}\nowned: 1-20, F2\nordered: F1-4"
  stdout = """
    Your album
      Class   Stickers  Owned  On the way  Missing
      common        20     20           0        0
      foil           4      1           3        0
      In all        24     21           3        0

    The album will be complete when your order comes.

    """
  expect run("album.txt --budget 5", album) == CommandResult { stdout }
}

test "an album is complete once its order has come" with scenarios {
  album = "{twelve}\nowned: 1-12\nordered: 9-12"
  stdout = """
    Your album
      Class  Stickers  Owned  Missing
      all          12     12        0

    The album is complete.

    """
  expect run("album.txt", album) == CommandResult { stdout }
}

test "a mistake on an ordered line is pointed out" with scenarios {
  expect run("album.txt", "{twelve}\nowned: 1-4\nordered: 11-13")
    == CommandResult { exit_code: 1, stderr: "album: line 8: sticker 13 isn't in any class\n" }

  advice = "may be a sticker or a comment, so leave out the # or put a space after it"
  expect run("album.txt", "{twelve}\nordered: 5, #12")
    == CommandResult { exit_code: 1, stderr: "album: line 7: \"#12\" {advice}\n" }
}

test "an ordered line with no stickers changes nothing" with scenarios {
  expect run("album.txt", "{pairs}\nordered: # none yet") == run("album.txt", pairs)
}

test "the advice is to order only if that and what's been ordered fit the limit" with scenarios {
  album = "{twelve.replace("40", "6")}\nowned: {each("1-6", "1-7", "1-9")}"
  expect section("Advice", "{album}\nordered: 7-9").contains("order the rest")
  expect section("Advice", "{album}\nordered: 6-9") == """
    Advice: buy another pack.
      You're missing 3, and what's left of the limit on single orders is 2.
    """
}

test "no table counts on singles once the limit is used up" with scenarios {
  album = "{twelve.replace("40", each("3", "4"))}\nowned: 1-7\nordered: 6-9"
  expect section("When to stop", album).ends_with("any number      buy a pack")
  expect section("Expected cost", album).count(" 0.00 ") == 2
  rows = budget_section(album, "0.75 5").lines().map(row => row.words().list())
  for row in rows[2..rows.size - 1] { expect row[1] == row[3] and row[2] == row[3] }
}

// The report's first sections: the album, the next pack and the chance of completing.
import server/scenarios
import ../main { pairs, rows_under, run, section }

test "what's owned and missing" with scenarios {
  expect section("Your album", "{pairs}\nclass foil: F1-3\nslots 1: foil\nowned: 2 F1 F3") == """
    Your album
      Class   Stickers  Owned  Missing
      plain          4      1        3
      foil           3      2        1
      In all         7      3        4
    """
}

test "a complete album, from standard input" with scenarios {
  expect run("-", "{pairs}\nowned: 1-4").stdout.ends_with("0\n\nThe album is complete.\n")
}

test "what the next pack could add, in all and in each class" with scenarios {
  expect section("What the next", "{pairs}\nclass foil: F1-2\nslots 1: foil\nowned: 1 2 F1") == """
    What the next pack could add
      New stickers  In all   plain    foil
                 0   8.33%  16.67%  50.00%
                 1  41.67%  66.67%  50.00%
                 2  41.67%  16.67%      0%
                 3   8.33%      0%      0%
    """
}

test "--fractions gives the next pack's chances exactly" with scenarios {
  expect section("What the next", "{pairs}\nowned: 1 2", "--fractions") == """
    What the next pack could add
      New stickers  In all
                 0     1/6
                 1     2/3
                 2     1/6
    """
  expect section("What the next", pairs, "--fractions")
    .ends_with("1       0\n             2       1")
}

test "each pack halves the chance that the last sticker is still missing" with scenarios {
  expect section("Chance", "{pairs}\nowned: 1-3") == """
    Chance of completing the album with packs alone
      Packs  Cost  Chance
          1  1.00  50.00%
          2  2.00  75.00%
          4  4.00  93.75%
          5  5.00  96.88%
          7  7.00  99.22%
    """
}

test "the completion table has the first pack to reach each milestone" with scenarios {
  // A pack holds the last sticker one time in 1,000, so a chance p takes ln(1 - p) / ln 0.999
  // packs.
  rows = rows_under("Chance", run("-", pairs.replace("1-4", "1-2000") + "\nowned: 2-2000").stdout)
  expect rows.map(row => row[0]).join(" ") == "11 52 106 288 693 1,386 2,302 2,995 4,603"
}

test "--packs adds rows in order, and repeats none" with scenarios {
  expect section("Chance", "{pairs}\nowned: 1-3", "--packs 1000 --packs 3 --packs 0 --packs 2")
    == """
      Chance of completing the album with packs alone
        Packs      Cost   Chance
            0      0.00   <0.01%
            1      1.00   50.00%
            2      2.00   75.00%
            3      3.00   87.50%
            4      4.00   93.75%
            5      5.00   96.88%
            7      7.00   99.22%
        1,000  1,000.00  >99.99%
      """
}

test "--packs takes only a count" with scenarios {
  outcome = run("album.txt --packs {each("-1", "2.5", "many")}", pairs)
  expect outcome.exit_code == 2 and outcome.stdout == ""
}

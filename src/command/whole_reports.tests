// The owner's examples of a whole report.
import server/scenarios { CommandResult }
import ../main { run }

test "short prices, a repeated slots line, letters before a comma and a line after a #"
    with scenarios {
  album = """
    pack price: .7
    single price: 1.
    order limit: 6
    duplicates in a pack: no
    class common: 1-11
    class foil: F1-F7
    slots 1: common
    slots 1: common
    slots 1: common 2, foil 1
    owned: f01, 2, 3
    #4 is promised
    """
  stdout = """
    Your album
      Class   Stickers  Owned  Missing
      common        11      2        9
      foil           7      1        6
      In all        18      3       15

    What the next pack could add
      New stickers  In all  common    foil
                 0   0.09%   0.61%  71.43%
                 1   5.71%  14.55%  28.57%
                 2  41.56%  50.91%      0%
                 3  52.64%  33.94%      0%

    Chance of completing the album with packs alone
      Packs   Cost  Chance
         16  11.20   1.32%
         21  14.70   5.10%
         25  17.50  10.15%
         34  23.80  26.17%
         47  32.90  51.66%
         64  44.80  75.95%
         84  58.80  90.37%
         98  68.60  95.05%
        132  92.40  99.05%

    When to stop buying packs
      Missing in all  Of those, foil          Advice
      up to 2                    any  order the rest
      up to 3              1 or more  order the rest
      up to 4              2 or more  order the rest
      up to 5              3 or more  order the rest
      up to 6              4 or more  order the rest
      otherwise                           buy a pack

    Advice: buy another pack.
      You're missing 15, and the limit on single orders is 6.

    Expected cost of finishing
      Plan               Packs  Singles   Cost
      Follow the advice   6.50     5.68  10.23
      Never order        51.48     0.00  36.04

    Chance of finishing within a budget
      Budget  Follow the advice  Best chance  Never order
        0.50             <0.01%       <0.01%       <0.01%
        7.80              1.96%        4.11%        0.09%
        8.50              8.04%       15.38%        0.19%
        8.80             15.78%       21.69%        0.19%
        9.00             16.72%       27.62%        0.19%
        9.50             40.08%       45.55%        0.35%
       10.20             63.63%       67.40%        0.58%
       10.90             80.12%       82.28%        0.90%
       12.00             90.63%       93.13%        1.85%
       12.40             95.00%       95.83%        1.85%
       14.40             99.43%       99.47%        4.11%
      For the best chance, order the rest as soon as the limit and your money allow.

    """
  expect run("- --budget 9. --budget .5", album) == CommandResult { stdout }
}

const full_stop_table: Str = embed "full_stop_table.txt"

test "--full-table changes only the stop table" with scenarios {
  album = """
    pack price: 1.00
    single price: 0.97
    order limit: 30
    duplicates in a pack: yes
    class plain: 1-7
    class foil: F1-13
    class gold: G1-29
    slots 1: plain
    slots 1: foil
    slots 1: gold
    """
  stdout = """
    Your album
      Class   Stickers  Owned  Missing
      plain          7      0        7
      foil          13      0       13
      gold          29      0       29
      In all        49      0       49

    What the next pack could add
      New stickers  In all  plain  foil  gold
                 0      0%     0%    0%    0%
                 1      0%   100%  100%  100%
                 2      0%     0%    0%    0%
                 3    100%     0%    0%    0%

    Chance of completing the album with packs alone
      Packs    Cost  Chance
         61   61.00   1.18%
         71   71.00   5.49%
         77   77.00  10.29%
         90   90.00  25.49%
        109  109.00  51.17%
        133  133.00  75.57%
        161  161.00  90.19%
        181  181.00  95.04%
        228  228.00  99.03%

    When to stop buying packs
      Missing in all                    Advice
      up to 7                   order the rest
      8 to 29         depends on their classes
      over 29                       buy a pack
      Run this again as the album fills, or add --full-table for every case.

    Advice: buy another pack.
      You're missing 49, and the limit on single orders is 30.

    Expected cost of finishing
      Plan                Packs  Singles    Cost
      Follow the advice   15.06    21.52   35.93
      Never order        115.02     0.00  115.02

    """
  expect run("album.txt", album) == CommandResult { stdout }

  var sections = stdout.split_text("\n\n")
  sections[3] = full_stop_table.trim_end()
  expect run("album.txt --full-table", album) == CommandResult { stdout: sections.join("\n\n") }
}

test "budgets for three classes, with singles so dear that the classes decide" with scenarios {
  set_time_limit(120s)
  album = """
    pack price: 1.00
    single price: 3.00
    order limit: 25
    duplicates in a pack: no
    class common: 1-24
    class foil: F1-9
    class gold: G1-5
    slots 1: common
    slots 1: common 6, foil 3, gold 1
    """
  stdout = """
    Your album
      Class   Stickers  Owned  Missing
      common        24      0       24
      foil           9      0        9
      gold           5      0        5
      In all        38      0       38

    What the next pack could add
      New stickers  In all  common    foil    gold
                 0      0%      0%  70.00%  90.00%
                 1      0%  40.00%  30.00%  10.00%
                 2    100%  60.00%      0%      0%

    Chance of completing the album with packs alone
      Packs    Cost  Chance
         55   55.00   1.09%
         67   67.00   5.39%
         75   75.00  10.60%
         92   92.00  25.98%
        117  117.00  50.24%
        153  153.00  75.08%
        198  198.00  90.14%
        231  231.00  95.04%
        309  309.00  99.01%

    When to stop buying packs
      Missing in all  Of those, foil  Of those, gold          Advice
      up to 5                    any             any  order the rest
      up to 6              2 or more             any  order the rest
      up to 6              1 or more       1 or more  order the rest
      up to 6                    any       2 or more  order the rest
      up to 7              4 or more             any  order the rest
      up to 7              3 or more       1 or more  order the rest
      up to 7              2 or more       2 or more  order the rest
      up to 7                    any       3 or more  order the rest
      up to 8              6 or more             any  order the rest
      up to 8              5 or more       1 or more  order the rest
      up to 8              4 or more       2 or more  order the rest
      up to 8              2 or more       3 or more  order the rest
      up to 8              1 or more       4 or more  order the rest
      up to 8                    any       5 or more  order the rest
      up to 9              8 or more             any  order the rest
      up to 9              7 or more       1 or more  order the rest
      up to 9              6 or more       2 or more  order the rest
      up to 9              4 or more       3 or more  order the rest
      up to 9              3 or more       4 or more  order the rest
      up to 9              1 or more       5 or more  order the rest
      up to 10             9 or more       1 or more  order the rest
      up to 10             8 or more       2 or more  order the rest
      up to 10             6 or more       3 or more  order the rest
      up to 10             5 or more       4 or more  order the rest
      up to 10             3 or more       5 or more  order the rest
      up to 11             8 or more       3 or more  order the rest
      up to 11             7 or more       4 or more  order the rest
      up to 11             5 or more       5 or more  order the rest
      up to 12             7 or more       5 or more  order the rest
      otherwise                                           buy a pack

    Advice: buy another pack.
      You're missing 38, and the limit on single orders is 25.

    Expected cost of finishing
      Plan                Packs  Singles    Cost
      Follow the advice   32.61     7.83   56.10
      Never order        128.95     0.00  128.95

    Chance of finishing within a budget
      Budget  Follow the advice  Best chance  Never order
       45.00              1.61%        6.30%        0.11%
       48.00              7.41%       17.60%        0.25%
       49.00             11.02%       23.21%        0.32%
       52.00             27.43%       44.51%        0.62%
       55.00             48.94%       67.54%        1.09%
       56.00             56.10%       74.30%        1.30%
       60.00             79.46%       92.61%        2.38%
       64.00             92.20%       98.78%        3.92%
       66.00             95.48%       99.61%        4.87%
       70.00             98.62%       99.98%        7.13%
       72.00             99.27%      >99.99%        8.44%
      For the best chance, order the rest as soon as the limit and your money allow.

    """
  expect run("album.txt --budget 55 --budget 70", album) == CommandResult { stdout }
}

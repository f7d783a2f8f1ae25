# Finishing the Sticker Album

This command is for a parent who wants to know what finishing a sticker album will really cost. You
tell it which stickers you have, how the packs are filled and what things cost. It gives your odds
of completing the album from random packs, and says when it becomes cheaper to stop buying packs and
order the missing stickers singly from the publisher.

## An example

Describe your album in a text file. This one is `examples/album.txt`:

    # A half-filled album of 220 stickers.
    pack price: 1.00
    single price: 1.25
    order limit: 50
    duplicates in a pack: no

    class common: 1-200
    class foil: F1-20

    # Four stickers are common, and the fifth is a foil in one pack out of ten.
    slots 4: common
    slots 1: common 9, foil 1

    owned: 1-60, 64, 70-99, 120-140, 177
    owned: F2 F7 F11

From the project's folder, build the program once, and then give it the file:

    stet build
    tmp/main examples/album.txt

It prints this report:

    Your album
      Class   Stickers  Owned  Missing
      common       200    113       87
      foil          20      3       17
      In all       220    116      104

    What the next pack could add
      New stickers  In all  common    foil
                 0   5.13%   5.98%  91.50%
                 1  21.20%  23.03%   8.50%
                 2  34.31%  34.75%      0%
                 3  27.20%  25.66%      0%
                 4  10.55%   9.27%      0%
                 5   1.60%   1.31%      0%

    Chance of completing the album with packs alone
      Packs      Cost  Chance
        293    293.00   1.00%
        368    368.00   5.08%
        415    415.00  10.02%
        510    510.00  25.02%
        644    644.00  50.09%
        817    817.00  75.11%
      1,016  1,016.00  90.05%
      1,159  1,159.00  95.02%
      1,484  1,484.00  99.00%

    When to stop buying packs
      Missing in all  Of those, foil          Advice
      up to 32                   any  order the rest
      up to 33             1 or more  order the rest
      up to 34             2 or more  order the rest
      up to 35             3 or more  order the rest
      up to 36             5 or more  order the rest
      up to 37             6 or more  order the rest
      up to 38             7 or more  order the rest
      up to 39             8 or more  order the rest
      up to 40            10 or more  order the rest
      up to 41            11 or more  order the rest
      up to 42            12 or more  order the rest
      up to 43            13 or more  order the rest
      up to 44            15 or more  order the rest
      up to 45            16 or more  order the rest
      up to 46            17 or more  order the rest
      otherwise                           buy a pack

    Advice: buy another pack.
      You're missing 104, and the limit on single orders is 50.

    Expected cost of finishing
      Plan                Packs  Singles    Cost
      Follow the advice   43.74    42.81   97.25
      Never order        688.04     0.00  688.04

## Reading the report

The advice for today is near the end. Here it's to buy another pack. If you go on following it,
finishing the album will cost 97.25 on average, against 688.04 if you never order. Packs and costs
are counted from now on, and leave out what you've already spent. A sticker that's ordered singly
costs the same in every class, and there's no postage or swapping.

The table for the next pack gives the chance of each number of new stickers, in all and in each
class. The table after it gives the first pack at which your chance of completing the album, with
nothing ordered, reaches 1, 5, 10, 25, 50, 75, 90, 95 and 99 percent.

**The stop table, "When to stop buying packs", gives the advice for later,** so that you needn't run
the command after every pack. Count the stickers that you're missing in all, and those of each class
that has a column. If a row that says "order the rest" fits those counts, stop buying and order all
of the rest at once. If none does, buy another pack.

Say that you're missing 36. If five of them are foils, the row "up to 36, 5 or more" fits, so you
order. If only four are, no such row fits, so you buy a pack. Packs seldom hold a rare sticker, so
the more of those you're missing, the sooner it pays to order.

A table that would be too long is summed up by the number missing in all. Where it says "depends on
their classes", update your file and run the command again, or add `--full-table`.

## Options

| Option | What it does |
|-|-|
| `--packs N` | It also gives the chance of completing with N more packs. It can be repeated. |
| `--budget AMOUNT` | It also gives the chances of finishing for that amount or less. It can be repeated. |
| `--fractions` | It gives the next pack's chances as exact fractions. |
| `--full-table` | It lists every case of when to stop. Otherwise they're summed up if there are over 50, or they're slow to find. |

Give `-` as the file to read standard input. The exit code is 1 for a mistake in the album's file or
an album that's too large to cost or to budget for, 2 for a wrong option or a file that can't be
read, and 3 if the report can't be written.

## Will my budget finish it?

A budget is the money to spend from now on. It's written as a price is, and may be 0. With
`--budget 100`, the report above ends with:

    Chance of finishing within a budget
      Budget  Follow the advice  Best chance  Never order
       86.50              1.08%        4.21%       <0.01%
       89.50              5.61%       13.78%       <0.01%
       90.75             10.12%       20.41%       <0.01%
       93.75             26.64%       42.12%       <0.01%
       97.00             51.17%       67.94%       <0.01%
      100.00             72.83%       85.59%       <0.01%
      100.50             75.11%       87.89%       <0.01%
      103.75             90.21%       96.26%       <0.01%
      106.00             95.32%       98.57%       <0.01%
      110.00             99.02%       99.81%       <0.01%
      For the best chance, order the rest as soon as the limit and your money allow.

There's a row for each budget, and for the least amount at which following the advice reaches 1, 5,
10, 25, 50, 75, 90, 95 and 99 percent. Each column is the chance of completing the album for that
amount or less, packs and singles together.

- **Follow the advice** means that you buy packs until the advice is to order, and then order the
  rest, without regard to your budget.
- **Best chance** is the highest that any way of buying gives. You buy packs until what's missing is
  within the order limit and the money that's left covers it.
- **Never order** means that you buy only the whole packs that the amount pays for, as with
  `--packs`.

The best chance can beat the advice because the advice aims at the lowest cost on average, and
doesn't know your budget. It may buy on when you could already pay for the rest, and bad luck then
takes you over. Or it may order when you can't pay for that, though a lucky pack could still save
you. A budget never changes the advice.

Only a certainty reads 100%, and an impossibility reads <0.01%. Free packs finish any album in the
end, so then every column reads 100%.

## The album's file

Lines come in any order. The prices, the order limit and whether a pack can have duplicates are each
needed once. A `#` starts a comment, which runs to the end of its line.

- **Prices** are digits with up to two decimal places, and no currency sign or mark for thousands.
- **`order limit`** is the most stickers that the publisher will sell you singly, in all. It's 0 if
  you can't order any. It includes those that you've already ordered.
- **`class`** has a one-word name and lists its stickers, which are all equally likely. A sticker is
  a number, with or without letters before it. `ARG1-20` and `ARG1-ARG20` are the same run. If no
  sticker is rarer than another, use just one class.
- **An album has at most eight classes,** counted by name, so make one for each rarity, and not for
  each team or page. More are refused at once, even if the album is complete.
- **Lists of stickers** are separated by commas or spaces, so their numbers have no mark for
  thousands. Write `1-1200`, and not `1-1,200`. In a longer list such as `1-1,200,300`, every comma
  separates stickers. Letters don't carry over a comma, so `F1, 2, 3` has one foil, and two stickers
  without a letter.
- **`slots`** says what so many of a pack's places hold: one class, or one of several, at odds in
  proportion to the whole numbers after their names. Each `slots` line adds its slots to the pack,
  even if it repeats another. A class that no slot can hold is refused.
- **With no duplicates, a class can be named in at most as many slots as it has stickers,** or a
  pack could run out of them. So with four legends, `slots 5: common 99, legend 1` is refused. These
  two lines give as many legends on average:

      slots 4: common
      slots 1: common 95, legend 5

- **`owned`** lists what you have. Leave it out for an empty album.
- **`ordered`** is optional, and lists what you've already ordered singly, as described below.
- **Write sticker 12 as `12`, and not `#12`.** On a `class`, `owned` or `ordered` line, it's a
  mistake if the first `#` is directly followed by a digit, or by letters and then a digit, since
  that may be a sticker or a comment. Letters are A to Z, so `# 12`, `#swapped` and `#café2` are
  comments. A line that starts with `#` is a comment, even if a sticker follows.

A line may end with LF, CR, CR LF, VT, FF, U+0085, U+2028 or U+2029, and a file may mix them.

## Stickers that are on their way

List the stickers that you've ordered from the publisher as you would on an `owned` line. There may
be several such lines, and a sticker that's listed twice counts once.

    ordered: 7, 12-14, F3

An ordered sticker isn't missing, and isn't new when it turns up in a pack. It's paid for, so no
cost or budget includes it. Once it comes, or you find it in a pack, add it to `owned`, and leave it
on `ordered`. Until then it's on its way, and the first table has one more column:

    Your album
      Class   Stickers  Owned  On the way  Missing
      common        20     12           4        4
      foil           4      1           1        2
      In all        24     13           5        6

If nothing's missing, but some are still on their way, the report is just that table and:

    The album will be complete when your order comes.

**Each ordered sticker uses up one of the order limit,** even once it's owned, so don't lower the
limit yourself. With a limit of 50 and the five above, the advice, the stop table, the costs and a
budget's chances allow for 45 more. If you've ordered as many as the limit, or more, they allow for
none.

## What's proved, and what's tested

The advice, the stop table and the next pack's odds are proved right, and so are the chances of
completing with packs alone, but for one shortcut. The expected costs and a budget's chances are
only tested.

The proofs hold for every album. They take as given that each slot chooses its class by its weights,
that a class's stickers are equally likely, and that packs are independent.

Each proof is about one calculation. **Reading your file, passing the right numbers to each
calculation and printing its answer are only tested.** No proof says that the program finishes, or
that it accepts a valid file.

**Proved**

- **No odds are worked out for more than eight classes.** That a ninth is refused at once, and on
  the right line, is only tested.
- **Each sticker is counted as just one of owned, on the way and missing,** and as the right one,
  however often you list it. No sticker is in the album twice, and each owned or ordered one is in
  it.
- **What's left of the limit** is the publisher's limit less all that you've ordered, owned or not,
  and is never below 0. From here on, "the limit" means what's left of it.
- **The next pack's odds are right.** Each mix of classes, and each number of new stickers, has its
  true chance. The chances total exactly one, and none is negative.
- **A promise of no duplicates is kept,** as each sticker is drawn from those that the pack doesn't
  hold yet. The next pack's chances, the advice and the chances of completing are proved for packs
  that are filled in that way. The expected costs and a budget's chances are only tested.
- **The advice** is never to order more than the limit. Within the limit, it's to order the rest
  exactly when that costs no more, on average, than buying a pack and then choosing as well as
  possible, however many packs ahead you plan.
- **The stop table** agrees with the advice, whichever stickers you go on to find, and no row goes
  past the limit. That's so of its short form too, which says "depends on their classes" only where
  the advice does.
- **No chance of completing with packs alone is too high,** before it's rounded to be printed, and
  the packs that are named for a milestone do reach it. If the shortcut below is right, each is also
  within 0.005% of the true chance, and no fewer packs reach the milestone.
- **What a budget pays for is exact.** The most packs that you can buy before an order, and the most
  singles that you can order after each pack, are just what the amount and the limit allow. That the
  chances count those ways of finishing, and no others, is only tested.

**Checked on every run**

- The divisions that put a pack's odds over one denominator leave no remainder. The proofs of the
  odds rely on this check.
- In each state that the expected cost covers, a pack's odds in floating point total one, to within
  a billionth. It leaves out states that are less likely than 1 in 10^20, and the rest still lead to
  a complete album with a chance that's within a billionth of one.
- A budget's first try leaves out states that are less likely than 1 in 10^15. A row is only shown
  if it would be the same with all of their chance added. A second try leaves out those under 1 in
  10^20, and the chances of all that may have happened then total one, to within a billionth.
- A budget's best chance is never below either of the others, and no column falls as the amount
  grows. A chance that rounding left 0.005% too low for that is raised, and any more stops the run.

**Only tested**

- **The chances of completing take a shortcut.** If ten stickers or more are expected to be missing
  after the packs, the chance is taken to be under 0.005%, and is shown as <0.01%. With fewer
  expected, the proofs don't need it. Its reason is that finding one sticker never makes another
  likelier, which is tested on drawn albums. The chances are also tested on both sides of ten, in
  albums of 52 and 980 stickers.
- **You never pay again for an ordered sticker.** It's proved not to be counted as missing. That the
  costs and budgets cover just the missing stickers is only tested.
- **The expected costs** start from a pack's proved odds, but are worked out in floating point,
  which no proof covers. The memory that they take is only tested too.
- **A budget's chances** are only tested, as are which of them are certain, the amounts for the
  milestones, and the time and memory that they take. "Never order" uses the proved chance of
  completing, but that it's for the right number of packs is only tested. So is reading the amount.
- **Reading the file** is only tested. That covers its line ends, stickers, comments, prices, slots
  and settings, and what's said of a mistake, such as a `#` before a sticker.
- **The warnings of a long wait** are only tested. That covers which albums get one at once, and
  that any slow run says that it's still working after five to seven seconds.
- **The report** is only tested to give each table the right numbers, to round and word them
  correctly, and to print the right form of the stop table.

The tests compare the program with a model that follows every single sticker of small albums in
exact fractions, with one that fills a pack slot by slot for up to four classes and five slots, and
with textbook formulas on albums of up to 980 stickers.

## How exact, and how fast

The advice is decided in whole numbers. Each chance is the exact one, rounded to a hundredth of a
percent, so a column of them may not add up to quite 100%. Expected costs are worked out in floating
point and rounded to the cent, or from a hundred million up, to six digits. A budget's first two
chances are in floating point too, so one that's within a billionth of a milestone, or of where its
rounding changes, may fall on either side. Nothing is estimated by sampling.

The expected cost and a budget's chances follow the states that the album is at all likely to pass
through, where a state is a number missing for each class. So their time grows with the product of
those numbers, and with the mixes of classes that a pack can hold. Neither a budget's size nor very
rare stickers make them much slower.

**The times below depend on the machine.** `slow/times.py` measured them on a 2.1 GHz Xeon. On
another machine, the budgets that are given as 15 and 30 seconds took 27 and 49.

They're for the whole run on an empty album, with duplicates or without, and hold for the slots that
are given. Packs are 1.00, singles 0.40 and the limit 50, and the budget is 300. Dear singles are
10.00, with a limit of 1000.

| Classes a, b and so on | Slots | No budget | A budget | With dear singles too |
|-|-|-|-|-|
| 980 | `500: a` | 35 s | | |
| 912, 68 | `4: a` and `1: a 9, b 1` | under 1 s | under 1 s | under 1 s |
| 500, 120, 50 | `1: a 80, b 15, c 5` | under 1 s | 2 s | 8 s |
| | `7: a 80, b 15, c 5` | under 1 s | 3 s | 8 s |
| | `10: a 80, b 15, c 5` | under 1 s | 5 s | 11 s |
| | `19: a 80, b 15, c 5` | 2 s | 13 s | 26 s |
| 160, 110, 80, 50 | `3: a` and `2: a 30, b 45, c 20, d 5` | 1 s | 15 s | 65 s |
| | `1: a 60, b 25, c 10, d 5` | 1 s | 30 s | 170 s |
| | `7: a 60, b 25, c 10, d 5` | 4 s | 100 s | |
| 200, 120, 90, 60, 30 | `4: a` and `1: a 20, b 40, c 25, d 10, e 5` | 10 s | | |

An empty cell wasn't measured. Six classes of 100 are refused, as their expected cost could need
over 100 GB of memory.

The rest of the report is printed before the expected cost. That takes 2 s for the last row, or 8 s
if its five classes have 400 each, and `--full-table` can take far longer. With six to eight classes
it too can take minutes, or run out of memory, which ends with exit code 102. So can large packs
that mix classes.

A budget's section is worked out last, once the rest is printed. With dear singles and a high limit,
each further budget adds about a tenth, and one far above the milestones can add more. The first try
leaves out more of the unlikely states. In the rare album where those could change a row, it's all
worked out again, which takes about three times as long in all. If it won't fit in memory, the
command says so and exits with code 1.

If the album has six classes or more, or a pack has 20 stickers or more and some slot can hold more
than one class, the command says so at once, on standard error, and then goes on:

    album: this may take a long time, as the album has many classes or large packs

Whatever the album, if the command is still working five seconds after it has read the file, it says
this once, on standard error, and goes on:

    album: still working, which can take minutes for a large album

## Working on the program

NOTES.md has the rules that must always hold. This checks the proofs, and runs all of the tests:

    stet prove --thorough
    stet test --thorough --scripts

Without `--thorough`, the scripts run a slower build, and those that time a budget may run out of
time.

In `src/`, `album.stet` reads the file and `report.stet` writes the report. The exact odds and the
advice come from `pack.stet`, `completion.stet`, `advice.stet` and `stop_table.stet`. The expected
cost comes from `forecast.stet`, and a budget's chances from `budget.stet`. Those two use the
floating-point modules in `states/`, which `states/strips.stet` introduces.

A module's tests are beside it, and the tests of the whole command are in `src/command/`. The
scripts in `test/` check the built program's time, memory and answers on large albums.

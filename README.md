# Finishing the Sticker Album

A command that gives the odds of completing a sticker album from random packs, and says when
ordering the missing stickers singly becomes cheaper.

    stet build
    tmp/main examples/album.txt

It prints what's missing, what the next pack could add, the chance of completing the album by number
of packs, a table of when to stop buying, and then:

    Advice: buy another pack.
      You're missing 104, and the limit on single orders is 50.

    Expected cost of finishing
      Plan                Packs  Singles    Cost
      Follow the advice   43.74    42.81   97.25
      Never order        688.04     0.00  688.04

| Option | What it does |
|-|-|
| `--packs N` | Also gives the chance of completing with N more packs. It can be repeated. |
| `--fractions` | Gives the next pack's chances as exact fractions. |
| `--full-table` | Lists every case of when to stop. Otherwise they're summed up if there are over 50, or they're slow to find. |

Give `-` as the file to read standard input. The exit code is 1 for a mistake in the album's file or
an album that's too large to cost, 2 for a wrong option or a file that can't be read, and 3 if the
report can't be written.

## The album's file

    pack price: 1.00
    single price: 1.25
    order limit: 50
    duplicates in a pack: no

    class common: 1-200
    class foil: F1-20

    # Four stickers are common, and the fifth is a foil in one pack out of ten.
    slots 4: common
    slots 1: common 9, foil 1

    owned: 1-60, 64, 70-99, 120-140, 177
    owned: F2 F7 F11

Lines come in any order, and `#` starts a comment. The first four are each needed once.

- **Prices** are digits with up to two decimal places, and no currency sign or mark for thousands.
- **`order limit`** is the most stickers that the publisher will sell you singly, in all. It's 0 if
  you can't order any.
- **`class`** has a one-word name and lists its stickers, which are all equally likely. A sticker is
  a number, with or without letters before it. `ARG1-20` and `ARG1-ARG20` are the same run. If no
  sticker is rarer than another, use just one class.
- **An album has at most eight classes,** counted by name, so make one for each rarity, and not for
  each team or page. More are refused at once, even if the album is complete.
- **Lists of stickers** are separated by commas or spaces, so their numbers have no mark for
  thousands. Write `1-1200`, and not `1-1,200`.
- **`slots`** says what so many of a pack's places hold: one class, or one of several, at odds in
  proportion to the whole numbers after their names.
- **`owned`** lists what you have. Leave it out for an empty album.
- **Write sticker 12 as `12`, and not `#12`.** On a `class` or `owned` line, it's a mistake if the
  first `#` is directly followed by a digit, or by letters and then a digit, since that may be a
  sticker or a comment. `# 12` and `#swapped` are comments.

## How exact, and how fast

The advice is decided in whole numbers. Each chance is the exact one, rounded to a hundredth of a
percent, so a column of them may not add up to quite 100%. Expected costs are worked out in floating
point and rounded to the cent, or from a hundred million up, to six digits.

The expected cost covers every state of the album, which is a number missing for each class. So its
time grows with the product of those numbers, and with the mixes of classes that a pack can hold.

| An empty album of | Time for the expected cost |
|-|-|
| 980 stickers in two classes | under a second |
| 670 in three | a second |
| 400 in four, if two slots can vary in class | under ten seconds |
| 400 in four, if seven slots can each hold any class | two minutes |
| 500 in five, if one slot can vary | five minutes |
| 600 in six | refused, as it needs over a terabyte of memory |

The rest of the report is printed first. With five classes, that takes from a second to about half a
minute, and `--full-table` can take far longer. With six to eight classes it too can take minutes,
or run out of memory, which ends with exit code 102. So can large packs that mix classes.

If the album has six classes or more, or a pack has 20 stickers or more and some slot can hold more
than one class, the command says so at once, on standard error, and then goes on:

    album: this may take a long time, as the album has many classes or large packs

## What's proved, and what's tested

The proofs are about every album, and the numbers that are worked out for it. They start from these
definitions: each slot chooses its class by its weights, a class's stickers are equally likely, a
pack with no duplicates draws from those that it doesn't hold yet, and packs are independent. None
says that the program finishes, or that it accepts a valid file.

**Proved**

- **The number of classes.** An album with more than eight is never accepted, and its packs' odds
  are never started on. The line that's blamed, and how soon, are only tested.
- **What's missing.** No sticker is in the album twice, and each owned one is in it. A class's
  number missing is the number of its stickers that aren't owned, however often one is listed.
  Finding the stickers that the file lists is only tested.
- **The next pack.** Each mix of classes has the chance that the slots give it, and each number of
  new stickers has just its own chance. These total one, and none is negative.
- **No duplicates.** Such a pack always leaves you with at least as many different stickers of each
  class as it held.
- **The advice** is never to order more than the limit. Within the limit, it's to order exactly when
  that costs no more, on average, than buying a pack and then choosing as well as possible, however
  many packs ahead one plans.
- **The stop table.** With any of what's missing still left, a row fits exactly when the advice is
  to order, and no row goes past the limit. The short form's two totals are right too: the advice is
  to order up to the first and to buy past the second, and at each total between, it does depend on
  the classes. Which of the two forms is printed is only tested.
- **The chances of completing.** Before it's rounded to be printed, none is above the true chance,
  and the packs that are named for a milestone do reach it. Each is also within 0.005% of the true
  chance, and no fewer packs reach the milestone, but these two take the shortcut below as given.

**Checked on every run**

- The divisions that put a pack's odds over one denominator leave no remainder. The proofs of the
  odds rely on this check.
- In each state that the expected cost covers, a pack's odds in floating point total one, to within
  a billionth.

**Only tested**

- **The shortcut:** if ten stickers or more are expected to be missing after the packs, the chance
  of completing is under 0.005%, and is shown as <0.01%. With fewer expected, the proofs don't need
  it. Its reason is that finding one sticker never makes another likelier, which is tested on drawn
  albums. The chances are also tested on both sides of ten, in albums of 52 and 980 stickers.
- **The expected costs.** They start from the proved counts, and it's proved that a pack's classes
  can be drawn one at a time. Putting those together in floating point is only tested, and so is
  counting the memory that it takes.
- **Reading the file:** its stickers, comments, prices, slots and settings, and what's said of a
  mistake, such as a `#` before a sticker.
- **The warning of a long wait:** which albums get it, and that it comes within a second.
- **The report:** that each table is given the right numbers, and rounds and words them correctly.

The tests compare the program with a model that follows every single sticker of small albums in
exact fractions, with one that fills a pack slot by slot for up to four classes and five slots, and
with textbook formulas on albums of up to 980 stickers.

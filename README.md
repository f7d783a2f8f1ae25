# Finishing the Sticker Album

A command that gives the odds of completing a sticker album from random packs, and says when
ordering the missing stickers singly becomes cheaper.

    stet build
    tmp/main examples/album.txt

It prints what's missing, what the next pack could add, the chance of completing the album by number
of packs, a table of when to stop buying, and then:

    Advice: buy another pack.
      You're missing 104, and the limit on single orders is 50.

    Expected cost of finishing
      Plan                Packs  Singles    Cost
      Follow the advice   43.74    42.81   97.25
      Never order        688.04     0.00  688.04

| Option | What it does |
|-|-|
| `--packs N` | Also gives the chance of completing with N more packs. It can be repeated. |
| `--fractions` | Gives the next pack's chances as exact fractions. |
| `--full-table` | Lists every case of when to stop. Otherwise more than 50 are summed up. |

Give `-` as the file to read standard input. The exit code is 1 for a mistake in the album's file, 2
for a wrong option or a file that can't be read, and 3 if the report can't be written.

## The album's file

    pack price: 1.00
    single price: 1.25
    order limit: 50
    duplicates in a pack: no

    class common: 1-200
    class foil: F1-20

    # Four stickers are common, and the fifth is a foil in one pack out of ten.
    slots 4: common
    slots 1: common 9, foil 1

    owned: 1-60, 64, 70-99, 120-140, 177
    owned: F2 F7 F11

Lines come in any order, and `#` starts a comment. The first four are each needed once.

- **Prices** have up to two decimal places and no currency sign.
- **`order limit`** is the most stickers that the publisher will sell you singly, in all. It's 0 if
  you can't order any.
- **`class`** has a one-word name and lists its stickers, which are all equally likely. A sticker is
  a number, with or without letters before it. `ARG1-20` and `ARG1-ARG20` are the same run. If no
  sticker is rarer than another, use just one class.
- **`slots`** says what so many of a pack's places hold: one class, or one of several, at odds in
  proportion to the whole numbers after their names.
- **`owned`** lists what you have. Leave it out for an empty album.

## How exact, and how fast

The advice is decided in whole numbers. Each chance is the exact one, rounded to a hundredth of a
percent, so a column of them may not add up to quite 100%. Expected costs are worked out in floating
point and rounded to the cent, or from a hundred million up, to six digits.

The expected cost covers every state of the album, which is a number missing for each class, so its
time grows with the product of those numbers. An empty album of 980 stickers in two classes takes
under a second, and one of 400 in four classes about six seconds. More than five classes can take
minutes or far longer.

## What's proved, and what's tested

Proved, for every album:
- The advice is never to order more stickers than the limit, and no row of the stop table goes past
  it.
- Within the limit, the advice is to order exactly when that costs no more, on average, than buying
  a pack and then choosing as well as possible, however many packs ahead one plans. This takes the
  odds of a pack's classes as given.
- The exact chances of what a pack could add total one, and none is negative. One division that this
  relies on is checked on every run.
- A pack with no duplicates always leaves you with at least as many different stickers of each class
  as it held.

Only tested:
- That each of a pack's chances is the right one, the chances of completing, the expected costs, and
  that the stop table agrees with the advice. They're compared with a model that follows every
  single sticker of small albums in exact fractions, and all but the first with textbook formulas on
  larger albums.
- Reading the file, counting what's missing, and rounding and printing the report.

# Reviews

## 2027-01-07, at e4cfae3

One bug was found, which is of speed. No wrong answer or panic was seen.

### Bug: three classes take minutes if every slot can hold any of them

    pack price: 1.00
    single price: 0.40
    order limit: 50
    duplicates in a pack: yes
    class a: A1-500
    class b: B1-120
    class c: C1-50
    slots 19: a 80, b 15, c 5

**The right answer** is the whole report within seconds. For an empty album of "670 in three",
README.md gives a second for the expected cost, three with a budget, and up to 20 with dear singles.
It says that mixes of classes add time, but unlike its rows for four and five classes, these rows
set no condition on the slots. And seconds would do: a separate program, which samples nothing, got
the same expected costs for this file (113.85 and 276.78) in 0.6 s.

**The program** printed the advice at once, and the expected cost after 4 min 55 s. Standard error
stayed empty, so it looks like a hang. Smaller packs, of sizes that are really sold, are slow too:

| Change to the file | Until the expected cost | Until the end, with `--budget 300` |
|-|-|-|
| `slots 15` | 138 s | 368 s |
| `slots 10` | 32 s | 118 s |
| `slots 7` | 11 s | 53 s |
| `slots 7`, no duplicates, singles at 20, limit 1000 | 13 s | 212 s |
| `slots 5`, no duplicates | 5 s | 31 s |

The table's runs went four at a time on four cores, which adds about a tenth. None gave a warning.

### For the owner to decide

Each of these follows README.md or NOTES.md, but could hurt a user. The costs are for packs of
five with no duplicates at 1.00, singles at 0.40 and a limit of 50.

1. **Should a wrapped list that starts with `#` be refused?** In an album of 670, `owned: 1-400,`
   with `#401-640` on the next line drops those 240 stickers without a word, as the line is a
   comment. The advice is to buy on, for 244.56, when ordering the last 30 costs 12.00.
2. **Should a mark for thousands be caught inside a longer list?** `class c: 1-1,200` is refused,
   but `class c: 1-1,200,F1-20` is read as 22 stickers, and `class c: 1-1 200` as two. The same goes
   for `ordered: 1-1,200,F3`. Only the first table shows it.
3. **Should ordering more than the limit be pointed out?** This is also open in NOTES.md. In an
   album of 670 with `owned: 1-600`, a slip such as `ordered: 601-660` for `601, 660` is accepted.
   The report says that the limit has 0 left, and to buy packs for 391.71, but not that the file has
   60 ordered against a limit of 50.
4. **Should a class that no slot holds be allowed once all of it is ordered?** `class promo: P1-2`
   with `ordered: P1-2` is refused. So stickers that are only sold singly have to be left out, and
   the limit lowered by hand, which README.md says not to do.

### What was tried

- About 16,000 random small files, against a separate model that fills a pack slot by slot and tries
  both choices in every state. They had one to four classes, owned and ordered stickers that
  overlap, free packs and singles, and limits from 0 up. Some 10,000 gave a full report, and the
  rest were complete or rightly refused. Every table agreed, as did the budgets of the 8,700 that
  were small enough to model.
- Budgets of thousands of packs, for an album of 155 with very rare stickers, against a model that
  opens every pack. They agreed.
- The largest prices, limits, weights and sticker numbers, budgets and pack counts of thousands of
  digits, and odd spellings of lists, comments and amounts.
- The example file cut at every byte, doubled, linked, piped, in UTF-16 and with CR line ends, the
  report piped into the program, and a full disk.
- The time for large albums of one to six classes, with packs of up to 350. Three more with four or
  five classes were stopped unfinished after 100 to 280 s, and one after 30 s. Each had warned of
  the wait, and README.md allows for it.

## 2027-01-07, a second review, at e97d633

One more bug was found, which is also of speed. No wrong answer or panic was seen. The code hasn't
changed since the review above, so its bug and its questions still stand.

### Bug: a budget takes minutes for four classes, even if only one or two slots vary

    pack price: 1.00
    single price: 0.40
    order limit: 50
    duplicates in a pack: no
    class a: A1-160
    class b: B1-110
    class c: C1-80
    class d: D1-50
    slots 1: a 60, b 25, c 10, d 5

Run it with `--budget 100`.

**The right answer** is the budget's section within about half a minute. That's what README.md gives
for "400 in four, if two slots can vary in class" with a limit of 50, and it gives about a minute
with dear singles. A separate program, which samples nothing, got the same nine milestones and
chances for following the advice in 0.3 s. It's only for packs of one, and leaves out the other two
columns.

**The program** printed the expected cost after 2 s, and the budget's section after 155 s. Its only
warning was of the expected cost, so nothing says that a longer wait follows. Packs of five are slow
too:

| Change to the file | Until the expected cost | Until the end | README.md's time |
|-|-|-|-|
| `slots 2` | 12 s | 198 s | half a minute |
| `slots 3: a` and `slots 2: a 30, b 45, c 20, d 5` | 25 s | 96 s | half a minute |
| Those five slots, singles at 5, limit 1000 | 29 s | 379 s | about a minute |
| The one slot, singles at 10, limit 1000 | 9 s | stopped at 560 s | about a minute |

The first and last rows were run beside three others, on four cores, and the third beside one. The
file above took 162 s beside three others, so that adds little. Three classes go over too: 300, 220
and 150 stickers with `slots 1: a 70, b 25, c 5`, singles at 10, a limit of 1000 and `--budget 300`
took 52 s, where README.md says up to 20.

### For the owner to decide

None of these breaks README.md or NOTES.md, but each could hurt a user. The first three use the
settings above, with `class common: 1-600`, `class foil: F1-20`, `slots 4: common` and
`slots 1: common 9, foil 1`.

1. **Should `F1, 2, 3` be pointed out?** Swap lists often give the letters just once. With
   `owned: 1-570`, the line `owned: F1, 2, 3, 4, 5, 6` counts one foil, and takes the rest for
   common stickers that are already owned. The advice is to order 49, when 44 are missing.
2. **Should the report say how many stickers a pack has?** A setting that's given twice is refused,
   but a `slots` line that's pasted twice makes a larger pack. With `owned: 1-500`, a second
   `slots 4: common` takes the expected cost from 135.14 to 88.59. The pack's size shows only in the
   number of rows for the next pack.
3. **Should a lone CR end a comment?** In a file with mixed line ends, `owned: 1-400 # first book`,
   a CR and `owned: 401-590` drop 190 stickers without a word. The advice is to buy on, for 209.05,
   when ordering the last 30 costs 12.00. U+2028 also hides the line after it.
4. **Should a few very rare stickers be allowed in any slot?** With no duplicates, four legends and
   `slots 5: common 99, legend 1` are refused, as NOTES.md says, for a pack that would turn up once
   in ten billion. The message doesn't say what to write instead, and README.md has nothing on it.
5. **Should a whole box, entered as one pack, get the warning of a long wait?** It doesn't if no
   slot mixes classes. An empty album of 980 in one class, with duplicates, took 9 s with
   `slots 350`, 21 s with `slots 500` and 92 s with `slots 1000`.

### What was tried

- About 2,700 random files that were larger than the first review's, against a new model. Half had
  five to eight classes, and half had one to four, with up to 900 stickers. They were run with
  `--packs` and `--budget`, and some with `--fractions` or `--full-table`. The next pack, the
  chances of completing, the stop table in both forms, the advice, the costs and the budget's
  milestones all agreed. So did the chances in four of each budget table's rows.
- The time for about 40 other albums: partly filled ones of five classes, packs of one, very rare
  stickers with dear singles, boxes, and 5,000 stickers that were listed one by one.
- Marks for thousands after letters, other countries' marks, invisible characters, class names with
  escapes or wide letters, and odd spellings of slots and options.
- A folder as the file, a file name that isn't UTF-8, each standard stream closed, and a full
  standard error.

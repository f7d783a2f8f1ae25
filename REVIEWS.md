# Reviews

## 2027-01-07, at e4cfae3

One bug was found, which is of speed. No wrong answer or panic was seen.

### Bug: three classes take minutes if every slot can hold any of them

    pack price: 1.00
    single price: 0.40
    order limit: 50
    duplicates in a pack: yes
    class a: A1-500
    class b: B1-120
    class c: C1-50
    slots 19: a 80, b 15, c 5

**The right answer** is the whole report within seconds. For an empty album of "670 in three",
README.md gives a second for the expected cost, three with a budget, and up to 20 with dear singles.
It says that mixes of classes add time, but unlike its rows for four and five classes, these rows
set no condition on the slots. And seconds would do: a separate program, which samples nothing, got
the same expected costs for this file (113.85 and 276.78) in 0.6 s.

**The program** printed the advice at once, and the expected cost after 4 min 55 s. Standard error
stayed empty, so it looks like a hang. Smaller packs, of sizes that are really sold, are slow too:

| Change to the file | Until the expected cost | Until the end, with `--budget 300` |
|-|-|-|
| `slots 15` | 138 s | 368 s |
| `slots 10` | 32 s | 118 s |
| `slots 7` | 11 s | 53 s |
| `slots 7`, no duplicates, singles at 20, limit 1000 | 13 s | 212 s |
| `slots 5`, no duplicates | 5 s | 31 s |

The table's runs went four at a time on four cores, which adds about a tenth. None gave a warning.

### For the owner to decide

Each of these follows README.md or NOTES.md, but could hurt a user. The costs are for packs of
five with no duplicates at 1.00, singles at 0.40 and a limit of 50.

1. **Should a wrapped list that starts with `#` be refused?** In an album of 670, `owned: 1-400,`
   with `#401-640` on the next line drops those 240 stickers without a word, as the line is a
   comment. The advice is to buy on, for 244.56, when ordering the last 30 costs 12.00.
2. **Should a mark for thousands be caught inside a longer list?** `class c: 1-1,200` is refused,
   but `class c: 1-1,200,F1-20` is read as 22 stickers, and `class c: 1-1 200` as two. The same goes
   for `ordered: 1-1,200,F3`. Only the first table shows it.
3. **Should ordering more than the limit be pointed out?** This is also open in NOTES.md. In an
   album of 670 with `owned: 1-600`, a slip such as `ordered: 601-660` for `601, 660` is accepted.
   The report says that the limit has 0 left, and to buy packs for 391.71, but not that the file has
   60 ordered against a limit of 50.
4. **Should a class that no slot holds be allowed once all of it is ordered?** `class promo: P1-2`
   with `ordered: P1-2` is refused. So stickers that are only sold singly have to be left out, and
   the limit lowered by hand, which README.md says not to do.

### What was tried

- About 16,000 random small files, against a separate model that fills a pack slot by slot and tries
  both choices in every state. They had one to four classes, owned and ordered stickers that
  overlap, free packs and singles, and limits from 0 up. Some 10,000 gave a full report, and the
  rest were complete or rightly refused. Every table agreed, as did the budgets of the 8,700 that
  were small enough to model.
- Budgets of thousands of packs, for an album of 155 with very rare stickers, against a model that
  opens every pack. They agreed.
- The largest prices, limits, weights and sticker numbers, budgets and pack counts of thousands of
  digits, and odd spellings of lists, comments and amounts.
- The example file cut at every byte, doubled, linked, piped, in UTF-16 and with CR line ends, the
  report piped into the program, and a full disk.
- The time for large albums of one to six classes, with packs of up to 350. Three more with four or
  five classes were stopped unfinished after 100 to 280 s, and one after 30 s. Each had warned of
  the wait, and README.md allows for it.

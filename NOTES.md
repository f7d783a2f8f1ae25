# Notes

## Open questions
None.

## Rules that must always hold
1. I'm never told to buy a pack when ordering is allowed and cheaper on average, or to order when
   buying on is cheaper.
2. I'm never told to order more stickers than the publisher allows, counting those that I've already
   ordered.
3. The chances of all that one pack could add total exactly one.
4. A pack that's promised to have no duplicates never holds a sticker twice.
5. The chances and costs that I'm shown are the true ones for my album, rounded. A budget's chance
   that's within a billionth of a milestone, or of where its rounding changes, may fall on either
   side.
6. Each sticker that I own counts once, and a mistake in my file is pointed out, not guessed at.
7. A sticker that I write with # directly before it, on a class, owned or ordered line, is never
   silently left out, unless a comment began earlier on that line.
8. An album with more than eight classes is refused at once, whatever its packs hold.
9. No chance of finishing within a budget counts a way of finishing that spends more than the row's
   amount, or orders more than the limit.
10. The best chance is never shown below either of the others, and no column falls as the amount
    grows.
11. A budget never changes the advice or the stop table.
12. Each of the album's stickers is counted as just one of owned, on the way and missing.
13. No cost has me paying again for a sticker that I've ordered.
14. A file gets the same report and messages, whichever line ends it uses or mixes.
15. Once my file is read, I never wait more than seven seconds without either the whole answer or
    word that it's still being worked out.
16. A quicker answer is as exact as before, and no album gets noticeably slower.

## Other rules
- The order limit is a total for the album. So the advice is to order once, when that finishes it.
  Ordered stickers use it up, even once they're owned.
- A file that has ordered more than the limit is accepted, with no more to order.
- If anything has been ordered, and more is missing than can still be, the advice's reason gives
  "what's left of the limit on single orders".
- With no duplicates, a slot picks its class first, by its odds, and then a sticker of that class
  that the pack doesn't hold yet.
- A class that no slot can hold is refused.
- Expected costs and a budget's chances may be floating point, but are never estimated by sampling.
  No advice depends on them.
- Stickers of one class are equally likely, and packs are independent of each other.
- If ordering and buying on cost the same on average, the advice is to order, whose cost is certain.
- A single sticker has the same price in every class. There's no postage, and no swapping.
- Packs and costs are counted from now on, leaving out what's already been spent.
- A sticker's letters may be in either case, and its leading zeros are ignored, so 00 is sticker 0.
  A class's name has to be spelled the same way each time.
- A sticker that's listed twice as owned, or twice as ordered, counts once. One that's in no class,
  or is listed twice in the classes, is refused.
- A mistake in an `owned` list is pointed out before one in an `ordered` list, unless that's a `#`.
- A word such as `1-1,200` or `101,140`, which is a list but also one run or sticker under a million,
  is refused. Among the owned or ordered stickers, it's only refused if the album has that run or
  sticker.
- Letters after a `#` mean A to Z, as in a sticker, so `#café2` and `#Ö4` are comments.
- A `#` that may be a sticker is quoted up to the next space, tab, comma or end of line.
- Several `class` lines with one name make one class.
- A ninth class is pointed out before any mistake in the lists of stickers, the slots or the
  settings, but after one in a heading or a `#`.
- The completion table has a row for the first pack that reaches 1, 5, 10, 25, 50, 75, 90, 95 and 99
  percent.
- 0% and 100% are never the result of rounding, which gives <0.01% and >99.99%.
- An impossible completion, with too few packs to hold what's missing, may read <0.01%.
- An expected cost that's exactly on a half cent may be rounded either way, but for those in the
  owner's examples.
- The stop table covers only the states that this album can still reach. Its short form says
  "depends on their classes" only for totals at which some of those states order and some buy.
- Without `--full-table`, the stop table is also summed up if finding its rows means trying over
  100,000 states, however few rows it has.
- For a complete album, the report only says what's in it, and that it's complete. An album that
  only waits for its order is treated in the same way, but for the last line.
- The warning of many classes or large packs comes before the stickers and settings are read. So a
  complete album gets it too, and so may a file with a mistake, but not one that's refused for a `#`
  or a ninth class.
- "Still working" is said even after another warning, and even if the command is only waiting for
  its report to be read.
- The expected cost is printed last, but for a budget's section. Past 5 million states, standard
  error says that it may take a while. Past 2^48, or if it could need more than about five sixths of
  the computer's memory, it's refused with exit code 1, after the rest of the report.
- A budget is written as a price is, but may have any number of digits. Anything else, or nothing,
  after `--budget` is refused with exit code 2, before the album is read.
- The budget's section is worked out after the rest is printed. If it won't fit in memory, it's
  refused with exit code 1. A complete album has none, nor does one whose expected cost is refused.
- In the budget's section, only a certainty reads 100%, and an impossibility reads <0.01%. With free
  packs, every column reads 100%, from 0.00 up.
- A pack of more than a million stickers is refused, as its odds could never be worked out.

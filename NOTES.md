# Notes

## Open questions
- **Is the limit on single orders for each order, or for the album?** It's taken as the most that
  can ever be ordered for one album. So the advice is to order once, when that finishes the album.
  If the publisher takes any number of orders, give the album's size as the limit.
- **How does "no duplicates" fit with slots that may hold one of several classes?** A slot's class
  is chosen first, by its odds. Its sticker is then one of that class that the pack doesn't hold
  yet. A pack that could need more stickers of a class than there are is refused. That refuses
  `slots 5: common 99, legend 1` if there are four legends. The alternative is for a slot to choose
  again when its class has run out, which makes the odds depend on the order of the slots.
- **How exact is "exact"?** Chances and advice come from whole numbers, and are only rounded to be
  printed. As fractions, expected costs can run to millions of digits, so they're worked out in
  floating point. No advice depends on them.
- **Should an impossible completion read 0%?** With too few packs to hold what's missing, the table
  says <0.01%, which is true but not exact. Only `--packs` can ask for such a row.
- **Can an album have stickers that are never in packs?** A class that no slot can hold is refused,
  as a likely slip. The alternative is to count its stickers as ones that have to be ordered.

## Rules that must always hold
1. I'm never told to buy a pack when ordering is allowed and cheaper on average, or to order when
   buying on is cheaper.
2. I'm never told to order more stickers than the publisher allows.
3. The chances of all that one pack could add total exactly one.
4. A pack that's promised to have no duplicates never holds a sticker twice.
5. The chances and costs that I'm shown are the true ones for my album, rounded.
6. Each sticker that I own counts once, and a mistake in my file is pointed out, not guessed at.
7. A sticker that I write with # directly before it, on a class or owned line, is never silently
   left out, unless a comment began earlier on that line.
8. An album with more than eight classes is refused at once, whatever its packs hold.

## Other rules
- Stickers of one class are equally likely, and packs are independent of each other.
- If ordering and buying on cost the same on average, the advice is to order, whose cost is certain.
- A single sticker has the same price in every class. There's no postage, and no swapping.
- Packs and costs are counted from now on, leaving out what's already been spent.
- A sticker's letters may be in either case, and its leading zeros are ignored, so 00 is sticker 0.
  A class's name has to be spelled the same way each time.
- A sticker that's listed twice as owned counts once. One that's in no class, or is listed twice in
  the classes, is refused.
- A word such as `1-1,200` or `101,140`, which is a list but also one run or sticker under a million,
  is refused. Among the owned stickers, it's only refused if the album has that run or sticker.
- The letters that make a `#` look like a sticker are a sticker's own, A to Z in either case, so
  `#café2` is a comment. The mistake quotes from the `#` up to a space, a tab or a comma.
- Several `class` lines with one name make one class.
- A ninth class is pointed out before any mistake in the lists of stickers, the slots or the
  settings, but after one in a heading or a `#`.
- The completion table has a row for the first pack that reaches 1, 5, 10, 25, 50, 75, 90, 95 and 99
  percent.
- 0% and 100% are never the result of rounding, which gives <0.01% and >99.99%.
- An expected cost that's exactly on a half cent may be rounded either way.
- The stop table covers only the states that this album can still reach. Its short form says
  "depends on their classes" only for totals at which some of those states order and some buy.
- Without `--full-table`, the stop table is also summed up if finding its rows means trying over
  100,000 states, however few rows it has.
- For a complete album, the report only says what's in it, and that it's complete.
- The warning of a long wait comes before the stickers and settings are read. So a complete album
  gets it too, and so may a file with a mistake, but not one that's refused for a `#` or a ninth
  class.
- The expected cost is printed last. Past 5 million states, standard error says that it may take a
  while. Past 2^48, or if it needs more than about five sixths of the computer's memory, it's
  refused with exit code 1, after the rest of the report.
- A pack of more than a million stickers is refused, as its odds could never be worked out.

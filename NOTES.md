# Notes

## Rules that must always hold
1. I'm never told to buy a pack when ordering is allowed and cheaper on average, or to order when
   buying on is cheaper.
2. I'm never told to order more stickers than the publisher allows, counting those that I've already
   ordered.
3. The chances of all that one pack could add total exactly one.
4. A pack that's promised to have no duplicates never holds a sticker twice.
5. The chances and costs that I'm shown are the true ones for my album, rounded. A budget's chance
   that's within a billionth of a milestone, or of where its rounding changes, may fall on either
   side.
6. Each of the album's stickers is counted once, as owned, on the way or missing, and no cost has me
   paying again for one that I've ordered.
7. A mistake in my file is pointed out, not guessed at. So a sticker that I write with # directly
   before it, on a class, owned or ordered line, is never silently left out, unless a comment began
   earlier on that line.
8. An album with more than eight classes is refused at once, whatever its packs hold.
9. No chance of finishing within a budget counts a way of finishing that spends more than the row's
   amount, or orders more than the limit.
10. The best chance is never shown below either of the others, and no column falls as the amount
    grows.
11. A budget never changes the advice or the stop table.
12. A file gets the same report and messages, whichever line ends it uses or mixes.
13. Once my file is read, I never wait more than seven seconds without either the whole answer or
    word that it's still being worked out.

## Other rules

### Reading the file
- A sticker's letters may be in either case, and its leading zeros are ignored, so 00 is sticker 0.
- Several `class` lines with one name make one class. The name has to be spelled the same way each
  time.
- A sticker that's listed twice in the classes is refused, and so is an owned or ordered one that's
  in no class.
- A word such as `1-1,200` or `101,140`, which is a list but also one run or sticker under a
  million, is refused. Among the owned or ordered stickers, it's only refused if the album has that
  run or sticker.
- A `#` that may be a sticker is quoted up to the next space, tab, comma or end of line.
- A pack of more than a million stickers is refused, as its odds could never be worked out.
- A mistake in a heading or a `#` is pointed out first, and then a ninth class, before any other.
  One in an `owned` list comes before one in an `ordered` list.

### The report
- If anything has been ordered, and more is missing than can still be, the advice's reason gives
  "what's left of the limit on single orders".
- 0% and 100% are never the result of rounding, which gives <0.01% and >99.99%. An impossible
  completion, with too few packs to hold what's missing, may read <0.01%.
- An expected cost that's exactly on a half cent may be rounded either way, but for those in the
  owner's examples.
- The stop table covers only the states that this album can still reach. Without `--full-table`,
  it's summed up if finding its rows means trying over 100,000 states, however few rows it has.
- For a complete album, the report only says what's in it, and that it's complete, even with a
  budget.
- A budget may have any number of digits. A `--budget` with a wrong amount, or with none, is refused
  before the album is read. With free packs, the budget's rows start at 0.00.

### Large albums
- The warning of many classes or large packs comes before the stickers and settings are read. So a
  complete album gets it too, and so may a file with a mistake, but not one that's refused for a `#`
  or a ninth class.
- "Still working" is said even after another warning, and even if the command is only waiting for
  its report to be read.
- Past 5 million states, standard error says that the expected cost may take a while. Past 2^48, or
  if it could need more than about five sixths of the computer's memory, it's refused after the rest
  of the report, and there's no section for a budget.

// Why drawing one sticker at a time gives each outcome its share.
part of stock

// The ways to go on from these outcomes of `mix[..from]`, and leave `count` stickers missing.
spec fn Stock.ways_onward(self, mix: [Int], from: Int, outcomes: Tally, count: Int) -> Int {
  outcomes.sum(left => @ways_to_leave(mix, from, left, count))
}

proof fn Stock.onward_after_adding(
  self,
  mix: [Int],
  from: Int,
  before: Tally,
  after: Tally,
  left: [Int],
  ways: Int,
) {
  require after.extends(before, left, ways)
  claim every count: Int {
    @ways_onward(mix, from, after, count)
      == @ways_onward(mix, from, before, count) + ways * @ways_to_leave(mix, from, left, count)
  } by {
    // This holds for any sum over a tally.
    tally.sum_after_adding(
      before,
      after,
      left,
      ways,
      each => @ways_to_leave(mix, from, each, count),
    )
  }
}

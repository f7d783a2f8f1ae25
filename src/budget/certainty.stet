// Whether an amount is certain to finish the album, which is decided in whole numbers.
import big { Nat }
import ../advice { Advisor, Prices }
import ../pack { Pack }
import ./spending

// All that's bought to finish the album.
pub data Purchase { packs: u64, singles: Int }

pub fn Purchase.is_within(self, prices: Prices, amount: Nat) -> Bool {
  claim result == spending.is_allowed(prices, amount, @packs, @singles)

  spending.most_packs(prices, amount, @singles) is some(most)
    and most.compare(Nat.from_u64(@packs)) >= 0
}

// Returns what's missing after the unluckiest pack of each mix. Further packs may all be the same
// as the first, so nothing is certain after them that isn't certain after one.
pub fn unluckiest_states(pack: Pack, missing: [Int]) -> List<List<Int>> {
  pack.mixes.map(mix => List.filled_by(missing.size, class => {
    drawn = mix.classes.count(each => each == class)
    different = if pack.stock.no_duplicates { drawn } else { min(drawn, 1) }
    min(missing[class], pack.stock.sizes[class] - different)
  }))
}

pub fn one_unlucky_pack(pack: Pack, missing: [Int]) -> Purchase {
  singles = unluckiest_states(pack, missing).map(state => state.sum()).max()
  Purchase { packs: 1, singles: singles else panic("a pack has a mix") }
}

// Whether some way of buying is certain to finish for this amount.
pub fn can_be_certain(advisor: Advisor, missing: [Int], amount: Nat) -> Bool {
  sure_ways = [
    Purchase { packs: 0, singles: missing.sum() },
    one_unlucky_pack(advisor.pack, missing),
  ]
  sure_ways.any(purchase => purchase.is_within(advisor.prices, amount))
}

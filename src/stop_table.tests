import ./advice { Prices }
import ./model { Sketch, Terms }
import ./sample_packs { one_of_each, plain_pack }

type Count = Int where 1 <= it <= 8
type Cents = Int where 0 <= it <= 40
type Limit = Int where 0 <= it <= 24

fn all_rows(advisor: Advisor, missing: [Int]) -> List<Row> {
  rows(advisor, missing) else panic("the effort isn't limited")
}

test "the table orders just when that's cheaper, when every plan is costed" (
  sketch: Sketch,
  terms: Terms,
) {
  set_time_limit(120s)
  game = sketch.game()
  found = all_rows(Advisor(game.pack(), terms.prices()), game.count_by_class(game.missing))
  for missing, costs in game.costs(terms) {
    expect found.any(row => row.fits(game.count_by_class(missing))) == costs.says_order()
  }
}

test "the table agrees with the advice in larger albums" (
  missing: [Count; 3],
  owned: [Count; 3],
  pack: Cents,
  single: Cents,
  limit: Limit,
) {
  prices = Prices { pack: advice.Money.units(pack), single: advice.Money.units(single), limit }
  sizes = List.filled_by(3, class => Size(missing[class] + owned[class]))
  advisor = Advisor(one_of_each(sizes), prices)
  found = all_rows(advisor, missing.map(count => Int(count)))
  for a in 0..=missing[0] {
    for b in 0..=missing[1] {
      for c in 0..=missing[2] {
        expect found.any(row => row.fits([a, b, c])) == (advisor.advise([a, b, c]) is :order)
      }
    }
  }
}

test "there's one row if only the limit matters" {
  advisor = Advisor(one_of_each([600, 60, 20]), Prices { pack: 1.00, single: 0.25, limit: 50 })
  expect all_rows(advisor, [600, 60, 20]) == [Row { most_missing: 50, at_least: [0, 0, 0] }]
}

test "that row is found without trying every mix of many classes" {
  advisor =
    Advisor(one_of_each(List.filled(12, 100)), Prices { pack: 1.00, single: 0.25, limit: 50 })
  expect all_rows(advisor, List.filled(12, 100)).map(row => row.most_missing) == [50]
}

test "there's one row for one class" {
  pack = plain_pack(100, 5, no_duplicates: true)
  advisor = Advisor(pack, Prices { pack: 1.00, single: 0.50, limit: 100 })
  expect all_rows(advisor, [90]) == [Row { most_missing: 40, at_least: [0] }]
}

test "rarer stickers are ordered sooner" {
  // Each missing sticker adds 0.10 or 0.05 to what a pack is worth.
  advisor = Advisor(one_of_each([10, 20]), Prices { pack: 0.30, single: 1.00, limit: 5 })
  expect all_rows(advisor, [10, 20]) == [
    Row { most_missing: 3, at_least: [0, 0] },
    Row { most_missing: 4, at_least: [0, 2] },
    Row { most_missing: 5, at_least: [0, 4] },
  ]
}

test "the search gives up just when it needs more effort than it's allowed" {
  // It tries none to five of the rarer class, and finds three rows.
  advisor = Advisor(one_of_each([10, 20]), Prices { pack: 0.30, single: 1.00, limit: 5 })
  expect rows(advisor, [10, 20], Effort { rows: 3, states: 6 }) == all_rows(advisor, [10, 20])
  expect rows(advisor, [10, 20], Effort { rows: 2, states: 6 }) is none
  expect rows(advisor, [10, 20], Effort { rows: 3, states: 5 }) is none
}

// Slow and obvious models of finishing within a budget. Amounts are in cents, and packs aren't
// free.
import big { Nat }
import ./count_model
import ./fraction { Fraction, fraction }
import ./model { Game, SmallLimit, SmallPrice, Terms }

pub type PaidPrice = Int where 1 <= it <= 8
pub type FewPacks = Int where 0 <= it <= 3

// Terms on which packs aren't free.
pub data Paid { pack: PaidPrice, single: SmallPrice, limit: SmallLimit }

pub fn Paid.terms(self) -> Terms { Terms { pack: @pack, single: @single, limit: @limit } }

pub fn cents(amount: Int) -> Nat { Nat.from_u64(u64(amount)) }

// What a plan does when some stickers are missing and some money is left. One that gives up has
// decided to order more than it can pay for.
type Move = finish | buy | give_up

fn move_for(terms: Terms, missing: Int, money: Int, wants_to_order: Bool) -> Move {
  if missing == 0 or (wants_to_order and can_order(terms, missing, money)) { return :finish }
  if wants_to_order or money < terms.pack { :give_up } else { :buy }
}

pub fn can_order(terms: Terms, missing: Int, money: Int) -> Bool {
  missing <= terms.limit and missing * terms.single <= money
}

// Follows every single sticker, in exact fractions. `orders` is given the missing stickers and the
// money that's left.
pub fn exact_chance(
  game: Game,
  terms: Terms,
  amount: Int,
  orders: fn([Int], Int) -> Bool,
) -> Fraction {
  packs = game.possible_packs()
  var albums = Map.of_pairs([(game.missing, fraction(1))]), money = amount, finished = fraction(0)
  while not albums.is_empty() {
    var next = Map<List<Int>, Fraction>()
    for missing, chance in albums {
      match move_for(terms, missing.size, money, orders(missing, money)) {
        :finish => finished = finished.plus(chance)
        :give_up => {}
        :buy => for left, step in model.after_pack(packs, missing) {
          edit total = next.get_or_insert(left, fraction(0))
          total = total.plus(chance.times(step))
        }
      }
    }

    albums = next
    money -= terms.pack
  }

  finished
}

// Returns the chance with each amount from 0 to `most`, by working back from the last cent.
// `orders` is given the number missing in each class, and the money that's left.
pub fn chances_by_amount(
  game: Game,
  missing: [Int],
  terms: Terms,
  most: Int,
  orders: fn([Int], Int) -> Bool,
) -> List<F64> {
  states = count_model.states_within(missing)
  positions = Map.of_pairs(List.filled_by(states.size, at => (states[at], at)))
  steps = states.map(
    state => count_model.after_pack(game, state).map((left, step) => (positions[left], step))
  )

  var by_money = List<List<F64>>()
  for money in 0..=most {
    by_state = List.filled_by(states.size, at => {
      match move_for(terms, states[at].sum(), money, orders(states[at], money)) {
        :finish => 1.0
        :give_up => 0.0
        :buy => steps[at].map(((left, step)) => step * by_money[money - terms.pack][left]).sum()
      }
    })

    by_money.push(by_state)
  }

  by_money.map(by_state => by_state[states.size - 1])
}

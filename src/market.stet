// What a basket sells for. The best buyers come early, and drift away as the day goes on.
import ./sea { ticks_per_second }

pub const best_price = 10
const worst_price = 3

const first_drop = 40 * ticks_per_second
const between_drops = 15 * ticks_per_second

pub fn price(now: Int) -> Int {
  claim worst_price <= result <= best_price

  if now < first_drop { return best_price }
  max(best_price - 1 - (now - first_drop) / between_drops, worst_price)
}

pub proof fn later_never_pays_more(earlier: Int, later: Int) {
  require earlier <= later

  claim price(later) <= price(earlier)
}

// How many ticks remain at this price, or none if it can't fall any further.
pub fn ticks_until_drop(now: Size) -> Int? {
  claim (result is none) == (price(now) == worst_price)
  claim if result is some(ticks) {
    price(now + ticks - 1) == price(now) and price(now + ticks) == price(now) - 1
  }

  if now < first_drop { return first_drop - now }
  if price(now) == worst_price { return none }
  between_drops - (now - first_drop) % between_drops
}

expect [0, 799, 800, 1099, 1100, 2599, 2600, 9000].map(price) == [10, 10, 9, 9, 8, 4, 3, 3]

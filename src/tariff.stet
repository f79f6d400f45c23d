// What storage costs the group as a whole.
import json { Json }

// Dollars for keeping a gigabyte, 10^9 bytes, for a month.
pub type Price = Decimal(6) where 0 <= it <= 100_000

// Millionths of a dollar for each 10^9 bytes, times bytes, is a count of 10^-15 dollars.
pub type Femtodollars = i128

// The price of the bytes from `from_bytes` up to where the next tier begins.
pub data Tier { from_bytes: Size, price: Price }

pub type Tiers = List<Tier>
  where are_discounts(it),
    "must start at 0 bytes, with each tier starting higher and costing no more than the last"

pub data Tariff is Json { tiers: Tiers }

fn are_discounts(tiers: [Tier]) -> Bool {
  tiers.size > 0 and tiers[0].from_bytes == 0 and every i in 1..tiers.size {
    tiers[i - 1].from_bytes < tiers[i].from_bytes and tiers[i - 1].price >= tiers[i].price
  }
}

// The cost of keeping `bytes` for a whole month. Each tier prices only the bytes that fall in it,
// so crossing a threshold never makes the bill drop.
pub fn Tariff.monthly_cost(self, bytes: Size) -> Femtodollars {
  claim 0 <= result <= @list_cost(bytes)

  var cost: i128 = 0, unpriced = bytes
  for tier in reverse @tiers {
    invariant 0 <= unpriced <= bytes and 0 <= cost <= (bytes - unpriced) * @tiers[0].price.units

    if unpriced <= tier.from_bytes { continue }
    cost += i128(unpriced - tier.from_bytes) * tier.price.units
    unpriced = tier.from_bytes
  }

  cost
}

// What that would be with no volume discount.
pub fn Tariff.list_cost(self, bytes: Size) -> Femtodollars { i128(bytes) * @tiers[0].price.units }

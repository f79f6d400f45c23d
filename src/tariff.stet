// What storage costs the group as a whole.
import json { Json }

// Dollars for keeping a gigabyte, 10^9 bytes, for a month.
pub type Price = Decimal(6) where 0 <= it <= 100_000

// Millionths of a dollar for each 10^9 bytes, times bytes, is a count of 10^-15 dollars.
pub type Femtodollars = i128

// The price of the bytes from `from_bytes` up to where the next tier begins.
pub data Tier { from_bytes: Size, price: Price }

pub type Tiers = List<Tier>
  where are_discounts(it),
    "must start at 0 bytes, with each tier starting higher and costing no more than the last"

pub data Tariff is Json { tiers: Tiers }

fn are_discounts(tiers: [Tier]) -> Bool {
  tiers.size > 0 and tiers[0].from_bytes == 0 and every i in 1..tiers.size {
    tiers[i - 1].from_bytes < tiers[i].from_bytes and tiers[i - 1].price >= tiers[i].price
  }
}

// The cost of keeping `bytes` for a whole month. Each tier prices only the bytes that fall in it,
// so crossing a threshold never makes the bill drop.
pub fn Tariff.monthly_cost(self, bytes: Size) -> Femtodollars {
  claim result == @cost_by_byte(bytes)
  claim 0 <= result <= @list_cost(bytes)

  var cost: i128 = 0, unpriced = bytes
  for at, tier in reverse @tiers {
    // The bytes above `unpriced` have been priced.
    invariant cost == @cost_by_byte(bytes) - @cost_by_byte(unpriced)
    invariant every later in at..@tiers.size { unpriced <= @tiers[later].from_bytes }
    invariant 0 <= unpriced <= bytes and 0 <= cost <= (bytes - unpriced) * @tiers[0].price.units

    if unpriced <= tier.from_bytes { continue }
    proof same_price(self, at, unpriced)
    cost += i128(unpriced - tier.from_bytes) * tier.price.units
    unpriced = tier.from_bytes
  }

  cost
}

// The same, a byte at a time.
pub spec fn Tariff.cost_by_byte(self, bytes: Int) -> Int {
  if bytes <= 0 { 0 } else { @cost_by_byte(bytes - 1) + @price_of_byte(bytes - 1) }
}

// A byte is in the last tier that starts at or before it.
spec fn Tariff.price_of_byte(self, byte: Int) -> Int {
  at = @tiers.find_last_where(tier => tier.from_bytes <= byte) else return 0
  @tiers[at].price.units
}

proof fn same_price(tariff: Tariff, at: Int, end: Int) {
  require 0 <= at < tariff.tiers.size and tariff.tiers[at].from_bytes <= end
  require every later in at + 1..tariff.tiers.size { end <= tariff.tiers[later].from_bytes }
  decreases end

  spec tier = tariff.tiers[at]
  claim tariff.cost_by_byte(end)
    == tariff.cost_by_byte(tier.from_bytes) + (end - tier.from_bytes) * tier.price.units

  if end > tier.from_bytes { same_price(tariff, at, end - 1) }
}

// What that would be with no volume discount.
pub fn Tariff.list_cost(self, bytes: Size) -> Femtodollars { i128(bytes) * @tiers[0].price.units }

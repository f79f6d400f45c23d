const gigabyte = 1_000_000_000
const dollar = 1_000_000_000_000_000

// At this price, 3,100 bytes cost a cent a day in a month of 31 days.
pub const flat = Tariff { tiers: [Tier { from_bytes: 0, price: 100_000 }] }

fn example() -> Tariff {
  Tariff {
    tiers: [
      Tier { from_bytes: 0, price: 3 },
      Tier { from_bytes: 10 * gigabyte, price: 2 },
      Tier { from_bytes: 20 * gigabyte, price: 0.5 },
    ],
  }
}

expect example().monthly_cost(0) == 0
expect example().monthly_cost(10 * gigabyte) == 30 * dollar
expect example().monthly_cost(11 * gigabyte) == 32 * dollar
expect example().monthly_cost(30 * gigabyte) == 55 * dollar
expect example().list_cost(30 * gigabyte) == 90 * dollar

test "one more byte costs the price of its own tier" (bytes: Size) {
  for size in [bytes / 2, 10 * gigabyte - 1, 10 * gigabyte, 20 * gigabyte - 1, 20 * gigabyte] {
    tier = example().tiers.last_where(it => it.from_bytes <= size) else panic("one starts at 0")
    expect example().monthly_cost(size + 1) - example().monthly_cost(size) == tier.price.units
  }
}

test "tiers that aren't a volume discount are refused" {
  tiers = each(
    `[]`,
    `[{"from_bytes":1,"price":1}]`,
    `[{"from_bytes":0,"price":-1}]`,
    `[{"from_bytes":0,"price":0.0000001}]`,
    `[{"from_bytes":0,"price":2},{"from_bytes":0,"price":1}]`,
    `[{"from_bytes":0,"price":1},{"from_bytes":5,"price":2}]`,
  )
  expect json.try_decode<Tariff>("\{\"tiers\":{tiers}}") is none
}

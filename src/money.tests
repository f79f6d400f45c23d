expect in_dollars(1_500_000_000_007) == "1.500000000007"
expect in_dollars(-5_000_000_000) == "-0.005000000000"

expect from_dollars("1.500000000007") == 1_500_000_000_007
expect from_dollars(each("", "1", "1.5", "-0.005000000000")) is none

test "an amount is read back exactly" (cents: Size, rest: u32) {
  amount = i128(cents) * picodollars_per_cent + rest
  expect from_dollars(in_dollars(amount)) == amount
}

expect apportion(100, [1, 1, 1]) == [34, 33, 33]
expect apportion(2, [1, 1, 1]) == [1, 1, 0]
expect apportion(10, [1, 2, 0, 4]) == [1, 3, 0, 6]
expect apportion(1, [0, 5, 5]) == [0, 1, 0]
expect apportion(0, [0, 0]) == [0, 0]
expect apportion(0, []) == []

test "a billion dollars is divided by weights that don't fit in an Int" {
  weight = i128(1_000_000_000_000) * 500_000_000
  expect apportion(100_000_000_001, [weight, weight + 1]) == [50_000_000_000, 50_000_000_001]
}

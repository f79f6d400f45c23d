// Amounts of money, and the one place where a bill is rounded into charges.
part proofs/money

pub type Usd = Decimal(2)

// A picture costs far less than a cent a day, so shares are kept in units of 10^-12 dollars.
pub type Picodollars = i128

pub const picodollars_per_cent = 10_000_000_000

// Writes an amount in dollars, with all twelve places.
pub fn in_dollars(amount: Picodollars) -> Text {
  dollar = 100 * picodollars_per_cent
  sign = if amount < 0 { "-" } else { "" }
  "{sign}{amount.abs() / dollar}.{Int(amount.abs() % dollar).zero_pad(12)}"
}

// Reads what `in_dollars` wrote, for an amount that isn't negative.
pub fn from_dollars(text: Str) -> Picodollars? {
  (dollars, rest) = text.cut('.')
  places = try rest
  if places.size != 12 { return none }
  i128(try dollars.to_u64()) * 100 * picodollars_per_cent + i128(try places.to_u64())
}

// Divides `cents` in proportion to `weights`, by the method of largest remainders. Each share is
// first rounded down. The cents that are left go to the shares that lost the most by that, and in
// a tie to the earlier one.
pub fn apportion(cents: Int, weights: [i128]) -> List<Int> {
  require cents >= 0 and weights.all(weight => weight >= 0)
  require cents == 0 or weights.any(weight => weight > 0)

  claim is_apportioned(cents, weights, result)

  whole = weights.sum()
  if cents == 0 { return List.filled(weights.size, 0) }

  // What each one's exact share is above what they pay, in units of 1 / whole of a cent.
  var unpaid = List<i128>(), shares = List<Int>()
  for at, weight in weights {
    invariant shares.size == at and unpaid.size == at
    invariant every i in 0..at {
      unpaid[i] == cents * weights[i] - shares[i] * whole
        and 0 <= unpaid[i] < whole
        and shares[i] >= 0
    }

    invariant unpaid.sum() == cents * weights[..at].sum() - shares.sum() * whole

    exact = weight * cents
    shares.push(Int(exact / whole))
    unpaid.push(exact % whole)
  }

  var left = cents - shares.sum()
  while left > 0 {
    invariant shares.size == weights.size and unpaid.size == weights.size
    invariant left >= 0 and left == cents - shares.sum() and unpaid.sum() == left * whole
    invariant every i in 0..weights.size {
      unpaid[i] == cents * weights[i] - shares[i] * whole
        and -whole < unpaid[i] < whole
        and shares[i] >= 0
    }

    invariant every i in 0..weights.size {
      every j in 0..weights.size { is_in_turn(unpaid[i], unpaid[j], whole, i < j) }
    }

    next = first_largest(unpaid)
    shares[next] += 1
    unpaid[next] -= whole
    left -= 1
  }

  shares
}

// Whether `shares` is the split by largest remainders.
pub spec fn is_apportioned(cents: Int, weights: [i128], shares: [Int]) -> Bool {
  whole = weights.sum()
  shares.size == weights.size
    and shares.sum() == cents
    // Everyone is less than a cent from their exact share, and whoever used nothing pays nothing.
    and every i in 0..weights.size {
      shares[i] >= 0
        and if weights[i] == 0 {
          shares[i] == 0
        } else {
          -whole < cents * weights[i] - shares[i] * whole < whole
        }
    }
    // Nobody gets a leftover cent ahead of a larger remainder, or an equal and earlier one.
    and every i in 0..weights.size {
      every j in 0..weights.size {
        is_in_turn(
          cents * weights[i] - shares[i] * whole,
          cents * weights[j] - shares[j] * whole,
          whole,
          i < j,
        )
      }
    }
}

// Those conditions leave no choice, so leftover cents always fall the same way.
pub proof fn only_one_split(cents: Int, weights: [i128], a: [Int], b: [Int]) {
  require is_apportioned(cents, weights, a) and is_apportioned(cents, weights, b)

  claim a == b

  never_more(cents, weights, a, b)
}

// A share that was rounded up has a negative amount unpaid, and its remainder was `whole` more.
spec fn is_in_turn(unpaid: Int, other_unpaid: Int, whole: Int, is_earlier: Bool) -> Bool {
  if unpaid < 0 and other_unpaid >= 0 {
    unpaid + whole > other_unpaid or (unpaid + whole == other_unpaid and is_earlier)
  } else {
    true
  }
}

fn first_largest(amounts: [i128]) -> Int {
  require not amounts.is_empty()

  claim 0 <= result < amounts.size
  claim every i in 0..amounts.size { amounts[i] <= amounts[result] }
  claim every i in 0..result { amounts[i] < amounts[result] }
  claim if amounts.sum() > 0 { amounts[result] > 0 }

  var best = 0
  for at, amount in amounts {
    if amount > amounts[best] { best = at }
  }

  best
}

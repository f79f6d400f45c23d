// Lemmas for the claims in money.stet.
part of money

proof fn never_more(cents: Int, weights: [i128], a: [Int], b: [Int]) {
  require is_apportioned(cents, weights, a) and is_apportioned(cents, weights, b)

  claim every i in 0..a.size { a[i] <= b[i] }

  // If `a` gave one title more, it would give another less, and each would be ahead of the other.
  prove every i in 0..a.size {
    every j in 0..a.size { a[i] <= b[i] or a[j] >= b[j] }
  }
}

// Lemmas for the claims in money.stet.
part of money

proof fn never_more(cents: Int, weights: [i128], a: [Int], b: [Int]) {
  require is_apportioned(cents, weights, a) and is_apportioned(cents, weights, b)

  claim every i in 0..a.size { a[i] <= b[i] }

  // If `a` gave one title more, it would give another less, and each would be ahead of the other.
  prove every i in 0..a.size {
    every j in 0..a.size { a[i] <= b[i] or a[j] >= b[j] }
  } by {
    no_trade(cents * weights[i], cents * weights[j], a[i], a[j], b[i], b[j], weights.sum(), i, j)
  }

  equal_sums(a, b)
}

proof fn no_trade(
  due: Int,
  other_due: Int,
  a: Int,
  other_a: Int,
  b: Int,
  other_b: Int,
  whole: Int,
  i: Int,
  j: Int,
) {
  require a == b or (-whole < due - a * whole < whole and -whole < due - b * whole < whole)
  require other_a == other_b
    or (-whole < other_due - other_a * whole < whole
      and -whole < other_due - other_b * whole < whole)
  require is_in_turn(due - a * whole, other_due - other_a * whole, whole, i < j)
  require is_in_turn(other_due - other_b * whole, due - b * whole, whole, j < i)

  claim a <= b or other_a >= other_b
}

proof fn equal_sums(a: [Int], b: [Int]) {
  require a.size == b.size

  claim if every i in 0..a.size { a[i] >= b[i] } { a.sum() > b.sum() or a == b }
}

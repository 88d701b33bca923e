// A fact about sums that several proofs use.

// A sum can be taken in any order that has each index once, and may leave out the zeros.
pub proof fn sum_in_any_order(values: [Int], order: [Size]) {
  require every index in order { index < values.size }
  require every j in 0..order.size {
    every i in 0..j { order[i] != order[j] }
  }

  require every index in 0..values.size { order.has(index) or values[index] == 0 }
  decreases order.size
  claim values.sum() == order.sum(index => values.get(index) else 0)

  if order.last() is some(last) {
    rest = values.with_item_at(last, 0)
    earlier = order[..order.size - 1]
    sum_in_any_order(rest, earlier)
  }
}

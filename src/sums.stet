// A fact about sums, for the proofs that a ranking depends only on the counts.

pub spec fn has_no_repeats<T: Exact>(items: [T]) -> Bool {
  every later in 0..items.size {
    every earlier in 0..later { not identical(items[earlier], items[later]) }
  }
}

// Two lists have the same sum if they differ only in their order, and in items that add nothing.
pub proof fn ignores_order_and_zeros<T: Exact>(a: [T], b: [T], amount: fn(T) -> Int) {
  require has_no_repeats(a) and has_no_repeats(b)
  require every x in a {
    amount(x) == 0 or any y in b { identical(x, y) }
  }

  require every y in b {
    amount(y) == 0 or any x in a { identical(x, y) }
  }

  decreases a.size
  claim a.sum(amount) == b.sum(amount)

  if a.last() is some(last) {
    if b.find_where(y => identical(y, last)) is some(at) {
      ignores_order_and_zeros(a[..a.size - 1], b.without(at), amount)
    } else {
      ignores_order_and_zeros(a[..a.size - 1], b, amount)
    }
  }
}

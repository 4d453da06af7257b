// A fact about sums that the proofs share.

// Two lists without repeats have the same sum, if each has all of the other's items that count.
pub proof fn same_items<T: Exact>(a: [T], b: [T], amount: fn(T) -> Int) {
  require a.all_distinct(it => it) and b.all_distinct(it => it)
  require every item in a { amount(item) == 0 or b.has(item) }
  require every item in b { amount(item) == 0 or a.has(item) }
  claim a.sum(amount) == b.sum(amount)

  // Take one item at a time out of both lists.
  if a.last() is some(last) {
    spec rest = a[..a.size - 1]
    if b.find(last) is some(at) {
      sum_without(b, at, amount)
      same_items(rest, b.without(at), amount)
    } else {
      same_items(rest, b, amount)
    }
  }
}

// Lemmas that tell an item's place in a sorted list by counting. None of this runs.

pub spec fn count_up_to(amounts: [F64], limit: F64) -> Int {
  amounts.count(amount => amount <= limit)
}

pub proof fn reordering_keeps_count<T: Exact>(one: [T], other: [T], passes: fn(T) -> Bool) {
  require is_permutation(one, other)
  claim one.count(passes) == other.count(passes)
}

// If the items that pass a test come first, their count says where they end.
pub proof fn counts_a_prefix<T: Exact>(items: [T], passes: fn(T) -> Bool) {
  require every j in 0..items.size, i in 0..j { passes(items[i]) or not passes(items[j]) }
  claim every at, item in items { passes(item) == (at < items.count(passes)) }

  if items.size > 0 { counts_a_prefix(items[..items.size - 1], passes) }
}

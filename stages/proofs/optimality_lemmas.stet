// Lemmas for the laws in optimality.stet.
part of optimality

// A beaten group has parts, so going down leads to an unbeaten one.
proof fn overlaps_a_chosen_group(chosen: [Group], groups: [Group], at: Int) {
  require are_nested(groups), every group in groups { group.persistence >= 0.0 }
  require are_most_persistent(chosen, groups), 0 <= at < groups.size
  decreases at
  claim any kept in chosen { kept.span.overlaps(groups[at].span) }

  if parts(groups, at).first() is some(part) {
    overlaps_a_chosen_group(chosen, groups, part)
  } else {
    prove best_inside(groups, at) == 0.0
    prove with_rounding(groups[at]) >= 0.0
    is_in_a_chosen_group(chosen, groups, at)
  }
}

// Going up from an unbeaten group leads to a chosen one.
proof fn is_in_a_chosen_group(chosen: [Group], groups: [Group], at: Int) {
  require are_most_persistent(chosen, groups), 0 <= at < groups.size, is_unbeaten(groups, at)
  decreases groups.size - at
  claim any kept in chosen { kept.span.contains(groups[at].span) }

  prove every outer in at + 1..groups.size {
    if is_inside(groups, at, outer) and is_unbeaten(groups, outer) {
      any kept in chosen { kept.span.contains(groups[outer].span) }
    }
  } by {
    is_in_a_chosen_group(chosen, groups, outer)
  }
}

spec fn are_at_most(lower: [F64], upper: [F64]) -> Bool {
  lower.size == upper.size and every at in 0..lower.size { 0.0 <= lower[at] <= upper[at] }
}

proof fn each_is_at_most_its_best(groups: [Group], picks: [Int], count: Int) {
  require 0 <= count <= groups.size <= Size.max_items(),
    every group in groups { group.persistence >= 0.0 }
  claim are_at_most(picked_of_each(groups, picks, count), best_of_each(groups, count))

  if count > 0 {
    at = count - 1
    each_is_at_most_its_best(groups, picks, at)
    total_of_parts_grows(groups, at, picked_of_each(groups, picks, at), best_of_each(groups, at))
  }
}

proof fn each_reaches_its_best(groups: [Group], count: Int) {
  spec picks = best_picks(groups, groups.size)

  require 0 <= count <= groups.size <= Size.max_items(),
    every group in groups { group.persistence >= 0.0 }

  claim are_at_most(best_of_each(groups, count), picked_of_each(groups, picks, count))

  if count > 0 {
    at = count - 1
    each_reaches_its_best(groups, at)
    total_of_parts_grows(groups, at, best_of_each(groups, at), picked_of_each(groups, picks, at))
  }
}

// Neither sorting nor rounding can make larger amounts add up to less.
proof fn total_of_parts_grows(groups: [Group], at: Int, lower: [F64], upper: [F64]) {
  spec less = of_parts(groups, at, lower)
  spec more = of_parts(groups, at, upper)

  require 0 <= at <= Size.max_items(), are_at_most(lower, upper)

  claim 0.0 <= total(less) <= total(more)

  prove every k, part in parts(groups, at) { 0.0 <= less[k] <= more[k] } by {
    converting_grows(
      lower.get(part) else 0.0,
      upper.get(part) else 0.0,
      unit_of(groups, part),
      unit_of(groups, at),
    )
  }

  prove every rank in 0..less.size { 0.0 <= ascending(less)[rank] <= ascending(more)[rank] } by {
    sorting_keeps_at_most(less, more, rank)
  }

  sum_grows(ascending(less), ascending(more))
}

proof fn converting_grows(less: F64, more: F64, from: units.Unit, to: units.Unit) {
  require 0.0 <= less <= more
  claim 0.0 <= units.convert(less, from, to) <= units.convert(more, from, to)
}

proof fn sorting_keeps_at_most(lower: [F64], upper: [F64], rank: Int) {
  require are_at_most(lower, upper), 0 <= rank < lower.size <= Size.max_items()
  claim 0.0 <= ascending(lower)[rank] <= ascending(upper)[rank]

  limit = ascending(upper)[rank]
  ranks_by_count(lower, rank, limit)
  ranks_by_count(upper, rank, limit)
}

proof fn ranks_by_count(amounts: [F64], rank: Int, limit: F64) {
  spec sorted = ascending(amounts)

  require 0 <= rank < amounts.size <= Size.max_items(), every amount in amounts { amount >= 0.0 }

  claim sorted[rank] >= 0.0
  claim (sorted[rank] <= limit) == (count_up_to(amounts, limit) > rank)

  ranks.reordering_keeps_count(sorted, amounts, amount => amount <= limit)
  ranks.counts_a_prefix(sorted, amount => amount <= limit)
}

proof fn sum_grows(lower: [F64], upper: [F64]) {
  require are_at_most(lower, upper)
  claim 0.0 <= sum_in_order(lower) <= sum_in_order(upper)

  if lower.size > 0 {
    last = lower.size - 1
    sum_grows(lower[..last], upper[..last])
    adding_grows(sum_in_order(lower[..last]), sum_in_order(upper[..last]), lower[last], upper[last])
  }
}

proof fn adding_grows(a: F64, more_than_a: F64, b: F64, more_than_b: F64) {
  require 0.0 <= a <= more_than_a, 0.0 <= b <= more_than_b
  claim 0.0 <= a + b <= more_than_a + b <= more_than_a + more_than_b
}

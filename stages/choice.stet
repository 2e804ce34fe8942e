// Defines which groups are the most persistent, for the claims. None of this runs.
//
// A group is known by its index in a Hierarchy's groups, where it comes after those inside it.
import ./hierarchy { Group }

// These are just the unbeaten groups that aren't inside another unbeaten one.
pub spec fn are_most_persistent(chosen: [Group], groups: [Group]) -> Bool {
  (every kept in chosen {
    any at in 0..groups.size { is_chosen(groups, at) and identical(kept, groups[at]) }
  })
    and every at in 0..groups.size {
      if is_chosen(groups, at) {
        any kept in chosen { identical(kept, groups[at]) }
      }
    }
}

pub spec fn is_chosen(groups: [Group], at: Int) -> Bool {
  is_unbeaten(groups, at) and every outer in at + 1..groups.size {
    not (is_inside(groups, at, outer) and is_unbeaten(groups, outer))
  }
}

// No choice of the groups inside it outlasts it.
pub spec fn is_unbeaten(groups: [Group], at: Int) -> Bool {
  opaque
  groups.get(at) is some(group) and best_inside(groups, at) <= with_rounding(group)
}

// A group's persistence, with as much added as rounding could explain.
pub spec fn with_rounding(group: Group) -> F64 {
  group.persistence * (1.0 + F64(group.span.end - group.span.start + 8) * F64.epsilon())
}

// The most persistence that can be had inside a group, by keeping or breaking up each of its parts.
pub spec fn best_inside(groups: [Group], at: Int) -> F64 {
  decreases (at, 1)

  bests = best_of_each(groups, at)
  total(parts(groups, at).map(part => bests.get(part) else 0.0))
}

// The most that can be had from each of the first `count` groups, whole or broken up.
pub spec fn best_of_each(groups: [Group], count: Int) -> [F64] {
  decreases (count, 0)

  last = groups.get(count - 1) else return []
  best_of_each(groups, count - 1) + [max(last.persistence, best_inside(groups, count - 1))]
}

// The groups that a group splits into.
pub spec fn parts(groups: [Group], at: Int) -> [Int] {
  claim every part in result { is_inside(groups, part, at) }

  outermost(groups, at).filter(part => is_inside(groups, part, at))
}

// Those of the first `count` groups that aren't inside another of them.
pub spec fn outermost(groups: [Group], count: Int) -> [Int] {
  claim every at in result { 0 <= at < count }
  claim every at in 0..count {
    result.has(at) == every outer in 0..count { not is_inside(groups, at, outer) }
  }

  if count <= 0 { return [] }
  outermost(groups, count - 1).filter(at => not is_inside(groups, at, count - 1)) + [count - 1]
}

pub spec fn is_inside(groups: [Group], inner: Int, outer: Int) -> Bool {
  0 <= inner < outer < groups.size and groups[outer].span.contains(groups[inner].span)
}

// A sum of floats depends on its order. This one goes from the least up.
pub spec fn total(amounts: [F64]) -> F64 { sum_in_order(ascending(amounts)) }

// A proof's list may be too long to sort, but no program's is.
pub spec fn ascending(amounts: [F64]) -> [F64] {
  if amounts.size <= Size.max_items() { amounts.sorted() } else { amounts }
}

pub spec fn sum_in_order(amounts: [F64]) -> F64 {
  last = amounts.last() else return 0.0
  sum_in_order(amounts[..amounts.size - 1]) + last
}

// Defines which groups are the most persistent, for the claims. None of this runs.
//
// A group is known by its index in a Hierarchy's groups, where it comes after those inside it.
import ../hierarchy { Group, are_nested }
import ../units
import ./ranks { count_up_to }

part optimality_lemmas

// All but the groups that have more than `max_size` items.
pub spec fn within_limit(groups: [Group], max_size: Int?) -> [Group] {
  groups.filter(group => not (max_size is some(most) and group.span.end - group.span.start > most))
}

// These are just the unbeaten groups that aren't inside another unbeaten one.
pub spec fn are_most_persistent(chosen: [Group], groups: [Group]) -> Bool {
  (every kept in chosen {
    any at in 0..groups.size { is_chosen(groups, at) and identical(kept, groups[at]) }
  })
    and every at in 0..groups.size {
      if is_chosen(groups, at) {
        any kept in chosen { identical(kept, groups[at]) }
      }
    }
}

pub spec fn is_chosen(groups: [Group], at: Int) -> Bool {
  is_unbeaten(groups, at) and every outer in at + 1..groups.size {
    not (is_inside(groups, at, outer) and is_unbeaten(groups, outer))
  }
}

// No choice of the groups inside it outlasts it.
pub spec fn is_unbeaten(groups: [Group], at: Int) -> Bool {
  opaque
  groups.get(at) is some(group) and best_inside(groups, at) <= with_rounding(group)
}

// A group's persistence, with as much added as rounding could explain.
pub spec fn with_rounding(group: Group) -> F64 {
  group.persistence * (1.0 + F64(group.span.end - group.span.start + 8) * F64.epsilon())
}

// The most persistence that can be had inside a group, by keeping or breaking up each of its parts.
pub spec fn best_inside(groups: [Group], at: Int) -> F64 {
  decreases (at, 1)

  total(of_parts(groups, at, best_of_each(groups, at)))
}

// Given an amount for each group in its own unit, these are the ones for a group's parts, in its
// unit.
pub spec fn of_parts(groups: [Group], at: Int, amounts: [F64]) -> [F64] {
  parts(groups, at).map(part => {
    units.convert(amounts.get(part) else 0.0, unit_of(groups, part), unit_of(groups, at))
  })
}

spec fn unit_of(groups: [Group], at: Int) -> units.Unit { groups.get(at)?.unit() else :small }

// The most that can be had from each of the first `count` groups, intact or broken up.
pub spec fn best_of_each(groups: [Group], count: Int) -> [F64] {
  decreases (count, 0)

  last = groups.get(count - 1) else return []
  best_of_each(groups, count - 1) + [max(last.persistence, best_inside(groups, count - 1))]
}

// The groups that a group splits into.
pub spec fn parts(groups: [Group], at: Int) -> [Int] {
  claim every part in result { is_inside(groups, part, at) }

  outermost(groups, at).filter(part => is_inside(groups, part, at))
}

// Those of the first `count` groups that aren't inside another of them.
pub spec fn outermost(groups: [Group], count: Int) -> [Int] {
  claim result.size <= max(count, 0) and every at in result { 0 <= at < count }
  claim every at in 0..count {
    result.has(at) == every outer in 0..count { not is_inside(groups, at, outer) }
  }

  if count <= 0 { return [] }
  outermost(groups, count - 1).filter(at => not is_inside(groups, at, count - 1)) + [count - 1]
}

pub spec fn is_inside(groups: [Group], inner: Int, outer: Int) -> Bool {
  0 <= inner < outer < groups.size and groups[outer].span.contains(groups[inner].span)
}

// A sum of floats depends on its order. This one goes from the least up.
pub spec fn total(amounts: [F64]) -> F64 { sum_in_order(ascending(amounts)) }

// A proof's list may be too long to sort, but no program's is.
pub spec fn ascending(amounts: [F64]) -> [F64] {
  claim result.size == amounts.size

  if amounts.size <= Size.max_items() { amounts.sorted() } else { amounts }
}

pub spec fn sum_in_order(amounts: [F64]) -> F64 {
  last = amounts.last() else return 0.0
  sum_in_order(amounts[..amounts.size - 1]) + last
}

// The laws below check the definition against what it's meant to say.

// No group is left as nothing but noise. It shares items with one that's chosen.
pub proof fn no_group_is_lost(chosen: [Group], groups: [Group]) {
  require are_nested(groups), every group in groups { group.persistence >= 0.0 }
  require are_most_persistent(chosen, groups)
  claim every group in groups {
    any kept in chosen { kept.span.overlaps(group.span) }
  }

  prove every at in 0..groups.size {
    any kept in chosen { kept.span.overlaps(groups[at].span) }
  } by {
    overlaps_a_chosen_group(chosen, groups, at)
  }
}

// The persistence that a group's inside has, if the picked groups are kept intact and the others
// are broken up. It's added up part by part.
pub spec fn picked_inside(groups: [Group], picks: [Int], at: Int) -> F64 {
  decreases (at, 1)

  total(of_parts(groups, at, picked_of_each(groups, picks, at)))
}

spec fn picked_of_each(groups: [Group], picks: [Int], count: Int) -> [F64] {
  decreases (count, 0)

  last = groups.get(count - 1) else return []
  amount = if picks.has(count - 1) {
    last.persistence
  } else {
    picked_inside(groups, picks, count - 1)
  }

  picked_of_each(groups, picks, count - 1) + [amount]
}

// No choice of groups, at any depths, has more persistence than `best_inside` says.
pub proof fn no_choice_beats_the_best(groups: [Group], picks: [Int], at: Int) {
  require 0 <= at < groups.size <= Size.max_items(),
    every group in groups { group.persistence >= 0.0 }
  claim picked_inside(groups, picks, at) <= best_inside(groups, at)

  each_is_at_most_its_best(groups, picks, at)
  total_of_parts_grows(groups, at, picked_of_each(groups, picks, at), best_of_each(groups, at))
}

// Those of the first `count` groups that are worth at least as much intact as broken up.
pub spec fn best_picks(groups: [Group], count: Int) -> [Int] {
  claim every at in 0..groups.size {
    result.has(at) == (at < count and groups[at].persistence >= best_inside(groups, at))
  }

  if count <= 0 { return [] }
  earlier = best_picks(groups, count - 1)
  if groups.get(count - 1) is some(last) and last.persistence >= best_inside(groups, count - 1) {
    earlier + [count - 1]
  } else {
    earlier
  }
}

// Some choice has that much.
pub proof fn some_choice_is_the_best(groups: [Group], at: Int) {
  require 0 <= at < groups.size <= Size.max_items(),
    every group in groups { group.persistence >= 0.0 }
  claim picked_inside(groups, best_picks(groups, groups.size), at) >= best_inside(groups, at)

  each_reaches_its_best(groups, at)
  total_of_parts_grows(
    groups,
    at,
    best_of_each(groups, at),
    picked_of_each(groups, best_picks(groups, groups.size), at),
  )
}

// Chooses the groups whose total persistence is greatest, with none inside another.
import ./hierarchy { Group, are_nested }
import ./proofs/optimality { best_inside, is_inside, is_unbeaten, outermost }
import ./units { Unit }

part proofs/selection

// The most persistence that can be had from a group and those inside it.
data Branch { start: Size, best: F64, unit: Unit }

fn Branch.best_in(self, unit: Unit) -> F64 { units.convert(@best, @unit, unit) }

// Each group ends before the next ones start, so none overlaps or contains another.
pub spec fn are_apart(groups: [Group]) -> Bool {
  every j in 0..groups.size {
    every i in 0..j { groups[i].span.end <= groups[j].span.start }
  }
}

// The groups that may be chosen. Whatever is inside one of them is smaller still, so each keeps all
// of its parts.
pub fn candidates(groups: [Group], max_size: Int?) -> List<Group> {
  claim identical(result, optimality.within_limit(groups, max_size))
  claim if are_nested(groups) { are_nested(result) }
  claim every kept in result {
    any group in groups { identical(kept, group) }
  }

  groups.filter(group => group.span.size() <= (max_size else Int.max_value()))
}

// The groups have to be in a Hierarchy's order. A group that ties with its parts is kept intact.
pub fn most_persistent(groups: [Group]) -> List<Group> {
  require every group in groups { group.span.start <= group.span.end }
  claim are_apart(result)
  claim every kept in result {
    any group in groups { identical(kept, group) }
  }

  claim if are_nested(groups) { optimality.are_most_persistent(result, groups) }

  rivals = best_inside_each(groups)
  var chosen = List<Group>()
  spec var indexes: [Int] = []
  for at, group in groups {
    invariant are_apart(chosen)
    invariant indexes.size == chosen.size and every k in 0..chosen.size {
      0 <= indexes[k] < at and identical(chosen[k], groups[indexes[k]])
    }

    invariant if are_nested(groups) {
      every index in indexes { stands(groups, index, at) }
    }

    invariant if are_nested(groups) {
      every index in 0..at {
        if stands(groups, index, at) { indexes.has(index) }
      }
    }

    prove if are_nested(groups) { is_unbeaten(groups, at) == (rivals[at] <= tie_limit(group)) }
    if rivals[at] <= tie_limit(group) {
      count = count_before(chosen, group.span.start)
      chosen.truncate(count)
      chosen.push(group)
      spec indexes = indexes[..count] + [at]
    }
  }

  chosen
}

// How many of the groups end by `start`.
fn count_before(chosen: [Group], start: Size) -> Size {
  claim result <= chosen.size and (result == 0 or chosen[result - 1].span.end <= start)
  claim every at in result..chosen.size { chosen[at].span.end > start }

  (chosen.find_last_where(group => group.span.end <= start) else -1) + 1
}

// For each group, the most persistence that can be had from those inside it.
fn best_inside_each(groups: [Group]) -> List<F64> {
  claim result.size == groups.size
  claim if are_nested(groups) {
    every at in 0..groups.size { identical(result[at], best_inside(groups, at)) }
  }

  var totals = List<F64>(), branches = List<Branch>()
  for at, group in groups {
    invariant totals.size == at
    invariant if are_nested(groups) {
      identical(branches, branches_of(groups, outermost(groups, at)))
    }

    invariant if are_nested(groups) {
      every i in 0..at { identical(totals[i], best_inside(groups, i)) }
    }

    first = (branches.find_last_where(branch => branch.start < group.span.start) else -1) + 1
    proof if are_nested(groups) { parts_come_last(groups, at, first) }
    unit = group.unit()
    parts = add_up(branches[first..].map(branch => branch.best_in(unit)))
    branches.truncate(first)
    branches.push(Branch { start: group.span.start, best: max(group.persistence, parts), unit })
    totals.push(parts)
  }

  totals
}

// The most that a group's parts can add up to, and still only tie with it. Totals that are really
// equal can differ by their rounding, which happens a few times in each term, and at most once for
// each item as the terms are added.
fn tie_limit(group: Group) -> F64 {
  group.persistence * (1.0 + F64(group.span.size() + 8) * F64.epsilon())
}

// The parts are sorted so that the sum's rounding doesn't depend on the order of the items.
fn add_up(parts: [F64]) -> F64 {
  claim identical(result, optimality.total(parts))

  var total = 0.0
  for part in parts.sorted() { total += part }
  total
}

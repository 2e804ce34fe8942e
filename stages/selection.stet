// Chooses the groups whose total persistence is greatest, with none inside another.
import ./hierarchy { Group }

// The most persistence that can be had from a group and those inside it.
data Branch { start: Size, best: F64 }

// Each group ends before the next ones start, so none overlaps or contains another.
pub spec fn are_apart(groups: [Group]) -> Bool {
  every j in 0..groups.size {
    every i in 0..j { groups[i].span.end <= groups[j].span.start }
  }
}

// The groups have to be in a Hierarchy's order. A group that ties with its parts is kept whole.
pub fn most_persistent(groups: [Group]) -> List<Group> {
  proved require every group in groups { group.span.start <= group.span.end }
  claim are_apart(result)
  claim every kept in result {
    any group in groups { identical(kept, group) }
  }

  var chosen = List<Group>(), branches = List<Branch>()
  for group in groups {
    parts = pop_parts(edit branches, group.span.start)
    branches.push(Branch { start: group.span.start, best: max(group.persistence, parts) })
    if parts <= tie_limit(group) {
      while chosen.last() is some(last) and last.span.end > group.span.start { _ = chosen.pop() }
      chosen.push(group)
    }
  }

  chosen
}

// The most that a group's parts can add up to, and still only tie with it. Totals that are really
// equal can differ by their rounding, which happens a few times in each term, and at most once for
// each item as the terms are added.
fn tie_limit(group: Group) -> F64 {
  group.persistence * (1.0 + F64(group.span.size() + 8) * F64.epsilon())
}

// Removes the branches from `start` on, and returns their total.
fn pop_parts(edit branches: List<Branch>, start: Size) -> F64 {
  var parts = List<F64>()
  while branches.last() is some(last) and last.start >= start {
    parts.push(last.best)
    _ = branches.pop()
  }

  // They're sorted so that the sum's rounding doesn't depend on the order of the items.
  parts.sort_by(part => part)
  var total = 0.0
  for part in parts { total += part }
  total
}

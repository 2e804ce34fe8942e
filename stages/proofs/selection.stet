// Lemmas that tie the stacks in selection.stet to the definition in optimality.stet.
part of selection

// A group is chosen so far, out of the first `count`.
spec fn stands(groups: [Group], at: Int, count: Int) -> Bool {
  is_unbeaten(groups, at) and every outer in at + 1..count {
    not (is_inside(groups, at, outer) and is_unbeaten(groups, outer))
  }
}

spec fn branch_of(groups: [Group], at: Int) -> Branch {
  group = groups.get(at) else return Branch { start: 0, best: 0.0, unit: :small }
  Branch {
    start: group.span.start,
    best: max(group.persistence, best_inside(groups, at)),
    unit: group.unit(),
  }
}

spec fn branches_of(groups: [Group], indexes: [Int]) -> [Branch] {
  indexes.map(at => branch_of(groups, at))
}

// A group's parts are the last branches, from `first` on, and its own branch takes their place.
proof fn parts_come_last(groups: [Group], at: Int, first: Int) {
  spec open = outermost(groups, at)
  spec branches = branches_of(groups, open)

  require are_nested(groups), 0 <= at < groups.size, 0 <= first <= branches.size
  require first == 0 or branches[first - 1].start < groups[at].span.start
  require every k in first..branches.size { branches[k].start >= groups[at].span.start }

  claim identical(
    best_inside(groups, at),
    optimality.total(branches[first..].map(branch => branch.best_in(groups[at].unit()))),
  )
  claim identical(
    branches_of(groups, outermost(groups, at + 1)),
    branches[..first] + [branch_of(groups, at)],
  )

  outermost_are_in_a_row(groups, at)
  splits_at(open, first, part => is_inside(groups, part, at))
  prove optimality.parts(groups, at) == open[first..]
  each_best(groups, at)
  prove identical(
    branches[first..].map(branch => branch.best_in(groups[at].unit())),
    optimality.of_parts(groups, at, optimality.best_of_each(groups, at)),
  )
}

proof fn each_best(groups: [Group], count: Int) {
  spec bests = optimality.best_of_each(groups, count)

  require 0 <= count <= groups.size

  claim bests.size == count and every at in 0..count {
    identical(bests[at], max(groups[at].persistence, best_inside(groups, at)))
  }

  if count > 0 { each_best(groups, count - 1) }
}

proof fn outermost_are_in_a_row(groups: [Group], count: Int) {
  spec open = outermost(groups, count)

  require are_nested(groups), 0 <= count <= groups.size

  claim every j in 0..open.size {
    every i in 0..j { groups[open[i]].span.precedes(groups[open[j]].span) }
  }

  if count > 0 { outermost_are_in_a_row(groups, count - 1) }
}

// If just the end of a list passes a test, filtering splits it there.
proof fn splits_at(indexes: [Int], first: Int, passes: fn(Int) -> Bool) {
  require 0 <= first <= indexes.size
  require every index in indexes[..first] { not passes(index) }
  require every index in indexes[first..] { passes(index) }
  claim indexes.filter(passes) == indexes[first..]
  claim indexes.filter(index => not passes(index)) == indexes[..first]

  filter_none(indexes[..first], passes)
  filter_none(indexes[first..], index => not passes(index))
}

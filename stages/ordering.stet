// Lines the items up so that every group, at every density, is an unbroken run.
//
// Prim's algorithm always visits the item that's easiest to reach from those it has visited. So
// whatever distance you pick, it finishes a group that's connected at that distance before it
// leaves. Cutting its order at the gaps that are wider than that distance therefore gives exactly
// those groups, and no tree needs to be built.
import ./density { Distance, out_of_reach }

// The gap is the reach to this item from the nearest earlier one. It's infinite if none reaches it.
pub data Visit { item: Size, gap: Distance }

// The "mutual reachability distance". Two items are linked once they're near enough to each other
// and both are in a crowd, which keeps a thin trail of strays from joining two groups.
pub fn reach(distance: F64, core: Distance, other_core: Distance) -> Distance {
  // No distance is NaN by now, so this needn't take the time that `max` does to handle one.
  wider_core = if core > other_core { core } else { other_core }
  if Distance.of(distance) is some(between) and between > wider_core { between } else { wider_core }
}

// Visits each item once. It asks for a pair's distance at most once, with the lower index first.
pub inline fn visit_all(cores: [Distance], distance: fn(Size, Size) -> F64) -> List<Visit> {
  claim result.size == cores.size and is_tour(result)
  claim result.all(visit => visit.item < cores.size)
  claim runs_are_connected_groups(result, cores, distance)

  var visits = List.filled_by(cores.size, item => Visit { item, gap: out_of_reach })
  for next in 1..visits.size {
    invariant visits.all(visit => visit.item < cores.size)
    invariant every last in 0..visits.size, at in 0..=last, first in 0..at {
      if at < next or (at == last and first < next - 1) {
        visits[at].gap <= link(visits[first].item, visits[last].item, cores, distance)
      }
    }

    invariant every at, visit in visits {
      visit.gap == out_of_reach or any from in 0..min(at, next - 1) {
        visit.gap == link(visits[from].item, visit.item, cores, distance)
      }
    }

    nearest = narrow_gaps(edit visits[next..], visits[next - 1].item, cores, distance)
    visits.swap(next, next + nearest)
  }

  visits
}

// Lets the waiting items be reached from the newest visit, and returns where the nearest of them
// is.
inline fn narrow_gaps(
  edit waiting: [Visit],
  newest: Size,
  cores: [Distance],
  distance: fn(Size, Size) -> F64,
) -> Size {
  claim every at in 0..waiting.size { waiting[at].item == (old waiting)[at].item }
  claim every at, visit in waiting {
    visit.gap == min((old waiting)[at].gap, link(newest, visit.item, cores, distance))
  }

  claim every visit in waiting { result < waiting.size and waiting[result].gap <= visit.gap }

  core = cores[newest]
  var nearest: Size = 0, narrowest = out_of_reach
  for at in 0..waiting.size {
    invariant every done in 0..at { narrowest <= waiting[done].gap }
    invariant narrowest == out_of_reach or (nearest < at and waiting[nearest].gap == narrowest)

    edit visit = waiting[at]
    between = distance(min(newest, visit.item), max(newest, visit.item))
    if between < visit.gap {
      gap = reach(between, core, cores[visit.item])
      if gap < visit.gap { visit.gap = gap }
    }

    if visit.gap < narrowest { (nearest, narrowest) = (at, visit.gap) }
  }

  nearest
}

// The claims are written in terms of these definitions.

// No item is visited twice, and each is one of the items.
pub spec fn is_tour(visits: [Visit]) -> Bool {
  every j in 0..visits.size {
    visits[j].item < visits.size and every i in 0..j { visits[i].item != visits[j].item }
  }
}

// No gap between two items is wider than their link, so a cut never parts items that are still
// linked. And each gap is a link to an earlier item, so all the items in a run are connected.
pub spec fn runs_are_connected_groups(
  visits: [Visit],
  cores: [Distance],
  distance: fn(Size, Size) -> F64,
) -> Bool {
  keeps_links = every last in 0..visits.size, at in 0..=last, first in 0..at {
    visits[at].gap <= link(visits[first].item, visits[last].item, cores, distance)
  }

  adds_none = every at, visit in visits {
    visit.gap == out_of_reach or any from in 0..at {
      visit.gap == link(visits[from].item, visit.item, cores, distance)
    }
  }

  keeps_links and adds_none
}

// The least distance at which two items are near enough to each other, and both in a crowd.
spec fn link(a: Size, b: Size, cores: [Distance], distance: fn(Size, Size) -> F64) -> F64 {
  if max(a, b) >= cores.size { return out_of_reach }
  between = distance(min(a, b), max(a, b))
  if between.is_nan() { out_of_reach } else { max(between, max(cores[a], cores[b])) }
}

// Raising the gaps to `least` gives the groups that raising every distance to it would.
pub proof fn raising_the_gaps_suffices(
  visits: [Visit],
  cores: [Distance],
  distance: fn(Size, Size) -> F64,
  least: Distance,
) {
  require runs_are_connected_groups(visits, cores, distance)
  claim runs_are_connected_groups(
    visits.map(visit => Visit { ..visit, gap: max(visit.gap, least) }),
    cores.map(core => Distance(max(core, least))),
    (first, second) => if distance(first, second) < least {
      least
    } else {
      distance(first, second)
    },
  )
}

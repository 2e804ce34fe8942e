// Lines the items up so that every group, at every density, is an unbroken run.
//
// Prim's algorithm always visits the item that's easiest to reach from those it has visited. So
// whatever distance you pick, it finishes a group that's connected at that distance before it
// leaves. Cutting its order at the gaps that are wider than that distance therefore gives exactly
// those groups, and no tree needs to be built.
import ./density { Distance, out_of_reach }

// The gap is the reach to this item from the nearest earlier one. It's infinite if none reaches it.
pub data Visit { item: Size, gap: Distance }

// The "mutual reachability distance". Two items are linked once they're near enough to each other
// and both are in a crowd, which keeps a thin trail of strays from joining two groups.
pub fn reach(distance: F64, core: Distance, other_core: Distance) -> Distance {
  // No distance is NaN by now, so this needn't take the time that `max` does to handle one.
  wider_core = if core > other_core { core } else { other_core }
  if Distance.of(distance) is some(between) and between > wider_core { between } else { wider_core }
}

// No item is visited twice, and each is one of the items.
pub spec fn is_tour(visits: [Visit]) -> Bool {
  every j in 0..visits.size {
    visits[j].item < visits.size and every i in 0..j { visits[i].item != visits[j].item }
  }
}

// Visits each item once. It asks for a pair's distance at most once, with the lower index first.
pub inline fn visit_all<E>(
  cores: [Distance],
  distance: fn(Size, Size) -> F64 fails E,
) -> List<Visit> fails E {
  claim if succeeds { result.size == cores.size and is_tour(result) }
  claim if succeeds { result.all(visit => visit.item < cores.size) }

  var visits = List.filled_by(cores.size, item => Visit { item, gap: out_of_reach })
  for next in 1..visits.size {
    invariant visits.all(visit => visit.item < cores.size)

    nearest = narrow_gaps(edit visits[next..], visits[next - 1].item, cores, distance)
    visits.swap(next, next + nearest)
  }

  visits
}

// Lets the waiting items be reached from the newest visit, and returns where the nearest of them
// is.
inline fn narrow_gaps<E>(
  edit waiting: [Visit],
  newest: Size,
  cores: [Distance],
  distance: fn(Size, Size) -> F64 fails E,
) -> Size fails E {
  claim every at in 0..waiting.size { waiting[at].item == (old waiting)[at].item }

  core = cores[newest]
  var nearest: Size = 0, narrowest = out_of_reach
  for at in 0..waiting.size {
    edit visit = waiting[at]
    between = distance(min(newest, visit.item), max(newest, visit.item))
    if between < visit.gap {
      gap = reach(between, core, cores[visit.item])
      if gap < visit.gap { visit.gap = gap }
    }

    if visit.gap < narrowest { (nearest, narrowest) = (at, visit.gap) }
  }

  nearest
}

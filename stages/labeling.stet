// Turns the chosen groups back into the caller's items, and says how strongly each one belongs.
import ./density { Distance }
import ./hierarchy { Group, Span }
import ./ordering { Visit, is_tour }
import ./selection { are_apart }

pub data Cluster {
  // The indexes of its items, in ascending order.
  members: List<Size>,
  // How long it lasts as the density rises, added up over its members. Density is one over
  // distance, so this is infinite if exact duplicates alone are enough to make a cluster. It may
  // also be too great or too small for a float, which doesn't affect the choice of clusters.
  persistence: F64,
  // It stands apart from the rest at distances below this one.
  birth_distance: F64,
  // An item that's still in it at this distance has full strength.
  peak_distance: F64,
}

pub data Membership {
  // An index into the list of clusters.
  cluster: Size,
  // This is 1 in the heart of the cluster, and falls toward 0 at its edge.
  strength: F64,
}

// Each cluster still has its fringe, and they're in the order of the groups.
pub fn clusters(chosen: [Group], visits: [Visit]) -> List<Cluster> {
  spec are_valid = is_tour(visits) and are_apart(chosen)

  require every group in chosen { group.span.fits(1, visits.size) }
  require visits.all(visit => visit.item < visits.size)
  claim result.all(cluster => cluster.members.all(member => member < visits.size))
  claim if are_valid {
    are_disjoint(result) and every cluster in result { lists_items(cluster.members, visits.size) }
  }

  claim stand_for(result, chosen, visits)

  var found = List<Cluster>()
  for at, group in chosen {
    invariant found.size == at
    invariant every i in 0..at { stands_for(found[i], chosen[i], visits) }

    found.push(Cluster {
      members: members(group.span, visits),
      persistence: group.reported_persistence(),
      birth_distance: group.birth,
      peak_distance: group.peak,
    })
  }

  found
}

fn members(span: Span, visits: [Visit]) -> List<Size> {
  require span.start <= span.end <= visits.size
  claim result.size == span.size() and comes_from(result, span, visits)
  claim if is_tour(visits) { lists_items(result, visits.size) }

  visits[span.start..span.end].map(visit => visit.item).sorted()
}

// Rearranges a list that's in the order of the visits into the order of the items.
pub fn by_item(values: [Distance], visits: [Visit]) -> List<Distance> {
  require values.size == visits.size, visits.all(visit => visit.item < visits.size)
  claim result.size == visits.size
  claim if is_tour(visits) {
    every at, visit in visits { identical(result[visit.item], values[at]) }
  }

  var rearranged = List<Distance>.filled(visits.size, 0.0)
  for at, visit in visits { rearranged[visit.item] = values[at] }
  rearranged
}

// Returns each item's membership, or none if it's noise.
pub fn memberships(clusters: [Cluster], exits: [Distance]) -> List<Membership?> {
  require clusters.all(cluster => cluster.members.all(member => member < exits.size))
  claim result.size == exits.size
  claim if are_disjoint(clusters) { agree(clusters, result) }
  claim if every cluster in clusters { cluster.has_sound_numbers() } {
    have_their_strengths(result, clusters, exits) and every membership in result {
      if membership is some(member) { 0.0 <= member.strength <= 1.0 }
    }
  }

  var found = List<Membership?>.filled(exits.size, none)
  for index, cluster in clusters {
    spec before = found
    for at, item in cluster.members {
      invariant every other in 0..found.size {
        if cluster.members[..at].has(other) {
          found[other]?.cluster == index
        } else {
          identical(found[other], before[other])
        }
      }

      found[item] = Membership { cluster: index, strength: strength(cluster, exits[item]) }
    }
  }

  found
}

pub fn noise(memberships: [Membership?]) -> List<Size> {
  claim lists_items(result, memberships.size)
  claim every item in 0..memberships.size { result.has(item) == (memberships[item] is none) }

  var strays = List<Size>()
  for item, membership in memberships {
    if membership is none { strays.push(item) }
  }

  strays
}

// The density at which an item leaves its cluster, as a share of the cluster's peak density.
pub fn strength(cluster: Cluster, exit: Distance) -> F64 {
  claim if cluster.has_sound_numbers() {
    0.0 <= result <= 1.0 and result == cluster.share_of_peak(exit)
  }

  if exit <= cluster.peak_distance { 1.0 } else { cluster.peak_distance / exit }
}

// The claims are written in terms of these definitions.

pub spec fn Cluster.has_sound_numbers(self) -> Bool {
  0.0 <= @peak_distance < @birth_distance and @persistence >= 0.0
}

pub spec fn Cluster.share_of_peak(self, exit: F64) -> F64 {
  if exit > @peak_distance { @peak_distance / exit } else { 1.0 }
}

pub spec fn have_their_strengths(
  memberships: [Membership?],
  clusters: [Cluster],
  exits: [Distance],
) -> Bool {
  every item, membership in memberships {
    if membership is some(member) {
      clusters.get(member.cluster) is some(cluster)
        and exits.get(item) is some(exit)
        and member.strength == cluster.share_of_peak(exit)
    }
  }
}

// These are indexes of items, in ascending order and with no repeats.
pub spec fn lists_items(indexes: [Size], count: Int) -> Bool {
  every j in 0..indexes.size {
    indexes[j] < count and every i in 0..j { indexes[i] < indexes[j] }
  }
}

// They're in the order of their first members.
pub spec fn are_in_order(clusters: [Cluster]) -> Bool {
  every j in 0..clusters.size, i in 0..j {
    clusters[i].members.first() is some(earlier)
      and clusters[j].members.first() is some(later)
      and earlier <= later
  }
}

pub spec fn are_disjoint(clusters: [Cluster]) -> Bool {
  every j in 0..clusters.size {
    every i in 0..j { share_nothing(clusters[i], clusters[j]) }
  }
}

pub spec fn share_nothing(one: Cluster, other: Cluster) -> Bool {
  every a in one.members {
    every b in other.members { a != b }
  }
}

// A membership names a cluster that exists, and a cluster lists just the items that name it.
pub spec fn agree(clusters: [Cluster], memberships: [Membership?]) -> Bool {
  every item in 0..memberships.size {
    (if memberships[item] is some(membership) { membership.cluster < clusters.size })
      and every index in 0..clusters.size {
        clusters[index].members.has(item) == (memberships[item]?.cluster == index)
      }
  }
}

// There's a cluster for each group, and no other.
pub spec fn stand_for(clusters: [Cluster], groups: [Group], visits: [Visit]) -> Bool {
  (every cluster in clusters {
    any group in groups { stands_for(cluster, group, visits) }
  })
    and every group in groups {
      any cluster in clusters { stands_for(cluster, group, visits) }
    }
}

pub spec fn stands_for(cluster: Cluster, group: Group, visits: [Visit]) -> Bool {
  cluster.members.size == group.span.size()
    and comes_from(cluster.members, group.span, visits)
    and identical(cluster.persistence, group.reported_persistence())
    and cluster.birth_distance == group.birth
    and cluster.peak_distance == group.peak
}

spec fn comes_from(members: [Size], span: Span, visits: [Visit]) -> Bool {
  span.end <= visits.size
    and (every item in members {
      any at in span.start..span.end { visits[at].item == item }
    })
    and every at in span.start..span.end { members.has(visits[at].item) }
}

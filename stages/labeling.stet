// Turns the chosen groups back into the caller's items, and says how strongly each one belongs.
import ./hierarchy { Group }
import ./ordering { Visit }

pub data Cluster {
  // The indexes of its items, in ascending order.
  members: List<Size>,
  // How long it lasts as the density rises, added up over its members. Density is one over
  // distance, so this is infinite if exact duplicates alone are enough to make a cluster.
  persistence: F64,
  // It stands apart from the rest at distances below this one.
  birth_distance: F64,
  // An item that's still in it at this distance has full strength.
  peak_distance: F64,
}

pub data Membership {
  // An index into the list of clusters.
  cluster: Size,
  // This is 1 in the heart of the cluster, and falls toward 0 on its fringe.
  strength: F64,
}

// The clusters are numbered in the order of their first members.
pub fn clusters(chosen: [Group], visits: [Visit]) -> List<Cluster> {
  var found = chosen.map(group => Cluster {
    members: visits[group.span.start..group.span.end].map(visit => visit.item).sorted(),
    persistence: group.persistence,
    birth_distance: group.birth,
    peak_distance: group.peak,
  })

  found.sort_by(cluster => cluster.members[0])
  found
}

// Rearranges a list that's in the order of the visits into the order of the items.
pub fn by_item(values: [F64], visits: [Visit]) -> List<F64> {
  var rearranged = List.filled(visits.size, 0.0)
  for at, visit in visits { rearranged[visit.item] = values[at] }
  rearranged
}

// Returns each item's membership, or none if it's noise.
pub fn memberships(clusters: [Cluster], exits: [F64]) -> List<Membership?> {
  var found = List<Membership?>.filled(exits.size, none)
  for index, cluster in clusters {
    for item in cluster.members {
      found[item] = Membership { cluster: index, strength: strength(cluster, exits[item]) }
    }
  }

  found
}

pub fn noise(memberships: [Membership?]) -> List<Size> {
  var strays = List<Size>()
  for item, membership in memberships {
    if membership is none { strays.push(item) }
  }

  strays
}

// The density at which an item leaves its cluster, as a share of the cluster's peak density.
pub fn strength(cluster: Cluster, exit: F64) -> F64 {
  if exit <= cluster.peak_distance { 1.0 } else { cluster.peak_distance / exit }
}

// Drops each cluster's weakest members.
import ./density { Distance }
import ./hierarchy { Group, Span }
import ./labeling { Cluster, are_disjoint, lists_items, strength }
import ./ordering { Visit }
import ./ranks
import ./runs

part proofs/trimming

// A percentage of each cluster's members.
pub type Fringe = Int where 0 <= it <= 50

pub data Trimmed {
  cluster: Cluster,
  // The same cluster with its fringe.
  whole: Cluster,
  // A new item from outside has to be this strong to join. It's 0 if the cluster lost no members.
  least_strength: F64,
}

// What's left is numbered in the order of the first members.
pub fn trim_all(take wholes: List<Cluster>, exits: [Distance], fringe: Fringe) -> List<Trimmed> {
  proved require every whole in wholes { can_be_trimmed(whole, exits) }
  claim are_left_of(result, old wholes, exits, fringe)
  claim every trimmed in result { can_be_trimmed(trimmed.cluster, exits) }
  claim if fringe == 0 {
    every trimmed in result { trimmed.is_untouched() }
  }

  claim labeling.are_in_order(clusters_of(result))
  claim if are_disjoint(old wholes) { are_disjoint(clusters_of(result)) }

  var left = List<Trimmed>()
  left.reserve(wholes.size)
  for at, whole in take wholes {
    invariant left.size == at
    invariant every i in 0..at { left[i].is_left_of((old wholes)[i], exits, fringe) }

    left.push(trim(whole, exits, fringe))
  }

  prove if are_disjoint(old wholes) {
    every j in 0..left.size, i in 0..j { labeling.share_nothing(left[i].cluster, left[j].cluster) }
  }

  left.sort_by(trimmed => trimmed.cluster.members[0])
  left
}

// Members that tie with one that stays all stay, since only the order of the items could pick among
// them. That also keeps a cluster large enough, as at least the minimum of its members have
// strength 1.
fn trim(take whole: Cluster, exits: [Distance], fringe: Fringe) -> Trimmed {
  proved require can_be_trimmed(whole, exits)
  claim result.is_left_of(old whole, exits, fringe)
  claim can_be_trimmed(result.cluster, exits)
  claim if fringe == 0 { result.is_untouched() }

  most_lost = whole.members.size * fringe / 100
  if most_lost == 0 {
    proof no_room_means_no_loss(whole, exits, fringe)
    return Trimmed { cluster: whole, whole, least_strength: 0.0 }
  }

  strengths = whole.members.map(member => strength(whole, exits[member]))
  prove identical(strengths, strengths_in(whole, exits))
  proof sorting_finds_the_cutoff(whole, exits, most_lost)
  cutoff = strengths.sorted()[most_lost]
  members = whole.members.filter(member => strength(whole, exits[member]) >= cutoff)
  least_strength = if members.size < whole.members.size { cutoff } else { 0.0 }
  trimmed = Trimmed { cluster: Cluster { ..whole, members }, whole, least_strength }
  prove trimmed.cluster.members == as_strong_as(cutoff, old whole, exits)
  proof cutting_there_trims(trimmed, old whole, exits, fringe, cutoff)
  trimmed
}

// This moves each list of members, where `map` would copy it.
pub fn unzip(take all: List<Trimmed>) -> (List<Cluster>, List<Cluster>, List<F64>) {
  claim result.0.size == result.1.size == result.2.size
  claim identical(result.0, clusters_of(old all)) and identical(result.1, wholes_of(old all))
  claim identical(result.2, (old all).map(trimmed => trimmed.least_strength))

  least_strengths = all.map(trimmed => trimmed.least_strength)
  var clusters = List<Cluster>(), wholes = List<Cluster>()
  clusters.reserve(all.size)
  wholes.reserve(all.size)
  for trimmed in take all {
    clusters.push(trimmed.cluster)
    wholes.push(trimmed.whole)
  }

  (clusters, wholes, least_strengths)
}

// The claims are written in terms of these definitions.

pub spec fn clusters_of(all: [Trimmed]) -> [Cluster] { all.map(trimmed => trimmed.cluster) }

pub spec fn wholes_of(all: [Trimmed]) -> [Cluster] { all.map(trimmed => trimmed.whole) }

pub spec fn Trimmed.is_untouched(self) -> Bool {
  identical(@cluster, @whole) and @least_strength == 0.0
}

pub spec fn can_be_trimmed(whole: Cluster, exits: [Distance]) -> Bool {
  whole.has_sound_numbers() and whole.members.size > 0 and lists_items(whole.members, exits.size)
}

// Something is left of each whole cluster, and there's nothing else.
pub spec fn are_left_of(all: [Trimmed], wholes: [Cluster], exits: [Distance], fringe: Int) -> Bool {
  (every trimmed in all {
    any whole in wholes { trimmed.is_left_of(whole, exits, fringe) }
  })
    and every whole in wholes {
      any trimmed in all { trimmed.is_left_of(whole, exits, fringe) }
    }
}

spec fn Trimmed.is_left_of(self, whole: Cluster, exits: [Distance], fringe: Int) -> Bool {
  kept = @cluster.members
  lost_count = whole.members.size - kept.size

  only_loses_members = identical(@cluster, Cluster { ..whole, members: kept })
    and every member in kept { whole.members.has(member) }

  loses_no_more_than_its_share = 0 <= lost_count * 100 <= whole.members.size * fringe

  loses_only_weaker_members = every member in whole.members {
    kept.has(member) or every other in kept {
      strength_in(whole, exits, member) < strength_in(whole, exits, other)
    }
  }

  identical(@whole, whole)
    and only_loses_members
    and loses_no_more_than_its_share
    and loses_only_weaker_members
    and @stops_at_its_weakest(whole, exits, fringe)
}

// Losing the weakest remaining member too, with its equals, would be more than the cluster's share.
// If any were lost, that member sets the least strength.
spec fn Trimmed.stops_at_its_weakest(self, whole: Cluster, exits: [Distance], fringe: Int) -> Bool {
  opaque

  any weakest in @cluster.members {
    least = strength_in(whole, exits, weakest)
    (every other in @cluster.members { least <= strength_in(whole, exits, other) })
      and ranks.count_up_to(strengths_in(whole, exits), least) * 100 > whole.members.size * fringe
      and @least_strength == if @cluster.members.size < whole.members.size { least } else { 0.0 }
  }
}

spec fn strengths_in(whole: Cluster, exits: [Distance]) -> [F64] {
  whole.members.map(member => strength_in(whole, exits, member))
}

spec fn strength_in(whole: Cluster, exits: [Distance], member: Size) -> F64 {
  whole.share_of_peak(exits.get(member) else F64.infinity())
}

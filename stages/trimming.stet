// Drops each cluster's weakest members.
import ./density { Distance }
import ./hierarchy { Group, Span }
import ./labeling { Cluster, are_disjoint, lists_items, strength }
import ./ordering { Visit }
import ./proofs/ranks
import ./proofs/runs

part proofs/trimming

// A percentage of each cluster's members.
pub type Fringe = Int where 0 <= it <= 50

// A chosen cluster, and what dropping its fringe did to it.
pub data Trimmed {
  // A new item is measured against all of these members, even the lost ones.
  untrimmed: Cluster,
  // This is none if the cluster lost no members.
  remainder: Remainder?,
}

// The members that are left, and the strength of the weakest one.
pub data Remainder { members: List<Size>, least_strength: F64 }

// The cluster as the caller sees it.
pub fn Trimmed.cluster(self) -> Cluster { Cluster { ..@untrimmed, members: @kept() } }

fn Trimmed.kept(self) -> [Size] {
  if @remainder is some(remainder) { remainder.members } else { @untrimmed.members }
}

pub fn Trimmed.fits(self, count: Int) -> Bool {
  @untrimmed.members.all(member => member < count) and @kept().all(member => member < count)
}

// What's left is numbered in the order of the first members.
pub fn trim_all(take clusters: List<Cluster>, exits: [Distance], fringe: Fringe) -> List<Trimmed> {
  proved require every untrimmed in clusters { can_be_trimmed(untrimmed, exits) }
  claim are_left_of(result, old clusters, exits, fringe)
  claim every trimmed in result { can_be_trimmed(trimmed.cluster(), exits) }
  claim if fringe == 0 {
    every trimmed in result { trimmed.remainder is none }
  }

  claim labeling.are_in_order(clusters_of(result))
  claim if are_disjoint(old clusters) { are_disjoint(clusters_of(result)) }

  var left = List<Trimmed>()
  left.reserve(clusters.size)
  for at, untrimmed in take clusters {
    invariant left.size == at
    invariant every i in 0..at { left[i].is_left_of((old clusters)[i], exits, fringe) }

    left.push(trim(untrimmed, exits, fringe))
  }

  prove if are_disjoint(old clusters) {
    every j in 0..left.size, i in 0..j {
      labeling.share_nothing(left[i].cluster(), left[j].cluster())
    }
  }

  left.sort_by(trimmed => trimmed.kept()[0])
  left
}

// Members that tie with one that stays all stay, since only the order of the items could pick among
// them. That also keeps a cluster large enough, as at least the minimum of its members have
// strength 1.
fn trim(take untrimmed: Cluster, exits: [Distance], fringe: Fringe) -> Trimmed {
  proved require can_be_trimmed(untrimmed, exits)
  claim result.is_left_of(old untrimmed, exits, fringe)
  claim can_be_trimmed(result.cluster(), exits)
  claim if fringe == 0 { result.remainder is none }

  most_lost = untrimmed.members.size * fringe / 100
  if most_lost == 0 {
    proof no_room_means_no_loss(untrimmed, exits, fringe)
    return Trimmed { untrimmed, remainder: none }
  }

  strengths = untrimmed.members.map(member => strength(untrimmed, exits[member]))
  prove identical(strengths, strengths_in(untrimmed, exits))
  proof sorting_finds_the_cutoff(untrimmed, exits, most_lost)
  cutoff = strengths.sorted()[most_lost]
  members = untrimmed.members.filter(member => strength(untrimmed, exits[member]) >= cutoff)
  lost_any = members.size < untrimmed.members.size
  remainder: Remainder? = if lost_any {
    Remainder { members, least_strength: cutoff }
  } else {
    none
  }

  trimmed = Trimmed { untrimmed, remainder }
  prove trimmed.cluster().members == as_strong_as(cutoff, old untrimmed, exits)
  proof cutting_there_trims(trimmed, old untrimmed, exits, fringe, cutoff)
  trimmed
}

// The claims are written in terms of these definitions.

pub spec fn clusters_of(all: [Trimmed]) -> [Cluster] { all.map(trimmed => trimmed.cluster()) }

pub spec fn untrimmed_of(all: [Trimmed]) -> [Cluster] { all.map(trimmed => trimmed.untrimmed) }

pub spec fn can_be_trimmed(untrimmed: Cluster, exits: [Distance]) -> Bool {
  untrimmed.has_sound_numbers()
    and untrimmed.members.size > 0
    and lists_items(untrimmed.members, exits.size)
}

// Something is left of each untrimmed cluster, and there's nothing else.
pub spec fn are_left_of(
  all: [Trimmed],
  clusters: [Cluster],
  exits: [Distance],
  fringe: Int,
) -> Bool {
  (every trimmed in all {
    any untrimmed in clusters { trimmed.is_left_of(untrimmed, exits, fringe) }
  })
    and every untrimmed in clusters {
      any trimmed in all { trimmed.is_left_of(untrimmed, exits, fringe) }
    }
}

spec fn Trimmed.is_left_of(self, untrimmed: Cluster, exits: [Distance], fringe: Int) -> Bool {
  kept = @cluster().members
  lost_count = untrimmed.members.size - kept.size

  only_loses_members = identical(@cluster(), Cluster { ..untrimmed, members: kept })
    and every member in kept { untrimmed.members.has(member) }

  loses_no_more_than_its_share = 0 <= lost_count * 100 <= untrimmed.members.size * fringe

  loses_only_weaker_members = every member in untrimmed.members {
    kept.has(member) or every other in kept {
      strength_in(untrimmed, exits, member) < strength_in(untrimmed, exits, other)
    }
  }

  identical(@untrimmed, untrimmed)
    and only_loses_members
    and loses_no_more_than_its_share
    and loses_only_weaker_members
    and @stops_at_its_weakest(untrimmed, exits, fringe)
}

// Losing the weakest remaining member too, with its equals, would be more than the cluster's share.
// If any were lost, that member sets the least strength.
spec fn Trimmed.stops_at_its_weakest(
  self,
  untrimmed: Cluster,
  exits: [Distance],
  fringe: Int,
) -> Bool {
  opaque

  any weakest in @cluster().members {
    least = strength_in(untrimmed, exits, weakest)
    (every other in @cluster().members { least <= strength_in(untrimmed, exits, other) })
      and ranks.count_up_to(strengths_in(untrimmed, exits), least) * 100
        > untrimmed.members.size * fringe
      and @remainder?.least_strength
        == if @cluster().members.size < untrimmed.members.size { least } else { none }
  }
}

spec fn strengths_in(untrimmed: Cluster, exits: [Distance]) -> [F64] {
  untrimmed.members.map(member => strength_in(untrimmed, exits, member))
}

spec fn strength_in(untrimmed: Cluster, exits: [Distance], member: Size) -> F64 {
  untrimmed.share_of_peak(exits.get(member) else F64.infinity())
}

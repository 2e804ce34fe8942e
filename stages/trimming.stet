// Drops each cluster's weakest members.
import ./density { Distance }
import ./labeling { Cluster, strength }

// A percentage of each cluster's members.
pub type Fringe = Int where 0 <= it <= 50

pub data Trimmed {
  cluster: Cluster,
  // A new item has to be this strong to join. It's 0 if the cluster lost no members.
  least_strength: F64,
}

// What's left is numbered in the order of the first members.
pub fn trim_all(take clusters: List<Cluster>, exits: [Distance], fringe: Fringe) -> List<Trimmed> {
  var left = List<Trimmed>()
  left.reserve(clusters.size)
  for cluster in take clusters { left.push(trim(cluster, exits, fringe)) }
  left.sort_by(trimmed => trimmed.cluster.members[0])
  left
}

// Members that tie with one that stays all stay, since only the order of the items could pick among
// them. That also keeps a cluster large enough, as at least the minimum of its members have
// strength 1.
fn trim(take whole: Cluster, exits: [Distance], fringe: Fringe) -> Trimmed {
  most_lost = whole.members.size * fringe / 100
  if most_lost == 0 { return Trimmed { cluster: whole, least_strength: 0.0 } }

  cutoff = whole.members.map(member => strength(whole, exits[member])).sorted()[most_lost]
  members = whole.members.filter(member => strength(whole, exits[member]) >= cutoff)
  least_strength = if members.size < whole.members.size { cutoff } else { 0.0 }
  Trimmed { cluster: Cluster { ..whole, members }, least_strength }
}

// This moves each list of members, where `map` would copy it.
pub fn unzip(take all: List<Trimmed>) -> (List<Cluster>, List<F64>) {
  least_strengths = all.map(trimmed => trimmed.least_strength)
  var clusters = List<Cluster>()
  clusters.reserve(all.size)
  for trimmed in take all { clusters.push(trimmed.cluster) }
  (clusters, least_strengths)
}

// Drops each cluster's weakest members.
import ./density { Distance }
import ./labeling { Cluster, strength }

// A percentage of each cluster's members.
pub type Fringe = Int where 0 <= it <= 50

// What's left is numbered in the order of the first members.
pub fn trim_all(take clusters: List<Cluster>, exits: [Distance], fringe: Fringe) -> List<Cluster> {
  var left = List<Cluster>()
  for cluster in take clusters { left.push(trim(cluster, exits, fringe)) }
  left.sort_by(cluster => cluster.members[0])
  left
}

// Members that tie with one that stays all stay, since only the order of the items could pick among
// them. That also keeps a cluster large enough, as at least the minimum of its members have
// strength 1.
fn trim(take whole: Cluster, exits: [Distance], fringe: Fringe) -> Cluster {
  most_lost = whole.members.size * fringe / 100
  if most_lost == 0 { return whole }

  cutoff = whole.members.map(member => strength(whole, exits[member])).sorted()[most_lost]
  members = whole.members.filter(member => strength(whole, exits[member]) >= cutoff)
  Cluster { ..whole, members }
}

// Finds where a new item would attach to clusters that stay as they are.
import ./density { Neighborhood }
import ./labeling { Cluster, Membership }
import ./ordering

// A way into a cluster through one of its members. The new item would be in the cluster down to a
// distance of `exit`, and is `distance` from that member.
data Link { cluster: Size, exit: F64, distance: F64 }

// `distances` runs from the new item to each of the old ones, and `exits` has the old ones' exits.
pub fn place(clusters: [Cluster], exits: [F64], min_samples: Int, distances: [F64]) -> Membership? {
  require min_samples >= 1, distances.size == exits.size
  proved require every cluster in clusters {
    labeling.lists_items(cluster.members, exits.size) and cluster.has_sound_numbers()
  }

  proved require every exit in exits { exit >= 0.0 }
  proved require every distance in distances { distance >= 0.0 }

  // The new item isn't counted in its own crowd. An old item counted itself, and here its copy
  // counts the original, so the copy gets the same membership.
  var neighborhood = Neighborhood(min_samples)
  for distance in distances { neighborhood.add(distance) }
  core = neighborhood.core_distance()

  var best: Link? = none
  for index, cluster in clusters {
    for member in cluster.members {
      // A member leads into the cluster only until its own exit, which is never below its core
      // distance.
      exit = ordering.reach(distances[member], core, exits[member])
      link = Link { cluster: index, exit, distance: distances[member] }
      if exit < cluster.birth_distance and link.beats(best) { best = link }
    }
  }

  link = try best
  Membership {
    cluster: link.cluster,
    strength: labeling.strength(clusters[link.cluster], link.exit),
  }
}

fn Link.beats(self, rival: Link?) -> Bool {
  other = rival else return true
  @exit < other.exit or (@exit == other.exit and @distance < other.distance)
}

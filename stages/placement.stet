// Finds where a new item would attach to clusters that stay as they are.
import ./density { Distance }
import ./labeling { Cluster, Membership }
import ./ordering

// A way into a cluster through one of its members. The new item would be in the cluster down to a
// distance of `exit`, and is `distance` from that member.
data Link { cluster: Size, exit: F64, distance: F64 }

// `distances` runs from the new item to each of the old ones, and `exits` has the old ones' exits.
pub fn place(
  clusters: [Cluster],
  least_strengths: [F64],
  exits: [Distance],
  min_samples: Int,
  distances: [Distance],
) -> Membership? {
  spec own_core = density.core_distance(distances, min_samples)
  spec arrival = Arrival { distances, core: own_core, exits, least_strengths }

  require min_samples >= 1, distances.size == exits.size, least_strengths.size == clusters.size
  require clusters.all(cluster => cluster.members.all(member => member < exits.size))
  proved require every cluster in clusters { cluster.has_sound_numbers() }
  claim arrival.gets(result, clusters)

  // The new item isn't counted in its own crowd. An old item counted itself, and here its copy
  // counts the original, so the copy gets the same membership.
  core = density.core_distance(distances, min_samples)

  var best: Link? = none
  for index, cluster in clusters {
    for at, member in cluster.members {
      invariant arrival.is_offered(best, clusters) and arrival.prefers(best, clusters, index, at)
      invariant every i in 0..index { arrival.prefers(best, clusters, i, clusters[i].members.size) }
      invariant if best is some(link) { link.cluster <= index }

      // A member leads into the cluster only until its own exit, which is never below its core
      // distance.
      exit = ordering.reach(distances[member], core, exits[member])
      link = Link { cluster: index, exit, distance: distances[member] }
      if exit < cluster.birth_distance
          and link.beats(best)
          and labeling.strength(cluster, exit) >= least_strengths[index] {
        best = link
      }
    }
  }

  link = try best
  Membership {
    cluster: link.cluster,
    strength: labeling.strength(clusters[link.cluster], link.exit),
  }
}

fn Link.beats(self, rival: Link?) -> Bool {
  other = rival else return true
  @exit < other.exit or (@exit == other.exit and @distance < other.distance)
}

// The claims are written in terms of these definitions.

// A new item's distances to the old items, its core distance, the old items' exits, and the
// strength that each cluster asks of it.
pub spec data Arrival {
  distances: List<F64>,
  core: F64,
  exits: List<F64>,
  least_strengths: List<F64>,
}

// The new item is noise just if no member leads it into a cluster. Otherwise it comes in through
// the best one that does, and has the strength that goes with that.
pub spec fn Arrival.gets(self, placed: Membership?, clusters: [Cluster]) -> Bool {
  match placed {
    none => every index, cluster in clusters {
      every member in cluster.members { not @can_enter(index, cluster, member) }
    }
    some(joined) => clusters.get(joined.cluster) is some(cluster)
      and any member in cluster.members {
        @can_enter(joined.cluster, cluster, member)
          and joined.strength == cluster.share_of_peak(@exit_through(member))
          and every index, rival in clusters {
            every other in rival.members {
              if @can_enter(index, rival, other) {
                @rank(joined.cluster, member) <= @rank(index, other)
              }
            }
          }
      }
  }
}

spec fn Arrival.can_enter(self, index: Int, cluster: Cluster, member: Size) -> Bool {
  @exit_through(member) < cluster.birth_distance
    and @least_strengths.get(index) is some(least)
    and cluster.share_of_peak(@exit_through(member)) >= least
}

// The highest density comes first, then the nearest member, and then the earliest cluster.
spec fn Arrival.rank(self, cluster: Int, member: Size) -> (F64, F64, Int) {
  (@exit_through(member), @distance_to(member), cluster)
}

spec fn Arrival.exit_through(self, member: Size) -> F64 {
  max(@distance_to(member), max(@core, @exits.get(member) else F64.infinity()))
}

spec fn Arrival.distance_to(self, member: Size) -> F64 {
  @distances.get(member) else F64.infinity()
}

// The link, if there is one, is a real way into its cluster.
spec fn Arrival.is_offered(self, best: Link?, clusters: [Cluster]) -> Bool {
  link = best else return true
  clusters.get(link.cluster) is some(cluster) and any member in cluster.members {
    @can_enter(link.cluster, cluster, member)
      and link.exit == @exit_through(member)
      and link.distance == @distance_to(member)
  }
}

// None of the first `count` members of this cluster is a better way in.
spec fn Arrival.prefers(self, best: Link?, clusters: [Cluster], index: Int, count: Int) -> Bool {
  clusters.get(index) is some(cluster) and every at, member in cluster.members {
    if at < count and @can_enter(index, cluster, member) {
      best is some(link) and (link.exit, link.distance, link.cluster) <= @rank(index, member)
    }
  }
}

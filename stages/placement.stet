// Finds where a new item would attach to clusters that stay as they are.
import ./density { Distance }
import ./labeling { Cluster, Membership }
import ./ordering

part proofs/placement

// A way into a cluster through one of its members. The new item would be in the cluster down to a
// distance of `exit`, and is `distance` from that member. `first` is the cluster's first member,
// which orders the clusters as they'd be with no fringe.
data Link { cluster: Size, exit: F64, distance: F64, first: Size }

// `clusters` has each cluster with its fringe. `distances` runs from the new item to each of the
// old ones, and `exits` has the old ones' exits.
pub fn place(
  clusters: [Cluster],
  least_strengths: [F64],
  memberships: [Membership?],
  exits: [Distance],
  min_samples: Int,
  distances: [Distance],
) -> Membership? {
  spec arrival = Arrival { distances, core: density.core_distance(distances, min_samples), exits }

  require min_samples >= 1, distances.size == exits.size == memberships.size
  require least_strengths.size == clusters.size
  require clusters.all(untrimmed => untrimmed.members.all(member => member < exits.size))
  proved require every untrimmed in clusters { untrimmed.has_sound_numbers() }
  claim arrival.gets(result, clusters, Remains { least_strengths, memberships })
  claim if result is some(joined) {
    joined.cluster < clusters.size and 0.0 <= joined.strength <= 1.0
  }

  joined = try place_among_untrimmed(clusters, exits, min_samples, distances)
  is_admitted = joined.strength >= least_strengths[joined.cluster]
    or is_inside(joined.cluster, clusters[joined.cluster], memberships, exits, distances)

  if is_admitted { joined } else { none }
}

// A new item can be weaker than all the members around it, since it isn't in its own crowd.
fn is_inside(
  cluster: Size,
  untrimmed: Cluster,
  memberships: [Membership?],
  exits: [Distance],
  distances: [Distance],
) -> Bool {
  require distances.size == exits.size == memberships.size
  require untrimmed.members.all(member => member < exits.size)
  claim if distances.size > 0 {
    result == lies_inside(cluster, untrimmed, memberships, exits, distances)
  }

  var nearest = density.out_of_reach, is_kept = false
  for item, distance in distances {
    invariant every earlier in 0..item { nearest <= distances[earlier] }
    invariant nearest == density.out_of_reach
      or any earlier in 0..item { distances[earlier] == nearest }
    invariant nearest == density.out_of_reach
      or is_kept == every earlier in 0..item {
        if distances[earlier] == nearest { keeps(cluster, earlier, memberships) }
      }

    if distance <= nearest {
      is_kept = memberships[item]?.cluster == cluster and (is_kept or distance < nearest)
      nearest = distance
    }
  }

  // No member stays in the cluster past its peak, though it may stay in a group inside it.
  is_kept and untrimmed.members.any(member => {
    memberships[member]?.cluster == cluster
      and nearest < max(exits[member], untrimmed.peak_distance)
  })
}

fn place_among_untrimmed(
  clusters: [Cluster],
  exits: [Distance],
  min_samples: Int,
  distances: [Distance],
) -> Membership? {
  spec arrival = Arrival { distances, core: density.core_distance(distances, min_samples), exits }

  require min_samples >= 1, distances.size == exits.size
  require clusters.all(cluster => cluster.members.all(member => member < exits.size))
  proved require every cluster in clusters { cluster.has_sound_numbers() }
  claim arrival.is_led_to(result, clusters)
  claim if result is some(joined) {
    joined.cluster < clusters.size and 0.0 <= joined.strength <= 1.0
  }

  // The new item isn't counted in its own crowd. An old item counted itself, and here its copy
  // counts the original, so the copy gets the same membership.
  core = density.core_distance(distances, min_samples)

  var best: Link? = none
  for index, cluster in clusters {
    for at, member in cluster.members {
      invariant arrival.is_offered(best, clusters) and arrival.prefers(best, clusters, index, at)
      invariant every i in 0..index { arrival.prefers(best, clusters, i, clusters[i].members.size) }

      // A member leads into the cluster only until its own exit, which is never below its core
      // distance.
      exit = ordering.reach(distances[member], core, exits[member])
      link = Link { cluster: index, exit, distance: distances[member], first: cluster.members[0] }
      if exit < cluster.birth_distance and link.beats(best) { best = link }
    }
  }

  link = try best
  Membership {
    cluster: link.cluster,
    strength: labeling.strength(clusters[link.cluster], link.exit),
  }
}

fn Link.beats(self, rival: Link?) -> Bool {
  other = rival else return true
  (@exit, @distance, @first) < (other.exit, other.distance, other.first)
}

// The claims are written in terms of these definitions.

// A new item's distances to the old items, its core distance, and the old items' exits.
pub spec data Arrival { distances: List<F64>, core: F64, exits: List<F64> }

// What the fringe has left: the strength that each cluster asks for, and the old items'
// memberships.
pub spec data Remains { least_strengths: List<F64>, memberships: List<Membership?> }

// The new item gets what it would with no fringe, unless that cluster turns it away as noise.
pub spec fn Arrival.gets(self, placed: Membership?, clusters: [Cluster], remains: Remains) -> Bool {
  match placed {
    some(joined) => @is_led_to(joined, clusters) and @is_admitted(joined, clusters, remains)
    none => @is_led_to(none, clusters) or any refused: Membership {
      @is_led_to(refused, clusters) and not @is_admitted(refused, clusters, remains)
    }
  }
}

spec fn Arrival.is_admitted(
  self,
  joined: Membership,
  clusters: [Cluster],
  remains: Remains,
) -> Bool {
  remains.least_strengths.get(joined.cluster) is some(least)
    and clusters.get(joined.cluster) is some(untrimmed)
    and (joined.strength >= least
      or lies_inside(joined.cluster, untrimmed, remains.memberships, @exits, @distances))
}

// Each of the nearest old items is a remaining member, and is nearer than the distance at which the
// first of those leaves the cluster.
spec fn lies_inside(
  cluster: Size,
  untrimmed: Cluster,
  memberships: [Membership?],
  exits: [F64],
  distances: [F64],
) -> Bool {
  every item, distance in distances {
    if every other in distances { distance <= other } {
      keeps(cluster, item, memberships) and any member in untrimmed.members {
        keeps(cluster, member, memberships)
          and exits.get(member) is some(exit)
          and distance < max(exit, untrimmed.peak_distance)
      }
    }
  }
}

spec fn keeps(cluster: Size, item: Int, memberships: [Membership?]) -> Bool {
  memberships.get(item) is some(some(member)) and member.cluster == cluster
}

// With no fringe, the new item is noise just if no member leads it into a cluster. Otherwise it
// comes in through the best one that does, and has the strength that goes with that.
pub spec fn Arrival.is_led_to(self, placed: Membership?, clusters: [Cluster]) -> Bool {
  match placed {
    none => every cluster in clusters {
      every member in cluster.members { not @can_enter(cluster, member) }
    }
    some(joined) => clusters.get(joined.cluster) is some(cluster)
      and any member in cluster.members {
        @can_enter(cluster, member)
          and joined.strength == cluster.share_of_peak(@exit_through(member))
          and every rival in clusters {
            every other in rival.members {
              if @can_enter(rival, other) { @rank(cluster, member) <= @rank(rival, other) }
            }
          }
      }
  }
}

spec fn Arrival.can_enter(self, cluster: Cluster, member: Size) -> Bool {
  @exit_through(member) < cluster.birth_distance
}

// The highest density comes first, then the nearest member, and then the earliest first member.
spec fn Arrival.rank(self, cluster: Cluster, member: Size) -> (F64, F64, Int) {
  (@exit_through(member), @distance_to(member), cluster.members.first() else 0)
}

spec fn Arrival.exit_through(self, member: Size) -> F64 {
  max(@distance_to(member), max(@core, @exits.get(member) else F64.infinity()))
}

spec fn Arrival.distance_to(self, member: Size) -> F64 {
  @distances.get(member) else F64.infinity()
}

// The link, if there is one, is a real way into its cluster.
spec fn Arrival.is_offered(self, best: Link?, clusters: [Cluster]) -> Bool {
  link = best else return true
  clusters.get(link.cluster) is some(cluster) and any member in cluster.members {
    @can_enter(cluster, member) and (link.exit, link.distance, link.first) == @rank(cluster, member)
  }
}

// None of the first `count` members of this cluster is a better way in.
spec fn Arrival.prefers(self, best: Link?, clusters: [Cluster], index: Int, count: Int) -> Bool {
  clusters.get(index) is some(cluster) and every at, member in cluster.members {
    if at < count and @can_enter(cluster, member) {
      best is some(link) and (link.exit, link.distance, link.first) <= @rank(cluster, member)
    }
  }
}

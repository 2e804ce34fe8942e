// Finds where a new item would attach to clusters that stay as they are.
import ./density { Distance }
import ./labeling { Cluster, Membership }
import ./ordering
import ./trimming { Trimmed, untrimmed_of }

part proofs/placement

// A way into a cluster through one of its members. The new item would be in the cluster down to a
// distance of `exit`, and is `distance` from that member. `first` is the cluster's first member,
// which orders the clusters as they'd be with no fringe.
data Link { cluster: Size, exit: F64, distance: F64, first: Size }

// `distances` runs from the new item to each of the old ones, and `exits` has the old ones' exits.
pub fn place(
  clusters: [Trimmed],
  exits: [Distance],
  min_samples: Int,
  distances: [Distance],
) -> Membership? {
  spec arrival = Arrival { distances, core: density.core_distance(distances, min_samples), exits }

  require min_samples >= 1, distances.size == exits.size
  require clusters.all(trimmed => trimmed.fits(exits.size))
  proved require every trimmed in clusters { trimmed.untrimmed.has_sound_numbers() }

  // Were the members' order a `proved require`, every user's release would have to prove it again.
  claim if every trimmed in clusters {
    labeling.lists_items(trimmed.cluster().members, exits.size)
  } {
    arrival.gets(result, clusters)
  }

  claim if result is some(joined) {
    joined.cluster < clusters.size and 0.0 <= joined.strength <= 1.0
  }

  joined = try place_among_untrimmed(clusters, exits, min_samples, distances)
  trimmed = clusters[joined.cluster]
  remainder = trimmed.remainder else return joined
  is_admitted = joined.strength >= remainder.least_strength
    or is_inside(remainder.members, trimmed.untrimmed.peak_distance, exits, distances)

  if is_admitted { joined } else { none }
}

// A new item can be weaker than all the members around it, since it isn't in its own crowd.
fn is_inside(kept: [Size], peak: F64, exits: [Distance], distances: [Distance]) -> Bool {
  require distances.size == exits.size, kept.all(member => member < exits.size)
  claim if distances.size > 0 and labeling.lists_items(kept, exits.size) {
    result == lies_inside(kept, peak, exits, distances)
  }

  var nearest = density.out_of_reach
  for at, member in kept {
    invariant every earlier in kept[..at] { nearest <= distances[earlier] }
    invariant nearest == density.out_of_reach
      or any earlier in kept[..at] { distances[earlier] == nearest }

    if distances[member] < nearest { nearest = distances[member] }
  }

  proof some_item_is_nearest(distances)
  for item, distance in distances {
    if distance <= nearest and not is_among(item, kept) { return false }
  }

  // No member stays in the cluster past its peak, though it may stay in a group inside it.
  kept.any(member => nearest < max(exits[member], peak))
}

fn is_among(item: Size, members: [Size]) -> Bool {
  claim if members.is_sorted() { result == members.has(item) }

  members.get(members.partition_point(member => member < item)) == item
}

// Finds the membership that a new item would have if no cluster had lost its fringe.
fn place_among_untrimmed(
  clusters: [Trimmed],
  exits: [Distance],
  min_samples: Int,
  distances: [Distance],
) -> Membership? {
  spec arrival = Arrival { distances, core: density.core_distance(distances, min_samples), exits }
  spec untrimmed = untrimmed_of(clusters)

  require min_samples >= 1, distances.size == exits.size
  require clusters.all(trimmed => trimmed.fits(exits.size))
  proved require every trimmed in clusters { trimmed.untrimmed.has_sound_numbers() }
  claim arrival.is_led_to(result, untrimmed)
  claim if result is some(joined) {
    joined.cluster < clusters.size and 0.0 <= joined.strength <= 1.0
  }

  // The new item isn't counted in its own crowd. An old item counted itself, and here its copy
  // counts the original, so the copy gets the same membership.
  core = density.core_distance(distances, min_samples)

  var best: Link? = none
  for index, trimmed in clusters {
    cluster = trimmed.untrimmed
    for at, member in cluster.members {
      invariant arrival.is_offered(best, untrimmed) and arrival.prefers(best, untrimmed, index, at)
      invariant every i in 0..index {
        arrival.prefers(best, untrimmed, i, untrimmed[i].members.size)
      }

      // A member leads into the cluster only until its own exit, which is never below its core
      // distance.
      exit = ordering.reach(distances[member], core, exits[member])
      link = Link { cluster: index, exit, distance: distances[member], first: cluster.members[0] }
      if exit < cluster.birth_distance and link.beats(best) { best = link }
    }
  }

  link = try best
  Membership {
    cluster: link.cluster,
    strength: labeling.strength(clusters[link.cluster].untrimmed, link.exit),
  }
}

fn Link.beats(self, rival: Link?) -> Bool {
  other = rival else return true
  (@exit, @distance, @first) < (other.exit, other.distance, other.first)
}

// The claims are written in terms of these definitions.

// A new item's distances to the old items, its core distance, and the old items' exits.
pub spec data Arrival { distances: List<F64>, core: F64, exits: List<F64> }

// The new item gets what it would with no fringe, unless that cluster turns it away as noise.
pub spec fn Arrival.gets(self, placed: Membership?, clusters: [Trimmed]) -> Bool {
  untrimmed = untrimmed_of(clusters)
  match placed {
    some(joined) => @is_led_to(joined, untrimmed) and @is_admitted(joined, clusters)
    none => @is_led_to(none, untrimmed) or any refused: Membership {
      @is_led_to(refused, untrimmed) and not @is_admitted(refused, clusters)
    }
  }
}

spec fn Arrival.is_admitted(self, joined: Membership, clusters: [Trimmed]) -> Bool {
  clusters.get(joined.cluster) is some(trimmed)
    and if trimmed.remainder is some(remainder) {
      joined.strength >= remainder.least_strength
        or lies_inside(
          trimmed.cluster().members,
          trimmed.cluster().peak_distance,
          @exits,
          @distances,
        )
    }
}

// Each of the nearest old items is a remaining member, and is nearer than the distance at which the
// first of those leaves the cluster.
spec fn lies_inside(kept: [Size], peak: F64, exits: [F64], distances: [F64]) -> Bool {
  every item, distance in distances {
    if every other in distances { distance <= other } {
      kept.has(item) and any member in kept {
        exits.get(member) is some(exit) and distance < max(exit, peak)
      }
    }
  }
}

// With no fringe, the new item is noise just if no member leads it into a cluster. Otherwise it
// comes in through the best one that does, and has the strength that goes with that.
pub spec fn Arrival.is_led_to(self, placed: Membership?, clusters: [Cluster]) -> Bool {
  match placed {
    none => every cluster in clusters {
      every member in cluster.members { not @can_enter(cluster, member) }
    }
    some(joined) => clusters.get(joined.cluster) is some(cluster)
      and any member in cluster.members {
        @can_enter(cluster, member)
          and joined.strength == cluster.share_of_peak(@exit_through(member))
          and every rival in clusters {
            every other in rival.members {
              if @can_enter(rival, other) { @rank(cluster, member) <= @rank(rival, other) }
            }
          }
      }
  }
}

spec fn Arrival.can_enter(self, cluster: Cluster, member: Size) -> Bool {
  @exit_through(member) < cluster.birth_distance
}

// The highest density comes first, then the nearest member, and then the earliest first member.
spec fn Arrival.rank(self, cluster: Cluster, member: Size) -> (F64, F64, Int) {
  (@exit_through(member), @distance_to(member), cluster.members.first() else 0)
}

spec fn Arrival.exit_through(self, member: Size) -> F64 {
  max(@distance_to(member), max(@core, @exits.get(member) else F64.infinity()))
}

spec fn Arrival.distance_to(self, member: Size) -> F64 {
  @distances.get(member) else F64.infinity()
}

// The link, if there is one, is a real way into its cluster.
spec fn Arrival.is_offered(self, best: Link?, clusters: [Cluster]) -> Bool {
  link = best else return true
  clusters.get(link.cluster) is some(cluster) and any member in cluster.members {
    @can_enter(cluster, member) and (link.exit, link.distance, link.first) == @rank(cluster, member)
  }
}

// None of the first `count` members of this cluster is a better way in.
spec fn Arrival.prefers(self, best: Link?, clusters: [Cluster], index: Int, count: Int) -> Bool {
  clusters.get(index) is some(cluster) and every at, member in cluster.members {
    if at < count and @can_enter(cluster, member) {
      best is some(link) and (link.exit, link.distance, link.first) <= @rank(cluster, member)
    }
  }
}

// Finds clusters of differing density and any shape by HDBSCAN, and leaves stray items unassigned.
//
//   clustering = hdbscan.cluster(points, distance, min_cluster_size: 5)
//
// The work is done by the modules in stages/, in this order:
// 1. density finds how crowded each item's surroundings are.
// 2. ordering lines the items up, so that every group is an unbroken run.
// 3. hierarchy follows the groups as they split, with help from gap_index and units.
// 4. selection chooses the most persistent of them.
// 5. labeling turns those back into clusters of the caller's items.
// 6. trimming drops each cluster's fringe, and labeling then gives each item its membership.
//
// Only the first two measure distances, so choosing again starts at the third. A new item goes
// through placement alone. Nothing in stages/proofs/ ever runs.

pub module

// This covers the stages too, but not a caller's distance function.
must not panic
must terminate

import ./stages/density { Distance }
import ./stages/hierarchy
import ./stages/labeling
import ./stages/ordering
import ./stages/placement
import ./stages/proofs/optimality
import ./stages/proofs/runs
import ./stages/selection
import ./stages/trimming

part stages/proofs/hdbscan

pub type Cluster = labeling.Cluster
pub type Membership = labeling.Membership

// One item alone isn't a group.
pub type MinClusterSize = Int where it >= 2
pub type MinSamples = Int where it >= 1
pub type MinDistance = F64 where 0.0 <= it < F64.infinity()
pub type Fringe = trimming.Fringe

// The distance function gave a negative number or NaN for the items at these indexes. An item
// that's being placed counts as coming after all the others.
pub data BadDistance { first: Size, second: Size, distance: F64 }

BadDistance is Shown {
  fn text(self) -> Text {
    "the distance between items {@first} and {@second} is {@distance}, but it must be 0 or more"
  }
}

// What `cluster` or `choose_again` found. An item is known by its index in `items`.
pub type Clustering<Item: Owned> {
  pub readonly items: List<Item>,
  // In the order of their first members.
  pub readonly clusters: List<Cluster>,
  // One for each item, which is none if the item is noise.
  pub readonly memberships: List<Membership?>,
  // The items that are in no cluster, in ascending order.
  pub readonly noise: List<Size>,
  pub readonly min_cluster_size: MinClusterSize,
  pub readonly min_samples: MinSamples,
  pub readonly allow_single_cluster: Bool,
  pub readonly max_cluster_size: Int?,
  pub readonly min_distance: MinDistance,
  pub readonly fringe: Fringe,
  survey: Frozen<Survey<Item>>,
  // For each item, the least distance at which it's still in some group.
  exits: List<Distance>,
  // The same clusters, with what `place` has to know of their fringes.
  trimmed: List<trimming.Trimmed>,
  stages: ProofOnly<Stages>,
}
  where survey.visits.size == exits.size == memberships.size == items.size
    and clusters.all(found => found.members.all(member => member < items.size))
    and trimmed.all(found => found.fits(items.size))
  // First come the promises about what a caller can see.
  // Each item is in the one cluster that its membership names, or else is noise.
  claim @memberships.size == @items.size and labeling.agree(@clusters, @memberships)
  claim labeling.lists_items(@noise, @items.size)
  claim every item in 0..@memberships.size { @noise.has(item) == (@memberships[item] is none) }

  // No cluster has fewer than the minimum of different items.
  claim every found in @clusters {
    found.members.size >= @min_cluster_size and labeling.lists_items(found.members, @items.size)
  }

  // No cluster has more than the largest size.
  claim if @max_cluster_size is some(most) {
    every found in @clusters { found.members.size <= most }
  }

  // No cluster contains another, or even shares an item with it.
  claim labeling.are_disjoint(@clusters)

  // The clusters are in the order of their first members.
  claim labeling.are_in_order(@clusters)

  // A strength is the density at which the item leaves, as a share of its cluster's peak density.
  claim labeling.have_their_strengths(@memberships, @clusters, @exits)

  // A strength is from 0 to 1, and no other number is negative. So none is NaN.
  claim every membership in @memberships {
    if membership is some(member) { 0.0 <= member.strength <= 1.0 }
  }
  claim every found in @clusters { found.has_sound_numbers() }

  // Density never rises past the least distance, for a cluster or an item. A placed item exits no
  // later than the member that leads it in, so this covers it too.
  claim every found in @clusters { @min_distance <= found.peak_distance }
  claim every found in @clusters {
    every member in found.members { @exits.get(member) is some(exit) and exit >= @min_distance }
  }

  // The rest go through the stages in order, to say that these are the right clusters.

  // The groups are all the large enough runs that split off from another, and no others.
  claim runs.are_the_groups(@stages.groups, @stages.gaps, @min_cluster_size, @allow_single_cluster)

  // In those runs, a gap below the least distance counts as the least distance.
  claim @stages.gaps.size == @survey.visits.size
    and every at, visit in @survey.visits { @stages.gaps[at] == max(visit.gap, @min_distance) }

  // Each group's peak is the last distance, other than 0, at which it loses items.
  claim every group in @stages.groups { runs.has_its_peak(@stages.gaps, @min_cluster_size, group) }

  // Each item's exit is the least distance at which it's in a large enough run.
  claim every at, visit in @survey.visits {
    @exits.get(visit.item) is some(exit) and runs.is_exit(@stages.gaps, @min_cluster_size, at, exit)
  }

  // With their fringes, the clusters are the most persistent of the groups that aren't too large.
  claim identical(@stages.candidates, optimality.within_limit(@stages.groups, @max_cluster_size))
  claim optimality.are_most_persistent(@stages.chosen, @stages.candidates)
  claim labeling.stand_for(@stages.untrimmed, @stages.chosen, @survey.visits)

  // None of those is passed over altogether, so if there's one, there's a cluster.
  claim @clusters.is_empty() == @stages.candidates.is_empty()
  claim every group in @stages.candidates {
    any kept in @stages.chosen { kept.span.overlaps(group.span) }
  }

  // Each cluster has lost no more than its share, only members that are weaker than all the rest,
  // and as many of those as it could. If it lost any, its weakest sets the least strength.
  claim trimming.are_left_of(@trimmed, @stages.untrimmed, @exits, @fringe)
  claim identical(@clusters, trimming.clusters_of(@trimmed))

  // Even with their fringes, the clusters share no items. And a fringe of 0 changes nothing.
  claim labeling.are_disjoint(@stages.untrimmed)
  claim if @fringe == 0 {
    every trimmed in @trimmed { trimmed.remainder is none }
  }

// The settings that go into choosing the clusters, and so may change in choosing again.
internal data Settings {
  min_cluster_size: MinClusterSize,
  max_cluster_size: Int?,
  min_distance: MinDistance,
  allow_single_cluster: Bool,
  fringe: Fringe,
} where if max_cluster_size is some(most) { most >= min_cluster_size }

// What each stage of choosing found, for the claims.
spec data Stages {
  gaps: List<Distance>,
  groups: List<hierarchy.Group>,
  candidates: List<hierarchy.Group>,
  chosen: List<hierarchy.Group>,
  untrimmed: List<Cluster>,
}

// What measuring the items found. No other setting than `min_samples` has gone into it, so choosing
// again shares it, in a Frozen. A copy would take with it all that the distance function carries,
// which may be a table of every pair.
type Survey<Item: Owned> {
  distance: fn(Item, Item) -> F64,
  cores: ProofOnly<List<Distance>>,
  visits: List<ordering.Visit>,
} where visits.all(visit => visit.item < visits.size)
  // The visits take in each item once.
  claim ordering.is_tour(@visits)

// Finds the most persistent groups of at least `min_cluster_size` items.
//
// `distance` should give the same answer whichever way round a pair is. It may be infinite, for
// items that have nothing in common, and needn't obey the triangle inequality. It's called about
// twice for each pair, so the time grows with the square of the number of items. Copies only count
// as duplicates if it puts them at exactly 0.
//
// `min_samples` is how many items make a crowd, counting the one at its center. A larger number
// treats more items as noise. It's `min_cluster_size` if you leave it out.
//
// `allow_single_cluster` lets the whole collection be chosen, if it outlasts its parts. That
// group has every item that's at a finite distance, so without a `fringe`, strays show as weak
// members and not as noise.
//
// A group with more than `max_cluster_size` items is never chosen, though those inside it may be.
//
// A distance below `min_distance` counts as `min_distance`, so density stops rising there, and no
// group splits at or below it.
//
// Once the groups are chosen, each loses its weakest `fringe` percent as noise, rounded down. A
// member that's as strong as one that stays is never lost, so a tie can make that fewer.
pub fn cluster<Item: Owned>(
  take items: List<Item>,
  take distance: fn(Item, Item) -> F64,
  min_cluster_size: MinClusterSize,
  min_samples: MinSamples? = none,
  allow_single_cluster: Bool = false,
  max_cluster_size: Int? = none,
  min_distance: MinDistance = 0.0,
  fringe: Fringe = 0,
) -> Clustering<Item> fails BadDistance {
  require if max_cluster_size is some(most) { most >= min_cluster_size }
  claim terminates
  claim if succeeds {
    identical(result.items, old items) and result.has_settings(Settings {
      min_cluster_size,
      max_cluster_size,
      min_distance,
      allow_single_cluster,
      fringe,
    })
  }

  // `place` will measure a new item in the same way as these.
  claim if succeeds { identical(result.survey.distance, old distance) }

  // Each item's core distance is the least that takes in a crowd.
  claim if succeeds {
    result.min_samples == (min_samples else min_cluster_size)
      and density.are_cores(
        result.survey.cores,
        items.size,
        result.min_samples,
        (first, second) => {
          if max(first, second) < items.size {
            checked(first, second, distance(items[first], items[second]))
          } else {
            0.0
          }
        },
      )
  }

  // The items are lined up so that the runs between wide gaps are the connected groups.
  claim if succeeds {
    result.survey.cores.size == items.size
      and ordering.runs_are_connected_groups(
        result.survey.visits,
        result.survey.cores,
        (first, second) => {
          if max(first, second) < items.size { distance(items[first], items[second]) } else { 0.0 }
        },
      )
  }

  // It fails just when some pair's distance is negative or NaN, and then names such a pair.
  claim succeeds == every second in 0..items.size {
    every first in 0..second { distance(items[first], items[second]) >= 0.0 }
  }

  claim if fails bad {
    bad.first < bad.second < items.size
      and identical(bad.distance, distance(items[bad.first], items[bad.second]))
      and not (bad.distance >= 0.0)
  }

  crowd = min_samples else min_cluster_size
  survey = Frozen.of(measure(items, distance, crowd))
  choose(items, crowd, survey, Settings {
    min_cluster_size,
    max_cluster_size,
    min_distance,
    allow_single_cluster,
    fringe,
  })
}

// Returns what `cluster` would give for the same items and `min_samples` with these settings, but
// measures nothing. A setting that you leave out takes its default, and not its value in this
// clustering. This one stays as it is, and the new one has its own copy of the items. The two
// share the distance function, with any settings that it carries.
pub fn Clustering.choose_again<Item: Owned + Copy>(
  self,
  min_cluster_size: MinClusterSize,
  max_cluster_size: Int? = none,
  min_distance: MinDistance = 0.0,
  allow_single_cluster: Bool = false,
  fringe: Fringe = 0,
) -> Clustering<Item> {
  require if max_cluster_size is some(most) { most >= min_cluster_size }
  claim terminates
  claim result.has_settings(Settings {
    min_cluster_size,
    max_cluster_size,
    min_distance,
    allow_single_cluster,
    fringe,
  })

  // It has the same items, distance function, crowd and measurements.
  claim identical(result.items, @items) and identical(result.survey, @survey)
  claim result.min_samples == @min_samples

  choose(@items, @min_samples, @survey, Settings {
    min_cluster_size,
    max_cluster_size,
    min_distance,
    allow_single_cluster,
    fringe,
  })
}

fn measure<Item: Owned>(
  items: [Item],
  take distance: fn(Item, Item) -> F64,
  min_samples: MinSamples,
) -> Survey<Item> fails BadDistance {
  claim if succeeds { result.visits.size == items.size }

  cores = density.core_distances(items.size, min_samples, (first, second) => {
    checked(first, second, distance(items[first], items[second]))
  })

  // Every pair has been checked by now, and a stored function always gives the same answer.
  visits = ordering.visit_all(cores, (first, second) => distance(items[first], items[second]))
  Survey { distance, cores: proof_only(cores), visits }
}

// Runs the stages that measure nothing.
fn choose<Item: Owned>(
  take items: List<Item>,
  min_samples: MinSamples,
  take survey: Frozen<Survey<Item>>,
  settings: Settings,
) -> Clustering<Item> {
  require survey.visits.size == items.size

  Settings { min_cluster_size, max_cluster_size, min_distance, allow_single_cluster, fringe } =
    settings
  visits = survey.visits

  // Raising the small distances keeps them in order, so it's enough to raise the gaps.
  gaps = visits.map(visit => density.at_least(visit.gap, min_distance))
  tree = hierarchy.build(gaps, min_cluster_size, allow_single_cluster)
  candidates = selection.candidates(tree.groups, max_cluster_size)
  chosen = selection.most_persistent(candidates)
  untrimmed = labeling.clusters(chosen, visits)
  exits = labeling.by_item(tree.exits, visits)
  spec stages = Stages { gaps, groups: tree.groups, candidates, chosen, untrimmed }
  trimmed = trimming.trim_all(untrimmed, exits, fringe)
  clusters = trimmed.map(found => found.cluster())

  // allow(slow-guard): the call goes through every member anyway.
  memberships = labeling.memberships(clusters, exits)
  noise = labeling.noise(memberships)

  proof optimality.no_group_is_lost(chosen, candidates)
  proof trimming.enough_are_left(
    trimmed, stages.untrimmed, chosen, gaps, visits, exits, min_cluster_size, fringe,
  )
  proof the_limits_hold(trimmed, stages, visits, exits, settings)

  // allow(slow-guard): the clusters have just been gone through, with their fringes.
  Clustering {
    items,
    clusters,
    memberships,
    noise,
    min_cluster_size,
    min_samples,
    allow_single_cluster,
    max_cluster_size,
    min_distance,
    fringe,
    survey,
    exits,
    trimmed,
    stages: proof_only(stages),
  }
}

// Returns the membership that a new item would have, or none if it would be noise. It measures the
// distance to each item once, and changes nothing, so the new item isn't remembered.
//
// If the item is within reach of several clusters, it goes to the one that holds it to the highest
// density. A tie goes to the member that measures nearer, and then to the earlier cluster.
//
// A fringe has no part in that, or in the strength, and can only turn the item away as noise. A
// cluster that lost members does so if the item would be weaker than the weakest one that it kept,
// and isn't inside. It's inside if each old item that's nearest to it is one that the cluster kept,
// and is nearer than the distance at which that weakest one leaves.
pub fn Clustering.place(self, item: Item) -> Membership? fails BadDistance {
  spec measured = @items.map(known => @survey.distance(known, item))

  // The cluster that it names exists, and the strength is from 0 to 1.
  claim if succeeds and result is some(member) {
    member.cluster < @clusters.size and 0.0 <= member.strength <= 1.0
  }

  // It joins the best cluster that's within reach, and is noise only if there's none, or that one's
  // fringe turns it away.
  claim if succeeds {
    core = density.core_distance(measured, @min_samples)
    @arrival(measured, core).gets(result, @trimmed)
  }

  // It fails just when some item's distance is negative or NaN, and then names such an item.
  claim succeeds == every known in @items { @survey.distance(known, item) >= 0.0 }
  claim if fails bad {
    bad.first < bad.second
      and bad.second == @items.size
      and identical(bad.distance, @survey.distance(@items[bad.first], item))
      and not (bad.distance >= 0.0)
  }

  var distances = List<Distance>()
  for index, known in @items {
    invariant identical(distances, measured[..index])

    distances.push(checked(index, @items.size, @survey.distance(known, item)))
  }

  // No exit is below `min_distance`, so these needn't be raised to it, and still show what's
  // nearest.
  placement.place(@trimmed, @exits, @min_samples, distances)
}

fn checked(first: Size, second: Size, distance: F64) -> Distance fails BadDistance {
  claim if distance >= 0.0 { succeeds and result == distance } else { fails }

  Distance.of(distance) else fail BadDistance { first, second, distance }
}

internal spec fn Clustering.arrival(self, distances: [F64], core: F64) -> placement.Arrival {
  placement.Arrival { distances, core, exits: @exits }
}

spec fn Clustering.has_settings(self, settings: Settings) -> Bool {
  @min_cluster_size == settings.min_cluster_size
    and @max_cluster_size == settings.max_cluster_size
    and @min_distance == settings.min_distance
    and @allow_single_cluster == settings.allow_single_cluster
    and @fringe == settings.fringe
}

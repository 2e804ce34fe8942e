// Lemmas for hdbscan.stet and proved.stet.
part of hdbscan

// The largest size and the least distance are applied to the groups. Each cluster's members come
// from one of those, so the limits hold for the clusters too.
proof fn the_limits_hold(
  trimmed: [trimming.Trimmed],
  stages: Stages,
  visits: [ordering.Visit],
  exits: [Distance],
  settings: Settings,
) {
  spec least = settings.min_distance

  require every gap in stages.gaps { gap >= least }
  require every group in stages.chosen {
    hierarchy.has_gap_up_to(stages.gaps, group.peak)
      and if settings.max_cluster_size is some(most) { group.span.size() <= most }
  }

  require trimming.are_the_exits(exits, stages.gaps, visits, settings.min_cluster_size)
  require labeling.stand_for(stages.untrimmed, stages.chosen, visits)
  require trimming.are_left_of(trimmed, stages.untrimmed, exits, settings.fringe)

  claim if settings.max_cluster_size is some(most) {
    every found in trimming.clusters_of(trimmed) { found.members.size <= most }
  }

  claim every found in trimming.clusters_of(trimmed) { least <= found.peak_distance }
  claim every found in trimming.clusters_of(trimmed) {
    every member in found.members { exits.get(member) is some(exit) and exit >= least }
  }

  prove every visit in visits { exits[visit.item] >= least }
  prove every found in stages.untrimmed {
    every member in found.members { exits.get(member) is some(exit) and exit >= least }
  }
}

// The rest is for proved.stet, which can't see a clustering's private fields.

// The two were alike until their fringes were dropped.
internal spec fn Clustering.has_the_groups_of(self, other: Clustering<Item>) -> Bool {
  identical(@items, other.items)
    and identical(@survey.distance, other.survey.distance)
    and @min_samples == other.min_samples
    and identical(@exits, other.exits)
    and identical(@stages.untrimmed, other.stages.untrimmed)
}

internal proof fn places_alike<Item: Owned>(
  with_fringe: Clustering<Item>,
  plain: Clustering<Item>,
  arrival: placement.Arrival,
  joined: Membership,
  placed: Membership?,
) {
  spec these = trimming.untrimmed_of(with_fringe.trimmed)
  spec those = trimming.untrimmed_of(plain.trimmed)

  require with_fringe.has_the_groups_of(plain), plain.fringe == 0
  require arrival.gets(joined, with_fringe.trimmed)
  require arrival.gets(placed, plain.trimmed)

  claim placed is some(same)
    and same.strength == joined.strength
    and every member in with_fringe.clusters[joined.cluster].members {
      plain.clusters[same.cluster].members.has(member)
    }

  prove placement.are_the_same(these, those)
  prove every this in these, that in those {
    identical(this, that) or labeling.share_nothing(this, that)
  }

  prove identical(plain.clusters, those)
  prove every index, found in with_fringe.clusters {
    every member in found.members { these[index].members.has(member) }
  }

  placement.none_is_refused(arrival, placed, plain.trimmed)
  placement.numbering_is_ignored(arrival, joined, these, placed, those)
}

// Lemmas for proved.stet, which can't see a clustering's private fields.
part of hdbscan

// The two were alike until their fringes were dropped.
internal spec fn Clustering.has_the_groups_of(self, other: Clustering<Item>) -> Bool {
  identical(@items, other.items)
    and identical(@survey.distance, other.survey.distance)
    and @min_samples == other.min_samples
    and identical(@exits, other.exits)
    and identical(@stages.untrimmed, other.stages.untrimmed)
}

internal proof fn places_alike<Item: Owned>(
  with_fringe: Clustering<Item>,
  plain: Clustering<Item>,
  arrival: placement.Arrival,
  joined: Membership,
  placed: Membership?,
) {
  spec these = trimming.untrimmed_of(with_fringe.trimmed)
  spec those = trimming.untrimmed_of(plain.trimmed)

  require with_fringe.has_the_groups_of(plain), plain.fringe == 0
  require arrival.gets(joined, with_fringe.trimmed)
  require arrival.gets(placed, plain.trimmed)

  claim placed is some(same)
    and same.strength == joined.strength
    and every member in with_fringe.clusters[joined.cluster].members {
      plain.clusters[same.cluster].members.has(member)
    }

  prove placement.are_the_same(these, those)
  prove every this in these, that in those {
    identical(this, that) or labeling.share_nothing(this, that)
  }

  prove identical(plain.clusters, those)
  prove every index, found in with_fringe.clusters {
    every member in found.members { these[index].members.has(member) }
  }

  placement.none_is_refused(arrival, placed, plain.trimmed)
  placement.numbering_is_ignored(arrival, joined, these, placed, those)
}

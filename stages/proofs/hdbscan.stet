// Lemmas for proved.stet, which can't see a clustering's private fields.
part of hdbscan

// The two were alike until their fringes were dropped.
internal spec fn Clustering.has_the_groups_of(self, other: Clustering<Item>) -> Bool {
  identical(@items, other.items)
    and identical(@distance, other.distance)
    and @min_samples == other.min_samples
    and identical(@exits, other.exits)
    and identical(@stages.untrimmed, other.stages.untrimmed)
}

internal proof fn places_alike<Item: Owned>(
  trimmed: Clustering<Item>,
  plain: Clustering<Item>,
  arrival: placement.Arrival,
  joined: Membership,
  placed: Membership?,
) {
  require trimmed.has_the_groups_of(plain), plain.fringe == 0
  require arrival.gets(joined, trimmed.untrimmed, trimmed.remains())
  require arrival.gets(placed, plain.untrimmed, plain.remains())
  claim placed is some(unfringed)
    and unfringed.strength == joined.strength
    and every member in trimmed.clusters[joined.cluster].members {
      plain.clusters[unfringed.cluster].members.has(member)
    }

  prove placement.are_the_same(trimmed.untrimmed, plain.untrimmed)
  prove every this in trimmed.untrimmed, that in plain.untrimmed {
    identical(this, that) or labeling.share_nothing(this, that)
  }

  prove identical(plain.clusters, plain.untrimmed)
  prove every index, found in trimmed.clusters {
    every member in found.members { trimmed.untrimmed[index].members.has(member) }
  }

  placement.none_is_refused(arrival, placed, plain.untrimmed, plain.remains())
  placement.numbering_is_ignored(arrival, joined, trimmed.untrimmed, placed, plain.untrimmed)
}

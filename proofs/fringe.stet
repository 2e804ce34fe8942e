// Lemmas for proved.stet, which can't see a clustering's private fields.
part of hdbscan

// The two were alike until their fringes were dropped.
internal spec fn Clustering.has_the_groups_of(self, other: Clustering<Item>) -> Bool {
  identical(@items, other.items)
    and identical(@distance, other.distance)
    and @min_samples == other.min_samples
    and identical(@exits, other.exits)
    and identical(@stages.untrimmed, other.stages.untrimmed)
}

internal proof fn places_alike<Item: Owned>(
  trimmed: Clustering<Item>,
  plain: Clustering<Item>,
  arrival: placement.Arrival,
  joined: Membership,
  placed: Membership?,
) {
  require trimmed.has_the_groups_of(plain), plain.fringe == 0
  require arrival.gets(joined, trimmed.wholes, trimmed.remains())
  require arrival.gets(placed, plain.wholes, plain.remains())
  claim placed is some(unfringed)
    and unfringed.strength == joined.strength
    and every member in trimmed.clusters[joined.cluster].members {
      plain.clusters[unfringed.cluster].members.has(member)
    }

  prove placement.are_the_same(trimmed.wholes, plain.wholes)
  prove every this in trimmed.wholes, that in plain.wholes {
    identical(this, that) or labeling.share_nothing(this, that)
  }

  prove identical(plain.clusters, plain.wholes)
  prove every index, found in trimmed.clusters {
    every member in found.members { trimmed.wholes[index].members.has(member) }
  }

  placement.none_is_refused(arrival, placed, plain.wholes, plain.remains())
  placement.numbering_is_ignored(arrival, joined, trimmed.wholes, placed, plain.wholes)
}

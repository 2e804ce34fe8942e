// Lemmas for laws.stet, which can't see a clustering's private fields.
part of hdbscan

// The two were alike until their fringes were dropped.
internal spec fn Clustering.has_the_groups_of(self, other: Clustering<Item>) -> Bool {
  identical(@items, other.items)
    and identical(@distance, other.distance)
    and @min_samples == other.min_samples
    and identical(@exits, other.exits)
    and identical(@stages.untrimmed, other.stages.untrimmed)
}

internal proof fn places_alike<Item: Owned>(
  trimmed: Clustering<Item>,
  plain: Clustering<Item>,
  item: Item,
) {
  require trimmed.has_the_groups_of(plain), plain.fringe == 0
  claim if trimmed.place(item) returns some(joined) and plain.place(item) returns placed {
    placed is some(unfringed)
      and unfringed.strength == joined.strength
      and every member in trimmed.clusters[joined.cluster].members {
        plain.clusters[unfringed.cluster].members.has(member)
      }
  }

  prove placement.are_the_same(trimmed.wholes, plain.wholes)
  prove every this in trimmed.wholes, that in plain.wholes {
    identical(this, that) or labeling.share_nothing(this, that)
  }

  prove identical(plain.clusters, plain.wholes)
  prove every index, found in trimmed.clusters {
    every member in found.members { trimmed.wholes[index].members.has(member) }
  }

  measured = trimmed.items.map(known => trimmed.distance.between(known, item))
  if trimmed.place(item) returns some(joined) and plain.place(item) returns placed {
    core = density.core_distance(measured, trimmed.min_samples)
    arrival = placement.Arrival { distances: measured, core, exits: trimmed.exits }
    prove arrival.is_led_to(joined, trimmed.wholes)
    remains = placement.Remains {
      least_strengths: plain.least_strengths,
      memberships: plain.memberships,
    }

    placement.none_is_refused(arrival, placed, plain.wholes, remains)
    placement.numbering_is_ignored(arrival, joined, trimmed.wholes, placed, plain.wholes)
  }
}

// Lemmas for placement.stet.
part of placement

proof fn some_item_is_nearest(distances: [Distance]) {
  claim distances.size == 0 or any item in 0..distances.size {
    every other in distances { distances[item] <= other }
  }

  if distances.size > 0 { some_item_is_nearest(distances[..distances.size - 1]) }
}

// Each of these clusters is one of those, and the other way round.
pub spec fn are_the_same(these: [Cluster], those: [Cluster]) -> Bool {
  (every this in these {
    any that in those { identical(this, that) }
  })
    and every that in those {
      any this in these { identical(this, that) }
    }
}

// However the clusters are numbered, a new item is led to the same one. That's because a tie goes
// by the first members, which no two clusters share.
pub proof fn numbering_is_ignored(
  arrival: Arrival,
  joined: Membership,
  these: [Cluster],
  placed: Membership?,
  those: [Cluster],
) {
  require are_the_same(these, those)
  require every this in these, that in those {
    identical(this, that) or labeling.share_nothing(this, that)
  }

  require every this in these { this.has_sound_numbers() }
  require arrival.is_led_to(joined, these), arrival.is_led_to(placed, those)
  claim placed is some(other)
    and other.strength == joined.strength
    and identical(those[other.cluster], these[joined.cluster])
}

// Clusters that lost no members turn nothing away.
pub proof fn none_is_refused(arrival: Arrival, placed: Membership?, clusters: [Trimmed]) {
  require every trimmed in clusters { trimmed.remainder is none }
  require arrival.gets(placed, clusters)
  claim arrival.is_led_to(placed, untrimmed_of(clusters))
}

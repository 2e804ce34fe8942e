// Lemmas for trimming.stet.
part of trimming

// It's some member's strength. At most `most_lost` are weaker, and more than that are no stronger.
spec fn is_cutoff(cutoff: F64, untrimmed: Cluster, exits: [Distance], most_lost: Int) -> Bool {
  (any member in untrimmed.members { strength_in(untrimmed, exits, member) == cutoff })
    and as_strong_as(cutoff, untrimmed, exits).size >= untrimmed.members.size - most_lost
    and ranks.count_up_to(strengths_in(untrimmed, exits), cutoff) > most_lost
}

spec fn as_strong_as(cutoff: F64, untrimmed: Cluster, exits: [Distance]) -> [Size] {
  untrimmed.members.filter(member => strength_in(untrimmed, exits, member) >= cutoff)
}

proof fn sorting_finds_the_cutoff(untrimmed: Cluster, exits: [Distance], most_lost: Int) {
  require can_be_trimmed(untrimmed, exits),
    0 <= most_lost < untrimmed.members.size <= Size.max_items()
  claim is_cutoff(strengths_in(untrimmed, exits).sorted()[most_lost], untrimmed, exits, most_lost)

  strengths = strengths_in(untrimmed, exits)
  prove every amount in strengths { 0.0 <= amount <= 1.0 }
  ordered = strengths.sorted()
  cutoff = ordered[most_lost]
  ranks.reordering_keeps_count(ordered, strengths, amount => amount < cutoff)
  ranks.counts_a_prefix(ordered, amount => amount < cutoff)
  ranks.counts_a_prefix(ordered, amount => amount <= cutoff)
  prove strengths.count(amount => amount < cutoff) <= most_lost
  prove strengths.count(amount => amount >= cutoff) >= strengths.size - most_lost
  prove as_strong_as(cutoff, untrimmed, exits).size == strengths.count(amount => amount >= cutoff)
}

proof fn cutting_there_trims(
  trimmed: Trimmed,
  untrimmed: Cluster,
  exits: [Distance],
  fringe: Fringe,
  cutoff: F64,
) {
  spec kept = trimmed.cluster().members

  require can_be_trimmed(untrimmed, exits)
  require is_cutoff(cutoff, untrimmed, exits, untrimmed.members.size * fringe / 100)
  require identical(trimmed.untrimmed, untrimmed)
  require kept == as_strong_as(cutoff, untrimmed, exits)
  require trimmed.remainder?.least_strength
    == if kept.size < untrimmed.members.size { cutoff } else { none }

  claim trimmed.is_left_of(untrimmed, exits, fringe) and can_be_trimmed(trimmed.cluster(), exits)

  prove every member in untrimmed.members { 0.0 <= strength_in(untrimmed, exits, member) <= 1.0 }
  prove (untrimmed.members.size - kept.size) * 100 <= untrimmed.members.size * fringe
  prove ranks.count_up_to(strengths_in(untrimmed, exits), cutoff) * 100
    > untrimmed.members.size * fringe
  prove trimmed.stops_at_its_weakest(untrimmed, exits, fringe)
}

proof fn no_room_means_no_loss(untrimmed: Cluster, exits: [Distance], fringe: Fringe) {
  spec untouched = Trimmed { untrimmed, remainder: none }

  require can_be_trimmed(untrimmed, exits), untrimmed.members.size * fringe / 100 == 0

  claim untouched.is_left_of(untrimmed, exits, fringe)

  sorting_finds_the_cutoff(untrimmed, exits, 0)
  cutting_there_trims(
    untouched,
    untrimmed,
    exits,
    fringe,
    strengths_in(untrimmed, exits).sorted()[0],
  )
}

// Trimming never takes a cluster below the minimum, because the members in its heart are all tied.
pub proof fn enough_are_left(
  all: [Trimmed],
  clusters: [Cluster],
  groups: [Group],
  gaps: [Distance],
  visits: [Visit],
  exits: [Distance],
  min_size: Int,
  fringe: Int,
) {
  require are_left_of(all, clusters, exits, fringe), labeling.stand_for(clusters, groups, visits)
  require every trimmed in all { can_be_trimmed(trimmed.cluster(), exits) }
  require every group in groups { runs.has_a_heart(gaps, min_size, group) }
  require ordering.is_tour(visits), are_the_exits(exits, gaps, visits, min_size)
  claim every trimmed in all { trimmed.cluster().members.size >= min_size }

  prove every trimmed in all, untrimmed in clusters, group in groups {
    every heart: Span {
      if trimmed.is_left_of(untrimmed, exits, fringe)
          and labeling.stands_for(untrimmed, group, visits)
          and group.span.contains(heart)
          and runs.lasts_until(gaps, min_size, heart, group.peak) {
        trimmed.cluster().members.size >= min_size
      }
    }
  } by {
    the_heart_is_left(trimmed, untrimmed, group, heart, gaps, visits, exits, min_size, fringe)
  }
}

proof fn the_heart_is_left(
  trimmed: Trimmed,
  untrimmed: Cluster,
  group: Group,
  heart: Span,
  gaps: [Distance],
  visits: [Visit],
  exits: [Distance],
  min_size: Int,
  fringe: Int,
) {
  require trimmed.is_left_of(untrimmed, exits, fringe), can_be_trimmed(trimmed.cluster(), exits)
  require labeling.stands_for(untrimmed, group, visits), group.span.contains(heart)
  require min_size >= 2, runs.lasts_until(gaps, min_size, heart, group.peak)
  require ordering.is_tour(visits), are_the_exits(exits, gaps, visits, min_size)
  claim trimmed.cluster().members.size >= min_size

  prove every at in heart.start..heart.end { exits[visits[at].item] <= group.peak } by {
    prove runs.is_exit(gaps, min_size, at, exits[visits[at].item])
    prove heart.has(at) and not runs.holds_together(gaps, heart, exits[visits[at].item])
  }

  prove strength_in(untrimmed, exits, trimmed.cluster().members[0]) <= 1.0
  prove every at in heart.start..heart.end { trimmed.cluster().members.has(visits[at].item) } by {
    prove untrimmed.members.has(visits[at].item)
      and strength_in(untrimmed, exits, visits[at].item) == 1.0
  }

  pigeonhole(visits[heart.start..heart.end], visit => visit.item, trimmed.cluster().members)
}

pub spec fn are_the_exits(
  exits: [Distance],
  gaps: [Distance],
  visits: [Visit],
  min_size: Int,
) -> Bool {
  min_size >= 2 and every at, visit in visits {
    exits.get(visit.item) is some(exit) and runs.is_exit(gaps, min_size, at, exit)
  }
}

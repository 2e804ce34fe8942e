// Lemmas for trimming.stet.
part of trimming

// It's some member's strength. At most `most_lost` are weaker, and more than that are no stronger.
spec fn is_cutoff(cutoff: F64, whole: Cluster, exits: [Distance], most_lost: Int) -> Bool {
  (any member in whole.members { strength_in(whole, exits, member) == cutoff })
    and as_strong_as(cutoff, whole, exits).size >= whole.members.size - most_lost
    and ranks.count_up_to(strengths_in(whole, exits), cutoff) > most_lost
}

spec fn as_strong_as(cutoff: F64, whole: Cluster, exits: [Distance]) -> [Size] {
  whole.members.filter(member => strength_in(whole, exits, member) >= cutoff)
}

proof fn sorting_finds_the_cutoff(whole: Cluster, exits: [Distance], most_lost: Int) {
  require can_be_trimmed(whole, exits), 0 <= most_lost < whole.members.size <= Size.max_items()
  claim is_cutoff(strengths_in(whole, exits).sorted()[most_lost], whole, exits, most_lost)

  strengths = strengths_in(whole, exits)
  prove every amount in strengths { 0.0 <= amount <= 1.0 }
  ordered = strengths.sorted()
  cutoff = ordered[most_lost]
  ranks.reordering_keeps_count(ordered, strengths, amount => amount < cutoff)
  ranks.counts_a_prefix(ordered, amount => amount < cutoff)
  ranks.counts_a_prefix(ordered, amount => amount <= cutoff)
  prove strengths.count(amount => amount < cutoff) <= most_lost
  prove strengths.count(amount => amount >= cutoff) >= strengths.size - most_lost
  prove as_strong_as(cutoff, whole, exits).size == strengths.count(amount => amount >= cutoff)
}

proof fn cutting_there_trims(
  trimmed: Trimmed,
  whole: Cluster,
  exits: [Distance],
  fringe: Fringe,
  cutoff: F64,
) {
  spec kept = trimmed.cluster.members

  require can_be_trimmed(whole, exits)
  require is_cutoff(cutoff, whole, exits, whole.members.size * fringe / 100)
  require identical(trimmed.whole, whole)
  require identical(trimmed.cluster, Cluster { ..whole, members: kept })
  require kept == as_strong_as(cutoff, whole, exits)
  require trimmed.least_strength == if kept.size < whole.members.size { cutoff } else { 0.0 }

  claim trimmed.is_left_of(whole, exits, fringe) and can_be_trimmed(trimmed.cluster, exits)

  prove every member in whole.members { 0.0 <= strength_in(whole, exits, member) <= 1.0 }
  prove (whole.members.size - kept.size) * 100 <= whole.members.size * fringe
  prove ranks.count_up_to(strengths_in(whole, exits), cutoff) * 100 > whole.members.size * fringe
  prove trimmed.stops_at_its_weakest(whole, exits, fringe)
}

proof fn no_room_means_no_loss(whole: Cluster, exits: [Distance], fringe: Fringe) {
  spec untouched = Trimmed { cluster: whole, whole, least_strength: 0.0 }

  require can_be_trimmed(whole, exits), whole.members.size * fringe / 100 == 0

  claim untouched.is_left_of(whole, exits, fringe)

  sorting_finds_the_cutoff(whole, exits, 0)
  cutting_there_trims(untouched, whole, exits, fringe, strengths_in(whole, exits).sorted()[0])
}

// Trimming never takes a cluster below the minimum, because the members in its heart are all tied.
pub proof fn enough_are_left(
  all: [Trimmed],
  wholes: [Cluster],
  groups: [Group],
  gaps: [Distance],
  visits: [Visit],
  exits: [Distance],
  min_size: Int,
  fringe: Int,
) {
  require are_left_of(all, wholes, exits, fringe), labeling.stand_for(wholes, groups, visits)
  require every trimmed in all { can_be_trimmed(trimmed.cluster, exits) }
  require every group in groups { runs.has_a_heart(gaps, min_size, group) }
  require ordering.is_tour(visits), are_the_exits(exits, gaps, visits, min_size)
  claim every trimmed in all { trimmed.cluster.members.size >= min_size }

  prove every trimmed in all, whole in wholes, group in groups {
    every heart: Span {
      if trimmed.is_left_of(whole, exits, fringe)
          and labeling.stands_for(whole, group, visits)
          and group.span.contains(heart)
          and runs.lasts_until(gaps, min_size, heart, group.peak) {
        trimmed.cluster.members.size >= min_size
      }
    }
  } by {
    the_heart_is_left(trimmed, whole, group, heart, gaps, visits, exits, min_size, fringe)
  }
}

proof fn the_heart_is_left(
  trimmed: Trimmed,
  whole: Cluster,
  group: Group,
  heart: Span,
  gaps: [Distance],
  visits: [Visit],
  exits: [Distance],
  min_size: Int,
  fringe: Int,
) {
  require trimmed.is_left_of(whole, exits, fringe), can_be_trimmed(trimmed.cluster, exits)
  require labeling.stands_for(whole, group, visits), group.span.contains(heart)
  require min_size >= 2, runs.lasts_until(gaps, min_size, heart, group.peak)
  require ordering.is_tour(visits), are_the_exits(exits, gaps, visits, min_size)
  claim trimmed.cluster.members.size >= min_size

  prove every at in heart.start..heart.end { exits[visits[at].item] <= group.peak } by {
    prove runs.is_exit(gaps, min_size, at, exits[visits[at].item])
    prove heart.has(at) and not runs.holds_together(gaps, heart, exits[visits[at].item])
  }

  prove strength_in(whole, exits, trimmed.cluster.members[0]) <= 1.0
  prove every at in heart.start..heart.end { trimmed.cluster.members.has(visits[at].item) } by {
    prove whole.members.has(visits[at].item) and strength_in(whole, exits, visits[at].item) == 1.0
  }

  pigeonhole(visits[heart.start..heart.end], visit => visit.item, trimmed.cluster.members)
}

spec fn are_the_exits(exits: [Distance], gaps: [Distance], visits: [Visit], min_size: Int) -> Bool {
  min_size >= 2 and every at, visit in visits {
    exits.get(visit.item) is some(exit) and runs.is_exit(gaps, min_size, at, exit)
  }
}

// Follows groups as they shrink and split under rising density.
//
// Density is one over distance, so it rises as the distance falls. Everything here is a position in
// the order that ordering.stet gives, and `gaps[at]` lies between positions `at - 1` and `at`.
import ./density { Distance, out_of_reach }
import ./gap_index { GapIndex }
import ./proofs/runs { are_rivals, holds_together, is_born, is_exit, is_large_run, splits_off }
import ./units { Unit }

part proofs/hierarchy

pub data Span { start: Size, end: Size }

pub fn Span.size(self) -> Int { @end - @start }

pub fn Span.fits(self, min_size: Int, count: Int) -> Bool { @size() >= min_size and @end <= count }

// A group lives from the split that made it until it splits in its turn, or dissolves. Losing
// pieces that are too small to report doesn't end it.
pub data Group {
  // The items that it began with.
  span: Span,
  // It exists at distances below this one.
  birth: Distance,
  // The distance at which it's densest. Exact duplicates are passed over, since beside their
  // infinite density every other member would have no strength at all. So it's 0 only if the group
  // has nothing but duplicates.
  peak: Distance,
  // The range of density over which each item stayed in it, added up. It's in the group's own unit.
  persistence: F64,
}

pub fn Group.unit(self) -> Unit { units.suited_to(@peak) }

// Its persistence in the caller's unit, where it may overflow or round to 0.
pub fn Group.reported_persistence(self) -> F64 {
  claim if @persistence >= 0.0 { result >= 0.0 }

  @persistence / @unit().length()
}

pub data Hierarchy {
  // Each group comes straight after those that are inside it, and after those to its left.
  groups: List<Group>,
  // For each position, the least distance at which its item is still in some group.
  exits: List<Distance>,
}

data Newborn { span: Span, birth: Distance }

pub fn build(gaps: [Distance], min_size: Int, allow_single: Bool = false) -> Hierarchy {
  require min_size >= 2
  claim result.exits.size == gaps.size
  claim every at, exit in result.exits { is_exit(gaps, min_size, at, exit) }
  claim every group in result.groups { group.has_sound_numbers() }
  claim every group in result.groups { group.span.fits(min_size, gaps.size) }
  claim every group in result.groups { runs.has_its_peak(gaps, min_size, group) }
  claim every group in result.groups { runs.has_a_heart(gaps, min_size, group) }
  claim every group in result.groups { has_gap_up_to(gaps, group.peak) }
  claim are_nested(result.groups)
  claim runs.are_the_groups(result.groups, gaps, min_size, allow_single)

  index = GapIndex(gaps)
  var exits = List.filled(gaps.size, out_of_reach)
  var groups = List<Group>()

  // A hierarchy can have a level for every two items, which is too deep for recursion.
  all = Span { start: 0, end: gaps.size }
  var pending = split(index, all, out_of_reach, min_size, edit exits)
  proof first_cut_loses_nothing(pending, gaps, min_size, all)
  proof pieces_split_off(pending, gaps, min_size, all, out_of_reach)
  proof the_rest_exit(pending, gaps, min_size, all, out_of_reach)

  // A group that has no rival stands for the whole collection, which usually isn't a finding.
  if not allow_single and pending is [whole] {
    pending = follow(index, whole, min_size, edit exits).1
  }

  // There are fewer groups than items.
  for done in 0..gaps.size {
    invariant every group in groups { group.span.fits(min_size, gaps.size) }
    invariant every waiting in pending { is_large_run(gaps, min_size, waiting.span, waiting.birth) }
    invariant every waiting in pending {
      is_born(gaps, min_size, allow_single, waiting.span, waiting.birth)
    }

    invariant every group in groups {
      is_born(gaps, min_size, allow_single, group.span, group.birth)
    }

    invariant every span: Span, birth: Distance {
      if is_born(gaps, min_size, allow_single, span, birth) {
        lead_to(pending, span, birth)
          or any group in groups { group.span == span and group.birth == birth }
      }
    }

    invariant every at, exit in exits { cover(pending, at) or is_exit(gaps, min_size, at, exit) }
    invariant gap_count(pending) <= gaps.size - done
    invariant are_in_a_row(pending)
    invariant every group in groups {
      every waiting in pending {
        group.span.contains(waiting.span) or waiting.span.precedes(group.span)
      }
    }

    // The groups are found in the reverse of a Hierarchy's order.
    invariant every j in 0..groups.size {
      every i in 0..j {
        groups[i].span.contains(groups[j].span) or groups[j].span.precedes(groups[i].span)
      }
    }

    newborn = pending.pop() else break
    (group, children) = follow(index, newborn, min_size, edit exits)
    groups.push(group)
    pending.append(children)
  }

  // The loop's bound never cuts the work short.
  prove pending.is_empty()

  groups.reverse()
  Hierarchy { groups, exits }
}

// Follows one group to its end, and returns it with the groups that it splits into.
fn follow(
  index: GapIndex,
  newborn: Newborn,
  min_size: Int,
  edit exits: [Distance],
) -> (Group, List<Newborn>) {
  spec gaps = index.gaps

  require min_size >= 2, newborn.span.fits(min_size, exits.size), exits.size == index.gaps.size
  proved require is_large_run(gaps, min_size, newborn.span, newborn.birth)
  claim result.0.span == newborn.span
    and identical(result.0.birth, newborn.birth)
    and result.0.has_sound_numbers()
  claim runs.has_its_peak(gaps, min_size, result.0)
  claim runs.has_a_heart(gaps, min_size, result.0)
  claim has_gap_up_to(gaps, result.0.peak)
  claim every child in result.1 { is_large_run(gaps, min_size, child.span, child.birth) }
  claim every child in result.1 { splits_off(gaps, min_size, child.span, child.birth) }
  claim every span: Span, birth: Distance {
    if splits_off(gaps, min_size, span, birth) and newborn.comes_before(span, birth) {
      lead_to(result.1, span, birth)
    }
  }

  claim every child in result.1 { child.span.fits(min_size, gaps.size) }
  claim are_in_a_row(result.1) and every child in result.1 { newborn.span.contains(child.span) }
  claim gap_count(result.1) < newborn.span.size() - 1
  claim every at, exit in exits {
    if newborn.span.has(at) {
      cover(result.1, at) or is_exit(gaps, min_size, at, exit)
    } else {
      identical(exit, (old exits)[at])
    }
  }

  var group = Group { span: newborn.span, birth: newborn.birth, peak: 0.0, persistence: 0.0 }

  var remaining = newborn
  loop {
    invariant remaining.span.fits(min_size, gaps.size) and newborn.span.contains(remaining.span)
    invariant every span: Span, birth: Distance {
      if splits_off(gaps, min_size, span, birth) and newborn.comes_before(span, birth) {
        remaining.comes_before(span, birth)
      }
    }

    invariant every at, exit in exits {
      if newborn.span.has(at) {
        remaining.span.has(at) or is_exit(gaps, min_size, at, exit)
      } else {
        identical(exit, (old exits)[at])
      }
    }

    invariant every span: Span {
      if newborn.span.contains(span)
          and span.end - span.start >= min_size
          and holds_together(gaps, span, remaining.birth) {
        remaining.span.contains(span)
      }
    }

    invariant if remaining == newborn {
      group.peak == 0.0
    } else {
      identical(group.peak, remaining.birth)
        and runs.loses_items(gaps, min_size, newborn.span, newborn.birth, group.peak)
    }

    invariant remaining.birth <= group.birth and group.has_sound_numbers()
    decreases remaining.span.size()

    cut = index.widest(remaining.span.start + 1, remaining.span.end)
    if cut > 0.0 {
      group.persistence = units.convert(group.persistence, group.unit(), units.suited_to(cut))
      group.peak = cut
    }

    gained = density_gained(remaining.birth, cut, group.unit())
    group.persistence += F64(remaining.span.size()) * gained
    pieces = split(index, remaining.span, cut, min_size, edit exits)

    // Whatever splits off inside this span is one of the pieces, or is inside one.
    proof cut_loses_nothing(gaps, min_size, remaining, cut, pieces)
    proof pieces_split_off(pieces, gaps, min_size, remaining.span, cut)

    // The items that are in no piece leave at this cut.
    proof the_rest_exit(pieces, gaps, min_size, remaining.span, cut)
    prove runs.has_a_heart(gaps, min_size, group) by {
      prove runs.lasts_until(gaps, min_size, remaining.span, group.peak)
    }

    [survivor] = pieces else return (group, pieces)

    // A piece holds together below the cut, so the cut wasn't 0. This keeps the proof quick.
    prove 0.0 <= gaps[survivor.span.start + 1] < cut and identical(survivor.birth, cut)
    remaining = survivor
  }
}

// Cuts a span at each gap that's at least `cut` wide. It returns the pieces that are large enough,
// and records the exit of the items in the rest.
//
// Equal gaps are common, and are all cut at once. Cutting them one by one would make up groups that
// exist at no density, and that depend on the order of the items.
fn split(
  index: GapIndex,
  span: Span,
  cut: Distance,
  min_size: Int,
  edit exits: [Distance],
) -> List<Newborn> {
  spec gaps = index.gaps

  require span.start <= span.end <= exits.size, exits.size == index.gaps.size
  proved require min_size >= 2, runs.is_cut_off(gaps, span, cut)
  claim every piece in result {
    span.start <= piece.span.start and piece.span.fits(min_size, span.end)
  }

  // `stet add` needs this to see that `follow` ends, and can't use it if it reads a `spec` value.
  claim every piece in result {
    every at in piece.span.start + 1..piece.span.end { index.gaps[at] < cut }
  }

  claim gap_count(result) <= span.size() - result.size
  claim are_in_a_row(result)
  claim are_the_pieces(result, gaps, min_size, span, cut)
  claim every at, exit in exits {
    if span.has(at) {
      cover(result, at) or identical(exit, cut)
    } else {
      identical(exit, (old exits)[at])
    }
  }

  var pieces = List<Newborn>(), start = span.start
  while start < span.end {
    invariant gap_count(pieces) <= start - span.start - pieces.size
    invariant runs.is_edge(gaps, start, cut)

    end = index.next_wide(start + 1, span.end, cut)
    if end - start >= min_size {
      pieces.push(Newborn { span: Span { start, end }, birth: cut })
    } else {
      exits[start..end].fill(cut)
    }

    start = end
  }

  pieces
}

// This is unit / near - unit / far, in a form that keeps its precision when they're nearly equal. A
// caller's distance may be -0.0, and dividing by that would give the wrong sign.
fn density_gained(far: Distance, near: Distance, unit: Unit) -> F64 {
  proved require near < far
  claim result >= 0.0

  if near == 0.0 { return F64.infinity() }
  share = if far == out_of_reach { 1.0 } else { (far - near) / far }
  share * unit.length() / near
}

// The claims are written in terms of these definitions.

pub spec fn Span.has(self, at: Int) -> Bool { @start <= at < @end }

pub spec fn Span.contains(self, other: Span) -> Bool { @start <= other.start and other.end <= @end }

pub spec fn Span.precedes(self, other: Span) -> Bool { @end <= other.start }

pub spec fn Span.overlaps(self, other: Span) -> Bool {
  max(@start, other.start) < min(@end, other.end)
}

pub spec fn Group.has_sound_numbers(self) -> Bool { @peak < @birth and @persistence >= 0.0 }

pub spec fn has_gap_up_to(gaps: [Distance], limit: Distance) -> Bool {
  opaque

  any gap in gaps { gap <= limit }
}

// No group is empty, and whatever comes before one is inside it, or else wholly to its left.
pub spec fn are_nested(groups: [Group]) -> Bool {
  every j in 0..groups.size {
    groups[j].span.start < groups[j].span.end and every i in 0..j {
      groups[j].span.contains(groups[i].span) or groups[i].span.precedes(groups[j].span)
    }
  }
}

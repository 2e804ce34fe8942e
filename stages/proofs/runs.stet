// Defines which groups there are, for the claims. None of this runs.
import ../density { Distance, out_of_reach }
import ../hierarchy { Group, Span }

// The groups are just the runs that split off, and the whole collection if that's wanted.
pub spec fn are_the_groups(
  groups: [Group],
  gaps: [Distance],
  min_size: Int,
  allow_single: Bool,
) -> Bool {
  (every group in groups {
    is_born(gaps, min_size, allow_single, group.span, group.birth)
  })
    and every span: Span, birth: Distance {
      if is_born(gaps, min_size, allow_single, span, birth) {
        any group in groups { group.span == span and group.birth == birth }
      }
    }
}

pub spec fn is_born(
  gaps: [Distance],
  min_size: Int,
  allow_single: Bool,
  span: Span,
  cut: Distance,
) -> Bool {
  splits_off(gaps, min_size, span, cut)
    or (allow_single and cut == out_of_reach and is_large_run(gaps, min_size, span, cut))
}

// At just this distance, the span parts from another run that's large enough too.
pub spec fn splits_off(gaps: [Distance], min_size: Int, span: Span, cut: Distance) -> Bool {
  opaque

  any rival: Span { are_rivals(gaps, min_size, span, rival, cut) }
}

pub spec fn are_rivals(
  gaps: [Distance],
  min_size: Int,
  one: Span,
  other: Span,
  cut: Distance,
) -> Bool {
  is_large_run(gaps, min_size, one, cut)
    and is_large_run(gaps, min_size, other, cut)
    and (one.precedes(other) or other.precedes(one))
    and every at in min(one.start, other.start) + 1..max(one.end, other.end) { gaps[at] <= cut }
}

// It's the least distance at which this position is in a large enough run, or infinite if none is.
pub spec fn is_exit(gaps: [Distance], min_size: Int, at: Int, exit: Distance) -> Bool {
  opaque

  leaves = every span: Span {
    if span.end - span.start >= min_size and span.has(at) { not holds_together(gaps, span, exit) }
  }

  stays_until_then = exit == out_of_reach
    or any span: Span { span.has(at) and lasts_until(gaps, min_size, span, exit) }

  leaves and stays_until_then
}

// Its peak is the least distance other than 0 at which it loses items, or 0 if there is none.
pub spec fn has_its_peak(gaps: [Distance], min_size: Int, group: Group) -> Bool {
  opaque

  (group.peak == 0.0 or loses_items(gaps, min_size, group.span, group.birth, group.peak))
    and every cut: Distance {
      if cut > 0.0 and loses_items(gaps, min_size, group.span, group.birth, cut) {
        0.0 < group.peak <= cut
      }
    }
}

// A large enough part of it lasts until its peak.
pub spec fn has_a_heart(gaps: [Distance], min_size: Int, group: Group) -> Bool {
  opaque

  any heart: Span {
    group.span.contains(heart) and lasts_until(gaps, min_size, heart, group.peak)
  }
}

// The group with this span and birth doesn't split before `cut`, and what's left of it parts there.
pub spec fn loses_items(
  gaps: [Distance],
  min_size: Int,
  span: Span,
  birth: Distance,
  cut: Distance,
) -> Bool {
  is_unsplit = every inner: Span, sooner: Distance {
    if span.contains(inner) and cut < sooner < birth {
      not splits_off(gaps, min_size, inner, sooner)
    }
  }

  is_unsplit and any rest: Span {
    span.contains(rest)
      and lasts_until(gaps, min_size, rest, cut)
      and not holds_together(gaps, rest, cut)
  }
}

// It's large enough, and no gap in it is wider than `cut`.
pub spec fn lasts_until(gaps: [Distance], min_size: Int, span: Span, cut: Distance) -> Bool {
  span.start + min_size <= span.end <= gaps.size
    and every at in span.start + 1..span.end { gaps[at] <= cut }
}

// It's large enough, and is one of the pieces that cutting every gap of at least `cut` leaves.
pub spec fn is_large_run(gaps: [Distance], min_size: Int, span: Span, cut: Distance) -> Bool {
  span.end - span.start >= min_size
    and holds_together(gaps, span, cut)
    and is_cut_off(gaps, span, cut)
}

pub spec fn holds_together(gaps: [Distance], span: Span, cut: Distance) -> Bool {
  span.end <= gaps.size and every at in span.start + 1..span.end { gaps[at] < cut }
}

pub spec fn is_cut_off(gaps: [Distance], span: Span, cut: Distance) -> Bool {
  is_edge(gaps, span.start, cut) and is_edge(gaps, span.end, cut)
}

pub spec fn is_edge(gaps: [Distance], at: Int, cut: Distance) -> Bool {
  at <= 0 or at >= gaps.size or gaps[at] >= cut
}

// Lemmas that tie the splits in hierarchy.stet to the definition in runs.stet.
part of hierarchy

spec fn are_in_a_row(newborns: [Newborn]) -> Bool {
  every j in 0..newborns.size {
    every i in 0..j { newborns[i].span.precedes(newborns[j].span) }
  }
}

// The gaps that are still to be cut. Following a group cuts at least one.
spec fn gap_count(newborns: [Newborn]) -> Int { newborns.sum(newborn => newborn.span.size() - 1) }

// A group is still to be found if it's one of these, or splits off inside one.
spec fn lead_to(newborns: [Newborn], span: Span, birth: Distance) -> Bool {
  any newborn in newborns {
    (newborn.span == span and newborn.birth == birth) or newborn.comes_before(span, birth)
  }
}

spec fn Newborn.comes_before(self, span: Span, birth: Distance) -> Bool {
  @span.contains(span) and birth < @birth
}

// These are all of the large runs that a cut leaves of a span, in order.
spec fn are_the_pieces(
  pieces: [Newborn],
  gaps: [Distance],
  min_size: Int,
  span: Span,
  cut: Distance,
) -> Bool {
  are_in_a_row(pieces)
    and (every piece in pieces {
      piece.birth == cut
        and span.contains(piece.span)
        and is_large_run(gaps, min_size, piece.span, cut)
    })
    and every inner: Span {
      if span.contains(inner)
          and inner.end - inner.start >= min_size
          and holds_together(gaps, inner, cut) {
        is_in_one(inner, pieces)
      }
    }
}

spec fn is_in_one(span: Span, pieces: [Newborn]) -> Bool {
  any piece in pieces { piece.span.contains(span) }
}

spec fn cover(pieces: [Newborn], at: Int) -> Bool {
  any piece in pieces { piece.span.has(at) }
}

// The items that a cut leaves in no large piece are in no group from then on.
proof fn the_rest_exit(
  pieces: [Newborn],
  gaps: [Distance],
  min_size: Int,
  span: Span,
  cut: Distance,
) {
  require span.end <= gaps.size, runs.is_cut_off(gaps, span, cut)
  require cut == out_of_reach or runs.lasts_until(gaps, min_size, span, cut)
  require are_the_pieces(pieces, gaps, min_size, span, cut)
  claim every at in span.start..span.end { cover(pieces, at) or is_exit(gaps, min_size, at, cut) }
}

// Cutting a run at its widest gap loses no group that splits off inside it.
proof fn cut_loses_nothing(
  gaps: [Distance],
  min_size: Int,
  run: Newborn,
  cut: Distance,
  pieces: [Newborn],
) {
  require min_size >= 2, is_large_run(gaps, min_size, run.span, run.birth)
  require every at in run.span.start + 1..run.span.end { gaps[at] <= cut }
  require are_the_pieces(pieces, gaps, min_size, run.span, cut)
  claim every span: Span, birth: Distance {
    if splits_off(gaps, min_size, span, birth) and run.comes_before(span, birth) {
      lead_to(pieces, span, birth) and (pieces.size > 1 or birth < cut)
    }
  }
}

// If a cut at the widest gap leaves several pieces, each has a rival.
proof fn pieces_split_off(
  pieces: [Newborn],
  gaps: [Distance],
  min_size: Int,
  span: Span,
  cut: Distance,
) {
  require span.end <= gaps.size, every at in span.start + 1..span.end { gaps[at] <= cut }
  require are_the_pieces(pieces, gaps, min_size, span, cut)
  claim if pieces.size > 1 {
    every piece in pieces { splits_off(gaps, min_size, piece.span, piece.birth) }
  }
}

// Every group is in one of the parts that can't reach each other.
proof fn first_cut_loses_nothing(pieces: [Newborn], gaps: [Distance], min_size: Int, all: Span) {
  require min_size >= 2, all.start == 0, all.end == gaps.size
  require are_the_pieces(pieces, gaps, min_size, all, out_of_reach)
  claim every span: Span, birth: Distance {
    if splits_off(gaps, min_size, span, birth) {
      lead_to(pieces, span, birth) and (pieces.size > 1 or birth < out_of_reach)
    }
  }

  claim every span: Span, birth: Distance {
    if birth == out_of_reach and is_large_run(gaps, min_size, span, birth) {
      lead_to(pieces, span, birth)
    }
  }
}

// Finds the wide gaps in a range without looking at each one.
//
// A cloud loses its items a few at a time, and going through all of its gaps at each loss would
// take time that grows with the square of its size. A search here takes about log(size)^2 steps.
import ./density { Distance }

// The gaps from some position up to `end`, which a search can pass in one step.
data Stretch { end: Size, widest: Distance }

pub type GapIndex {
  pub readonly gaps: List<Distance>,
  // The stretch that starts at each position.
  stretches: List<Stretch>,
}
  where stretches.size == gaps.size
    and every at, stretch in stretches { at < stretch.end <= gaps.size }
    // Were this a claim, `stet add` would warn users that following a group may never end.
    and every start, stretch in stretches {
      (every at in start..stretch.end { gaps[at] <= stretch.widest })
        and any at in start..stretch.end { not (gaps[at] < stretch.widest) }
    }

pub fn GapIndex.new(gaps: [Distance]) -> GapIndex {
  claim identical(result.gaps, gaps)

  GapIndex { gaps, stretches: List.filled_by(gaps.size, start => stretch_from(gaps, start)) }
}

// Its length is the largest power of two that divides `start`, as with the marks on a ruler.
fn stretch_from(gaps: [Distance], start: Size) -> Stretch {
  require start < gaps.size
  claim start < result.end <= gaps.size
  claim every at in start..result.end { gaps[at] <= result.widest }
  claim any at in start..result.end { not (gaps[at] < result.widest) }

  end = min(start + max(start & -start, 1), gaps.size)
  var widest = gaps[start]
  for at in start + 1..end {
    if gaps[at] > widest { widest = gaps[at] }
  }

  Stretch { end, widest }
}

pub fn GapIndex.widest(self, start: Size, end: Size) -> Distance {
  require start < end <= @gaps.size
  claim every at in start..end { @gaps[at] <= result }

  // A cut at this width splits the range somewhere.
  claim any at in start..end { not (@gaps[at] < result) }

  var widest = @gaps[start], at = start + 1
  while at < end {
    // The first gap is already counted, and no step goes past the end.
    invariant start < at <= end
    decreases end - at

    stretch = @stretches[at]
    step = if stretch.end <= end { stretch } else { Stretch { end: at + 1, widest: @gaps[at] } }
    if step.widest > widest { widest = step.widest }
    at = step.end
  }

  widest
}

// Returns the first position from `start` whose gap is at least `cut` wide, or else `end`.
pub fn GapIndex.next_wide(self, start: Size, end: Size, cut: Distance) -> Size {
  require start <= end <= @gaps.size
  claim start <= result <= end
  claim result == end or @gaps[result] >= cut
  claim every at in start..result { @gaps[at] < cut }

  var at = start
  while at < end and @gaps[at] < cut {
    decreases end - at

    stretch = @stretches[at]
    at = if stretch.widest < cut { min(stretch.end, end) } else { at + 1 }
  }

  at
}

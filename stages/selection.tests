import ./hierarchy { Span }

// Each group is its start, its end and its persistence.
fn choose(groups: [(Size, Size, F64)]) -> List<(Size, Size)> {
  chosen = most_persistent(groups.map(((start, end, persistence)) => {
    Group { span: Span { start, end }, birth: 2.0, peak: 1.0, persistence }
  }))

  chosen.map(group => (group.span.start, group.span.end))
}

test "a group is kept intact unless its parts outlast it" {
  expect choose([(0, 2, 1.0), (2, 4, 2.0), (0, 5, each(3.0, 3.5))]) == [(0, 5)]
  expect choose([(0, 2, 1.0), (2, 4, 2.0), (0, 5, 2.5)]) == [(0, 2), (2, 4)]
}

test "a group has to outlast the best choice at any depth inside it" {
  inner: List<(Size, Size, F64)> = [(0, 2, 3.0), (2, 4, 3.0), (0, 4, 1.0), (4, 6, 1.0)]
  expect choose(inner + [(0, 6, 6.0)]) == [(0, 2), (2, 4), (4, 6)]
  expect choose(inner + [(0, 6, 8.0)]) == [(0, 6)]
}

test "a group doesn't compete with its neighbor" {
  expect choose([(0, 2, 9.0), (2, 4, 1.0), (4, 6, 1.0), (2, 6, 3.0)]) == [(0, 2), (2, 6)]
}

test "rounding can't tip a tie" {
  for (a, b, c) in [(0.1, 0.2, 0.3), (0.3, 0.2, 0.1)] {
    expect choose([(0, 2, a), (2, 4, b), (4, 6, c), (0, 6, 0.6)]) == [(0, 6)]
  }
}

test "the order of the parts can't move the edge of a tie" {
  steps_below = each(0..40)
  outer = F64.from_bits(0.6.bits() - u64(steps_below))
  for (a, b, c) in [(0.1, 0.2, 0.3), (0.3, 0.2, 0.1)] {
    expect choose([(0, 2, a), (2, 4, b), (4, 6, c), (0, 6, outer)]).size
      == if steps_below <= 16 { 1 } else { 3 }
  }
}

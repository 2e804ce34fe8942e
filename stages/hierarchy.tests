const far = out_of_reach

fn spans(gaps: [Distance], min_size: Int) -> List<(Size, Size)> {
  build(gaps, min_size).groups.map(group => (group.span.start, group.span.end))
}

test "a group comes straight after those that it splits into" {
  gaps = [far, 1.0, 4.0, 1.0, 8.0, 1.0, 2.0, 1.0]
  expect spans(gaps, 2) == [(0, 2), (2, 4), (0, 4), (4, 6), (6, 8), (4, 8)]
  expect spans(gaps, 3) == [(0, 4), (4, 8)]
  expect spans(gaps, 5) == []
}

test "a group outlives the loss of a small piece" {
  hierarchy = build([far, 1.0, 2.0, 8.0, 4.0, 16.0], 2)
  expect hierarchy.exits == [1.0, 1.0, 2.0, 4.0, 4.0, 16.0]

  // Two items stay from density 1/8 to 1, and one from 1/8 to 1/2.
  persistence = 2.125 * hierarchy.groups[0].unit().length()
  expect hierarchy.groups[0]
    == Group { span: Span { start: 0, end: 3 }, birth: 8.0, peak: 1.0, persistence }
}

test "equal gaps are cut at once" {
  expect spans([far, 1.0, 4.0, 1.0, 4.0, 1.0], 2) == [(0, 2), (2, 4), (4, 6)]
  expect spans([far, 1.0, 1.0, 1.0, 1.0, 1.0], 2) == []
}

test "duplicates last forever, but are their group's peak only if it has nothing else" {
  groups = build([far, 0.0, 2.0, 8.0, 0.0], 2).groups
  expect groups.map(group => (group.peak, group.persistence)) == [(2.0, far), (0.0, far)]
}

test "parts that can't reach each other are groups from the start" {
  hierarchy = build([far, 2.0, far, far, 4.0], 2)
  expect hierarchy.groups.map(group => group.reported_persistence()) == [1.0, 0.5]
  expect hierarchy.exits == [2.0, 2.0, far, 4.0, 4.0]
}

test "distances too small to divide by don't make a NaN" {
  groups = build([far, 1e-320, 1e-315, 1e-320], 2).groups
  expect groups.map(group => group.reported_persistence()) == [far, far]
}

// Going through a group's gaps at each loss would make this test run out of time.
test "a large group can lose its items one at a time, from either end" {
  var gaps = List.filled_by(200_000, at => Distance(F64(at + 1)))
  if each(false, true) { gaps.reverse() }
  expect build(gaps, 2, allow_single: true).groups is [whole] and whole.peak <= 2.0
}

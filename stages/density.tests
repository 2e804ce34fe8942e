fn cores_on_a_line(points: [F64], min_samples: Int, budget: Size = default_budget) -> List<F64> {
  core_distances(points.size, min_samples, (a, b) => (points[a] - points[b]).abs(), budget)
}

test "a core distance counts the item itself" {
  points = [0.0, 1.0, 3.0, 10.0]
  expect cores_on_a_line(points, 1) == [0.0, 0.0, 0.0, 0.0]
  expect cores_on_a_line(points, 2) == [1.0, 1.0, 2.0, 7.0]
  expect cores_on_a_line(points, 4) == [10.0, 9.0, 7.0, 10.0]
}

test "a core distance is infinite if there are too few items" {
  expect cores_on_a_line([0.0, 1.0], each(3, Int.max_value())) == [F64.infinity(), F64.infinity()]
}

test "each pair is measured once if the items fit in one batch" {
  var pairs = List<(Size, Size)>()
  _ = core_distances(3, 2, (a, b) => {
    pairs.push((a, b))
    1.0
  })

  expect pairs == [(0, 1), (0, 2), (1, 2)]
}

type MinSamples = Int where 1 <= it <= 6

test "any budget gives what sorting would" (spots: List<u8>, min_samples: MinSamples, budget: u8) {
  points = spots.map(spot => F64(spot))
  expected = points.map(point => {
    distances = points.map(other => (point - other).abs()).sorted_by(distance => distance)
    distances.get(min_samples - 1) else F64.infinity()
  })

  expect cores_on_a_line(points, min_samples, budget) == expected
}

test "the guess is always right, so nothing has to be sorted" (spots: List<u8>) {
  distances = spots.map(spot => Distance(spot))
  nearest = distances.sorted()
  for at, expected in nearest.first_items(20) { expect guess_nth(distances, at + 1) == expected }
}

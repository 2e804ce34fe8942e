// Examples of how the distance function is called, and of distances that are bad or extreme.
import hdbscan { BadDistance, Membership, cluster }
import ./helpers { apart, apart_or, members, persistences, strengths }

fn apart_if_ascending(a: F64, b: F64) -> F64 {
  if a < b { b - a } else { panic("{a} was measured against {b}") }
}

// Each whole distance up to 12 becomes one of the largest floats, in the same order.
fn apart_at_the_top(a: F64, b: F64) -> F64 {
  F64.max_value() - (12.0 - apart(a, b)) * 2.0.powi(971)
}

fn apart_with_signed_zero(a: F64, b: F64) -> F64 {
  if a == b { -0.0 } else { apart(a, b) }
}

test "the earlier item is measured first, a new one last, and none against itself" {
  clustering = cluster([0.0, 1.0, 8.0, 9.0], apart_if_ascending, 2)
  expect clustering.place(11.0) == Membership { cluster: 1, strength: 1.0 / 3.0 }
}

// Bad distances.

test "a bad distance is reported, even if only one pair has it" {
  distance = apart_or(_, _, 8.0, each(-1.0, -F64.infinity(), F64.nan()))
  expect cluster([4.0, 0.0, 5.0, 9.0], distance, 2, min_samples: each(1, 2, 9)) fails BadDistance {
    first: 1,
    second: 3,
    ..,
  }
}

test "a bad distance to a new item is reported" {
  clustering = cluster([0.0, 1.0, 8.0, 9.0], apart, 2)
  expect clustering.place(F64.nan()) fails BadDistance { first: 0, second: 4, .. }
}

test "a bad distance to a new item is reported even if there are no clusters" {
  clustering = cluster([0.0, 1.0, 2.0], apart, 2)
  expect clustering.noise == [0, 1, 2]
  expect clustering.place(F64.nan()) fails BadDistance { first: 0, second: 3, .. }
}

test "a least distance doesn't hide a bad distance" {
  distance = apart_or(_, _, 10.0, each(-0.5, F64.nan()))
  expect cluster([0.0, 5.0, 11.0], distance, 2, min_distance: 1.0) fails BadDistance {
    first: 0,
    second: 2,
    ..,
  }

  clustering = cluster([0.0, 5.0], distance, 2, min_distance: 1.0)
  expect clustering.place(11.0) fails BadDistance { first: 0, second: 2, .. }
}

test "a bad distance's message names the pair" {
  expect "{BadDistance { first: 1, second: 3, distance: -2.5 }}"
    == "the distance between items 1 and 3 is -2.5, but it must be 0 or more"
}

// Extreme distances.

test "items at an infinite distance are never linked" {
  clustering = cluster([0.0, 1.0, 50.0, 90.0, 92.0], apart_or(_, _, 5.0, F64.infinity()), 2)
  expect members(clustering) == [[0, 1], [3, 4]] and clustering.noise == [2]
}

test "one large part that can reach nothing else counts as the whole collection" {
  points: List<F64> = [0.0, 1.0, 3.0, 50.0]
  distance = apart_or(_, _, 5.0, F64.infinity())
  expect cluster(points, distance, 2).noise == [0, 1, 2, 3]

  single = cluster(points, distance, 2, allow_single_cluster: true)
  expect members(single) == [[0, 1, 2]] and single.noise == [3]
  expect strengths(single)[..3] == [1.0, 1.0, 0.5] and persistences(single) == [2.5]
  expect single.clusters[0].birth_distance == F64.infinity()
  expect single.place(4.0) == Membership { cluster: 0, strength: 1.0 / 3.0 }
  expect single.place(each(7.0, 50.0)) is none
}

test "a distance of minus zero is zero" {
  points: List<F64> = [0.0, 0.0, 3.0, 3.0, 50.0, 50.0]
  expect cluster(points, apart_with_signed_zero, 2).clusters == cluster(points, apart, 2).clusters
}

test "distances can be of nearly any size" {
  unit = each(1e-305, 1e305)
  points = [0.0, 1.0, 9.0, 10.0, 100.0, 104.0].map(point => point * unit)
  expect members(cluster(points, apart, 2)) == [[0, 1], [2, 3], [4, 5]]
}

test "lasting parts are chosen even if their persistence is too great for a float" {
  points = [0.0, each(0.0, 1.0), 9.0, 10.0, 100.0, 104.0].map(point => point * 1e-320)
  clustering = cluster(points, apart, 2)
  expect members(clustering) == [[0, 1], [2, 3], [4, 5]]
  expect clustering.clusters[0].persistence == F64.infinity()
}

test "lasting parts are chosen even if their persistence is too small for a float" {
  // The first two pairs last for three steps, and the group of both for only one.
  clustering = cluster([0.0, 1.0, 5.0, 6.0, 11.0, 12.0], apart_at_the_top, 2)
  expect members(clustering) == [[0, 1], [2, 3], [4, 5]]

  // It's really three quarters of the least float.
  expect clustering.clusters[0].persistence == F64.from_bits(1)
}

// Examples of which clusters are found, and how strong their members are.
import hdbscan { Cluster, Membership, cluster }
import ./helpers { apart, five_and_two, members, persistences, strengths }

unique type Token { position: F64 }

fn tokens_apart(a: Token, b: Token) -> F64 { apart(a.position, b.position) }

fn differences(a: Text, b: Text) -> F64 {
  var count = 0
  for at, letter in a.bytes { count += Int(letter != b[at]) }
  F64(count)
}

test "a tight clump and a loose cloud are both found, and a stray is left out" {
  clustering = cluster([0.0, 100.0, 0.1, 110.0, 900.0, 0.2, 120.0], apart, min_cluster_size: 3)
  expect members(clustering) == [[0, 2, 5], [1, 3, 6]]
  expect clustering.noise == [4]
  expect clustering.memberships.map(membership => membership?.cluster) == [0, 1, 0, 1, none, 0, 1]
}

test "strength falls toward a cluster's edge" {
  clustering = cluster([0.0, 1.0, 3.0, 7.0, 23.0, 25.0], apart, 2)
  expect strengths(clustering) == [1.0, 1.0, 0.5, 0.25, 1.0, 1.0]
  expect clustering.clusters[0]
    == Cluster { members: [0, 1, 2, 3], persistence: 2.5, birth_distance: 16.0, peak_distance: 1.0 }
}

test "min_samples decides how many items make a crowd" {
  points: List<F64> = [0.0, 1.0, 2.0, 20.0, 21.0, 22.0, 90.0, 91.0]
  expect members(cluster(points, apart, 2)) == [[0, 1, 2], [3, 4, 5], [6, 7]]
  expect cluster(points, apart, 2, min_samples: 3).noise == [6, 7]
}

test "too few items are all noise" {
  count = each(0..4)
  clustering = cluster(List.filled_by(count, at => F64(at)), apart, each(4, Int.max_value()))
  expect clustering.clusters.is_empty() and clustering.noise.size == count
}

test "with too few items for a crowd, all are noise whatever the other settings" {
  points: List<F64> = [0.0, 1.0, 2.0]
  enough = cluster(points, apart, 2, min_samples: 3, allow_single_cluster: true)
  expect members(enough) == [[0, 1, 2]] and persistences(enough) == [1.5]

  too_few = cluster(points, apart, 2, min_samples: 4, allow_single_cluster: true)
  again = too_few.choose_again(2, min_distance: 5.0, allow_single_cluster: true)
  for clustering in [too_few, again] {
    expect clustering.noise == [0, 1, 2] and clustering.place(1.0) is none
  }
}

test "texts can be clustered and placed" {
  words: List<Text> = ["cart", "card", "care", "milk", "silk", "mild", "oboe"]
  clustering = cluster(words, differences, 3, min_samples: 2)
  expect members(clustering) == [[0, 1, 2], [3, 4, 5]] and clustering.noise == [6]
  expect clustering.place("cars") == Membership { cluster: 0, strength: 1.0 }
  expect clustering.place("sink") == Membership { cluster: 1, strength: 0.5 }
  expect clustering.place("fuzz") is none
}

test "items that can't be copied can still be clustered and placed" {
  clustering = cluster(five_and_two.map(position => Token { position }), tokens_apart, 2)
  expect clustering.place(Token { position: 101.0 })?.cluster == 1
}

// A group against its parts.

test "a short-lived split doesn't break up a cluster, but a lasting one does" {
  expect members(cluster([0.0, 4.0, 9.0, 13.0, 100.0, 104.0], apart, 2)) == [[0, 1, 2, 3], [4, 5]]
  expect members(cluster([0.0, 1.0, 9.0, 10.0, 100.0, 104.0], apart, 2)) == [[0, 1], [2, 3], [4, 5]]
}

test "a group that ties with its parts is kept intact, in any unit" {
  // The first four items last from density 1/6 to 1/3, and their two pairs from 1/3 to 1/2.
  unit = each(1.0, 3.0, 7.0, 1e9, 2.0.powi(-900), 2.0.powi(900))
  points = [0.0, 2.0, 5.0, 7.0, 13.0, 15.0].map(point => point * unit)
  expect members(cluster(points, apart, 2)) == [[0, 1, 2, 3], [4, 5]]
}

test "a tie is seen even if the groups are very short-lived" {
  // These three distances are nearly equal, and their densities are evenly spaced.
  n = F64(each(10_000..10_020))
  (near, middle, far) = (n * (n - 1.0), n * n - 1.0, n * (n + 1.0))
  gaps = [0.0, near, middle, near, far, near]
  points = List.filled_by(gaps.size, item => gaps[..=item].sum())
  expect members(cluster(points, apart, 2)) == [[0, 1, 2, 3], [4, 5]]
}

test "parts that only just outlast their group are chosen" {
  points: List<F64> = [1e-12, 2.0, 5.0, 7.0, 13.0, 15.0]
  expect members(cluster(points, apart, 2)) == [[0, 1], [2, 3], [4, 5]]
}

// The whole collection.

test "a collection that never splits is all noise" {
  expect cluster([0.0, 1.0, 2.0, 3.0, 50.0], apart, 3).noise.size == 5
  expect cluster([7.0, 7.0, 7.0, 7.0], apart, 2).noise.size == 4
}

test "if a single cluster is allowed, its strays are weak members" {
  clustering = cluster([0.0, 1.0, 2.0, 3.0, 67.0], apart, 2, allow_single_cluster: true)
  expect members(clustering) == [[0, 1, 2, 3, 4]]
  expect strengths(clustering) == [1.0, 1.0, 1.0, 1.0, 1.0 / 64.0]
}

test "allowing a single cluster doesn't force one" {
  expect cluster([0.0, 1.0, 50.0, 51.0], apart, 2, allow_single_cluster: true).clusters.size == 2
  expect cluster([0.0, 1.0], apart, 3, min_samples: 1, allow_single_cluster: true).noise == [0, 1]
}

// Duplicates.

test "duplicates don't take away the other members' strength" {
  clustering = cluster([0.0, 0.0, 1.0, 3.0, 50.0, 50.0], apart, 2)
  expect members(clustering) == [[0, 1, 2, 3], [4, 5]]
  expect strengths(clustering) == [1.0, 1.0, 1.0, 0.5, 1.0, 1.0]
}

test "beside a heart of duplicates, even a distant stray has full strength" {
  (third, strength) = each((0.0, 1.0), (1.0, 0.001))
  clustering = cluster([0.0, 0.0, third, 1000.0], apart, 3, allow_single_cluster: true)
  expect strengths(clustering) == [1.0, 1.0, 1.0, strength]
}

test "duplicates break up a cloud, unless they're too few to make a crowd" {
  points: List<F64> = [0.0, 0.0, 1.0, 2.0, 2.0, 100.0, 101.0, 102.0]
  expect members(cluster(points, apart, 2)) == [[0, 1], [3, 4], [5, 6, 7]]
  expect members(cluster(points, apart, 2, min_samples: 3)) == [[0, 1, 2, 3, 4], [5, 6, 7]]
}

// Examples of the largest size and the least distance, and of the settings that are refused.
import hdbscan { Clustering, Membership, cluster }
import ./helpers { apart, five_and_two, is_refused, members, persistences, rounded, strengths }

fn settings(clustering: Clustering<F64>) -> (Int, Int, Int?, F64, Bool, Int) {
  (
    clustering.min_cluster_size,
    clustering.min_samples,
    clustering.max_cluster_size,
    clustering.min_distance,
    clustering.allow_single_cluster,
    clustering.fringe,
  )
}

test "a clustering tells its settings, and one that's left out takes its default" {
  first = cluster(rounded, apart, 3, 1, true, 6, 0.5, 10)
  expect settings(first) == (3, 1, 6, 0.5, true, 10)
  expect settings(first.choose_again(2)) == (2, 1, none, 0.0, false, 0)
  expect settings(first.choose_again(4, 5, 2.0, true, 20)) == (4, 1, 5, 2.0, true, 20)
}

test "all six settings work together" {
  points: List<F64> = [0.0, 0.0, 1.0, 2.0, 4.0, 8.0, 13.0, 14.0, 15.0, 16.0, 20.0, 60.0]
  clustering = cluster(points, apart, 3, 2, true, 6, 2.0, 20)
  expect members(clustering) == [[0, 1, 2, 3, 4], [6, 7, 8, 9]]
  expect persistences(clustering)[0].is_near(1.55, 1e-12)
  expect persistences(clustering)[1].is_near(1.25, 1e-12)
  expect clustering.place(5.0) == Membership { cluster: 0, strength: 2.0 / 3.0 }
  expect clustering.place(7.0) is none
  expect members(cluster(points, apart, 3, 2, true, 5, 2.0, 20)) == [[6, 7, 8, 9]]
}

// The largest size.

test "a group of just the largest size may be chosen, and a new item may join it" {
  clustering = cluster(five_and_two, apart, 2, max_cluster_size: 5)
  expect members(clustering) == [[0, 1, 2, 3, 4], [5, 6]]
  expect clustering.place(1.0) == Membership { cluster: 0, strength: 1.0 }
}

test "an oversized group gives way to its parts, and the rest of it is noise" {
  clustering = cluster(five_and_two, apart, 2, max_cluster_size: each(2, 4))
  expect members(clustering) == [[0, 1], [2, 3], [5, 6]] and clustering.noise == [4]
  expect clustering.clusters[..2].all(found => found.persistence.is_near(1.0 / 3.0, 1e-12))
  expect clustering.place(11.0) is none
}

test "the largest size applies to the whole collection too" {
  points: List<F64> = [0.0, 2.0, 5.0, 7.0]
  expect members(cluster(points, apart, 2, allow_single_cluster: true)) == [[0, 1, 2, 3]]
  expect members(cluster(points, apart, 2, allow_single_cluster: true, max_cluster_size: 3))
    == [[0, 1], [2, 3]]
}

// The least distance.

test "a least distance keeps duplicates from breaking up a cloud" {
  clustering = cluster(rounded, apart, 2, min_distance: 1.0)
  expect members(clustering) == [[0, 1, 2, 3, 4], [5, 6, 7, 8]] and clustering.noise.is_empty()
  expect persistences(clustering) == [4.375, 3.5]
  expect clustering.place(4.0) == Membership { cluster: 0, strength: 1.0 / 3.0 }
}

test "with a least distance, duplicates count toward the peak" {
  points: List<F64> = [0.0, 0.0, 0.0, 1000.0]
  clustering = cluster(points, apart, 3, allow_single_cluster: true, min_distance: 2.0)
  expect clustering.clusters is [only] and only.persistence.is_near(1.501, 1e-12)
  expect strengths(clustering) == [1.0, 1.0, 1.0, 0.002]
  expect [1.0, 8.0].map(item => clustering.place(item)?.strength) == [1.0, 0.25]
}

test "an oversized group that could only split at the least distance is all noise" {
  clustering = cluster(five_and_two, apart, 2, max_cluster_size: 4, min_distance: 3.0)
  expect members(clustering) == [[5, 6]] and clustering.noise == [0, 1, 2, 3, 4]
}

test "a least distance can be of any other size" {
  tiny = cluster(rounded, apart, 2, min_distance: each(-0.0, F64.from_bits(1)))
  expect members(tiny) == members(cluster(rounded, apart, 2))

  huge = cluster(rounded, apart, 2, allow_single_cluster: true, min_distance: F64.max_value())
  expect strengths(huge) == List.filled(rounded.size, 1.0)
}

// Settings that are out of range.

test "a minimum of 1 or a crowd of 0 is refused" {
  (minimum, crowd, is_bad) = each((1, 1, true), (2, 0, true), (2, 1, false))
  expect is_refused(() => cluster([0.0, 1.0, 2.0], apart, minimum, crowd)) == is_bad
}

test "a largest size below the minimum is refused" {
  most = each(-1, 0, 2, 3)
  expect is_refused(() => cluster(five_and_two, apart, 3, max_cluster_size: most)) == (most < 3)
}

test "a least distance that's negative, infinite or not a number is refused" {
  least = each(-1.0, -F64.from_bits(1), F64.infinity(), F64.nan())
  expect is_refused(() => cluster(rounded, apart, 2, min_distance: least))
}

test "a fringe outside 0 to 50 is refused, in either call" {
  (fringe, is_bad) = each((-1, true), (0, false), (50, false), (51, true))
  expect is_refused(() => cluster(rounded, apart, 2, fringe: fringe)) == is_bad
  expect is_refused(() => cluster(rounded, apart, 2).choose_again(2, fringe: fringe)) == is_bad
}

test "choosing again refuses a largest size below the new minimum" {
  most = each(-1, 0, 2, 3)
  expect is_refused(() => cluster(rounded, apart, 2).choose_again(3, most)) == (most < 3)
}

test "choosing again refuses a bad minimum or least distance" {
  (minimum, least) = each((1, 0.0), (2, -1.0), (2, F64.infinity()), (2, F64.nan()))
  expect is_refused(() => cluster(rounded, apart, 2).choose_again(minimum, min_distance: least))
}

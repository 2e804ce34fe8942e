// Examples of which members a cluster loses. placing.tests has what that means for a new item.
import hdbscan { cluster }
import random
import ./helpers { apart, as_one, five_and_two, members, stray_first, strengths, trailing_off }

test "a cluster's fringe becomes noise, and the rest of it stays as it was" {
  clustering = as_one(trailing_off, fringe: 30)
  expect members(clustering) == [[0, 1, 2, 3, 4, 5, 6]] and clustering.noise == [7, 8, 9]
  expect clustering.clusters[0].persistence == 4.984375
  expect strengths(clustering)[..7] == [1.0, 1.0, 1.0, 1.0, 0.5, 0.25, 0.125]
}

test "the number that a cluster loses is rounded down" {
  expect as_one(trailing_off, fringe: 9).noise.is_empty()
  expect as_one(trailing_off, fringe: 29).noise == [8, 9]
  expect as_one(trailing_off, fringe: 50).noise == [5, 6, 7, 8, 9]
}

test "equally strong members are only lost if the fringe has room for them all" {
  points: List<F64> = [-4.0, 0.0, 1.0, 2.0, 3.0, 4.0, 5.0, 6.0, 10.0, 50.0]
  expect as_one(points, fringe: 20).noise == [9]
  expect as_one(points, fringe: each(30, 50)).noise == [0, 8, 9]
  expect as_one([0.0, 1.0, 2.0, 3.0, 4.0], fringe: 50).noise.is_empty()
}

test "a fringe never takes a cluster below the minimum" {
  points: List<F64> = [0.0, 1.0, 3.0, 7.0, 15.0, 31.0]
  clustering = cluster(points, apart, 5, min_samples: 1, allow_single_cluster: true, fringe: 50)
  expect members(clustering) == [[0, 1, 2, 3, 4]]
}

test "the clusters are in the order of their first remaining members" {
  expect members(cluster(stray_first, apart, 2)) == [[0, 5, 6, 7, 8], [1, 2, 3, 4]]

  clustering = cluster(stray_first, apart, 2, fringe: 20)
  expect members(clustering) == [[1, 2, 3, 4], [5, 6, 7, 8]] and clustering.noise == [0]
}

test "the largest size goes by a group's size with its fringe" {
  fits = cluster(five_and_two, apart, 2, max_cluster_size: 5, fringe: 20)
  expect members(fits) == [[0, 1, 2, 3], [5, 6]] and fits.noise == [4]

  oversized = cluster(five_and_two, apart, 2, max_cluster_size: 4, fringe: 20)
  expect members(oversized) == [[0, 1], [2, 3], [5, 6]] and oversized.noise == [4]
}

test "a stray beside a heart of duplicates is only fringe if there's a least distance" {
  points: List<F64> = [0.0, 0.0, 0.0, 1000.0]
  clustering = cluster(points, apart, 3, allow_single_cluster: true, min_distance: 2.0, fringe: 25)
  expect members(clustering) == [[0, 1, 2]] and clustering.noise == [3]
  expect clustering.clusters[0].persistence.is_near(1.501, 1e-12)
  expect [1.0, 8.0].map(item => clustering.place(item)?.strength) == [1.0, none]
  expect clustering.choose_again(3, allow_single_cluster: true, fringe: 25).noise.is_empty()
}

test "a fringe of a tenth parts a cloud from its far strays, and placing agrees" {
  var rng = random.new(1)
  cloud = List.filled_by(500, _ => rng.normal())
  strays = List.filled_by(50, at => 100.0 * F64(at + 1).powi(2))
  clustering = cluster(cloud + strays, apart, 100, allow_single_cluster: true, fringe: 10)
  expect clustering.noise.size == 55 and clustering.noise.count(item => item >= 500) == 50
  expect clustering.items.map(item => clustering.place(item)) == clustering.memberships
}

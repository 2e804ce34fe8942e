// Examples of where a new item is placed.
import hdbscan { Membership, cluster }
import ./helpers { apart, as_one, five_and_two, members, stray_first, strengths, trailing_off }

const ten_in_a_row = List.filled_by(10, at => F64(at))

fn apart_squared(a: F64, b: F64) -> F64 { (a - b) * (a - b) }

// With no fringe.

test "a new item is placed by how near it is to a cluster's heart" {
  clustering = cluster([0.0, 1.0, 2.0, 40.0, 41.0, 42.0], apart, 3, min_samples: 1)
  expect clustering.place(1.5) == Membership { cluster: 0, strength: 1.0 }
  expect clustering.place(46.0) == Membership { cluster: 1, strength: 0.25 }

  // The clusters are 38 apart, so anything that far out is no part of either.
  expect clustering.place(79.0)?.cluster == 1
  expect clustering.place(each(80.0, -38.0, F64.infinity())) is none
}

test "a new item between two clusters goes to the one that holds it longer" {
  // The item at 8 is nearer, but it has left its cluster by a distance of 7.
  uneven = cluster([0.0, 1.0, 8.0, 18.0, 19.0], apart, 2, min_samples: 1)
  expect uneven.place(12.0)?.cluster == 1 and uneven.place(10.0)?.cluster == 0

  // Both clusters hold these down to their core distance, so the nearer member decides.
  even = cluster([0.0, 1.0, 2.0, 12.0, 13.0, 14.0], apart, 3)
  expect [6.9, 7.0, 7.1].map(item => even.place(item)?.cluster) == [0, 0, 1]
}

test "a tie in placing goes by the distances as measured, even below the least distance" {
  clustering = cluster([0.0, 1.0, 11.0, 12.0], apart_squared, 2, min_distance: 50.0)
  expect [5.5, 6.0, 6.5].map(item => clustering.place(item)?.cluster) == [0, 0, 1]
}

test "a cluster that was kept intact holds a new item for as long as its parts do" {
  // The first cluster splits at 7, but its part holds the new item down to 5.5, and the other
  // cluster only to 6.5.
  clustering = cluster([0.0, 5.5, 12.5, 17.5, 29.5, 30.5], apart, 2, min_samples: 1)
  expect members(clustering) == [[0, 1, 2, 3], [4, 5]]
  expect clustering.place(23.0) == Membership { cluster: 0, strength: 1.0 }
}

test "only another duplicate is a strong member of a cluster of duplicates" {
  clustering = cluster([0.0, 0.0, 1000.0, 1000.0], apart, 2)
  expect clustering.place(0.0) == Membership { cluster: 0, strength: 1.0 }
  expect clustering.place(-999.0) == Membership { cluster: 0, strength: 0.0 }
}

test "a new item is noise if there are no clusters" {
  expect cluster(List<F64>(), apart, 2).place(1.0) is none
}

// With a fringe.

test "a cluster that lost no members reaches as far as it does without a fringe" {
  expect as_one(trailing_off, fringe: 9).place(-200.0)?.strength == 1.0 / 201.0
  expect as_one([0.0, 1.0, 2.0, 3.0, 4.0], fringe: 50).place(-7.0)?.strength == 0.125
}

test "a lost member still counts toward a new item's crowd" {
  points: List<F64> = [0.0, 1.0, 2.0, 3.0, 4.0, 6.0]
  trimmed = cluster(points, apart, 3, allow_single_cluster: true, fringe: 20)
  expect members(trimmed) == [[0, 1, 2, 3, 4]]
  expect trimmed.place(4.75) == Membership { cluster: 0, strength: 4.0 / 7.0 }

  first_five = cluster(points[..5], apart, 3, allow_single_cluster: true)
  expect first_five.place(4.75) == Membership { cluster: 0, strength: 4.0 / 11.0 }
}

test "a new item may be just as strong as the weakest member that a trimmed cluster kept" {
  clustering = as_one(trailing_off, fringe: 30)
  expect clustering.place(-7.0) == Membership { cluster: 0, strength: 0.125 }
  expect as_one(trailing_off, fringe: 29).place(-8.0)?.strength == 1.0 / 9.0
}

test "a new item that's too weak still joins a trimmed cluster if it's inside" {
  clustering = cluster(ten_in_a_row, apart, 3, allow_single_cluster: true, fringe: 20)
  expect members(clustering) == [[1, 2, 3, 4, 5, 6, 7, 8]]
  expect [4.0, 4.5, 0.75].map(item => clustering.place(item)?.strength) == [1.0, 2.0 / 3.0, 0.8]
  expect clustering.place(each(0.5, 0.25, 0.0, 9.0)) is none
  expect cluster(stray_first, apart, 2, fringe: 20).place(5.0)
    == Membership { cluster: 1, strength: 1.0 / 3.0 }
}

test "inside is strictly nearer than where the weakest remaining member leaves" {
  clustering = as_one(trailing_off, fringe: 30)
  expect [-7.5, 24.0].map(item => clustering.place(item)?.strength) == [2.0 / 17.0, 1.0 / 9.0]
  expect clustering.place(each(-8.0, 26.0, 129.0)) is none
}

test "if the weakest remaining members leave at different distances, inside goes by the greatest" {
  points: List<F64> = [0.0, 0.0, 0.0, 4.0, 100.0]
  clustering = cluster(points, apart, 3, allow_single_cluster: true, fringe: 20)
  expect members(clustering) == [[0, 1, 2, 3]] and strengths(clustering)[..4] == [1.0; 4]
  expect [7.0, -4.0].map(item => clustering.place(item)?.strength) == [4.0 / 7.0, 1.0]
  expect clustering.place(each(8.0, -5.0)) is none
}

test "inside goes by the distances as measured, even below the least distance" {
  clustering = cluster(ten_in_a_row, apart, 3, none, true, min_distance: 1.0, fringe: 20)
  expect [4.5, 0.75, 0.5].map(item => clustering.place(item)?.strength) == [2.0 / 3.0, 0.8, none]
}

test "a member leaves a cluster that was kept intact where it splits, and not where its part ends" {
  // The pairs last down to 2, but the first cluster splits at 3.
  clustering = cluster(five_and_two, apart, 2, fringe: 20)
  expect clustering.place(-2.5) == Membership { cluster: 0, strength: 3.0 / 4.5 }
  expect clustering.place(-3.0) is none
}

test "a tie at the cut leaves a cluster its full reach, and losing both strays takes it away" {
  points = ten_in_a_row[..8] + [-1000.0, 1007.0]
  tied = as_one(points, fringe: 10)
  expect tied.noise.is_empty() and tied.place(2007.0)?.strength == 0.0005

  trimmed = as_one(points, fringe: 20)
  expect trimmed.noise == [8, 9] and trimmed.place(7.5)?.strength == 2.0 / 3.0
  expect trimmed.place(each(8.0, 900.0, 2007.0)) is none
}

test "each cluster has its own reach, which choosing again works out afresh" {
  clustering = cluster(stray_first, apart, 2, fringe: 20)
  expect clustering.place(110.0) == Membership { cluster: 0, strength: 0.125 }
  expect clustering.choose_again(2, fringe: 40).place(110.0) is none
}

test "a stray that's too weak for its own cluster is noise, and tries no other" {
  clustering = cluster(stray_first, apart, 2, fringe: 20)
  expect clustering.place(each(7.0, 8.0, 9.0, 40.0, 50.0)) is none
  expect clustering.place(6.0) == Membership { cluster: 1, strength: 0.5 }
  expect clustering.place(60.0) == Membership { cluster: 0, strength: 1.0 / 41.0 }
}

test "a tie in placing goes to the same cluster, even if the fringe changes its number" {
  points: List<F64> = [-6.0, 14.0, 15.0, 16.0, 0.0, 1.0, 2.0, 6.0]
  plain = cluster(points, apart, 2)
  expect members(plain) == [[0, 4, 5, 6, 7], [1, 2, 3]]
  expect plain.place(10.0) == Membership { cluster: 0, strength: 0.25 }

  trimmed = each(cluster(points, apart, 2, fringe: 20), plain.choose_again(2, fringe: 20))
  expect members(trimmed) == [[1, 2, 3], [4, 5, 6, 7]]
  expect trimmed.place(10.0) == Membership { cluster: 1, strength: 0.25 }
}

// Examples of choosing again. settings.tests has the settings that it refuses.
import cores
import hdbscan { Membership, cluster }
import ./helpers { apart, apart_or, members, persistences, rounded, stray_first }

test "each setting can go up or down in choosing again, and the first clustering stays as it was" {
  first = cluster(rounded, apart, 2, min_distance: 1.0)
  finer = first.choose_again(2, min_distance: 0.5)
  expect members(finer) == [[0, 1, 2, 3, 4], [5, 6], [7, 8]]

  coarser = finer.choose_again(2, min_distance: 8.0)
  expect coarser.noise.size == rounded.size

  plain = coarser.choose_again(2)
  expect members(plain) == [[0, 1], [2, 3], [5, 6], [7, 8]] and plain.noise == [4]
  expect plain.place(4.0) is none

  expect members(first) == [[0, 1, 2, 3, 4], [5, 6, 7, 8]]
  expect first.place(4.0) == Membership { cluster: 0, strength: 1.0 / 3.0 }
}

test "choosing again keeps the crowd, even if it came from the first minimum" {
  points: List<F64> = [0.0, 1.0, 2.0, 10.0, 11.0, 12.0, 30.0, 31.0]
  first = cluster(points, apart, 2)
  expect members(first) == [[0, 1, 2], [3, 4, 5], [6, 7]]

  again = first.choose_again(3)
  expect members(again) == [[0, 1, 2], [3, 4, 5]] and again.noise == [6, 7]
  expect persistences(again) == [2.625, 2.625]
  expect again.place(14.0) == Membership { cluster: 1, strength: 1.0 / 3.0 }
  expect cluster(points, apart, 3).place(14.0) == Membership { cluster: 1, strength: 0.5 }
  expect again.place(33.0) is none
}

test "choosing again takes the fringe from the untrimmed groups, and by default takes none" {
  first = cluster(stray_first, apart, 2, fringe: 20)
  wider = first.choose_again(2, fringe: 40)
  expect members(wider) == [[1, 2, 3], [5, 6, 7]] and wider.noise == [0, 4, 8]

  plain = wider.choose_again(2)
  expect members(plain) == [[0, 5, 6, 7, 8], [1, 2, 3, 4]] and plain.noise.is_empty()
  expect [first.fringe, wider.fringe, plain.fringe] == [20, 40, 0]
}

test "choosing again from no items finds nothing" {
  again = cluster(List<F64>(), apart, 2).choose_again(3, 3, 1.0, true, 50)
  expect again.clusters.is_empty() and again.memberships.is_empty() and again.noise.is_empty()
  expect again.place(1.0) is none
}

test "several tasks can choose again from one clustering, and share its distance's settings" {
  first = cluster(rounded, apart_or(_, _, 5.0, F64.infinity()), 2)
  simulate(only: [], () => {
    placed =
      cores.map([0.0, 1.0, 2.0], least => first.choose_again(2, min_distance: least).place(4.0))
    expect placed.map(member => member?.strength) == [none, 1.0 / 3.0, 2.0 / 3.0]
  })
}

# hdbscan
A Stet package that finds clusters of differing density and any shape by HDBSCAN. You give it items
of any type, a distance function and the smallest group worth reporting. It keeps the groups that
last longest as the density rises, marks the rest as noise, and can place new items afterward.

Add it with `stet add PATH/TO/THIS/FOLDER local/hdbscan`. It needs no permissions. Adding it takes
about a minute, while Stet proves that it can't panic.

```stet
import local/hdbscan

fn apart(a: F64, b: F64) -> F64 { (a - b).abs() }

fn main() {
  readings: List<F64> = [0.0, 1.0, 2.0, 100.0, 110.0, 120.0, 900.0]
  clustering = hdbscan.cluster(readings, apart, min_cluster_size: 3)

  for cluster in clustering.clusters { Console.print("{cluster.members}") }  // [0, 1, 2], [3, 4, 5]
  Console.print("noise: {clustering.noise}")  // noise: [6]

  if clustering.place(140.0) is some(member) {
    Console.print("cluster {member.cluster}, {member.strength.to_fixed(2)}")  // cluster 1, 0.50
  }
}
```

demo/main.stet clusters a ring, a clump and a cloud, and draws them. Build it with
`stet build demo/main.stet -o tmp/demo`, and run `tmp/demo`.

## What you pass to `cluster`
| Argument | Meaning |
|-|-|
| `items` | A list of any type that owns its data, so `Text` and not `Str`. The result keeps it, and refers to each item by its index. |
| `distance` | A named function, since it's kept for `place`. Give it settings as in `weighted(_, _, weights)`. It should be symmetric, which isn't checked, or the clusters depend on the items' order. It may return infinity for items that are unrelated. NaN or any negative number fails with `BadDistance`. It should put copies at exactly 0, so if yours rounds, see "Distances that round" below. |
| `min_cluster_size` | The smallest group worth reporting, which is at least 2. |
| `min_samples` | Optional. How many items make a crowd, counting the one at its center. More means more noise. It defaults to `min_cluster_size`. |
| `allow_single_cluster` | Optional. Without it, **a collection that never splits into two groups is all noise.** With it, the whole collection may be one cluster, whose strays are weak members unless you set a `fringe`. |
| `max_cluster_size` | Optional. A group with more members is never chosen, even the whole collection. It's at least `min_cluster_size`, and by default there's no limit. |
| `min_distance` | Optional. The least distance, below which density stops rising. Any smaller distance counts as this one, so no group splits at or below it. It's finite, and 0 or more. The default of 0 changes nothing. |
| `fringe` | Optional. A whole percentage from 0 to 50. Once the groups are chosen, each loses that share of its members as noise, weakest first, rounded down. A tie can make it fewer. The default of 0 changes nothing. |

## What you get
| Name | Meaning |
|-|-|
| `clusters` | Each has its `members` and its `persistence`, which is how long it lasts. They're in the order of their first members. |
| `memberships` | For each item, its `cluster` and its `strength`, or none for noise. Strength is 1 in a cluster's heart, and falls toward 0 at its edge. |
| `noise` | The items that are in no cluster. |
| `place(item)` | The membership that a new item would have, or none. The item isn't remembered, so cluster again if you want new groups to be found. |
| `choose_again(…)` | Another clustering of the same items, with other settings. See below. |

A clustering also tells its six settings, by the names above. **It can't be saved,** since it holds
your distance function. To place items or choose again after a restart, call `cluster` again.
Nor can it be a `const`.

Equal distances are handled together, so the order of the items affects only the clusters' numbers,
and which one `place` picks in an exact tie. Implementations that break ties by order can differ from
this one on a few items.

*Duplicates* are items that measure exactly 0 apart. **Without a `min_distance`, they're infinitely
dense,** which matters in rounded data:
- A group with enough of them always beats the wider group that it split from, so a cloud can break
  into small clusters and noise.
- They don't count toward a cluster's peak density. So if its heart is nothing but duplicates, the
  next member has strength 1 too, even if it's a distant stray.

`cluster` measures each pair twice, or up to three times if the number of items times `min_samples`
is over 4 million. With points in a plane, 20,000 take about 2 seconds and 100,000 about a minute,
in up to about 110 MB, depending on `min_samples`. A minimum in the thousands takes three times as
long, and a long chain of pairs two or three times. `place` measures the distance to each item once.

## Distances that round
Every distance is taken as given, since the package can't tell a rounding error from a real distance.
**So the promises about duplicates, and about placing a clustered item, need copies to measure exactly
0 apart.** Plain cosine distance puts (1, 1) at 2.2e-16 from itself. Placing that item can then give
strength 0 where its own is 1, and repeating it can leave the rest of its cluster almost no strength.
Copy this one, which counts anything below 1e-12 as 0:

```stet
fn cosine_distance(a: List<F64>, b: List<F64>) -> F64 {
  if a.size != b.size { return F64.nan() }
  var ab = 0.0, aa = 0.0, bb = 0.0
  for at, x in a {
    ab += x * b[at]
    aa += x * x
    bb += b[at] * b[at]
  }

  distance = 1.0 - ab / (aa.sqrt() * bb.sqrt())
  if distance < 1e-12 { 0.0 } else { distance }
}
```

A vector of zeros, or one of another size, gives NaN, so it fails with `BadDistance`.

## Picking the settings
| If | Set |
|-|-|
| Some clusters are too small to matter | `min_cluster_size`, to the smallest group that you'd act on. |
| Trails of strays join your groups | `min_samples` higher, or lower if too much is noise. Only this one needs a new call of `cluster`. |
| A cloud breaks into specks and strays | `min_distance`, to the largest distance that means nothing in your data, such as its error of measurement. For rounded data, start a little above the rounding step, since 0.8 - 0.7 is just over 0.1 as a float. Keep it below the gaps between groups that should stay apart. |
| Neighboring clumps come back as one | `max_cluster_size`, between the size of the largest clump and that of any two together. It counts a group's fringe too. Nothing is cut to fit, so the items of an oversized group are noise unless they're in a chosen group inside it. `place` ignores the limit. |
| Your items may all be one group | `allow_single_cluster`. |
| Strays come back as weak members, and you know about what share they are | `fringe`, to that percentage or a little more. For one cloud of 500 points with 50 far strays, allow a single cluster and set it to 10. |

**Use the fringe in place of cutting off weak members by hand,** so that `noise` and `place` agree
with what's kept.
- Every cluster loses its share, whether or not it has strays. So it suits one cloud, or clusters with
  similar shares of strays. If strays join your groups together, raise `min_samples` instead.
- **Equally strong members stay or go together.** If the cut falls among them, they all stay, and the
  cluster loses less than its share. So a member of strength 1 is never lost, and no cluster falls
  below the minimum. A stray beside a heart of duplicates needs a `min_distance` to count as weak.
- Persistences, peaks and the remaining members' strengths don't change.
- **A new item gets the cluster and strength that it would with no fringe, or else is noise.** It never
  tries another cluster. A cluster that lost no members always takes it. One that lost some takes it
  only if it's at least as strong as the weakest remaining member, or is inside.
- It's *inside* if the old item nearest to it is a remaining member, and is strictly nearer than the
  distance at which the weakest remaining member leaves the cluster. If several tie for nearest, all
  have to be remaining members. This goes by the distances as measured, even below `min_distance`.

`choose_again` tries other settings without calling your distance function. It takes
`min_cluster_size`, and optionally `max_cluster_size`, `min_distance`, `allow_single_cluster` and
`fringe`.

```stet
readings: List<F64> = [0.0, 0.0, 1.0, 1.0, 2.0, 10.0, 10.0, 11.0, 11.0]
first = hdbscan.cluster(readings, apart, 2)  // [0, 1], [2, 3], [5, 6], [7, 8]
whole = first.choose_again(2, min_distance: 1.0)  // [0, 1, 2, 3, 4], [5, 6, 7, 8]
small = whole.choose_again(2, max_cluster_size: 4, min_distance: 1.0)  // [5, 6, 7, 8]
```

- **A setting that you leave out takes its default,** and not its earlier value.
- `min_samples` stays what it was, even if it came from the first `min_cluster_size` by default.
- The earlier clustering stays as it was. The new one has its own copy of the items, so their type
  has to allow copying. If they're large, make each one a `Frozen`, which is shared.
- The two share your distance function, so its settings take no more memory, however large they are.
- With 100,000 points, it takes about a tenth of a second.

## What's proved, and what's tested
Density is one over distance. A cluster's *peak* is the density at which it splits or dissolves,
leaving exact duplicates aside. A group is *oversized* if it's larger than your `max_cluster_size`.

These are proved of every clustering that `cluster` or `choose_again` returns:
- Each item is in exactly one cluster or is noise, and `clusters`, `memberships` and `noise` agree.
- No cluster has fewer members than your minimum, even after losing its fringe, or more than your
  largest size. No index is listed twice, but equal items each count.
- No cluster contains another, or shares an item with it.
- The groups to choose from are just HDBSCAN's. They're the large enough sets of crowded, linked items
  that split off from another such set, and the whole collection if you allow it.
- A distance below your `min_distance` counts as `min_distance`, in the groups, peaks and strengths.
- Going by the persistences that the code works out, the chosen groups are the most persistent of
  those that aren't oversized. A group gives way only to groups inside it that add up to more, or to
  a chosen group around it. Totals within (the group's size + 8) parts in 2^52 count as a tie.
- Every group that isn't oversized shares items with a chosen one. Everything is noise only if
  there's no such group.
- Each cluster is a chosen group without its fringe, and has that group's persistence and peak.
- A cluster never loses more than your percentage of its members, and each one that it loses is weaker
  than all that it keeps. It loses as many as those two rules allow, which may be none.
- A member's strength is the density at which it leaves its cluster, as a share of the cluster's
  peak, and is from 0 to 1.
- No strength, persistence or distance in the result is negative or NaN.
- The clusters are in the order of their first members.

Choosing again is proved to give exactly the clustering that `cluster` gives with those settings and
the same `min_samples`, so the two place new items alike.

These are proved of `place`:
- With no fringe, it names a cluster that's within reach, or returns none if there isn't one. The
  strength is from 0 to 1.
- A cluster is *within reach* if the new item is in a crowd and linked to a member, at a distance
  below the one where that cluster split off. **A new item doesn't count toward its own crowd,** so
  it can be weaker than the members around it.
- Among several, it picks the one that holds the item to the highest density. A tie goes to the
  nearer member, and then to the earlier cluster.
- A fringe never moves the item to another cluster or changes its strength. It makes it noise just if
  that cluster lost members, and the item is weaker than the weakest one left and isn't inside.

Neither `place` nor `choose_again` changes the clustering that you call it on. The compiler ensures
that, since they can only read it.

`cluster` and `place` are proved to fail just when they measure a negative or NaN distance, and to
name such a pair. With valid settings, all three calls end and don't panic, as long as that's true of
your distance function and memory doesn't run out.

The proofs are checked for any table of distances (proved.stet), which stands for your items and
distance function. They go by each pair's distance with the earlier item first, and the other
direction is never measured. They trust Stet's own library, such as its sort.

**Where the proofs stop.** A persistence is only proved to be 0 or more. A slip in working one out, or
in rescaling it to compare it with another, could choose the wrong groups and still pass every proof.

These are only tested, mostly against a slow version that follows HDBSCAN's definition in exact
arithmetic:
- Each persistence has the right value.
- The clusters are the ones that exact arithmetic gives, even where a group ties with its parts, and
  however small or large the distances are.
- With a symmetric distance, shuffling the items changes neither the clusters nor the strengths.
- With a symmetric distance that puts copies at exactly 0, placing an item that was clustered gives
  its own membership, or none if it's noise.
- The cosine distance above is such a distance.
- Choosing again never calls your distance function, and takes under a second for points in a plane.
  Run `sh slow/large.sh` by hand to try that on 100,000.
- Choosing again takes no memory for what your distance function carries.
- Adding the package gives no warning that it could panic or never end. Run `sh slow/add.sh` by hand
  for that, since it can take minutes.

The limits on the settings are checked at run time, at your call, unless the compiler proves them
there. A setting that's out of range panics, so check one that comes from outside first.

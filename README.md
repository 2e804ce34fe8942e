# hdbscan
This Stet package sorts a collection into clusters of differing density and any shape, and marks the
items that belong nowhere as noise. You give it items of any type, a function that measures the
distance between two of them, and the size of the smallest group worth reporting. You don't have to
say how many clusters there are. Afterward it can place new items in those clusters, or try other
settings without measuring again. The method is HDBSCAN.

## Cluster some items
Add the package to your project with `stet add PATH/TO/THIS/FOLDER local/hdbscan`. It needs no
permissions. Adding it takes about a minute, while Stet proves that it can't panic. Then put this
program in src/main.stet, and run `stet run src/main.stet`.

```stet
import local/hdbscan

fn apart(a: F64, b: F64) -> F64 { (a - b).abs() }

fn main() {
  readings: List<F64> = [0.0, 1.0, 2.0, 100.0, 110.0, 120.0, 900.0]
  clustering = hdbscan.cluster(readings, apart, min_cluster_size: 3)

  for cluster in clustering.clusters { Console.print("cluster: {cluster.members}") }
  Console.print("noise: {clustering.noise}")

  if clustering.place(140.0) is some(member) {
    Console.print("140 joins cluster {member.cluster} with strength {member.strength.to_fixed(2)}")
  }
}
```

It finds a tight clump and a loose one, and leaves out 900. Each item is given by its index.

```text
cluster: [0, 1, 2]
cluster: [3, 4, 5]
noise: [6]
140 joins cluster 1 with strength 0.50
```

For a larger example, demo/main.stet clusters a ring, a clump and a cloud, and draws them. In this
folder, build it with `stet build demo/main.stet -o tmp/demo`, and run `tmp/demo`.

## How the clusters are found
Imagine a distance that starts very large and shrinks. *Density* is one over that distance, so it
rises as the distance falls.

An item is in a *crowd* while at least `min_samples` items, counting itself, are within that distance
of it. Two items are *linked* while both are in a crowd, and are within that distance of each other.
A *group* is a set of items that links hold together, and has at least `min_cluster_size` of them.

As the density rises, a group loses its outer items, until it splits into smaller groups, which are
its *parts*, or dissolves. The density at which that happens is its *peak*. Its *persistence* is the
range of density over which each member stays in it, added up. The *clusters* are the groups with the
most persistence in total, with none inside another. A group that ties with its parts is kept intact.
Every item that's in no cluster is *noise*.

A member's *strength* is the density at which it leaves its cluster, as a share of the peak. It's 1
in the cluster's heart, and falls toward 0 at its edge.

## What you get
`cluster` returns a `Clustering`, which has these fields.

| Field | Meaning |
|-|-|
| `items` | These are your items. Everything else refers to them by index. |
| `clusters` | These are the clusters, in the order of their first members. |
| `memberships` | For each item, this gives its `cluster` and its `strength`, or none if it's noise. |
| `noise` | These are the items that are in no cluster. |

It also tells its six settings, by the names that `cluster` gives them. Each cluster has these fields.

| Field | Meaning |
|-|-|
| `members` | These are its items, in ascending order. |
| `persistence` | This says how long it lasts as the density rises. |
| `birth_distance` | It stands apart from the rest at distances below this one, which may be infinite. |
| `peak_distance` | This is the distance at its peak. A member that's still in it there has strength 1. |

## What you pass to `cluster`
The first three arguments are required. **Named arguments must come in the declared order,** though
you may skip optional ones. For `cluster`, that's the order of this table.

| Argument | Meaning |
|-|-|
| `items` | This is a list of any type that owns its data, so `Text` and not `Str`. The result keeps it. |
| `distance` | This has to be a named function, since it's kept for placing new items. Give it settings as in `weighted(_, _, weights)`. "Your distance function" below says what it may return. |
| `min_cluster_size` | This is the *minimum*, or the smallest group worth reporting. It's at least 2. |
| `min_samples` | This many items make a crowd, and a larger number gives more noise. It's at least 1, and defaults to `min_cluster_size`. |
| `allow_single_cluster` | If this is true, the whole collection may be one cluster, whose strays are weak members unless you set a `fringe`. By default it's false, and **a collection that never splits into two groups is all noise.** |
| `max_cluster_size` | This is the *largest size*. A group with more members is *oversized*, and is never chosen, even if it's the whole collection. It's at least `min_cluster_size`, and by default there's no limit. |
| `min_distance` | This is the *least distance*. Any smaller distance counts as this one, so density stops rising there, and no group splits at or below it. It's finite, and 0 or more. The default of 0 changes nothing. |
| `fringe` | Once the groups are chosen, each loses this percentage of its members as noise, weakest first and rounded down. A tie can make it fewer. It's a whole number from 0 to 50, and the default of 0 changes nothing. |

**A setting that's out of range panics,** so check one that comes from outside first. The limits are
checked at run time, at your call, unless the compiler proves them there.

## Picking the settings
Start with `min_cluster_size` alone, and look at what you get.

| If you see this | Try this |
|-|-|
| Some clusters are too small to matter. | Set `min_cluster_size` to the smallest group that you'd act on. |
| Trails of strays join your groups. | Raise `min_samples`, or lower it if too much is noise. Only this setting needs a new call of `cluster`. |
| A cloud breaks into specks and strays. | Set `min_distance` to the largest distance that means nothing in your data, such as its error of measurement. For rounded data, start a little above the rounding step, since 0.8 - 0.7 is just over 0.1 as a float. Keep it below the gaps between groups that should stay apart. |
| Neighboring clumps come back as one. | Set `max_cluster_size` between the size of the largest clump and that of any two together. It counts a group's fringe too. Nothing is cut to fit, so the items of an oversized group are noise unless they're in a chosen group inside it. |
| Your items may all be one group. | Set `allow_single_cluster`. |
| Strays come back as weak members, and you know about what share they are. | Set `fringe` to that percentage or a little more. |

For one cloud of 500 points with 50 far strays, allow a single cluster and set the fringe to 10.
**That needs a large enough minimum.** With points in a plane, all the strays were dropped in only 1
of 50 trials with a minimum of 5, and in all 50 with a minimum of 15.

## Choosing again
`choose_again` returns another clustering of the same items with other settings, and doesn't call your
distance function. **Its arguments aren't in the same order as those of `cluster`.** They are
`min_cluster_size`, and then optionally `max_cluster_size`, `min_distance`, `allow_single_cluster` and
`fringe`.

```stet
import local/hdbscan

fn apart(a: F64, b: F64) -> F64 { (a - b).abs() }

fn main() {
  readings: List<F64> = [0.0, 0.0, 1.0, 1.0, 2.0, 10.0, 10.0, 11.0, 11.0]
  first = hdbscan.cluster(readings, apart, 2)
  merged = first.choose_again(2, min_distance: 1.0)
  small = merged.choose_again(2, max_cluster_size: 4, min_distance: 1.0)

  for clustering in [first, merged, small] {
    Console.print("{clustering.clusters.map(cluster => cluster.members)}")
  }
}
```

```text
[[0, 1], [2, 3], [5, 6], [7, 8]]
[[0, 1, 2, 3, 4], [5, 6, 7, 8]]
[[5, 6, 7, 8]]
```

- **A setting that you leave out takes its default,** and not its earlier value.
- `min_samples` stays what it was, even if it came from the first `min_cluster_size` by default.
- The earlier clustering stays as it was. The new one has its own copy of the items, so their type
  has to allow copying. If they're large, make each one a `Frozen`, which is shared.
- The two share your distance function, so its settings take no more memory, however large they are.

## Placing a new item
`place(item)` returns the membership that a new item would have, or none if it would be noise. The
item isn't remembered, so cluster again if you want new groups to be found. Placing ignores
`max_cluster_size`.

A cluster is *within reach* if the new item is in a crowd and linked to a member, at a distance below
the cluster's `birth_distance`. Among several, the item joins the one that holds it to the highest
density. A tie goes to the nearer member, and then to the earlier cluster. **A new item doesn't count
toward its own crowd,** so it can be weaker than the members around it.

## What's proved, and what's only tested
Stet's prover has checked these of every clustering that `cluster` or `choose_again` returns:
- Each item is in exactly one cluster or is noise, and `clusters`, `memberships` and `noise` agree.
- No cluster has fewer members than your minimum, even after losing its fringe, or more than your
  largest size. No index is listed twice, but equal items each count.
- No cluster contains another, or shares an item with it.
- The groups to choose from are just HDBSCAN's. They're the large enough sets of crowded, linked items
  that split off from another such set, and the whole collection if you allow it.
- A distance below your `min_distance` counts as `min_distance`, in the groups, peaks and strengths.
- Going by the persistences that the code works out, the chosen groups are the most persistent of
  those that aren't oversized. A group gives way only to groups inside it that add up to more, or to
  a chosen group around it. Totals within (the group's size + 8) parts in 2^52 count as a tie.
- Every group that isn't oversized shares items with a chosen one. Everything is noise only if
  there's no such group.
- Each cluster is a chosen group without its fringe, and has that group's persistence and peak.
- A cluster never loses more than your percentage of its members, and each one that it loses is weaker
  than all that it keeps. It loses as many as those two rules allow, which may be none.
- A member's strength is the density at which it leaves its cluster, as a share of the cluster's
  peak, and is from 0 to 1.
- No strength, persistence or distance in the result is negative or NaN.
- The clusters are in the order of their first members.

These are proved of the calls:
- Choosing again gives exactly the clustering that `cluster` gives with those settings and the same
  `min_samples`, so the two place new items alike.
- With no fringe, `place` picks among the clusters within reach as described above, and returns none
  only if there isn't one. The strength is from 0 to 1.
- A fringe never moves a new item to another cluster or changes its strength. It makes the item noise
  in just the case that "The fringe" below describes.
- `cluster` and `place` fail just when they measure a negative or NaN distance, and name such a pair.
- With valid settings, all three calls end and don't panic, as long as that's true of your distance
  function and memory doesn't run out.

Neither `place` nor `choose_again` changes the clustering that you call it on. The compiler ensures
that, since they can only read it.

The proofs are checked for any table of distances, which stands for your items and distance function.
They go by each pair's distance with the earlier item first, and the other direction is never measured.
They trust Stet's own library, such as its sort.

**A persistence is only proved to be 0 or more.** A slip in working one out, or in rescaling it to
compare it with another, could choose the wrong groups and still pass every proof.

These are only tested, mostly against a slow version that follows HDBSCAN's definition in exact
arithmetic:
- Each persistence has the right value.
- The clusters are the ones that exact arithmetic gives, even where a group ties with its parts, and
  however small or large the distances are.
- With a symmetric distance, shuffling the items changes neither the clusters nor the strengths.
- With a symmetric distance that puts copies at exactly 0, placing an item that was clustered gives
  its own membership, or none if it's noise.
- The cosine distance below is such a distance.
- Choosing again never calls your distance function, takes no memory for what that function carries,
  and takes under a second for 100,000 points in a plane.
- Adding the package gives no warning that it could panic or never end, and the programs on this page
  print what's shown.

## Fine points
### Time and memory
`cluster` measures each pair twice, or up to three times if the number of items times `min_samples`
is over 4 million. With points in a plane, 20,000 take about 2 seconds and 100,000 about a minute,
in up to about 110 MB, depending on `min_samples`. A minimum in the thousands takes three times as
long, and a long chain of pairs two or three times.

With 100,000 points, choosing again takes about a tenth of a second. `place` measures the distance to
each item once.

### Keeping a clustering
**A clustering can't be saved,** since it holds your distance function, and it can't be a `const`. To
place items or choose again after a restart, call `cluster` again.

### The fringe
Use the fringe in place of cutting off weak members by hand, so that `noise` and `place` agree with
what's kept.
- Every cluster loses its share, whether or not it has strays. So the fringe suits one cloud, or
  clusters with similar shares of strays. If strays join your groups together, raise `min_samples`
  instead.
- **Equally strong members stay or go together.** If the cut falls among them, they all stay, and the
  cluster loses less than its share. So a member of strength 1 is never lost, and no cluster falls
  below the minimum.
- Persistences, peaks and the remaining members' strengths don't change. The clusters are in the order
  of their first remaining members.

**A new item gets the cluster and strength that it would with no fringe, or else is noise.** It never
tries another cluster. A cluster that lost no members always takes it. One that lost some takes it just
if it's at least as strong as the weakest remaining member, or is inside.

A new item is *inside* if the old item nearest to it is a remaining member, and is strictly nearer than
the distance at which the weakest remaining member leaves the cluster. If several tie for nearest, all
have to be remaining members. This goes by the distances as measured, even below `min_distance`.

### Ties and duplicates
Equal distances are handled together, so the order of the items affects only the clusters' numbers,
and which one `place` picks in an exact tie. Implementations that break ties by order can differ from
this one on a few items.

*Duplicates* are items that measure exactly 0 apart. **Without a `min_distance`, they're infinitely
dense,** which matters in rounded data:
- A group with enough of them always beats the wider group that it split from, so a cloud can break
  into small clusters and noise.
- They don't count toward a cluster's peak. So if its heart is nothing but duplicates, the next member
  has strength 1 too, even if it's a distant stray. Such a stray needs a `min_distance` to count as
  weak, or to be dropped with the fringe.

### Your distance function
It may return infinity for items that are unrelated. If it returns NaN or any negative number, the call
fails with `BadDistance`. It should be symmetric, which isn't checked, or the clusters depend on the
order of the items.

Every distance is taken as given, since the package can't tell a rounding error from a real distance.
**So the promises about duplicates, and about placing a clustered item, need copies to measure exactly
0 apart.** Plain cosine distance puts (1, 1) at 2.2e-16 from itself. Placing that item can then give
strength 0 where its own is 1, and repeating it can leave the rest of its cluster almost no strength.
Copy the one in this program, which counts anything below 1e-12 as 0. A vector of zeros, or one of
another size, gives NaN, so it fails with `BadDistance`.

```stet
import local/hdbscan

fn cosine_distance(a: List<F64>, b: List<F64>) -> F64 {
  if a.size != b.size { return F64.nan() }
  var ab = 0.0, aa = 0.0, bb = 0.0
  for at, x in a {
    ab += x * b[at]
    aa += x * x
    bb += b[at] * b[at]
  }

  distance = 1.0 - ab / (aa.sqrt() * bb.sqrt())
  if distance < 1e-12 { 0.0 } else { distance }
}

fn main() {
  vectors: List<List<F64>> = [[1.0, 1.0], [3.0, 3.0], [1.0, 0.0], [2.0, 0.0]]
  clustering = hdbscan.cluster(vectors, cosine_distance, 2)
  Console.print("{clustering.clusters.map(cluster => cluster.members)}")
}
```

```text
[[0, 1], [2, 3]]
```

## Working on this package
| Path | What's there |
|-|-|
| hdbscan.stet | This has all that a user can call, and the claims about it. Its first lines say what each stage does. |
| stages/ | The stages run in the order density, ordering, hierarchy, selection, labeling and trimming. Placement is for new items, and gap_index and units are helpers. A stage's own tests lie beside it. |
| stages/proofs/ | Nothing here runs. runs.stet defines which groups there are, optimality.stet defines which are the most persistent, and the other files hold lemmas. |
| proved.stet | This has the claims proved for any table of distances, and states the laws that compare several calls. |
| proofs/found/ | `stet prove` saves its slow proofs here. Commit them, but don't edit them. |
| tests/ | These are the tests that `stet test` runs, in a file for each subject. rules.tests compares the package with the slow version in model.tests, on the collections that worlds.tests generates. |
| test/ | These are programs that measure time and memory on large inputs. `stet test --scripts` builds and runs them. |
| slow/ | These scripts take minutes, so run them by hand. `sh slow/large.sh` tries 100,000 points, and `sh slow/add.sh` adds the package to a new project and runs the programs on this page. |
| NOTES.md | This lists the rules that must always hold, and the smaller ones that this page leaves out. |

A change has to pass `stet prove --thorough`, and then `stet test --thorough --scripts`.

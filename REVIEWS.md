# Reviews

## 2027-01-07, at 8459db1
No wrong cluster, strength or placement was found, and no panic. The two bugs are about memory.

### What was tried
- 6,100 drawn collections of up to 400 items, against a new model in exact fractions. Each was
  clustered and then chosen again twice, with all the settings drawn. They were clouds, rounded points,
  sets, arbitrary tables, infinite distances and distances from 1e-320 to 1e308. Every member,
  persistence, peak, strength and placement agreed.
- Times and memory for 20,000 points in nine shapes, including sorted, evenly spaced and rounded ones,
  with minimums of 5, 200 and 3,000, and for 100,000 in three of them. The slowest took 84 s.
- The ticket's cloud with 50 strays, in six layouts with seven minimums, 100 times each.
- A table of distances as a setting of the distance function, the largest settings, README.md's
  examples, the demo and slow/add.sh.

### Bugs
1. **Choosing again takes memory for every pair, if the distances come from a table.**
   - Input: the items are the indexes 0 to 7,999, and the distance is `look_up(_, _, table)`, where
     `table` is a `List<List<F64>>` of all their distances. Call `cluster` with a minimum of 10, and
     keep the results of `choose_again(10)` to `choose_again(19)` to compare them.
   - Right: a few more megabytes. NOTES.md says that choosing again's "memory doesn't grow with the
     number of pairs". README.md shows this way to give settings, and warns only that items are copied.
   - Seen: 494 MB after `cluster`, 981 MB after choosing again once, and 5,385 MB after ten times.
     With 16,000 items, one call adds 1,952 MB and takes 1.5 s, where 100,000 points take 0.05 s.
     With the table in a `Frozen`, the ten calls on 8,000 items add 3 MB, but nothing tells a user so.
2. **`cluster` can take nearly twice the memory that README.md gives.** This one is minor.
   - Input: the 100,000 `blobs` of test/large.stet, with a minimum of 33 or 40.
   - Right: "under 60 MB", which README.md says of 20,000 and of 100,000 points in a plane.
   - Seen: 106 MB. 20,000 points take 83 MB with a minimum of 200. With 25, the 100,000 take 57 MB.

### For the owner to decide
Each of these follows the written rules, but could hurt a user. The items are numbers on a line. The
minimum is 2 unless stated, and one cluster is allowed wherever there's a fringe.
1. **A trimmed cluster can turn away a new item in its very middle.** With items 0 to 9, minimum 3 and
   fringe 20, the cluster is 1 to 8. Placing 4 gives strength 1, but placing 4.01 or 4.5 gives none.
   An old item counts toward its own crowd and a new one doesn't, as the ticket's cases require. In a
   random cloud it hardly shows: 6 of 500 new points were turned away, where 5 old ones were lost.
2. **A tie at the cut can turn the fringe off,** which is the open question in NOTES.md. With items 0
   to 7, -1000 and 1007, and fringe 10, the ticket asks for one to be lost. None is, and since the
   cluster then has no limit, even 1,000,000,000 joins it.
3. **A stray beside duplicates outlasts any fringe.** With eight 0s, 1000 and 5000, minimum 3 and
   fringe 20, only 5000 is lost, and 1000 has strength 1. README.md says to set `min_distance`.
4. **README.md's advice for 500 points with 50 strays needs a large enough minimum,** and doesn't say
   so. With strays scattered in a plane and a minimum of 15, all 100 trials dropped them all. With 5,
   none did: on average 17 strays were in clusters, and 40 of the cloud's points were noise.
5. **Rounding alone can make clusters.** Items 0 to 9 are all noise, but 0.0, 0.1, … 0.9 are two
   clusters, of eight and two. A `min_distance` of 0.11 makes them all noise again.
6. **A distance that differs by direction gives no warning,** as the owner has settled. If going down
   costs ten times as much as going up, 0, 1, 2, 10, 11, 12 are two clusters, and 2, 1, 0, 10, 11, 12
   are all noise. In the first, placing 0 gives none, though 0 is a member.

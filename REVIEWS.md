# Reviews

## 2027-01-07, at 8459db1
No wrong cluster, strength or placement was found, and no panic. The two bugs are about memory.

### What was tried
- 6,100 drawn collections of up to 400 items, against a new model in exact fractions. Each was
  clustered and then chosen again twice, with all the settings drawn. They were clouds, rounded points,
  sets, arbitrary tables, infinite distances and distances from 1e-320 to 1e308. Every member,
  persistence, peak, strength and placement agreed.
- Times and memory for 20,000 points in nine shapes, including sorted, evenly spaced and rounded ones,
  with minimums of 5, 200 and 3,000, and for 100,000 in three of them. The slowest took 84 s.
- The ticket's cloud with 50 strays, in six layouts with seven minimums, 100 times each.
- A table of distances as a setting of the distance function, the largest settings, README.md's
  examples, the demo and slow/add.sh.

### Bugs
1. **Choosing again takes memory for every pair, if the distances come from a table.**
   - Input: the items are the indexes 0 to 7,999, and the distance is `look_up(_, _, table)`, where
     `table` is a `List<List<F64>>` of all their distances. Call `cluster` with a minimum of 10, and
     keep the results of `choose_again(10)` to `choose_again(19)` to compare them.
   - Right: a few more megabytes. NOTES.md says that choosing again's "memory doesn't grow with the
     number of pairs". README.md shows this way to give settings, and warns only that items are copied.
   - Seen: 494 MB after `cluster`, 981 MB after choosing again once, and 5,385 MB after ten times.
     With 16,000 items, one call adds 1,952 MB and takes 1.5 s, where 100,000 points take 0.05 s.
     With the table in a `Frozen`, the ten calls on 8,000 items add 3 MB, but nothing tells a user so.
2. **`cluster` can take nearly twice the memory that README.md gives.** This one is minor.
   - Input: the 100,000 `blobs` of test/large.stet, with a minimum of 33 or 40.
   - Right: "under 60 MB", which README.md says of 20,000 and of 100,000 points in a plane.
   - Seen: 106 MB. 20,000 points take 83 MB with a minimum of 200. With 25, the 100,000 take 57 MB.

### For the owner to decide
Each of these follows the written rules, but could hurt a user. The items are numbers on a line. The
minimum is 2 unless stated, and one cluster is allowed wherever there's a fringe.
1. **A trimmed cluster can turn away a new item in its very middle.** With items 0 to 9, minimum 3 and
   fringe 20, the cluster is 1 to 8. Placing 4 gives strength 1, but placing 4.01 or 4.5 gives none.
   An old item counts toward its own crowd and a new one doesn't, as the ticket's cases require. In a
   random cloud it hardly shows: 6 of 500 new points were turned away, where 5 old ones were lost.
2. **A tie at the cut can turn the fringe off,** which is the open question in NOTES.md. With items 0
   to 7, -1000 and 1007, and fringe 10, the ticket asks for one to be lost. None is, and since the
   cluster then has no limit, even 1,000,000,000 joins it.
3. **A stray beside duplicates outlasts any fringe.** With eight 0s, 1000 and 5000, minimum 3 and
   fringe 20, only 5000 is lost, and 1000 has strength 1. README.md says to set `min_distance`.
4. **README.md's advice for 500 points with 50 strays needs a large enough minimum,** and doesn't say
   so. With strays scattered in a plane and a minimum of 15, all 100 trials dropped them all. With 5,
   none did: on average 17 strays were in clusters, and 40 of the cloud's points were noise.
5. **Rounding alone can make clusters.** Items 0 to 9 are all noise, but 0.0, 0.1, … 0.9 are two
   clusters, of eight and two. A `min_distance` of 0.11 makes them all noise again.
6. **A distance that differs by direction gives no warning,** as the owner has settled. If going down
   costs ten times as much as going up, 0, 1, 2, 10, 11, 12 are two clusters, and 2, 1, 0, 10, 11, 12
   are all noise. In the first, placing 0 gives none, though 0 is a member.

## 2027-01-07, at b96203a
One minor bug, in placing with cosine distance. No wrong cluster and no panic was found. The code
hasn't changed since the review above, so its two bugs and six cases still stand.

### What was tried
- 240 collections of 2,500 to 8,192 points in eight shapes, against a new model in 70-digit
  arithmetic. Each was clustered and chosen again, with all the settings drawn, and 56 were large
  enough to be measured in batches. Every member, persistence, peak and strength agreed, and placing
  every seventh item gave its own membership.
- Users' projects, through `stet add` and `stet release`, one of them under `must not panic`. Items
  were texts, vectors, sets, optionals, trees, empty records and other clusterings. Distances included
  edit distance, cosine distance and one that calls `place`. Several tasks placed items at once.
- Settings that a released program only learns at run time. Each one out of range was refused, and the
  largest allowed ones worked.
- One program built with the package as it was before each of the last two tickets, and as it is now.
  It gave the same answers about as quickly.
- Times with items of 12 KB and 20 KB, and with `min_samples` from 1 to more than there are items.
- hdbscan.tests as JavaScript, and the tests that can run as Wasm.

### Bugs
1. **With cosine distance, placing a clustered item can give strength 0 in place of its own 1.**
   - Input: the vectors (1, 1), (3, 3), (1, 0) and (2, 0), with a minimum of 2. The distance is
     `max(1.0 - dot / (aa.sqrt() * bb.sqrt()), 0.0)`, where `aa` and `bb` are the sums of squares.
     It's symmetric, and kept from going below 0 as README.md advises. Place (1, 1).
   - Right: cluster 0 with strength 1, which is `memberships[0]`. README.md says, "With a symmetric
     distance, placing an item that was clustered gives its own membership."
   - Seen: cluster 0 with strength 0. Placing (3, 3) gives strength 1. This distance puts (1, 1) at
     2.2e-16 from itself, and (3, 3) at 0.
   - How often: in 21 of 200 collections of 200 vectors, each of three whole numbers from 1 to 9, with
     a minimum of 3. In all, 25 items were placed with a strength that was off by more than 0.4. None
     went to the wrong cluster, and with a `min_distance` of 1e-12 none was off.

### For the owner to decide
1. **With cosine distance, repeating an item can leave the rest of its cluster almost no strength.**
   Take the distance above, a minimum of 2, and (1, 1), (1, 1), (9, 10), (8, 10), (1, 0), (10, 1).
   The third and fourth have strengths 1.6e-13 and 1.3e-13. With (3, 3) for both copies, which points
   the same way, they have 1 and 0.82. NOTES.md says that beside exact duplicates "the other members
   keep their strengths", but that's only so if the copies measure exactly 0 apart. With three clouds
   of 100 vectors, one vector there five times and a minimum of 5, a whole cloud fell below 1e-9 in
   6 of 100 trials. A `min_distance` of 1e-12 only raises the two strengths to 7e-10 and 6e-10.
2. **A fringe can send a new item to a far cluster that it otherwise wouldn't join.** In the ticket's
   case 3, the clusters are 0, 1, 2, 4 and 100, 101, 102, 104, and the fringe of 20 drops 8. Placing 7
   or 8 gives none, but placing 9 joins the hundreds, with strength 0.011. With no fringe it joins
   the near cluster, with 0.2. The ticket's rules require this, and a test expects such a move, but a
   user who sets a fringe to keep strays out gets one in the wrong cluster.
3. **README.md says that `items` is "a list of any type", but borrowed ones don't compile.** That
   rules out the `List<Str>` from `text.lines()`. The compiler's message does say to copy them.

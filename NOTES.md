# Notes

## Open questions about the spec
- **May the whole collection be one cluster?** The spec doesn't say. As is usual in HDBSCAN, it may
  not, so a collection that never splits is all noise. A caller can allow it with an option.
- **Is a smallest group of one meaningful?** We decided that it isn't, since every item would then be
  its own cluster. The minimum is at least two.
- **Should a few exact duplicates outlast the cloud that they're in?** They do, as HDBSCAN defines it.
  So two clouds of 500 points became 44 clusters and 744 strays once they were rounded. The
  alternative is a least distance, given by the caller, below which density stops rising.
- **How strong is a stray in a cluster whose heart is all duplicates?** In a single cluster of 0, 0, 0
  and 1000, the 1000 has strength 1, but it has 0.000001 if one 0 becomes 0.001. The alternative is to
  count duplicates toward the peak, which gives every other member of their cluster strength 0.
- **Should a distance that differs by direction be refused?** It isn't checked, so its clusters depend
  on the items' order. Checking would measure each pair once more.
- **Should a distance that has rounded to just below 0 count as 0?** It's refused, as the cosine
  distance of (2, 3) from itself is. Accepting it takes a tolerance, which depends on the caller's unit.
- **Must a clustering outlive the program?** It can't be saved, since it holds the distance function.
  So placing items after a restart means clustering again.

## Rules that must always hold
1. Each of my items is in exactly one cluster, or else is noise.
2. No cluster is smaller than the minimum that I asked for.
3. No cluster contains another, or shares an item with it.
4. The clusters that I get are the groups that last longest as the density rises.
5. Placing a new item never changes the existing memberships.
6. If my distance is symmetric, shuffling my items doesn't change which are together, or how strongly.
7. A distance that's negative or not a number is reported, and never turned into clusters.

## Other rules
- Density is one over distance. Persistence is the range of density over which each member stays in
  a group, added up. A group that ties with its parts is kept whole. Totals count as tied if rounding
  could explain their difference, which is up to (the group's size + 8) parts in 2^52.
- Distances may be of any size. A persistence that doesn't fit in a float is reported as infinity or
  0, but the clusters are still chosen by its real value.
- Strength is the density at which an item leaves its cluster, over the cluster's peak density, and
  at most 1. The peak is where the cluster splits or dissolves.
- Exact duplicates don't count toward the peak, so the other members keep their strengths. In a
  cluster of nothing but duplicates, a placed item that isn't one of them has strength 0.
- Items at an infinite distance are never directly linked. Two or more large enough parts that can't
  reach each other can each be a cluster, and one such part alone counts as the whole collection.
- If there are fewer items than `min_cluster_size` or `min_samples`, they're all noise.
- The distance function is given the earlier item first, and a new item last. In `cluster`, an item
  is at distance 0 from itself without being measured.
- A new item joins a cluster if it's in a crowd of the old items, and linked to a member, at a
  distance below the one where that cluster split off. Among several, it joins the one that holds it
  to the highest density, then the one with the nearer such member, then the earlier one. A cluster
  that was kept whole still holds an item while any group inside it does.

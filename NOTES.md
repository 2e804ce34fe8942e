# Notes

## Open questions about the spec
- **May the whole collection be one cluster?** The spec doesn't say. As is usual in HDBSCAN, it may
  not, so a collection that never splits is all noise. A caller can allow it with an option.
- **Is a smallest group of one meaningful?** We decided that it isn't, since every item would then be
  its own cluster. The minimum is at least two.

## Rules that must always hold
1. Each of my items is in exactly one cluster, or else is noise.
2. No cluster is smaller than the minimum that I asked for.
3. No cluster contains another, or shares an item with it.
4. The clusters that I get are the groups that last longest as the density rises.
5. Placing a new item never changes the existing memberships.
6. Shuffling my items doesn't change which of them are together, or how strongly.
7. A distance that's negative or not a number is reported, and never turned into clusters.

## Other rules
- Density is one over distance. Persistence is the range of density over which each member stays in
  a group, added up. A group that ties with its parts is kept whole. Totals count as tied if rounding
  could explain their difference, which is up to (the group's size + 8) parts in 2^52.
- Distances may be of any size. A persistence that doesn't fit in a float is reported as infinity or
  0, but the clusters are still chosen by its real value.
- Strength is the density at which an item leaves its cluster, over the cluster's peak density, and
  at most 1. The peak is where the cluster splits or dissolves.
- Exact duplicates don't count toward the peak, so the other members keep their strengths. In a
  cluster of nothing but duplicates, a placed item that isn't one of them has strength 0.
- Items at an infinite distance are never directly linked. Two or more large enough parts that can't
  reach each other can each be a cluster, and one such part alone counts as the whole collection.
- If there are fewer items than `min_cluster_size` or `min_samples`, they're all noise.
- The distance function is given the earlier item first, and a new item last. In `cluster`, an item
  is at distance 0 from itself without being measured.
- A new item joins a cluster if it's in a crowd of the old items, and linked to a member, at a
  distance below the one where that cluster split off. Among several, it joins the one that holds it
  to the highest density, then the one with the nearer such member, then the earlier one. A cluster
  that was kept whole still holds an item while any group inside it does.

# Notes

## Open questions
- Is it all right that a clustering can't be a `const`? The ticket says that today's programs still
  build, and one with such a constant did, though `stet release` refused it. But rule 12 needs the
  distance to be shared, and Stet lets no constant hold a shared value. Rule 12 is kept.
- Should "inside" go by the distances as measured, even below the least distance? It does. If they
  counted as the least distance, then with items 0 to 9, minimum 3, fringe 20 and a least distance of
  1, nothing could be strictly nearer than 1, and 4.5 would still be turned away.

## Rules that must always hold
1. Each of my items is in exactly one cluster, or else is noise.
2. No cluster is smaller than the minimum that I asked for, or larger than my largest size.
3. No cluster contains another, or shares an item with it.
4. Within those limits, the clusters that I get are the groups that last longest as the density rises,
   each without its fringe.
5. Placing a new item never changes the existing memberships.
6. If my distance is symmetric, shuffling my items doesn't change which are together, or how strongly.
7. A distance that's negative or not a number is reported, and never turned into clusters.
8. Choosing again gives exactly what clustering afresh gives with those settings and the same crowd,
   including where new items are placed.
9. Choosing again never calls my distance function, and leaves the earlier clustering as it was.
10. A cluster never loses more than my percentage of its members.
11. No member that a cluster loses is stronger than one that it keeps.
12. Choosing again takes no memory for what my distance carries.
13. A fringe never moves a new item to another cluster or changes its strength. It can only make it
    noise.
14. With a symmetric distance that puts copies at 0, placing a clustered item gives its own
    membership, or none if it's noise.

## Other rules
- Density is one over distance. Persistence is the range of density over which each member stays in
  a group, added up. A group that ties with its parts is kept whole. Totals count as tied if rounding
  could explain their difference, which is up to (the group's size + 8) parts in 2^52.
- Distances may be of any size. A persistence that doesn't fit in a float is reported as infinity or
  0, but the clusters are still chosen by its real value.
- Strength is the density at which an item leaves its cluster, over the cluster's peak density, and
  at most 1. The peak is where the cluster splits or dissolves.
- Every distance is taken as given, however small. So rule 14 and the rules on duplicates need copies
  to measure exactly 0 apart.
- Without a least distance, exact duplicates don't count toward the peak, so the other members keep
  their strengths. In a cluster of nothing but duplicates, a placed item that isn't one of them then
  has strength 0.
- A distance below the least distance counts as the least distance, in groups, persistences, peaks and
  strengths, and for a placed item. But a tie in placing goes to the member that measures nearer,
  and whether an item is inside goes by its distances as measured.
- A group with more members than the largest size is never chosen or cut to fit, and changes no
  other group's persistence. Its items are noise unless they're in a chosen group inside it. A placed
  item may join a cluster of the largest size.
- The groups are chosen before the fringe is dropped, so the largest size goes by a group's size with
  its fringe. Each cluster then loses its weakest members as noise: that percentage of its size,
  rounded down, except for any that are as strong as one that stays. Strengths are compared as they're
  reported, so all members of strength 1 are equal. A cluster has at least the minimum of those.
- Dropping the fringe changes no persistence, peak or remaining strength. The clusters are in the order
  of their first remaining members.
- A minimum below 2, a largest size below the minimum, a least distance that's negative, infinite or
  not a number, and a fringe outside 0 to 50 are all the caller's mistakes, so the call panics.
- In choosing again, a setting that's left out takes its default, and the crowd stays what it was.
  It takes under a second for 100,000 points in a few clouds, and memory doesn't grow with the number
  of pairs.
- Items at an infinite distance are never directly linked. Two or more large enough parts that can't
  reach each other can each be a cluster, and one such part alone counts as the whole collection.
- If there are fewer items than `min_cluster_size` or `min_samples`, they're all noise.
- The distance function is given the earlier item first, and a new item last. In `cluster`, an item
  is at distance 0 from itself without being measured.
- A new item joins a cluster if it's in a crowd of the old items, and linked to a member, at a
  distance below the one where that cluster split off. Among several, it joins the one that holds it
  to the highest density, then the one with the nearer such member, then the earlier one. A cluster
  that was kept whole still holds an item while any group inside it does.
- A fringe has no part in that choice: lost members still count toward a new item's crowd and lead it
  in, and "earlier" goes by the clusters' order with no fringe. The item joins that cluster, under its
  present number, or else is noise. It never tries another.
- A cluster that lost no members, even because of a tie, always takes the item. One that lost some
  takes it only if it's at least as strong as the weakest remaining member, or is inside.
- A new item is inside if the old item nearest to it is a remaining member, and is strictly nearer
  than the distance at which the weakest remaining member leaves the cluster. If several old items tie
  for nearest, all have to be remaining members. If equally weak members leave at different distances,
  as duplicates and their neighbor do, the greatest counts.

# Notes

## Open questions
There are none.

## Rules that must always hold
1. Each of my items is in exactly one cluster, or else is noise. So no cluster contains another, or
   shares an item with it.
2. No cluster is smaller than the minimum that I asked for, or larger than my largest size.
3. Within those limits, the clusters that I get are the groups that last longest as the density rises,
   each without its fringe.
4. A cluster never loses more than my percentage of its members, or one that's stronger than a member
   that it keeps.
5. If my distance is symmetric, shuffling my items doesn't change which are together, or how strongly.
6. A distance that's negative or not a number is reported, and never turned into clusters.
7. Placing a new item never changes the existing memberships.
8. With a symmetric distance that puts copies at 0, placing a clustered item gives its own
   membership, or none if it's noise.
9. A fringe never moves a new item to another cluster or changes its strength. It can only make it
   noise.
10. Choosing again gives exactly what clustering afresh gives with those settings and the same crowd,
    including where new items are placed.
11. Choosing again never calls my distance function, takes no memory for what that function carries,
    and leaves the earlier clustering as it was.

## Other rules
These are the ones that neither SPEC.md nor README.md gives.

- If there are fewer items than `min_cluster_size` or `min_samples`, they're all noise.
- The distance function is given a new item last. In `cluster`, an item is at distance 0 from itself
  without being measured.
- Items at an infinite distance are never directly linked. Two or more large enough parts that can't
  reach each other can each be a cluster, and one such part alone counts as the whole collection.
- Distances may be of any size. A persistence that doesn't fit in a float is reported as infinity or
  0, but the clusters are still chosen by its real value.
- Passing over an oversized group changes no other group's persistence.
- The fringe compares strengths as they're reported, so all members of strength 1 are equal. A cluster
  has at least the minimum of those.
- The memory that choosing again takes doesn't grow with the number of pairs.
- A cluster that was kept intact still holds a new item while any group inside it does.
- A new item's distances count as at least the least distance too, but a tie in placing goes to the
  member that measures nearer.
- Without a least distance, a new item has strength 0 in a cluster of nothing but duplicates, unless
  it's one of them.
- In placing with a fringe, lost members still count toward the new item's crowd and lead it in, and
  the "earlier" cluster in a tie goes by the order with no fringe. The answer gives the cluster's
  present number. If the weakest remaining members leave at different distances, as duplicates and
  their neighbor do, "inside" goes by the greatest.

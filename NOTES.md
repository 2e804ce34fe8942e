# Notes

## Open questions about the spec
- **May the whole collection be one cluster?** The spec doesn't say. As is usual in HDBSCAN, it may
  not, so a collection that never splits is all noise. A caller can allow it with an option.
- **Is a smallest group of one meaningful?** We decided that it isn't, since every item would then be
  its own cluster. The minimum is at least two.

## Rules that must always hold
1. Each of my items is in exactly one cluster, or else is noise.
2. No cluster is smaller than the minimum that I asked for.
3. No cluster contains another, or shares an item with it.
4. The clusters that I get are the groups that last longest as the density rises.
5. Placing a new item never changes the existing memberships.
6. Shuffling my items doesn't change which of them are together, or how strongly.
7. A distance that's negative or not a number is reported, and never turned into clusters.

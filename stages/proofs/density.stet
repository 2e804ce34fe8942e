// Lemmas for density.stet.
part of density

// The distances that were dropped make no difference below the limit that they were dropped at.
proof fn nearer_ones_suffice(seen: [Distance], limit: Distance, next: Distance) {
  spec kept = nearer_than(seen, limit)
  claim count_up_to(kept, next) <= count_up_to(seen, next)
  claim identical(
    nearer_than(kept, next),
    if next < limit { nearer_than(seen, next) } else { kept },
  )

  if seen.size > 0 { nearer_ones_suffice(seen[..seen.size - 1], limit, next) }
}

proof fn sorting_finds_the_nth(distances: [Distance], n: Int) {
  require 1 <= n <= distances.size <= Size.max_items()
  claim is_nth_nearest(distances.sorted()[n - 1], distances, n)

  ordered = distances.sorted()
  nth = ordered[n - 1]
  ranks.reordering_keeps_count(ordered, distances, distance => distance < nth)
  ranks.counts_a_prefix(ordered, distance => distance < nth)
  ranks.counts_a_prefix(ordered, distance => distance <= nth)
}

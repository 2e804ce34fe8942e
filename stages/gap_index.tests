import random

test "a search finds what looking at every gap would" (seed: Int) {
  var rng = random.new(seed)
  spread = 1 + rng.below(500)
  gaps = List.filled_by(1 + rng.below(300), _ => Distance(F64(rng.below(spread))))
  index = GapIndex(gaps)
  for _ in 0..20 {
    start = rng.below(gaps.size)
    end = start + 1 + rng.below(gaps.size - start)
    widest = index.widest(start, end)
    expect widest == gaps[start..end].max()

    for cut in [widest, gaps[rng.below(gaps.size)], density.out_of_reach] {
      narrow_count = gaps[start..end].find_where(gap => gap >= cut) else (end - start)
      expect index.next_wide(start, end, cut) == start + narrow_count
    }
  }
}

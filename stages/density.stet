// Measures how crowded each item's surroundings are.
//
// An item's core distance is the radius of the smallest ball around it that holds `min_samples`
// items, counting itself. It's small in a crowd, and infinite if too few items are within reach.
import sorted

// How many nearest distances may be wanted at once. They take up to 32 bytes each, with their
// runners-up and spare room. This limits memory, and not the input.
const default_budget = 4_000_000

// It may be infinite, but not NaN.
pub type Distance = F64 where it >= 0.0

pub const out_of_reach: Distance = F64.infinity()

// Finds one item's core distance, from its distances to the items, which may come in any order.
type Neighborhood {
  min_samples: Int,
  // The nearest distances so far, and at most as many runners-up. Dropping those in bulk is several
  // times faster than keeping a heap, if `min_samples` is large.
  candidates: List<Distance>,
  // The core distance is known to be no more than this.
  limit: Distance,
} where min_samples >= 1

fn Neighborhood.new(min_samples: Int) -> Neighborhood {
  require min_samples >= 1

  Neighborhood { min_samples, candidates: [], limit: out_of_reach }
}

inline fn Neighborhood.add(edit self, distance: Distance) {
  if distance < @limit {
    @candidates.push(distance)
    if @candidates.size / 2 >= @min_samples { @drop_runners_up() }
  }
}

fn Neighborhood.core_distance(edit self) -> Distance {
  @drop_runners_up()
  @limit
}

fn Neighborhood.drop_runners_up(edit self) {
  if @candidates.size < @min_samples { return }
  sorted.select_nth(edit @candidates, @min_samples - 1, (a, b) => a < b)
  @limit = @candidates[@min_samples - 1]
  @candidates.truncate(@min_samples)
}

// Returns the core distance of an item that's at these distances from the items.
pub fn core_distance(distances: [Distance], min_samples: Int) -> Distance {
  require min_samples >= 1

  // A proof can't tell what `select_nth` selects.
  tested claim result == core_distance_by_sorting(distances, min_samples)

  var neighborhood = Neighborhood(min_samples)
  for distance in distances { neighborhood.add(distance) }
  neighborhood.core_distance()
}

fn core_distance_by_sorting(distances: [Distance], min_samples: Int) -> Distance {
  require min_samples >= 1

  distances.sorted_by(distance => distance).get(min_samples - 1) else out_of_reach
}

// Returns the core distance of each of `count` items. It asks for the distance of every pair, with
// the lower index first.
//
// Measuring a pair only once means keeping every item's nearest distances at the same time, which
// could take gigabytes if `min_samples` is large. So the items go in batches that fit the budget,
// and only a pair that spans two batches is measured twice.
pub inline fn core_distances<E>(
  count: Size,
  min_samples: Int,
  distance: fn(Size, Size) -> Distance fails E,
  budget: Size = default_budget,
) -> List<Distance> fails E {
  require min_samples >= 1
  claim if succeeds { result.size == count }
  claim if succeeds {
    every second in 0..count {
      every first in 0..second { distance(first, second) succeeds }
    }
  }

  batch_size = max(budget / min_samples, 1)
  var cores = List<Distance>()
  while cores.size < count {
    invariant every first in 0..cores.size {
      every second in first + 1..count { distance(first, second) succeeds }
    }

    decreases count - cores.size

    start = cores.size
    end = min(start + batch_size, count)
    var batch = List.filled(end - start, Neighborhood(min_samples))
    for item in start..end {
      invariant cores.size == item
      invariant every first in 0..item {
        every second in first + 1..count { distance(first, second) succeeds }
      }

      var own = replace(edit batch[item - start], Neighborhood(min_samples))
      own.add(0.0)
      for other in 0..start { own.add(distance(other, item)) }
      for other in item + 1..end {
        between = distance(item, other)
        own.add(between)
        batch[other - start].add(between)
      }

      for other in end..count { own.add(distance(item, other)) }
      cores.push(own.core_distance())
    }
  }

  cores
}

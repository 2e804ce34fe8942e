// Measures how crowded each item's surroundings are.
//
// An item's core distance is the radius of the smallest ball around it that holds `min_samples`
// items, counting itself. It's small in a crowd, and infinite if too few items are within reach.
import sorted
import ./proofs/ranks { count_up_to }

part proofs/density

// How many nearest distances may be wanted at once. They take up to 32 bytes each, with their
// runners-up and spare room. This limits memory, and not the input.
const default_budget = 4_000_000

// Dropping runners-up has a fixed cost, which isn't worth paying for fewer than this.
const fewest_runners_up = 8

// It may be infinite, but not NaN.
pub type Distance = F64 where it >= 0.0

pub const out_of_reach: Distance = F64.infinity()

pub fn at_least(distance: Distance, least: Distance) -> Distance {
  if distance < least { least } else { distance }
}

// Finds one item's core distance, from its distances to the items, which may come in any order.
type Neighborhood {
  min_samples: Int,
  // The distances under the limit, which are the nearest so far and some runners-up. Dropping those
  // in bulk is several times faster than keeping a heap, if `min_samples` is large.
  candidates: List<Distance>,
  // The core distance is known to be no more than this.
  limit: Distance,
  seen: ProofOnly<List<Distance>>,
} where min_samples >= 1
  claim identical(@candidates, nearer_than(@seen, @limit))
  claim @limit == out_of_reach or count_up_to(@seen, @limit) >= @min_samples

fn Neighborhood.new(min_samples: Int) -> Neighborhood {
  require min_samples >= 1

  Neighborhood { min_samples, candidates: [], limit: out_of_reach, seen: proof_only([]) }
}

inline fn Neighborhood.add(edit self, distance: Distance) {
  claim identical(@seen, old @seen + [distance]) and @min_samples == old @min_samples

  @seen = proof_only(@seen + [distance])
  if distance < @limit {
    @candidates.push(distance)
    if @candidates.size / 2 >= max(@min_samples, fewest_runners_up) { @drop_runners_up() }
  }
}

fn Neighborhood.core_distance(edit self) -> Distance {
  claim is_core(result, old @seen, old @min_samples)

  @drop_runners_up()
  @limit
}

fn Neighborhood.drop_runners_up(edit self) {
  claim @candidates.size < @min_samples

  if @candidates.size < @min_samples { return }
  limit = select_core(@candidates, @min_samples)
  proof nearer_ones_suffice(@seen, @limit, limit)
  keep_nearer(edit @candidates, limit)
  @limit = limit
}

// About half are kept, in no pattern, so this is quicker without the branch that `retain` has.
fn keep_nearer(edit distances: List<Distance>, limit: Distance) {
  claim identical(distances, nearer_than(old distances, limit))

  var kept = 0
  for at in 0..distances.size {
    distance = distances[at]
    distances[kept] = distance
    kept += Int(distance < limit)
  }

  distances.truncate(kept)
}

// A proof can't tell what `select_nth` selects, so a guess is only used once it's confirmed.
fn select_core(distances: [Distance], min_samples: Int) -> Distance {
  require 1 <= min_samples <= distances.size
  claim is_nth_nearest(result, distances, min_samples)

  core = guess_nth(distances, min_samples)
  if distances.count(distance => distance < core)
      < min_samples
      <= distances.count(distance => distance <= core) {
    return core
  }

  proof sorting_finds_the_nth(distances, min_samples)
  distances.sorted()[min_samples - 1]
}

// A wrong guess would only cost time.
fn guess_nth(distances: [Distance], n: Int) -> Distance {
  require 1 <= n <= distances.size

  // Keeping just a few in order is quicker than copying them all.
  var nearest = [out_of_reach; 8]
  if n <= nearest.size {
    for distance in distances {
      var carried: Distance = distance
      for edit kept in nearest[..n] {
        (kept, carried) = if carried < kept { (carried, kept) } else { (kept, carried) }
      }
    }

    return nearest[n - 1]
  }

  var arranged = copy distances
  sorted.select_nth(edit arranged, n - 1, (a, b) => a < b)
  arranged[n - 1]
}

// Returns the core distance of an item that's at these distances from the items.
pub fn core_distance(distances: [Distance], min_samples: Int) -> Distance {
  require min_samples >= 1
  claim is_core(result, distances, min_samples)

  var neighborhood = Neighborhood(min_samples)
  for at, distance in distances {
    invariant identical(neighborhood.seen, distances[..at])
      and neighborhood.min_samples == min_samples

    neighborhood.add(distance)
  }

  neighborhood.core_distance()
}

// Returns the core distance of each of `count` items. It asks for the distance of every pair, with
// the lower index first.
//
// Measuring a pair only once means keeping every item's nearest distances at the same time, which
// could take gigabytes if `min_samples` is large. So the items go in batches that fit the budget,
// and only a pair that spans two batches is measured twice.
pub inline fn core_distances<E>(
  count: Size,
  min_samples: Int,
  distance: fn(Size, Size) -> Distance fails E,
  budget: Size = default_budget,
) -> List<Distance> fails E {
  require min_samples >= 1
  claim if succeeds { result.size == count }
  claim if succeeds { are_cores(result, count, min_samples, distance) }
  claim if succeeds {
    every second in 0..count {
      every first in 0..second { distance(first, second) succeeds }
    }
  }

  batch_size = max(budget / min_samples, 1)
  var cores = List<Distance>()
  while cores.size < count {
    invariant every first in 0..cores.size {
      every second in first + 1..count { distance(first, second) succeeds }
    }

    invariant are_cores(cores, count, min_samples, distance)
    decreases count - cores.size

    start = cores.size
    end = min(start + batch_size, count)
    var batch = List.filled(end - start, Neighborhood(min_samples))
    spec round = Round { start, count, min_samples }
    for item in start..end {
      invariant cores.size == item and are_cores(cores, count, min_samples, distance)
      invariant every other in item..end {
        round.has_shown(batch[other - start], other, item, distance)
      }

      invariant every first in 0..item {
        every second in first + 1..count { distance(first, second) succeeds }
      }

      var own = replace(edit batch[item - start], Neighborhood(min_samples))
      own.add(0.0)
      for other in item + 1..end {
        invariant round.has_shown(own, item, other, distance)
        invariant every second in item + 1..other { distance(item, second) succeeds }
        invariant every later in item + 1..end {
          round.has_shown(batch[later - start], later, item + Int(later < other), distance)
        }

        between = distance(item, other)
        own.add(between)
        batch[other - start].add(between)
      }

      for other in end..count {
        invariant round.has_shown(own, item, other, distance)
        invariant every second in item + 1..other { distance(item, second) succeeds }

        own.add(distance(item, other))
      }

      for other in 0..start {
        invariant round.has_shown(own, item, count + other, distance)

        own.add(distance(other, item))
      }

      prove Row { start, distances: own.seen }.is_of(item, count, distance)
      cores.push(own.core_distance())
    }
  }

  cores
}

// The claims are written in terms of these definitions.

// Each is the core distance of its item, among `count` items.
pub spec fn are_cores<E>(
  cores: [Distance],
  count: Int,
  min_samples: Int,
  distance: fn(Size, Size) -> Distance fails E,
) -> Bool {
  every item, core in cores {
    any row: Row {
      row.distances.size == count
        and row.is_of(item, count, distance)
        and is_core(core, row.distances, min_samples)
    }
  }
}

// An item's distances to the items from `start` on, going round to 0 after the last one.
spec data Row { start: Int, distances: List<Distance> }

spec fn Row.is_of<E>(
  self,
  item: Int,
  count: Int,
  distance: fn(Size, Size) -> Distance fails E,
) -> Bool {
  0 <= @start < count and every at, between in @distances {
    other = if @start + at < count { @start + at } else { @start + at - count }
    if other == item {
      between == 0.0
    } else {
      Size.of(min(item, other)) is some(first)
        and Size.of(max(item, other)) is some(second)
        and distance(first, second) returns measured
        and between == measured
    }
  }
}

// Each item in a batch is shown the others in the same order, from the batch's start.
spec data Round { start: Int, count: Int, min_samples: Int }

spec fn Round.has_shown<E>(
  self,
  neighborhood: Neighborhood,
  item: Int,
  end: Int,
  distance: fn(Size, Size) -> Distance fails E,
) -> Bool {
  neighborhood.min_samples == @min_samples
    and neighborhood.seen.size == end - @start
    and Row { start: @start, distances: neighborhood.seen }.is_of(item, @count, distance)
}

// It's the least distance that takes in `min_samples` of these, or infinite if none does.
pub spec fn is_core(core: Distance, distances: [Distance], min_samples: Int) -> Bool {
  nearer_than(distances, core).size < min_samples
    and (core == out_of_reach or count_up_to(distances, core) >= min_samples)
}

spec fn is_nth_nearest(nth: Distance, distances: [Distance], n: Int) -> Bool {
  nearer_than(distances, nth).size < n <= count_up_to(distances, nth)
}

spec fn nearer_than(distances: [Distance], limit: Distance) -> [Distance] {
  distances.filter(distance => distance < limit)
}

// Measures how crowded each item's surroundings are.
//
// An item's core distance is the radius of the smallest ball around it that holds `min_samples`
// items, counting itself. It's small in a crowd, and infinite if too few items are within reach.

// The most distances that are held at once, which comes to about 32 MB. It limits no input.
const default_budget = 4_000_000

// Finds one item's core distance, from its distances to the items, which may come in any order.
pub type Neighborhood { min_samples: Int, nearest: Heap<F64>, pub readonly core_distance: F64 }
  where min_samples >= 1

pub fn Neighborhood.new(min_samples: Int) -> Neighborhood {
  require min_samples >= 1

  Neighborhood { min_samples, nearest: Heap(), core_distance: F64.infinity() }
}

pub inline fn Neighborhood.add(edit self, distance: F64) {
  if distance < @core_distance { @keep(distance) }
}

fn Neighborhood.keep(edit self, distance: F64) {
  @nearest.push(distance, is_farther)
  if @nearest.size > @min_samples { @nearest.pop(is_farther) }
  if @nearest.size == @min_samples and @nearest.peek() is some(farthest) {
    @core_distance = farthest
  }
}

fn is_farther(a: F64, b: F64) -> Bool { a > b }

// Returns the core distance of each of `count` items. It asks for the distance of every pair, with
// the lower index first.
//
// Measuring a pair only once means keeping every item's nearest distances at the same time, which
// could take gigabytes if `min_samples` is large. So the items go in batches that fit the budget,
// and only a pair that spans two batches is measured twice.
pub fn core_distances<E>(
  count: Size,
  min_samples: Int,
  distance: fn(Size, Size) -> F64 fails E,
  budget: Size = default_budget,
) -> List<F64> fails E {
  require min_samples >= 1

  batch_size = max(budget / min_samples, 1)
  var cores = List<F64>()
  while cores.size < count {
    decreases count - cores.size

    start = cores.size
    end = min(start + batch_size, count)
    var batch = List.filled(end - start, Neighborhood(min_samples))
    for item in start..end {
      var own = replace(edit batch[item - start], Neighborhood(min_samples))
      own.add(0.0)
      for other in 0..start { own.add(distance(other, item)) }
      for other in item + 1..end {
        between = distance(item, other)
        own.add(between)
        batch[other - start].add(between)
      }

      for other in end..count { own.add(distance(item, other)) }
      cores.push(own.core_distance)
    }
  }

  cores
}

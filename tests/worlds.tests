// Makes small collections with whole-number distances, so that ties and duplicates are common.
import hdbscan { Clustering }
import random

// Two items that are farther apart than this are at an infinite distance.
pub const farthest = 12

// The items are the indexes of a table of distances.
pub data World {
  distances: List<List<Int>>,
  min_size: Int,
  min_samples: Int,
  allow_single: Bool,
  max_size: Int? = none,
  min_distance: Int = 0,
  fringe: Int = 0,
}

pub fn World.items(self) -> List<Size> { List.filled_by(@distances.size, item => item) }

// Two thirds of the items, for a test that places the rest as new ones.
pub fn World.old_items(self) -> List<Size> { List.filled_by(@distances.size * 2 / 3, item => item) }

pub fn World.cluster(self, items: [Size]) -> Clustering<Size> {
  @cluster_by(items, look_up(_, _, self))
}

// The world's least distance is counted in `unit`.
pub fn World.cluster_by(
  self,
  items: [Size],
  take distance: fn(Size, Size) -> F64,
  unit: F64 = 1.0,
) -> Clustering<Size> {
  hdbscan.cluster(
    items,
    distance,
    @min_size,
    @min_samples,
    @allow_single,
    @max_size,
    F64(@min_distance) * unit,
    @fringe,
  )
}

pub fn World.choose_again(self, earlier: Clustering<Size>) -> Clustering<Size> {
  earlier.choose_again(@min_size, @max_size, F64(@min_distance), @allow_single, @fringe)
}

pub fn as_float(distance: Int) -> F64 {
  if distance > farthest { F64.infinity() } else { F64(distance) }
}

pub fn look_up(a: Size, b: Size, world: World) -> F64 { as_float(world.distances[a][b]) }

pub fn generate(edit rng: random.Rng) -> World {
  count = rng.below(36)
  distances = if rng.chance(0.7) { on_a_grid(count, edit rng) } else { arbitrary(count, edit rng) }
  World {
    distances,
    min_size: 2 + rng.below(3),
    min_samples: 1 + rng.below(4),
    allow_single: rng.chance(0.25),
  }
}

// The same collection, with settings that steer the choice of clusters.
pub fn World.steered(self, edit rng: random.Rng) -> World {
  World {
    ..self,
    max_size: if rng.chance(0.6) { @min_size + rng.below(10) } else { none },
    min_distance: rng.below(6),
  }
}

pub fn World.with_a_fringe(self, edit rng: random.Rng) -> World {
  World { ..self, fringe: rng.below(51) }
}

// A short row of items with small gaps, in which a group quite often ties with its parts.
pub fn on_a_line(edit rng: random.Rng) -> World {
  gaps = List.filled_by(6 + rng.below(6), _ => 2 + rng.below(5))
  points = List.filled_by(gaps.size, item => gaps[..item].sum())
  World {
    distances: points.map(a => points.map(b => (a - b).abs())),
    min_size: 2,
    min_samples: 1 + rng.below(2),
    allow_single: rng.chance(0.5),
  }
}

// Scatters the items over a few patches, which may overlap.
fn on_a_grid(count: Int, edit rng: random.Rng) -> List<List<Int>> {
  (patches, spacing) = (2 + rng.below(2), 12 + rng.below(14))
  (width, height) = (4 + rng.below(8), 1 + rng.below(12))
  points = List.filled_by(count, item => {
    ((item % patches) * spacing + rng.below(width), rng.below(height))
  })

  points.map(a => points.map(b => (a.0 - b.0).abs() + (a.1 - b.1).abs()))
}

// These don't obey the triangle inequality.
fn arbitrary(count: Int, edit rng: random.Rng) -> List<List<Int>> {
  spread = 1 + rng.below(150)
  var distances = List.filled(count, List.filled(count, 0))
  for a in 0..count {
    for b in 0..a {
      distances[a][b] = rng.below(spread)
      distances[b][a] = distances[a][b]
    }
  }

  distances
}

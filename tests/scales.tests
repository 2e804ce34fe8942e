// Tries generated collections with distances from the whole range of floats.
import hdbscan { Clustering }
import random
import ./helpers { members, persistences }
import ./model
import ./worlds { World, farthest }

// The least float is 2 to this power.
const least_power = -1074

// Turns a world's distances into floats, with no rounding. It adds `offset` to each, and then
// counts those up to `last_near` in one unit, and the rest in another.
data Scale { offset: F64 = 0.0, last_near: Int = 0, near_unit: F64 = 1.0, far_unit: F64 = 1.0 }

fn measure(a: Size, b: Size, world: World, scale: Scale) -> F64 {
  unit = if world.distances[a][b] <= scale.last_near { scale.near_unit } else { scale.far_unit }
  (worlds.look_up(a, b, world) + scale.offset) * unit
}

// The least distance is counted in the far unit.
fn cluster(world: World, scale: Scale) -> Clustering<Size> {
  world.cluster_by(world.items(), measure(_, _, world, scale), scale.far_unit)
}

// `powi` can't reach the least floats in one step.
fn two_to(power: Int) -> F64 { 2.0.powi(power / 2) * 2.0.powi(power - power / 2) }

fn some_worlds(edit rng: random.Rng) -> List<World> {
  [worlds.generate(edit rng), worlds.on_a_line(edit rng), worlds.on_a_line(edit rng)]
}

test "the unit of distance changes no membership, and only scales each persistence" (seed: Int) {
  var rng = random.new(seed)
  unfringed = some_worlds(edit rng).flat_map(drawn => [drawn, drawn.steered(edit rng)])
  for world in unfringed + unfringed.map(drawn => drawn.with_a_fringe(edit rng)) {
    plain = cluster(world, Scale {})
    expect members(plain) == model.findings(world).chosen_members(world)

    // The distances lie at the bottom of the range, on both sides of 1, at the top, and anywhere.
    anywhere = least_power + rng.below(1021 - least_power)
    for power in [least_power + rng.below(60), -1 - rng.below(3), 1020, anywhere] {
      unit = two_to(power)
      scaled = cluster(world, Scale { far_unit: unit })
      expect scaled.memberships == plain.memberships
      expect world.items().map(item => scaled.place(item)) == plain.memberships
      expect persistences(scaled) == persistences(plain).map(persistence => persistence / unit)
    }
  }
}

test "one collection can have both the least and the greatest distances" (seed: Int) {
  var rng = random.new(seed)
  for world in some_worlds(edit rng) {
    // With the large offset, the distances in each unit are as nearly equal as floats can be.
    for (offset, top_power) in [(0.0, 1020), (two_to(53) - 16.0, 971)] {
      last_near = rng.below(farthest / 2)
      mild = Scale { offset, last_near, near_unit: 1.0, far_unit: two_to(300) }
      wild = Scale { ..mild, near_unit: two_to(least_power), far_unit: two_to(top_power) }
      expect members(cluster(world, wild)) == members(cluster(world, mild))
    }
  }
}

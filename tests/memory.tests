// Checks that choosing again takes no memory for what the distance function carries.
import hdbscan
import random
import sim
import ./worlds { World }

// Each kind of value that owns memory, as a setting that changes no distance.
data Load { numbers: List<F64>, rows: List<List<u8>>, note: Text, names: Map<Int, Text> }

fn load_of(size: Size) -> Load {
  Load {
    numbers: List.filled(size, 1.0),
    rows: List.filled(size, [1, 2, 3]),
    note: "x".repeat(size),
    names: Map.of_pairs(List.filled_by(size, key => (key, "name"))),
  }
}

fn loaded(a: Size, b: Size, world: World, _load: Load) -> F64 { worlds.look_up(a, b, world) }

// Chooses again from the first clustering, and then from the result.
fn bytes_to_choose_again(world: World, load: Load) -> Int {
  first = hdbscan.cluster(world.items(), loaded(_, _, world, load), 2, world.min_samples)
  sim.bytes_allocated(() => { _ = world.choose_again(world.choose_again(first)) })
}

test "choosing again takes the same memory, whatever the distance carries" (seed: Int, size: u8) {
  var rng = random.new(seed)
  world = worlds.generate(edit rng).steered(edit rng).with_a_fringe(edit rng)
  expect bytes_to_choose_again(world, load_of(size)) == bytes_to_choose_again(world, load_of(0))
}

// Checks that choosing again takes no memory for what the distance function carries.
import random
import sim
import ./worlds { World }

// Each kind of value that owns memory, as a setting that changes no distance.
data Load { numbers: List<F64>, rows: List<List<u8>>, note: Text, names: Map<Int, Text> }

fn load_of(size: Size) -> Load {
  Load {
    numbers: List.filled(size, 1.0),
    rows: List.filled(size, [1, 2, 3]),
    note: "x".repeat(size),
    names: Map.of_pairs(List.filled_by(size, key => (key, "name"))),
  }
}

fn loaded(a: Size, b: Size, world: World, _load: Load) -> F64 { worlds.look_up(a, b, world) }

// Chooses with the settings of `next` from the first clustering, and then from the result.
fn bytes_to_choose_again(world: World, next: World, load: Load) -> Int {
  first = world.cluster_by(world.items(), loaded(_, _, world, load))
  sim.bytes_allocated(() => { _ = next.choose_again(next.choose_again(first)) })
}

test "choosing again takes the same memory, whatever the distance carries" (seed: Int, size: u8) {
  var rng = random.new(seed)
  world = worlds.generate(edit rng)
  next = world.steered(edit rng).with_a_fringe(edit rng)
  expect bytes_to_choose_again(world, next, load_of(size))
    == bytes_to_choose_again(world, next, load_of(0))
}

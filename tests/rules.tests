// Tries the package's rules on generated collections.
import hdbscan { Clustering }
import random
import ./helpers { members, strengths }
import ./model
import ./worlds { World, as_float }

const worlds_per_seed = 5

// Each collection comes once with the default settings, and once steered, and both of those come
// again with a fringe.
fn some_worlds(edit rng: random.Rng) -> List<World> {
  plain = List.filled_by(worlds_per_seed, _ => worlds.generate(edit rng))
  unfringed = plain + plain.map(world => world.steered(edit rng))
  unfringed + unfringed.map(world => world.with_a_fringe(edit rng))
}

fn group_of(found: hdbscan.Cluster, groups: [model.Group], world: World) -> model.Group {
  groups.first_where(group => group.kept(world) == found.members)
    else panic("{found.members} is not what's left of a chosen group")
}

fn strength_at(exit: Int, group: model.Group) -> F64 {
  if exit <= group.peak() { 1.0 } else { F64(group.peak()) / F64(exit) }
}

// Lists each item with the least item in its cluster, its strength and its cluster's persistence.
fn without_order(clustering: Clustering<Size>) -> List<(Size, Size, F64, F64)> {
  var rows = List<(Size, Size, F64, F64)>()
  for at, item in clustering.items {
    membership = clustering.memberships[at] else continue
    found = clustering.clusters[membership.cluster]
    least = found.members.map(member => clustering.items[member]).sorted()[0]
    rows.push((item, least, membership.strength, found.persistence))
  }

  rows.sorted_by(row => row.0)
}

// The ways into the clusters that a new item had, and what the first of those made of it.
pub data Placing { entries: List<model.Entry>, verdict: model.Verdict? }

pub fn Placing.has_joined(self) -> Bool { @verdict?.admits() else false }

// Clusters the old items, and expects each of the rest to be placed as the model says.
pub fn check_placements(world: World) -> List<Placing> {
  count = world.old_items().size
  known = World { ..world, distances: world.distances[..count].map(row => copy row[..count]) }
  clustering = world.cluster(known.items())
  groups = model.findings(known).chosen.sorted_by(group => group.members[0])

  var placings = List<Placing>()
  for item in count..world.distances.size {
    distances = world.distances[item][..count]
    entries = model.entries(groups, distances, world)
    verdict = entries.first().map(best => groups[best.cluster].verdict(best.exit, distances, world))
    placing = Placing { entries, verdict }
    var expected: hdbscan.Membership? = none
    if placing.has_joined() and entries.first() is some(best) {
      group = groups[best.cluster]
      expected = hdbscan.Membership {
        cluster: groups.count(other => other.kept(known)[0] < group.kept(known)[0]),
        strength: strength_at(best.exit, group),
      }
    }

    expect clustering.place(item) == expected
    placings.push(placing)
  }

  expect clustering.memberships == known.cluster(known.items()).memberships
  placings
}

// Clusters the old items, and places every item with and without the fringe.
fn check_nothing_moves(world: World) {
  known = world.old_items()
  (plain, trimmed) = (World { ..world, fringe: 0 }.cluster(known), world.cluster(known))
  for item in world.items() {
    joined = trimmed.place(item) else continue
    member = trimmed.clusters[joined.cluster].members[0]
    expect plain.place(item)
      == plain.memberships[member].map(own => hdbscan.Membership { ..joined, cluster: own.cluster })
  }
}

// Clustering.

test "the clusters are the most persistent groups, by the definition" (seed: Int) {
  var rng = random.new(seed)
  for world in some_worlds(edit rng) {
    clustering = world.cluster(world.items())
    findings = model.findings(world)

    var total = 0, memberships = List<hdbscan.Membership?>.filled(world.distances.size, none)
    for index, found in clustering.clusters {
      group = group_of(found, findings.chosen, world)
      total += group.persistence
      expect found.birth_distance == as_float(group.birth)
      expect found.peak_distance == as_float(group.peak())
      if group.exits.values().has(0) {
        expect found.persistence == F64.infinity()
      } else {
        expect found.persistence.is_near(F64(group.persistence) / F64(model.parts), 1e-12)
      }

      for item in group.kept(world) {
        expect memberships[item] is none
        memberships[item] = hdbscan.Membership {
          cluster: index,
          strength: strength_at(group.exits[item], group),
        }
      }
    }

    expect total == findings.best
    expect members(clustering) == findings.chosen_members(world)
    expect clustering.memberships == memberships
    expect clustering.noise == world.items().filter(item => memberships[item] is none)
    expect clustering.clusters.map(found => found.members[0]).is_sorted()
  }
}

// Few collections have such a tie, so the test above could miss them all.
test "a group that ties with its parts is kept intact, however the sums round" {
  set_time_limit(120s)

  var rng = random.new(1), ties = 0
  for _ in 0..4000 {
    world = worlds.on_a_line(edit rng)
    findings = model.findings(world)
    ties += findings.chosen.count(group => group.persistence == group.best_inside)
    expect members(world.cluster(world.items())) == findings.chosen_members(world)
  }

  expect ties >= 20
}

test "shuffling the items changes nothing but the numbering" (seed: Int) {
  var rng = random.new(seed)
  for world in some_worlds(edit rng) {
    var shuffled = world.items()
    rng.shuffle(edit shuffled)
    expect without_order(world.cluster(shuffled)) == without_order(world.cluster(world.items()))
  }
}

test "a cluster loses no more than its share, and only members weaker than the rest" (seed: Int) {
  var rng = random.new(seed)
  for world in some_worlds(edit rng).filter(drawn => drawn.fringe > 0) {
    before = World { ..world, fringe: 0 }.cluster(world.items())
    after = world.cluster(world.items())
    for untrimmed in before.clusters {
      lost = untrimmed.members.filter(item => after.noise.has(item))
      kept = untrimmed.members.filter(item => not lost.has(item))
      expect after.clusters.has(hdbscan.Cluster { ..untrimmed, members: kept })
      expect lost.size * 100 <= untrimmed.members.size * world.fringe
        and kept.size >= world.min_size

      strength_of = strengths(before)
      expect lost.all(item => kept.all(other => strength_of[item] < strength_of[other]))
    }
  }
}

// Placing.

test "placing an item that was clustered gives its own membership" (seed: Int) {
  var rng = random.new(seed)
  for world in some_worlds(edit rng) {
    clustering = world.cluster(world.items())
    expect world.items().map(item => clustering.place(item)) == clustering.memberships
  }
}

test "a new item joins the best cluster within reach, unless its fringe refuses" (seed: Int) {
  var rng = random.new(seed)
  for world in some_worlds(edit rng) { _ = check_placements(world) }
}

test "a fringe never moves a new item to another cluster, or changes its strength" (seed: Int) {
  var rng = random.new(seed)
  for _ in 0..40 {
    check_nothing_moves(worlds.generate(edit rng).with_a_fringe(edit rng))
  }
}

// Choosing again.

test "choosing again gives just what clustering afresh does, however often" (seed: Int) {
  var rng = random.new(seed), world = worlds.generate(edit rng).steered(edit rng)
  known = world.old_items()
  var again = world.cluster(known)
  for _ in 0..5 {
    world = World { ..world, min_size: 2 + rng.below(5), allow_single: rng.chance(0.5) }
    world = world.steered(edit rng).with_a_fringe(edit rng)
    again = world.choose_again(again)
    afresh = world.cluster(known)
    expect again.items == afresh.items and again.clusters == afresh.clusters
    expect again.memberships == afresh.memberships and again.noise == afresh.noise
    for item in world.items() { expect again.place(item) == afresh.place(item) }
  }
}

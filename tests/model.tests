// HDBSCAN straight from its definition, in exact arithmetic. It lowers the distance one step at a
// time and finds the connected groups afresh, so it shares no method or code with the package.
import ./worlds { World, farthest }

pub const infinite = farthest + 1

// Every distance divides this, so densities are whole numbers of these parts.
pub const parts = 27_720

// This stands for the density of duplicates, and outweighs any total of the others.
pub const endless = 1_000_000_000_000

pub data Group {
  members: List<Size>,
  birth: Int,
  // For each member, the least distance at which it's still in this group.
  exits: Map<Size, Int>,
  persistence: Int,
  // The most persistence that any choice of the groups inside it has.
  best_inside: Int,
}

// Every group that could be chosen, the most persistence that any choice of them has, and the
// choice that has it. A group that ties with its parts is kept whole.
pub data Findings { groups: List<Group>, best: Int, chosen: List<Group> }

pub fn Findings.chosen_members(self) -> List<List<Size>> {
  @chosen.map(group => group.members).sorted()
}

pub fn findings(world: World) -> Findings {
  tops = large_components(world, world.items(), farthest)
  if tops is [whole] {
    return explore(world, whole, infinite, is_eligible: world.allows_whole)
  }

  explore_all(world, tops, infinite)
}

fn explore_all(world: World, groups: [List<Size>], birth: Int) -> Findings {
  each_one = groups.map(members => explore(world, members, birth, is_eligible: true))
  Findings {
    groups: each_one.flat_map(one => one.groups),
    best: each_one.sum(one => one.best),
    chosen: each_one.flat_map(one => one.chosen),
  }
}

fn explore(world: World, members: [Size], birth: Int, is_eligible: Bool) -> Findings {
  var exits = Map<Size, Int>(), pieces: List<List<Size>> = [copy members], distance = birth
  while pieces is [remaining] {
    distance -= 1
    for item in remaining { exits[item] = distance }
    pieces = large_components(world, remaining, distance - 1)
  }

  inner = explore_all(world, pieces, distance)
  if not is_eligible { return inner }
  persistence = members.sum(item => density(exits[item]) - density(birth))
  group = Group { members, birth, exits, persistence, best_inside: inner.best }
  Findings {
    groups: inner.groups + [group],
    best: max(inner.best, persistence),
    chosen: if persistence >= inner.best { [group] } else { inner.chosen },
  }
}

// The least distance other than 0 at which a member leaves, or 0 if there is none.
pub fn Group.peak(self) -> Int { @exits.values().filter(exit => exit > 0).min() else 0 }

fn density(distance: Int) -> Int {
  if distance == 0 { endless } else if distance == infinite { 0 } else { parts / distance }
}

// The least distance at which a new item is in a crowd, and next to an item that's still in the
// group. It's none if the group doesn't exist at any such distance.
pub fn Group.exit_of_new(self, distances: [Int], min_samples: Int) -> Int? {
  for distance in 0..@birth {
    if distances.count(between => between <= distance) >= min_samples
        and @exits.any((item, exit) => exit <= distance and distances[item] <= distance) {
      return distance
    }
  }

  none
}

fn is_crowded(world: World, item: Size, distance: Int) -> Bool {
  world.distances[item].count(between => between <= distance) >= world.min_samples
}

fn large_components(world: World, items: [Size], distance: Int) -> List<List<Size>> {
  var left = items.filter(item => is_crowded(world, item, distance))
  var components = List<List<Size>>()
  while left.pop() is some(seed) {
    var component: List<Size> = [seed]
    while left.find_where(a => component.any(b => world.distances[a][b] <= distance)) is some(at) {
      component.push(left.remove(at))
    }

    if component.size >= world.min_size { components.push(component.sorted()) }
  }

  components
}

// HDBSCAN straight from its definition, in exact arithmetic. It lowers the distance one step at a
// time and finds the connected groups afresh, so it shares no method or code with the package.
import ./worlds { World, farthest }

pub const infinite = farthest + 1

// Every distance divides this, so densities are whole numbers of these parts.
pub const parts = 27_720

// This stands for the density of duplicates, and outweighs any total of the others.
pub const endless = 1_000_000_000_000

pub data Group {
  members: List<Size>,
  birth: Int,
  // For each member, the least distance at which it's still in this group.
  exits: Map<Size, Int>,
  // The same, but counting the groups inside this one too.
  last_exits: Map<Size, Int>,
  persistence: Int,
  // The most persistence that any choice of the groups inside it has.
  best_inside: Int,
}

// Every group that could be chosen, the most persistence that any choice of them has, and the
// choice that has it. A group that ties with its parts is kept intact.
pub data Findings { groups: List<Group>, best: Int, chosen: List<Group> }

// The members of each cluster, which is a chosen group without its fringe.
pub fn Findings.chosen_members(self, world: World) -> List<List<Size>> {
  @chosen.map(group => group.kept(world)).sorted()
}

pub fn findings(world: World) -> Findings {
  tops = large_components(world, world.items(), farthest)
  if tops is [whole] {
    return explore(world, whole, infinite, is_eligible: world.allow_single)
  }

  explore_all(world, tops, infinite)
}

fn explore_all(world: World, groups: [List<Size>], birth: Int) -> Findings {
  each_one = groups.map(members => explore(world, members, birth, is_eligible: true))
  Findings {
    groups: each_one.flat_map(one => one.groups),
    best: each_one.sum(one => one.best),
    chosen: each_one.flat_map(one => one.chosen),
  }
}

fn explore(world: World, members: [Size], birth: Int, is_eligible: Bool) -> Findings {
  var exits = Map<Size, Int>(), pieces: List<List<Size>> = [copy members], distance = birth
  while pieces is [remaining] {
    distance -= 1
    for item in remaining { exits[item] = distance }
    pieces = large_components(world, remaining, distance - 1)
  }

  inner = explore_all(world, pieces, distance)
  if not is_eligible or (world.max_size is some(most) and members.size > most) { return inner }
  persistence = members.sum(item => density(exits[item]) - density(birth))
  var last_exits = copy exits
  for part in inner.groups {
    for item, exit in part.exits { last_exits[item] = min(last_exits[item], exit) }
  }

  group = Group { members, birth, exits, last_exits, persistence, best_inside: inner.best }
  Findings {
    groups: inner.groups + [group],
    best: max(inner.best, persistence),
    chosen: if persistence >= inner.best { [group] } else { inner.chosen },
  }
}

// The least distance other than 0 at which a member leaves, or 0 if there is none.
pub fn Group.peak(self) -> Int { @exits.values().filter(exit => exit > 0).min() else 0 }

// Strength falls as this rises.
fn Group.weakness(self, exit: Int) -> Int { max(exit, @peak()) }

// The members that are left once the weakest are lost. As many go as the fringe says, or the most
// that can without parting equals or leaving too few.
pub fn Group.kept(self, world: World) -> List<Size> {
  weakest_first = @members.sorted_by(item => -@weakness(@exits[item]))
  weaknesses = weakest_first.map(item => @weakness(@exits[item]))
  for count in reverse 1..@members.size {
    if count * 100 <= @members.size * world.fringe
        and weaknesses[count - 1] > weaknesses[count]
        and @members.size - count >= world.min_size {
      return weakest_first[count..].sorted()
    }
  }

  @members
}

// What a group makes of a new item that would join it with no fringe.
pub type Verdict = lost_none | strong_enough | inside | near_another | too_far

pub fn Verdict.admits(self) -> Bool { self is :lost_none | :strong_enough | :inside }

pub fn Group.verdict(self, exit: Int, distances: [Int], world: World) -> Verdict {
  kept = @kept(world)
  if kept == @members { return :lost_none }

  weakest = kept.sorted_by(item => (@weakness(@exits[item]), @exits[item]))[kept.size - 1]
  if @weakness(exit) <= @weakness(@exits[weakest]) { return :strong_enough }

  nearest = distances.sorted()[0]
  if nearest >= @exits[weakest] { return :too_far }
  for item, distance in distances {
    if distance == nearest and not kept.has(item) { return :near_another }
  }

  :inside
}

fn density(distance: Int) -> Int {
  if distance == 0 { endless } else if distance == infinite { 0 } else { parts / distance }
}

// A new item is in this cluster down to a distance of `exit`, by a member that's `distance` away.
pub data Entry { cluster: Size, exit: Int, distance: Int }

// The ways for a new item to join these clusters, with the best first. It has to be in a crowd, and
// next to an item that's still in the cluster or a group inside it, below the cluster's birth.
// The fringe has no part in this.
pub fn entries(clusters: [Group], distances: [Int], world: World) -> List<Entry> {
  var found = List<Entry>()
  for exit in 0..=farthest {
    if distances.count(between => is_within(world, between, exit)) < world.min_samples { continue }
    for distance in 0..=exit {
      for cluster, group in clusters {
        if exit < group.birth
            and not found.any(entry => entry.cluster == cluster)
            and group.last_exits.any(
              (item, leaves) => leaves <= exit and distances[item] == distance
            ) {
          found.push(Entry { cluster, exit, distance })
        }
      }
    }
  }

  found
}

// Any distance below the least one counts as the least one.
fn is_within(world: World, between: Int, distance: Int) -> Bool {
  max(between, world.min_distance) <= distance
}

fn is_crowded(world: World, item: Size, distance: Int) -> Bool {
  world.distances[item].count(between => is_within(world, between, distance)) >= world.min_samples
}

fn touches(world: World, item: Size, others: [Size], distance: Int) -> Bool {
  others.any(other => is_within(world, world.distances[item][other], distance))
}

fn large_components(world: World, items: [Size], distance: Int) -> List<List<Size>> {
  var left = items.filter(item => is_crowded(world, item, distance))
  var components = List<List<Size>>()
  while left.pop() is some(seed) {
    var component: List<Size> = [seed]
    while left.find_where(item => touches(world, item, component, distance)) is some(at) {
      component.push(left.remove(at))
    }

    if component.size >= world.min_size { components.push(component.sorted()) }
  }

  components
}

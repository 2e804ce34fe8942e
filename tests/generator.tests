// Checks that the generated collections often reach each rule, so that rules.tests can't pass by
// luck. Each placement that's counted here is also compared with the model.
import random
import ./helpers { members }
import ./model
import ./rules { check_placements }
import ./worlds { World }

fn is_inside(inner: [Size], outer: [Size]) -> Bool {
  inner.size < outer.size and outer.has(inner[0])
}

test "the generated collections often have clusters, noise and a choice to make" {
  var rng = random.new(1), with_noise = 0, with_intact = 0, with_broken_up = 0
  for _ in 0..100 {
    world = worlds.generate(edit rng)
    clustering = world.cluster(world.items())
    groups = model.findings(world).groups.map(group => group.members)
    chosen = members(clustering)
    with_noise += Int(chosen.size > 0 and clustering.noise.size > 0)
    with_intact += Int(chosen.any(outer => groups.any(inner => is_inside(inner, outer))))
    with_broken_up += Int(groups.any(outer => chosen.any(inner => is_inside(inner, outer))))
  }

  expect with_noise >= 10 and with_intact >= 5 and with_broken_up >= 5
}

test "each setting often changes the clusters, with or without the other" {
  var rng = random.new(1), by_size = 0, by_distance = 0, by_both = 0
  for _ in 0..300 {
    world = worlds.generate(edit rng).steered(edit rng)
    found = members(world.cluster(world.items()))
    size_matters = found != members(World { ..world, max_size: none }.cluster(world.items()))
    distance_matters = found != members(World { ..world, min_distance: 0 }.cluster(world.items()))
    by_size += Int(size_matters)
    by_distance += Int(distance_matters)
    by_both += Int(size_matters and distance_matters)
  }

  expect by_size >= 30 and by_distance >= 30 and by_both >= 10
}

test "a fringe often drops members, meets a tie, and turns a new item away" {
  var rng = random.new(1), trimmed = 0, tied = 0, turned_away = 0
  for _ in 0..300 {
    plain = worlds.generate(edit rng)
    world = plain.with_a_fringe(edit rng)
    for group in model.findings(world).chosen {
      lost = group.members.size - group.kept(world).size
      trimmed += Int(lost > 0)
      tied += Int(0 < lost < group.members.size * world.fringe / 100)
    }

    turned_away += check_placements(plain).count(placing => placing.has_joined())
      - check_placements(world).count(placing => placing.has_joined())
  }

  expect trimmed >= 30 and tied >= 10 and turned_away >= 10
}

test "each rule for choosing among clusters often decides where a new item goes" {
  set_time_limit(120s)

  var rng = random.new(1), by_density = 0, by_nearness = 0, by_number = 0
  for _ in 0..1500 {
    for placing in check_placements(worlds.generate(edit rng)) {
      [best, next, ..] = placing.entries else continue

      // A rule only counts where the one after it would have chosen otherwise.
      by_density += Int(best.distance > next.distance)
      by_nearness += Int(best.exit == next.exit and best.cluster > next.cluster)
      by_number += Int(best.exit == next.exit and best.distance == next.distance)
    }
  }

  expect by_density >= 10 and by_nearness >= 10 and by_number >= 10
}

test "each rule for a trimmed cluster often decides whether a new item joins it" {
  set_time_limit(120s)

  var rng = random.new(1), verdicts = List<model.Verdict>()
  for _ in 0..1000 {
    plain = worlds.generate(edit rng).with_a_fringe(edit rng)
    for world in [plain, plain.steered(edit rng)] {
      verdicts += check_placements(world).filter_map(placing => placing.verdict)
    }
  }

  for verdict in model.Verdict.all { expect verdicts.count(given => given == verdict) >= 10 }
}

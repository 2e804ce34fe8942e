// A generic function is only proved for the types and functions that it's given. Any distance
// function, on any items, gives a table of answers, so these calls have the claims proved for every
// such table, even one that's lopsided or has bad distances in it.
import ./hdbscan { BadDistance, Clustering, Membership, MinSamples, Settings }
import ./stages/density

fn look_up(first: Int, second: Int, answers: Map<(Int, Int), F64>) -> F64 {
  answers.get((first, second)) else F64.infinity()
}

pub fn cluster_by_table(
  items: [Int],
  answers: Map<(Int, Int), F64>,
  min_samples: MinSamples?,
  settings: Settings,
) -> Clustering<Int> fails BadDistance {
  hdbscan.cluster(
    items,
    look_up(_, _, answers),
    settings.min_cluster_size,
    min_samples,
    settings.allow_single_cluster,
    settings.max_cluster_size,
    settings.min_distance,
    settings.fringe,
  )
}

pub fn choose_again_by_table(clustering: Clustering<Int>, settings: Settings) -> Clustering<Int> {
  clustering.choose_again(
    settings.min_cluster_size, settings.max_cluster_size, settings.min_distance,
    settings.allow_single_cluster, settings.fringe,
  )
}

pub fn place_by_table(clustering: Clustering<Int>, item: Int) -> Membership? fails BadDistance {
  clustering.place(item)
}

// The two are the same in every field, even the private ones. So they place every item alike, and
// this holds however often you choose again.
pub proof fn choosing_again_is_clustering_afresh(
  items: List<Int>,
  answers: Map<(Int, Int), F64>,
  min_samples: MinSamples?,
  first: Settings,
  next: Settings,
) {
  claim if cluster_by_table(items, answers, min_samples, first) returns earlier {
    identical(
      choose_again_by_table(earlier, next),
      cluster_by_table(items, answers, min_samples else first.min_cluster_size, next),
    )
  }
}

// If a new item joins a cluster, then with no fringe it joins the same one, just as strongly.
// Whether `place` fails goes by the distances alone, as it claims itself.
pub proof fn a_fringe_never_moves_a_new_item(
  items: List<Int>,
  answers: Map<(Int, Int), F64>,
  min_samples: MinSamples?,
  settings: Settings,
  item: Int,
) {
  spec no_fringe = Settings { ..settings, fringe: 0 }

  claim if cluster_by_table(items, answers, min_samples, settings) returns with_fringe
      and cluster_by_table(items, answers, min_samples, no_fringe) returns plain
      and place_by_table(with_fringe, item) returns some(joined)
      and place_by_table(plain, item) returns placed {
    placed is some(same)
      and same.strength == joined.strength
      and every member in with_fringe.clusters[joined.cluster].members {
        plain.clusters[same.cluster].members.has(member)
      }
  }

  if cluster_by_table(items, answers, min_samples, settings) returns with_fringe
      and cluster_by_table(items, answers, min_samples, no_fringe) returns plain
      and place_by_table(with_fringe, item) returns some(joined)
      and place_by_table(plain, item) returns placed {
    measured = items.map(known => look_up(known, item, answers))
    arrival =
      with_fringe.arrival(measured, density.core_distance(measured, with_fringe.min_samples))
    hdbscan.places_alike(with_fringe, plain, arrival, joined, placed)
  }
}

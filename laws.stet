// Rules that compare several calls, for any table of distances.
//
// They need `cluster` to give the same result for the same arguments. It looks at how its distance
// function is shown, which the prover only knows to be repeatable in a whole program. So these are
// in a program, though it has nothing to do, and not in proved.stet.

must terminate

import ./hdbscan { MinSamples }
import ./proved { Settings, choose_again_by_table, cluster_by_table, place_by_table }

fn main() {}

// The two are the same in every field, even the private ones. So they place every item alike, and
// this holds however often you choose again.
pub proof fn choosing_again_is_clustering_afresh(
  items: List<Int>,
  answers: Map<(Int, Int), F64>,
  min_samples: MinSamples?,
  first: Settings,
  next: Settings,
) {
  claim if cluster_by_table(items, answers, min_samples, first) returns earlier {
    identical(
      choose_again_by_table(earlier, next),
      cluster_by_table(items, answers, min_samples else first.min_size, next),
    )
  }
}

// If a new item joins a cluster, then with no fringe it joins the same one, just as strongly.
pub proof fn a_fringe_never_moves_a_new_item(
  items: List<Int>,
  answers: Map<(Int, Int), F64>,
  min_samples: MinSamples?,
  settings: Settings,
  item: Int,
) {
  spec no_fringe = Settings { ..settings, fringe: 0 }

  claim if cluster_by_table(items, answers, min_samples, settings) returns trimmed
      and cluster_by_table(items, answers, min_samples, no_fringe) returns plain
      and place_by_table(trimmed, item) returns some(joined) {
    place_by_table(plain, item) returns some(unfringed)
      and unfringed.strength == joined.strength
      and every member in trimmed.clusters[joined.cluster].members {
        plain.clusters[unfringed.cluster].members.has(member)
      }
  }

  if cluster_by_table(items, answers, min_samples, settings) returns trimmed
      and cluster_by_table(items, answers, min_samples, no_fringe) returns plain {
    hdbscan.places_alike(trimmed, plain, item)
  }
}

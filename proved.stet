// A generic function is only proved for the types and functions that it's given. Any distance
// function, on any items, gives a table of answers, so these calls have the claims proved for every
// such table, even one that's lopsided or has bad distances in it.
import ./hdbscan { BadDistance, Clustering, Membership, MinClusterSize, MinDistance, MinSamples }

fn look_up(first: Int, second: Int, answers: Map<(Int, Int), F64>) -> F64 {
  answers.get((first, second)) else F64.infinity()
}

pub fn cluster_by_table(
  items: [Int],
  answers: Map<(Int, Int), F64>,
  min_cluster_size: MinClusterSize,
  min_samples: MinSamples?,
  allow_single_cluster: Bool,
  max_cluster_size: Int?,
  min_distance: MinDistance,
) -> Clustering<Int> fails BadDistance {
  hdbscan.cluster(
    items,
    look_up(_, _, answers),
    min_cluster_size,
    min_samples,
    allow_single_cluster,
    max_cluster_size,
    min_distance,
  )
}

pub fn place_by_table(clustering: Clustering<Int>, item: Int) -> Membership? fails BadDistance {
  clustering.place(item)
}

pub fn choose_again_by_table(
  clustering: Clustering<Int>,
  min_cluster_size: MinClusterSize,
  max_cluster_size: Int?,
  min_distance: MinDistance,
  allow_single_cluster: Bool,
) -> Clustering<Int> {
  clustering.choose_again(min_cluster_size, max_cluster_size, min_distance, allow_single_cluster)
}

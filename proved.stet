// A generic function is only proved for the types and functions that it's given. Any distance
// function, on any items, gives a table of answers, so these calls have the claims proved for every
// such table, even one that's lopsided or has bad distances in it.
import ./hdbscan {
  BadDistance, Clustering, Fringe, Membership, MinClusterSize, MinDistance, MinSamples,
}

fn look_up(first: Int, second: Int, answers: Map<(Int, Int), F64>) -> F64 {
  answers.get((first, second)) else F64.infinity()
}

// The settings that may change in choosing again.
pub data Settings {
  min_size: MinClusterSize,
  max_size: Int?,
  min_distance: MinDistance,
  allows_whole: Bool,
  fringe: Fringe,
} where if max_size is some(most) { most >= min_size }

pub fn cluster_by_table(
  items: [Int],
  answers: Map<(Int, Int), F64>,
  min_samples: MinSamples?,
  settings: Settings,
) -> Clustering<Int> fails BadDistance {
  Settings { min_size, max_size, min_distance, allows_whole, fringe } = settings
  distance = look_up(_, _, answers)
  hdbscan.cluster(
    items, distance, min_size, min_samples, allows_whole, max_size, min_distance, fringe,
  )
}

pub fn choose_again_by_table(clustering: Clustering<Int>, settings: Settings) -> Clustering<Int> {
  Settings { min_size, max_size, min_distance, allows_whole, fringe } = settings
  clustering.choose_again(min_size, max_size, min_distance, allows_whole, fringe)
}

pub fn place_by_table(clustering: Clustering<Int>, item: Int) -> Membership? fails BadDistance {
  clustering.place(item)
}

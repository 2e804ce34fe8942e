// Tries the cosine distance that README.md advises.
import hdbscan { Clustering }

fn cosine_distance(a: List<F64>, b: List<F64>) -> F64 {
  if a.size != b.size { return F64.nan() }
  var ab = 0.0, aa = 0.0, bb = 0.0
  for at, x in a {
    ab += x * b[at]
    aa += x * x
    bb += b[at] * b[at]
  }

  distance = 1.0 - ab / (aa.sqrt() * bb.sqrt())
  max(distance, 0.0)
}

fn cluster(vectors: [List<F64>], min_size: Int = 2) -> Clustering<List<F64>> {
  hdbscan.cluster(vectors, cosine_distance, min_size)
}

test "vectors that point the same way are placed with their own strength" {
  clustering = cluster([[1.0, 1.0], [3.0, 3.0], [1.0, 0.0], [2.0, 0.0]])
  expect clustering.clusters.map(found => found.members) == [[0, 1], [2, 3]]
  for item, vector in clustering.items {
    expect clustering.place(vector) == hdbscan.Membership { cluster: item / 2, strength: 1.0 }
  }
}

test "a repeated vector leaves the other members their strengths" {
  clustering = cluster([[1.0, 1.0], [1.0, 1.0], [9.0, 10.0], [8.0, 10.0], [1.0, 0.0], [10.0, 1.0]])
  expect clustering.clusters.map(found => found.members) == [[0, 1, 2, 3], [4, 5]]
  strengths = clustering.memberships.map(membership => membership?.strength else 0.0)
  expect strengths[3].to_fixed(2) == "0.82"
  expect strengths[..3] + strengths[4..] == [1.0, 1.0, 1.0, 1.0, 1.0]
}

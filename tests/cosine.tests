// Tries the cosine distance that README.md advises.
import hdbscan { Clustering }
import random
import ./helpers { members, strengths }

fn cosine_distance(a: List<F64>, b: List<F64>) -> F64 {
  if a.size != b.size { return F64.nan() }
  var ab = 0.0, aa = 0.0, bb = 0.0
  for at, x in a {
    ab += x * b[at]
    aa += x * x
    bb += b[at] * b[at]
  }

  distance = 1.0 - ab / (aa.sqrt() * bb.sqrt())
  if distance < 1e-12 { 0.0 } else { distance }
}

const readme: Str = embed "../README.md"
const this_file: Str = embed "cosine.tests"

fn first_function_in(text: Str) -> Str? {
  rest = try text.cut_text("\nfn cosine_distance").1
  rest.cut_text("\n}\n").0
}

test "the distance above is the one in README.md, word for word" {
  expect first_function_in(readme) is some(advised) and first_function_in(this_file) == advised
}

fn cluster(vectors: [List<F64>], min_size: Int = 2) -> Clustering<List<F64>> {
  hdbscan.cluster(vectors, cosine_distance, min_size)
}

test "vectors that point the same way are placed with their own strength" {
  clustering = cluster([[1.0, 1.0], [3.0, 3.0], [1.0, 0.0], [2.0, 0.0]])
  expect members(clustering) == [[0, 1], [2, 3]]
  for item, vector in clustering.items {
    expect clustering.place(vector) == hdbscan.Membership { cluster: item / 2, strength: 1.0 }
  }
}

test "a repeated vector leaves the other members their strengths" {
  clustering = cluster([[1.0, 1.0], [1.0, 1.0], [9.0, 10.0], [8.0, 10.0], [1.0, 0.0], [10.0, 1.0]])
  expect members(clustering) == [[0, 1, 2, 3], [4, 5]]
  all = strengths(clustering)
  expect all[3].to_fixed(2) == "0.82"
  expect all[..3] + all[4..] == [1.0, 1.0, 1.0, 1.0, 1.0]
}

test "the distance is symmetric, and exactly 0 for any copy or multiple" (seed: Int) {
  var rng = random.new(seed)
  (size, scale) = (1 + rng.below(2000), 10.0.powi(rng.below(201) - 100))
  one = List.filled_by(size, _ => scale * rng.normal())
  other = List.filled_by(size, _ => rng.normal())
  factor = 0.01 + 100.0 * rng.float()
  expect cosine_distance(one, one) == 0.0
  expect cosine_distance(one, one.map(x => x * factor)) == 0.0
  expect cosine_distance(one, other) == cosine_distance(other, one)
}

test "placing a clustered vector gives its own membership" (seed: Int) {
  var rng = random.new(seed)
  vectors = List.filled_by(40, _ => List.filled_by(2, _ => F64(1 + rng.below(9))))
  clustering = cluster(vectors, min_size: 2 + rng.below(3))
  trimmed = clustering.choose_again(clustering.min_cluster_size, fringe: rng.below(51))
  expect vectors.map(vector => clustering.place(vector)) == clustering.memberships
  expect vectors.map(vector => trimmed.place(vector)) == trimmed.memberships
}

test "a vector with no direction, or of another size, is reported" {
  odd: List<F64> = each([0.0, 0.0], [1.0], [1.0, 1.0, 1.0], [F64.nan(), 1.0])
  expect cluster([[1.0, 1.0], odd]) fails hdbscan.BadDistance { first: 0, second: 1, .. }
}

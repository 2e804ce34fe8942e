// Gives the distance function a table of 500 MB, and keeps ten results of choosing again.
import hdbscan { Clustering }
import random
import unix { Process }

const count = 8000
const crowd = 10

// `cluster` is proved here too, for distances that can't panic. NaN fails the test just as well.
fn look_up(a: Int, b: Int, table: List<List<F64>>) -> F64 { table.get(a)?.get(b) else F64.nan() }

fn apart(a: Int, b: Int, spots: [F64]) -> F64 {
  ((spots.get(a) else F64.nan()) - (spots.get(b) else F64.nan())).abs()
}

fn items() -> List<Int> { List.filled_by(count, item => item) }

// The items lie on a line, in clumps of 5 to 24, so each minimum gives other clusters.
fn clumps() -> List<F64> {
  var rng = random.new(1), spots = List<F64>()
  while spots.size < count {
    center = 10.0 * F64(spots.size)
    for _ in 0..5 + rng.below(20) { spots.push(center + rng.normal()) }
  }

  spots.truncate(count)
  rng.shuffle(edit spots)
  spots
}

fn peak_bytes() -> Int {
  :ok(_, _, peak) = Process.resource_usage() else panic("the memory in use is unknown")
  peak
}

// The first clustering is gone once this returns.
fn ten_choices(spots: [F64]) -> List<Clustering<Int>> {
  table = List.filled_by(count, a => List.filled_by(count, b => apart(a, b, spots)))
  first = hdbscan.cluster(items(), look_up(_, _, table), crowd)
  alone = peak_bytes()
  choices = List.filled_by(10, step => first.choose_again(crowd + step))
  added = peak_bytes() - alone
  Console.print("clustering took {alone / 1_000_000} MB, and ten choices {added / 1_000_000} more")
  if added > 20_000_000 { panic("choosing again took too much memory") }
  choices
}

fn main() {
  spots = clumps()
  for again in ten_choices(spots) {
    // These are the table's distances, which are quicker to work out than to look up.
    afresh = hdbscan.cluster(items(), apart(_, _, copy spots), again.min_cluster_size, crowd)
    for item in 0..count by 7 {
      if again.place(item) != afresh.place(item) { panic("{item} was placed differently") }
    }
  }
}

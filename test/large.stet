// Clusters and times large collections, in the shapes that are hardest for each stage. An argument
// sets the number of items.
import hdbscan { Clustering }
import random

data Point { x: F64, y: F64 }

fn distance(a: Point, b: Point) -> F64 {
  (across, down) = (a.x - b.x, a.y - b.y)
  (across * across + down * down).sqrt()
}

fn timed(title: Str, take points: List<Point>, min_size: Int) -> Clustering<Point> {
  start = Clock.monotonic()
  clustering = hdbscan.cluster(points, distance, min_size)
  Console.print("{title}: {clustering.clusters.size} clusters in {Clock.monotonic() - start}")
  choose_again(clustering)
  clustering
}

// Tries other settings, and then goes back to the first ones.
fn choose_again(first: Clustering<Point>) {
  start = Clock.monotonic()
  steered = first.choose_again(2, max_cluster_size: 100, min_distance: 0.01)
  trimmed = steered.choose_again(first.min_cluster_size, fringe: 50)
  again = trimmed.choose_again(first.min_cluster_size)
  elapsed = Clock.monotonic() - start
  Console.print("  chosen again three times in {elapsed}")
  if again.clusters != first.clusters { panic("the same settings gave other clusters") }
  if trimmed.noise.size - first.noise.size > first.items.size / 2 { panic("too many were lost") }
  if elapsed >= 1s { panic("choosing again was too slow") }
}

// Item i is in blob i % 4, and each blob is twice as wide as the one before.
fn blobs(count: Size) -> List<Point> {
  var rng = random.new(1)
  List.filled_by(count, item => {
    spread = 2.0.powi(item % 4)
    Point { x: 200.0 * F64(item % 4) + spread * rng.normal(), y: spread * rng.normal() }
  })
}

fn has_the_blobs(clustering: Clustering<Point>) -> Bool {
  clustering.clusters.size == 4
    and clustering.noise.is_empty()
    and clustering.clusters.all(found => found.members.all(item => item % 4 == found.members[0]))
}

// Pairs that are ever farther apart split off one at a time, which makes the deepest hierarchy.
fn chain(count: Size) -> List<Point> {
  List.filled_by(count, item => Point { x: F64(item / 2).powi(2), y: 0.125 * F64(item % 2) })
}

fn main() {
  count = (Env.args().first()?.to_int() else 6000).round_up(4)
  if not has_the_blobs(timed("blobs", blobs(count), 25)) { panic("a blob was missed") }
  if not has_the_blobs(timed("blobs, with a large minimum", blobs(count), count / 6)) {
    panic("a blob was missed with a large minimum")
  }

  if timed("chain", chain(count), 2).clusters.size != count / 2 { panic("a pair was missed") }
  if timed("duplicates", List.filled(count, Point { x: 1.0, y: 1.0 }), 5).noise.size != count {
    panic("duplicates were told apart")
  }
}

// The distances, samples and helpers that several files of tests use.
import hdbscan { Clustering, Fringe }
import sim
import tasks

// A row of five that splits into two pairs, and a pair far away.
pub const five_and_two: List<F64> = [0.0, 2.0, 5.0, 7.0, 11.0, 100.0, 102.0]

// Two clouds with duplicates in them.
pub const rounded: List<F64> = [0.0, 0.0, 1.0, 1.0, 2.0, 10.0, 10.0, 11.0, 11.0]

// A heart of four, and six members that are each half as strong as the one before.
pub const trailing_off: List<F64> = [0.0, 1.0, 2.0, 3.0, 5.0, 9.0, 17.0, 33.0, 65.0, 129.0]

// Two clusters, which change numbers if the first item is lost.
pub const stray_first: List<F64> = [8.0, 100.0, 101.0, 102.0, 104.0, 0.0, 1.0, 2.0, 4.0]

pub fn apart(a: F64, b: F64) -> F64 { (a - b).abs() }

pub fn apart_or(a: F64, b: F64, limit: F64, beyond: F64) -> F64 {
  if apart(a, b) > limit { beyond } else { apart(a, b) }
}

pub fn as_one(points: [F64], fringe: Fringe) -> Clustering<F64> {
  hdbscan.cluster(points, apart, 2, allow_single_cluster: true, fringe: fringe)
}

pub fn members<Item: Owned>(clustering: Clustering<Item>) -> List<List<Size>> {
  clustering.clusters.map(found => found.members)
}

pub fn persistences<Item: Owned>(clustering: Clustering<Item>) -> List<F64> {
  clustering.clusters.map(found => found.persistence)
}

// Noise counts as 0.
pub fn strengths<Item: Owned>(clustering: Clustering<Item>) -> List<F64> {
  clustering.memberships.map(membership => membership?.strength else 0.0)
}

pub fn is_refused<E: Copy>(call: concurrent fn() -> Clustering<F64> fails E) -> Bool {
  sim.allow_panics(1)
  _ = tasks.isolated(() => call().noise) catch tasks.StopReport(_) { return true }
  false
}

// This test has to set a private field. Those that see only what a user does are in tests/.
import ./tests/helpers { apart, rounded }

fn never_measured(_a: F64, _b: F64) -> F64 { panic("a distance was measured") }

test "choosing again never calls the distance function" {
  measured = cluster(rounded, apart, 2)
  survey = Frozen.of(Survey { ..measured.survey.value, distance: never_measured })
  first = Clustering { ..measured, survey }
  expect first.choose_again(2, min_distance: 1.0).clusters.size == 2
}

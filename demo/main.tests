import system { FakeStdout }

test "the ring, the clump and the cloud are told apart" {
  var stdout = FakeStdout.new()
  code = with Console = edit stdout { main() }
  expect code == 0
  expect stdout.out.utf8_lossy().lines().last_items(7) == [
    "A: 252 points",
    "B: 62 points",
    "C: 122 points",
    "noise: 9 points",
    "a new point at (32, 20) joins A, with strength 1.00",
    "a new point at (62, 24) joins C, with strength 0.45",
    "a new point at (40, 2) is noise",
  ]
}

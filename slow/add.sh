#!/bin/sh
# Adds the package to a new project, as a user would. They must be told of no guard or loop, and be
# able to release a program whose own distance function could panic. Each program in README.md
# must print what's shown there.
set -eu

package=$PWD
folder=$(mktemp -d)
trap 'rm -rf "$folder"' EXIT

stet new "$folder/user" tool empty
cd "$folder/user"
stet add "$package" local/hdbscan > ../added 2>&1 || { cat ../added; exit 1; }
if grep -E 'guard|panic|terminate' ../added; then exit 1; fi

awk '
  /^```stet$/ { file = "../example" ++count ".stet"; next }
  /^```text$/ { file = "../example" count ".txt"; next }
  /^```$/ { file = "" }
  file { print > file }
' "$package/README.md"

for example in ../example*.stet; do
  cp "$example" src/main.stet
  stet run src/main.stet > ../printed
  diff "${example%.stet}.txt" ../printed
done

cat > src/main.stet <<'END'
import local/hdbscan

fn apart(a: List<Int>, b: List<Int>) -> F64 { F64((a[0] - b[0]).abs()) }

fn main() {
  rows: List<List<Int>> = [[0], [1], [2], [100], [110], [120], [900]]
  clustering = hdbscan.cluster(rows, apart, min_cluster_size: 3)
  member = clustering.place([140]) else panic("it wasn't placed")
  Console.print("{clustering.noise} {member.cluster} {member.strength}")

  again = clustering.choose_again(2, max_cluster_size: 3, min_distance: 20.0)
  Console.print("{again.clusters.map(found => found.peak_distance)}")

  trimmed = hdbscan.cluster([[0], [1], [2], [9]], apart, 2, allow_single_cluster: true, fringe: 25)
  Console.print("{trimmed.noise} {trimmed.place([9]) is none}")
}
END

stet release
test "$(out/main)" = "[6] 1 0.5
[20, 20]
[3] true"

// Clusters a ring with a tight clump inside it, a loose cloud and some strays, and draws the
// result.
import hdbscan { Clustering, Membership }
import math { tau }
import random

const width = 72
const height = 20

data Point { x: F64, y: F64 }

fn distance(a: Point, b: Point) -> F64 { (a.x - b.x).hypot(a.y - b.y) }

fn scatter() -> List<Point> {
  var rng = random.new(3), points = List<Point>()
  for step in 0..240 {
    (angle, radius) = (tau * F64(step) / 240.0, 14.0 + 0.6 * rng.normal())
    points.push(Point { x: 18.0 + radius * angle.cos(), y: 20.0 + radius * angle.sin() })
  }

  for _ in 0..60 {
    points.push(Point { x: 18.0 + rng.normal(), y: 20.0 + rng.normal() })
  }

  for _ in 0..120 {
    points.push(Point { x: 54.0 + 4.0 * rng.normal(), y: 20.0 + 4.0 * rng.normal() })
  }

  for _ in 0..25 {
    points.push(Point { x: 72.0 * rng.float(), y: 40.0 * rng.float() })
  }

  points
}

fn letter(cluster: Size) -> u8 { u8('A' + cluster) }

// A strong member is a capital letter, a weak one is a small letter, and noise is a dot.
fn symbol(membership: Membership?) -> u8 {
  member = membership else return '.'
  if member.strength >= 0.75 {
    letter(member.cluster)
  } else {
    letter(member.cluster).lower_ascii()
  }
}

fn draw(clustering: Clustering<Point>) {
  var rows = List.filled(height, List.filled(width, u8(' ')))
  for index, point in clustering.items {
    // A character is about twice as tall as it's wide.
    row = (point.y / 2.0).to_int_clamped(0, height - 1)
    rows[row][point.x.to_int_clamped(0, width - 1)] = symbol(clustering.memberships[index])
  }

  for row in rows { Console.print(row.trim_end().utf8_lossy()) }
}

fn main() {
  clustering = hdbscan.cluster(scatter(), distance, min_cluster_size: 15)
  draw(clustering)
  for index, cluster in clustering.clusters {
    Console.print("{Char(letter(index))}: {cluster.members.size} points")
  }

  Console.print("noise: {clustering.noise.size} points")

  for point in [Point { x: 32.0, y: 20.0 }, Point { x: 62.0, y: 24.0 }, Point { x: 40.0, y: 2.0 }] {
    verdict = match clustering.place(point) {
      some(member) =>
        "joins {Char(letter(member.cluster))}, with strength {member.strength.to_fixed(2)}"
      none => "is noise"
    }

    Console.print("a new point at ({point.x}, {point.y}) {verdict}")
  }
}

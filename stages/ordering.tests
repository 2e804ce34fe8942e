fn visit_line(points: [F64], cores: [Distance]) -> List<Visit> {
  visit_all(cores, (a, b) => (points[a] - points[b]).abs())
}

test "neighbors are visited together" {
  visits = visit_line([0.0, 50.0, 2.0, 51.0, 3.0], [0.0; 5])
  expect visits.map(visit => visit.item) == [0, 2, 4, 1, 3]
  expect visits.map(visit => visit.gap) == [F64.infinity(), 2.0, 1.0, 47.0, 1.0]
}

test "no gap is narrower than the core distance at either end" {
  visits = visit_line([0.0, 1.0, 2.0], [4.0, 1.0, 9.0])
  expect visits.map(visit => visit.gap) == [F64.infinity(), 4.0, 9.0]
}

data Spot { position: u8, core: u8 }

test "the runs between wide gaps are the connected groups" (spots: List<Spot>, limit: u8) {
  visits = visit_line(spots.map(spot => F64(spot.position)), spots.map(spot => Distance(spot.core)))
  expect visits.map(visit => visit.item).sorted() == List.filled_by(spots.size, item => item)

  var groups = List.filled_by(spots.size, item => item)
  for a, one in spots {
    for b, other in spots {
      if max(one.core, other.core) <= limit
          and (Int(one.position) - other.position).abs() <= limit {
        groups = groups.map(group => if group == groups[a] { groups[b] } else { group })
      }
    }
  }

  for last in 0..visits.size {
    for first in 0..last {
      is_one_run = visits[first + 1..last + 1].all(visit => visit.gap <= F64(limit))
      expect is_one_run == (groups[visits[first].item] == groups[visits[last].item])
    }
  }
}

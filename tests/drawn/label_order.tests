// Tests that whole groups come in order in drawn halls, and in every small choir.

import random
import seats { Aisle, Hall }
import ../helpers/requests { groups_of, room }
import ../models/label_order { are_in_order, would_do }
import ../models/rules { checked, checked_allowing_pieces }

fn check_order(head_counts: [Int], hall: Hall) {
  layout = checked_allowing_pieces(groups_of(head_counts), hall) catch :only_room_for(_) { return }
  expect are_in_order(layout.seats) or not would_do([], hall, layout)
}

test "every choir of three small groups is in order" {
  hall = Hall { ..room, opening: each(120.0, 180.0, 270.0, 360.0), row_count: each(5, 6) }
  first = each(1..=5)
  for second in 1..=5 {
    for third in 1..=5 {
      expect are_in_order(checked(groups_of([first, second, third]), hall).seats)
    }
  }
}

test "a drawn choir is in order, unless no seating of its seats would do" (seed: u64) {
  var rng = random.new(seed)
  for opening in [120.0, 180.0, 270.0, 360.0] {
    for row_count in 2..=6 {
      head_counts = List.filled_by(rng.between(2, 5), _ => rng.between(1, 7))
      hall = Hall { ..room, opening, row_count, close_up: rng.chance(0.2) }
      aisles = [Aisle { angle: (rng.float() - 0.5) * opening, width: 1.0 }]
      check_order(head_counts, if rng.chance(0.5) { hall } else { Hall { ..hall, aisles } })
    }
  }
}

// These are too large to try every seating. The seeds are fixed, since a few such halls have none.
test "a dozen groups are in order in rows that average two seats" {
  var rng = random.new(each(u64(0), 1, 2, 3))
  for opening in [120.0, 180.0, 270.0] {
    for _ in 0..5 {
      head_counts = List.filled_by(12, _ => rng.between(1, 20))
      hall = Hall { radius: 100.0, opening, row_count: head_counts.sum() / 2 }
      expect are_in_order(checked(groups_of(head_counts), hall).seats)
    }
  }
}

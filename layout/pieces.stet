// Finds the groups that don't sit together. It looks only at who ended up where, so it doesn't
// matter which standard the search settled for, or whether it gave up.

import ./angles { Angle, full_turn, separation }
import ./sections { SeatRow, side_of }
import ./standards { any_close, close_angle }
import ./sweep { Place }

// Returns the groups whose seats on some side of the aisles aren't together, in order.
pub fn groups_in_pieces(places: [Place], close_angles: [Int]) -> List<Int> {
  require places.is_sorted_by(place => (place.group, place.side))

  var groups = List<Int>()
  for part in places.chunks_by(place => (place.group, place.side)) {
    group = part[0].group
    if groups.last() != group and not is_together(part, close_angles) { groups.push(group) }
  }

  groups
}

// For each row but the last, returns how far from one of its seats a seat in the next row is still
// within two spacings.
pub fn close_angles(rows: [SeatRow], aisles: [Angle]) -> List<Int> {
  gaps = rows.map(row => widest_gap(row, aisles))
  List.filled_by(rows.size - 1, row => {
    close_angle(rows[row], gaps[row], rows[row + 1], gaps[row + 1])
  })
}

// Returns the widest angle between neighbors that have no aisle between them, or else 0.
fn widest_gap(row: SeatRow, aisles: [Angle]) -> Int {
  var widest = 0
  for i in 1..row.angles.size {
    (left, right) = (row.angles[i - 1], row.angles[i])
    if separation(left, right) > widest and side_of(left, aisles) == side_of(right, aisles) {
      widest = separation(left, right)
    }
  }

  widest
}

fn is_together(part: [Place], close_angles: [Int]) -> Bool {
  var front = part[0].row, back = part[0].row
  for place in part {
    front = min(front, place.row)
    back = max(back, place.row)
  }

  if front == back { return true }

  var angles = List.filled(back - front + 1, List<Angle>())
  for place in part { angles[place.row - front].push(place.angle) }
  for row in front..back {
    if not are_joined(angles[row - front], angles[row + 1 - front], close_angles[row]) {
      return false
    }
  }

  true
}

// Seats at the two ends of a ring or a wide horseshoe are close too, around the back of the hall.
fn are_joined(front: [Angle], back: [Angle], limit: Int) -> Bool {
  if front.is_empty() or back.is_empty() { return false }

  furthest = max(front[front.size - 1] - back[0], back[back.size - 1] - front[0])
  any_close(front, back, limit) or full_turn - furthest <= limit
}

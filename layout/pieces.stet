// Finds the groups that don't sit together. It looks only at who ended up where, so it doesn't
// matter which standard the search settled for, or whether it gave up.

import ./angles { Angle, full_turn, separation }
import ./sections { SeatRow, side_of }
import ./standards { any_close, close_angle }
import ./sweep { Place, is_in_order }

// Returns the groups whose seats on some side of the aisles aren't together, in order.
pub fn groups_in_pieces(places: [Place], close_angles: [Int]) -> List<Int> {
  require places.is_sorted_by(place => place.side)
  proved require is_in_order(places)

  claim every group: Int {
    result.has(group) == is_in_pieces(group, places, close_angles)
  }

  var groups = List<Int>(), start = 0, scratch = List<List<Angle>>()
  for last, place in places {
    invariant 0 <= start <= last and (last < places.size or start == last)
    invariant last == places.size
      or every other in places[start..last] { is_same_part(other, places[last]) }
    invariant every before in places[..start] {
      every after in places[start..] { not is_same_part(before, after) }
    }

    invariant every group: Int {
      groups.has(group) == is_in_pieces(group, places[..start], close_angles)
    }

    if places.get(last + 1) is some(next)
        and next.group == place.group
        and next.side == place.side {
      continue
    }

    part = places[start..last + 1]
    proof parts_are_separate(places[..start], part, close_angles)
    if not is_together(part, close_angles, edit scratch) and groups.last() != place.group {
      groups.push(place.group)
    }

    start = last + 1
  }

  groups
}

// On some side of the aisles, the group has a row that isn't its last, and isn't joined to the
// next.
pub spec fn is_in_pieces(group: Int, places: [Place], close_angles: [Int]) -> Bool {
  any place in places {
    place.group == group and is_cut_off(place, places, close_angles)
  }
}

pub spec fn is_cut_off(place: Place, places: [Place], close_angles: [Int]) -> Bool {
  any other in places { is_same_part(other, place) and other.row > place.row }
    and not any front in places {
      any back in places {
        is_same_part(front, place) and front.row == place.row and joins(front, back, close_angles)
      }
    }
}

pub spec fn joins(front: Place, back: Place, close_angles: [Int]) -> Bool {
  is_same_part(front, back)
    and back.row == front.row + 1
    and close_angles.get(front.row) is some(limit)
    and separation(front.angle, back.angle) <= limit
}

pub spec fn is_same_part(a: Place, b: Place) -> Bool { a.group == b.group and a.side == b.side }

proof fn parts_are_separate(before: [Place], after: [Place], close_angles: [Int]) {
  require every a in before {
    every b in after { not is_same_part(a, b) }
  }

  claim every group: Int {
    is_in_pieces(group, before + after, close_angles)
      == (is_in_pieces(group, before, close_angles) or is_in_pieces(group, after, close_angles))
  }
}

// For each row but the last, returns how far from one of its seats a seat in the next row is still
// within two spacings.
pub fn close_angles(rows: [SeatRow], aisles: [Angle]) -> List<Int> {
  gaps = rows.map(row => widest_gap(row, aisles))
  List.filled_by(rows.size - 1, row => {
    close_angle(rows[row], gaps[row], rows[row + 1], gaps[row + 1])
  })
}

// Returns the widest angle between neighbors that have no aisle between them, or else 0.
fn widest_gap(row: SeatRow, aisles: [Angle]) -> Int {
  var widest = 0
  for i in 1..row.angles.size {
    (left, right) = (row.angles[i - 1], row.angles[i])
    if separation(left, right) > widest and side_of(left, aisles) == side_of(right, aisles) {
      widest = separation(left, right)
    }
  }

  widest
}

// `angles` is space to sort the seats by row, which saves allocating it for every small group.
fn is_together(part: [Place], close_angles: [Int], edit angles: List<List<Angle>>) -> Bool {
  proved require every place in part { is_same_part(place, part[0]) }
  proved require every j, later in part {
    every earlier in part[..j] { earlier.row != later.row or earlier.angle < later.angle }
  }

  claim result == every place in part { not is_cut_off(place, part, close_angles) }

  var front = part[0].row, back = part[0].row
  for at, place in part {
    invariant every seen in part[..at] { front <= seen.row <= back }
    invariant part.any(seen => seen.row == front) and part.any(seen => seen.row == back)

    front = min(front, place.row)
    back = max(back, place.row)
  }

  if front == back { return true }

  angles.grow_to(back - front + 1, [])
  for i in 0..back - front + 1 {
    invariant angles.size > back - front and every row in angles[..i] { row.is_empty() }

    angles[i].clear()
  }

  for at, place in part {
    invariant every seen in part[..at] { angles[seen.row - front].has(seen.angle) }
    invariant every i, row in angles[..back - front + 1] {
      row.is_sorted() and every angle in row {
        any seen in part[..at] { seen.row == front + i and seen.angle == angle }
      }
    }

    angles[place.row - front].push(place.angle)
  }

  for row in front..back {
    invariant part.any(seen => seen.row == row)
    invariant every place in part {
      place.row >= row or not is_cut_off(place, part, close_angles)
    }

    if not are_joined(angles[row - front], angles[row + 1 - front], close_angles[row]) {
      return false
    }
  }

  true
}

// Seats at the two ends of a ring or a wide horseshoe are close too, around the back of the hall.
fn are_joined(front: [Angle], back: [Angle], limit: Int) -> Bool {
  claim if front.is_sorted() and back.is_sorted() {
    result == any a in front {
      any b in back { separation(a, b) <= limit }
    }
  }

  if front.is_empty() or back.is_empty() { return false }

  furthest = max(front[front.size - 1] - back[0], back[back.size - 1] - front[0])
  any_close(front, back, limit) or full_turn - furthest <= limit
}

// Finds the groups that don't sit together. It looks only at who ended up where, so it doesn't
// matter which standard the search settled for, or whether it gave up.

import ./angles { Angle, separation }
import ./floor { Floor }
import ./reach { is_together, sits_together }
import ./sections { SeatRow, side_of }
import ./standards { close_angle, close_angle_along }
import ./sweep { Place, is_in_order }

// Returns the groups whose seats on some side of the aisles aren't together, in order.
pub fn groups_in_pieces(places: [Place], close_angles: [Int]) -> List<Int> {
  require places.is_sorted_by(place => place.side)
  proved require is_in_order(places)

  claim every group: Int {
    result.has(group) == is_in_pieces(group, places, close_angles)
  }

  var groups = List<Int>(), start = 0, scratch = List<List<Angle>>()
  for last, place in places {
    invariant 0 <= start <= last and (last < places.size or start == last)
    invariant last == places.size
      or every other in places[start..last] { is_same_part(other, places[last]) }
    invariant every before in places[..start] {
      every after in places[start..] { not is_same_part(before, after) }
    }

    invariant every group: Int {
      groups.has(group) == any seen in places[..start] {
        seen.group == group and not sits_together(part_of(seen, places), close_angles)
      }
    }

    if places.get(last + 1) is some(next)
        and next.group == place.group
        and next.side == place.side {
      continue
    }

    part = places[start..last + 1]
    prove every member in part { part_of(member, places) == part } by {
      part_is_whole(member, places, start, last + 1)
    }

    if not is_together(part, close_angles, edit scratch) and groups.last() != place.group {
      groups.push(place.group)
    }

    start = last + 1
  }

  groups
}

// On some side of the aisles, the group's seats don't sit together.
pub spec fn is_in_pieces(group: Int, places: [Place], close_angles: [Int]) -> Bool {
  any place in places {
    place.group == group and not sits_together(part_of(place, places), close_angles)
  }
}

pub spec fn part_of(place: Place, places: [Place]) -> [Place] {
  places.filter(other => is_same_part(other, place))
}

pub spec fn is_same_part(a: Place, b: Place) -> Bool { a.group == b.group and a.side == b.side }

proof fn part_is_whole(member: Place, places: [Place], start: Int, end: Int) {
  require 0 <= start <= end <= places.size
  require every i, other in places { is_same_part(other, member) == (start <= i < end) }
  claim part_of(member, places) == places[start..end]
}

// Returns the angles within which two seats are two spacings apart or less. The one for seats in
// the same row or adjoining rows is at the sum of their row numbers.
pub fn close_angles(
  rows: [SeatRow],
  aisles: [Angle],
  floor: Floor,
  diameter: F64,
  row_spacing: F64,
) -> List<Int> {
  gaps =
    rows.map(row => widest_gap(row, aisles + floor.places_reaching(row.radius, diameter / 2.0)))
  List.filled_by(2 * rows.size - 1, sum => {
    row = sum / 2
    if sum % 2 == 0 {
      close_angle_along(rows[row], gaps[row], row_spacing)
    } else {
      close_angle(rows[row], gaps[row], rows[row + 1], gaps[row + 1])
    }
  })
}

// Returns the widest angle between neighbors that have no obstacle between them, or else 0.
fn widest_gap(row: SeatRow, obstacles: [Angle]) -> Int {
  var widest = 0
  for i in 1..row.angles.size {
    (left, right) = (row.angles[i - 1], row.angles[i])
    if separation(left, right) > widest and side_of(left, obstacles) == side_of(right, obstacles) {
      widest = separation(left, right)
    }
  }

  widest
}

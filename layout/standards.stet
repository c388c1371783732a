// Says what a wedge has to be like: together, and with an edge that isn't too ragged.

import ./angles { Angle, full_turn, half_turn, margin_from_point, to_degrees }
import ./sections { SeatRow }

// From the strictest standard to the loosest. Each says how ragged an edge may be. The last three
// are for rows whose seats are far apart, as when many rows are asked for. `patience` is about how
// many times over the search may seat a section, before it settles for the next standard.
pub table Standard    | patience: Int {
  one_step            | 1
  two_steps           | 10
  two_seats           | 10
  // A seat that's alone in its row is in the middle of it, and may go to a group at either end.
  lone_seats_anywhere | 30
  // The same, and a group may also span two rows that have no close seats at all.
  far_rows_allowed    | 30
}

// If a place reaches a row, the gap between two seats may be that place, and no measure of a seat.
pub fn to_try(place_reaches_a_row: Bool) -> List<Standard> {
  Standard.all.filter(standard => not place_reaches_a_row or standard is :one_step | :two_steps)
}

// A standard, worked out as angles for the rows of one section.
pub data Limits {
  // For each row, how far a group's seats may be past the first seat that it leaves for others.
  leeways: List<Int>,
  // For each row but the last, how far from one of its seats a seat in the next row is still close.
  close_angles: List<Int>,
}

pub fn Standard.limits(self, rows: [SeatRow]) -> Limits {
  Limits {
    leeways: rows.map(row => @leeway(row)),
    close_angles: List.filled_by(rows.size - 1, row => {
      (front, back) = (rows[row], rows[row + 1])
      limit = close_angle(front, gap(front) else 0, back, gap(back) else 0)
      is_excused = self is :far_rows_allowed and not any_close(front.angles, back.angles, limit)
      if is_excused { full_turn } else { limit }
    }),
  }
}

fn Standard.leeway(self, row: SeatRow) -> Int {
  match self {
    :one_step => row.step
    :two_steps => 2 * row.step
    :two_seats => 2 * (gap(row) else row.step)
    :lone_seats_anywhere | :far_rows_allowed => 2 * (gap(row) else full_turn)
  }
}

// Seats in adjoining rows are close if they're within two spacings. Each row's gap is the angle
// between its neighbors, or 0 if it has none.
pub fn close_angle(front: SeatRow, front_gap: Int, back: SeatRow, back_gap: Int) -> Int {
  along_rows = max(neighbor_distance(front, front_gap), neighbor_distance(back, back_gap))
  two_spacings(max(back.radius - front.radius, along_rows), front, back)
}

// The same for two seats of one row, in a hall whose rows are `row_spacing` apart.
pub fn close_angle_along(row: SeatRow, row_gap: Int, row_spacing: F64) -> Int {
  // Neighbors that are only a few ticks apart could otherwise be parted by rounding.
  max(two_spacings(max(row_spacing, neighbor_distance(row, row_gap)), row, row), row_gap)
}

fn two_spacings(spacing: F64, front: SeatRow, back: SeatRow) -> Int {
  margin = margin_from_point(2.0 * spacing, front.radius, back.radius)
    else panic("the rows are no more than one spacing apart")

  // A margin is rounded up, by as much as two ticks.
  if margin == half_turn { full_turn } else { margin - 2 }
}

fn neighbor_distance(row: SeatRow, angle: Int) -> F64 {
  2.0 * row.radius * to_degrees(angle / 2).to_radians().sin()
}

// Returns the angle between neighbors, which only varies along a row that a place reaches.
pub fn gap(row: SeatRow) -> Int? {
  [first, second, ..] = row.angles else return none
  second - first
}

// Returns whether any angle in one sorted list is close to any in the other.
pub fn any_close(front: [Angle], back: [Angle], limit: Int) -> Bool {
  claim if result { has_close_pair(front, back, limit) }
  claim if back.is_sorted() { result == has_close_pair(front, back, limit) }

  front.any(angle => {
    nearest = back.get(back.partition_point(other => other < angle - limit))
    nearest is some(other) and other <= angle + limit
  })
}

pub spec fn has_close_pair(front: [Angle], back: [Angle], limit: Int) -> Bool {
  any a in front {
    any b in back { (a - b).abs() <= limit }
  }
}

// Works out how near two seats have to be to count as close, which is within two spacings.

import ./angles { Angle, full_turn, half_turn, margin_from_point, separation, to_degrees }
import ./floor { Floor }
import ./sections { SeatRow, side_of }

// The widest angles at which the seats of a hall are still close.
pub data Closeness {
  // For each row, between two of its own seats.
  along_row: List<Int>,
  // For each row but the last, between one of its seats and one in the row behind.
  to_next_row: List<Int>,
}

pub fn Closeness.of(
  rows: [SeatRow],
  aisles: [Angle],
  floor: Floor,
  diameter: F64,
  row_spacing: F64,
) -> Closeness {
  gaps =
    rows.map(row => widest_gap(row, aisles + floor.places_reaching(row.radius, diameter / 2.0)))
  Closeness {
    along_row: List.filled_by(rows.size, row => angle_along(rows[row], gaps[row], row_spacing)),
    to_next_row: List.filled_by(rows.size - 1, row => {
      angle_across(rows[row], gaps[row], rows[row + 1], gaps[row + 1])
    }),
  }
}

// The rows have to be the same or adjoining, and may be in either order.
pub fn Closeness.between(self, row: Size, other_row: Size) -> Int {
  if row == other_row { @along_row[row] } else { @to_next_row[min(row, other_row)] }
}

// What the claims mean by the angle for two rows. Seats are never close if there's a row between.
pub spec fn Closeness.limit_for(self, row: Int, other_row: Int) -> Int? {
  if other_row == row {
    @along_row.get(row)
  } else if other_row == row + 1 {
    @to_next_row.get(row)
  } else if other_row == row - 1 {
    @to_next_row.get(other_row)
  } else {
    none
  }
}

// Returns the widest angle between neighbors that have no obstacle between them, or else 0.
fn widest_gap(row: SeatRow, obstacles: [Angle]) -> Int {
  var widest = 0
  for i in 1..row.angles.size {
    (left, right) = (row.angles[i - 1], row.angles[i])
    if separation(left, right) > widest and side_of(left, obstacles) == side_of(right, obstacles) {
      widest = separation(left, right)
    }
  }

  widest
}

// Seats in adjoining rows are close if they're within two spacings. Each row's gap is the angle
// between its neighbors, or 0 if it has none.
pub fn angle_across(front: SeatRow, front_gap: Int, back: SeatRow, back_gap: Int) -> Int {
  along_rows = max(neighbor_distance(front, front_gap), neighbor_distance(back, back_gap))
  two_spacings(max(back.radius - front.radius, along_rows), front, back)
}

// The same for two seats of one row, in a hall whose rows are `row_spacing` apart.
fn angle_along(row: SeatRow, row_gap: Int, row_spacing: F64) -> Int {
  // Neighbors that are only a few ticks apart could otherwise be parted by rounding.
  max(two_spacings(max(row_spacing, neighbor_distance(row, row_gap)), row, row), row_gap)
}

fn two_spacings(spacing: F64, front: SeatRow, back: SeatRow) -> Int {
  margin = margin_from_point(2.0 * spacing, front.radius, back.radius)
    else panic("the rows are no more than one spacing apart")

  // A margin is rounded up, by as much as two ticks.
  if margin == half_turn { full_turn } else { margin - 2 }
}

fn neighbor_distance(row: SeatRow, angle: Int) -> F64 {
  2.0 * row.radius * to_degrees(angle / 2).to_radians().sin()
}

// Returns whether any angle in one sorted list is close to any in the other.
pub fn any_close(front: [Angle], back: [Angle], limit: Int) -> Bool {
  claim if result { has_close_pair(front, back, limit) }
  claim if back.is_sorted() { result == has_close_pair(front, back, limit) }

  front.any(angle => {
    nearest = back.get(back.partition_point(other => other < angle - limit))
    nearest is some(other) and other <= angle + limit
  })
}

pub spec fn has_close_pair(front: [Angle], back: [Angle], limit: Int) -> Bool {
  any a in front {
    any b in back { (a - b).abs() <= limit }
  }
}

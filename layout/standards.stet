// Says what a wedge has to be like: together, and with an edge that isn't too ragged.

import ./angles { full_turn }
import ./closeness { angle_across, any_close }
import ./sections { SeatRow }

// From the strictest standard to the loosest. Each says how ragged an edge may be. The last three
// are for rows whose seats are far apart, as when many rows are asked for. `patience` is about how
// many times over the search may seat a section, before it settles for the next standard.
pub table Standard    | patience: Int {
  one_step            | 1
  two_steps           | 10
  two_seats           | 10
  // A seat that's alone in its row is in the middle of it, and may go to a group at either end.
  lone_seats_anywhere | 30
  // The same, and a group may also span two rows that have no close seats at all.
  far_rows_allowed    | 30
}

// What a search is for, and the loosest standard that it may settle for.
pub table Purpose | loosest: Standard {
  // No place reaches a row, so all that can keep a group together is tried.
  open_rows       | :far_rows_allowed
  // The gap between two seats may be a reserved place, and is then no measure of a seat.
  beside_places   | :two_steps
  // This seating is only used if every group sits together, and one that spans far rows doesn't.
  labels_in_order | :lone_seats_anywhere
}

// Returns the standards to try, with the strictest first.
pub fn Purpose.standards(self) -> List<Standard> {
  Standard.all.filter(standard => Int(standard) <= Int(@loosest))
}

// A standard, worked out as angles for the rows of one section.
pub data Limits {
  // For each row, how far a group's seats may be past the first seat that it leaves for others.
  leeways: List<Int>,
  // For each row but the last, how far from one of its seats a seat in the next row is still close.
  to_next_row: List<Int>,
}

pub fn Standard.limits(self, rows: [SeatRow]) -> Limits {
  Limits {
    leeways: rows.map(row => @leeway(row)),
    to_next_row: List.filled_by(rows.size - 1, row => {
      (front, back) = (rows[row], rows[row + 1])
      limit = angle_across(front, gap(front) else 0, back, gap(back) else 0)
      is_excused = self is :far_rows_allowed and not any_close(front.angles, back.angles, limit)
      if is_excused { full_turn } else { limit }
    }),
  }
}

fn Standard.leeway(self, row: SeatRow) -> Int {
  match self {
    :one_step => row.step
    :two_steps => 2 * row.step
    :two_seats => 2 * (gap(row) else row.step)
    :lone_seats_anywhere | :far_rows_allowed => 2 * (gap(row) else full_turn)
  }
}

// Returns the angle between neighbors, which only varies along a row that a place reaches.
pub fn gap(row: SeatRow) -> Int? {
  [first, second, ..] = row.angles else return none
  second - first
}

// Keeps track of which seats of a section have been taken. Each row is taken from its start.

import ./sections { SeatRow }

// Stands for the next angle of a row that has no seats left. It's beyond any real one.
pub const no_seat = Int.max_value()

pub type Progress {
  pub readonly rows: [SeatRow],
  // The row of each seat that's been taken, in order.
  pub readonly order: List<Size>,
  // For each row, how many of its seats are taken, and the angle of the next.
  pub readonly taken: List<Size>,
  pub readonly next_angles: List<Int>,
}

pub fn Progress.new(rows: [SeatRow]) -> Progress {
  next_angles = rows.map(row => angle_at(row, 0))
  Progress { rows, order: [], taken: List.filled(rows.size, 0), next_angles }
}

// Returns the angle of the first free seat in any row. Every seat before that line is taken.
pub fn Progress.line(self) -> Int { @next_angles.min() else no_seat }

pub fn Progress.take_seat(edit self, row: Size) {
  @order.push(row)
  @taken[row] += 1
  @next_angles[row] = angle_at(@rows[row], @taken[row])
}

fn angle_at(row: SeatRow, number: Size) -> Int { row.angles.get(number) else no_seat }

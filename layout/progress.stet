// Keeps track of which seats of a section have been taken. Each row is taken from its start.

import ./angles { Angle }
import ./sections { SeatRow }

// Stands for the next angle of a row that has no seats left. It's beyond any real one.
pub const no_seat = Int.max_value()

// The lowest and highest rows in which a group has seats so far.
pub data RowSpan { front: Size, back: Size }

pub fn RowSpan.including(self, row: Size) -> RowSpan {
  RowSpan { front: min(@front, row), back: max(@back, row) }
}

pub type Progress {
  pub readonly rows: [SeatRow],
  // The row of each seat that's been taken, in order.
  pub readonly order: List<Size>,
  // For each row, how many of its seats are taken, and the angle of the next.
  pub readonly taken: List<Size>,
  pub readonly next_angles: List<Int>,
  // The work so far, including what was undone. Taking a seat counts as 1.
  pub effort: Int = 0,
}

pub fn Progress.new(rows: [SeatRow]) -> Progress {
  next_angles = rows.map(row => angle_at(row, 0))
  Progress { rows, order: [], taken: List.filled(rows.size, 0), next_angles }
}

// Returns the angle of the first free seat in any row. Every seat before that line is taken.
pub fn Progress.line(self) -> Int { @next_angles.min() else no_seat }

// Returns the angles of the last few seats that were taken in a row.
pub fn Progress.last_taken(self, row: Size, count: Size) -> [Angle] {
  @rows[row].angles[@taken[row] - count..@taken[row]]
}

pub fn Progress.take_seat(edit self, row: Size) {
  @effort += 1
  @order.push(row)
  @taken[row] += 1
  @next_angles[row] = angle_at(@rows[row], @taken[row])
}

// Frees the seats that were taken last, until only this many are taken.
pub fn Progress.undo_to(edit self, count: Size) {
  for row in @order.split_off(count) {
    @taken[row] -= 1
    @next_angles[row] = angle_at(@rows[row], @taken[row])
  }
}

// Returns whether the row's next seat is its last, while the rows on both sides have some left.
pub fn Progress.would_split(self, row: Size) -> Bool {
  @taken[row] == @rows[row].angles.size - 1 and @has_seat(row - 1) and @has_seat(row + 1)
}

fn Progress.has_seat(self, row: Int) -> Bool {
  @next_angles.get(row) is some(angle) and angle != no_seat
}

fn angle_at(row: SeatRow, number: Size) -> Int { row.angles.get(number) else no_seat }

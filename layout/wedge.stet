// Seats one group in a section, so that it sits together.

import ./progress { Progress, Reach, no_seat }
import ./sections { Part }
import ./standards { Limits, any_close }

// Grows a wedge from the earliest free seat. If that isn't within the limits, it tries again from
// the earliest in the rows that no try has reached. Returns false, and takes no seats, if none is.
pub fn seat_as_wedge(edit progress: Progress, part: Part, limits: Limits) -> Bool {
  row_count = progress.rows.size
  var was_reached = List.filled(row_count, false)
  for _ in 0..row_count {
    first_row = earliest_row(progress, 0, row_count, row => was_reached[row]) else break
    progress.take_seat(first_row)
    reach = grow(edit progress, part)
    if progress.order.size == part.end and is_within(limits, progress, part, reach) { return true }

    progress.undo_to(part.start)
    was_reached[reach.front..reach.back + 1].fill(true)
  }

  false
}

// Keeps taking the earliest seat in the part's rows or beside them, so it never skips a row. It
// stops short if there's none.
fn grow(edit progress: Progress, part: Part) -> Reach {
  first_row = progress.order[part.start]
  var reach = Reach { front: first_row, back: first_row }
  for _ in progress.order.size..part.end {
    (from, to) = (max(reach.front - 1, 0), min(reach.back + 2, progress.rows.size))
    row = earliest_row(progress, from, to, _ => false) else break
    progress.take_seat(row)
    reach = reach.including(row)
  }

  reach
}

// Returns the row in `from..to` whose next seat comes first. A row can't be used up while those on
// both sides have seats left, since the groups at the end of the section would have to skip it.
fn earliest_row(progress: Progress, from: Size, to: Size, is_excluded: fn(Size) -> Bool) -> Size? {
  var earliest: Size? = none, earliest_angle = no_seat
  for row in from..to {
    angle = progress.next_angles[row]
    if angle < earliest_angle and not is_excluded(row) and not progress.would_split(row) {
      earliest = row
      earliest_angle = angle
    }
  }

  earliest
}

// Checks the part that was seated last: its edge, and that each of its rows is close to the next.
fn is_within(limits: Limits, progress: Progress, part: Part, reach: Reach) -> Bool {
  var counts = List<Size>.filled(reach.back - reach.front + 1, 0)
  for row in progress.order[part.start..] { counts[row - reach.front] += 1 }

  line = progress.line()
  for row in reach.front..=reach.back {
    seats = progress.last_taken(row, counts[row - reach.front])
    if seats[seats.size - 1] - limits.leeways[row] >= line { return false }
    if row < reach.back {
      behind = progress.last_taken(row + 1, counts[row + 1 - reach.front])
      if not any_close(seats, behind, limits.close_angles[row]) { return false }
    }
  }

  true
}

// Seats one group in a section, so that it sits together.

import ./progress { Progress, Reach, no_seat }
import ./sections { Part }
import ./standards { Limits, any_close }

// Changes which seats a wedge prefers, so that another try comes out differently.
pub data Nudge {
  // For each row, how much later its seats count as being.
  delays: List<Int>,
  // Lets a row be used up while those on both sides have seats left. That seldom works, since the
  // groups at the end of the section then have to fit exactly on either side of it.
  may_split: Bool,
}

pub fn Nudge.straight(row_count: Size) -> Nudge {
  Nudge { delays: List.filled(row_count, 0), may_split: false }
}

// Grows a wedge from the earliest free seat. If that isn't within the limits, it tries again from
// the earliest in the rows that no try has reached. A part that already has seats is just finished.
// Returns false, and takes no seats, if it finds no wedge.
pub fn seat_as_wedge(edit progress: Progress, part: Part, limits: Limits, nudge: Nudge) -> Bool {
  (start, row_count) = (progress.order.size, progress.rows.size)
  var was_reached = List.filled(row_count, false)
  for _ in 0..(if start == part.start { row_count } else { 1 }) {
    if start == part.start {
      progress.take_seat(
        earliest_row(progress, nudge, 0, row_count, row => was_reached[row]) else break
      )
    }

    reach = grow(edit progress, part, nudge)
    if progress.order.size == part.end and is_within(limits, progress, part, reach) { return true }

    progress.undo_to(start)
    was_reached[reach.front..reach.back + 1].fill(true)
  }

  false
}

// Keeps taking the earliest seat in the part's rows or beside them, so it never skips a row. It
// stops short if there's none.
fn grow(edit progress: Progress, part: Part, nudge: Nudge) -> Reach {
  first_row = progress.order[part.start]
  var reach = Reach { front: first_row, back: first_row }
  for row in progress.order[part.start..] { reach = reach.including(row) }

  for _ in progress.order.size..part.end {
    (from, to) = (max(reach.front - 1, 0), min(reach.back + 2, progress.rows.size))
    row = earliest_row(progress, nudge, from, to, _ => false) else break
    progress.take_seat(row)
    reach = reach.including(row)
  }

  reach
}

// Returns the row in `from..to` whose next seat comes first.
fn earliest_row(
  progress: Progress,
  nudge: Nudge,
  from: Size,
  to: Size,
  is_excluded: fn(Size) -> Bool,
) -> Size? {
  var earliest: Size? = none, earliest_angle = no_seat
  for row in from..to {
    if progress.next_angles[row] == no_seat or is_excluded(row) { continue }

    angle = progress.next_angles[row] + nudge.delays[row]
    if angle < earliest_angle and (nudge.may_split or not progress.would_split(row)) {
      earliest = row
      earliest_angle = angle
    }
  }

  earliest
}

// Checks the part that was seated last: its edge, and that each of its rows is close to the next.
fn is_within(limits: Limits, progress: Progress, part: Part, reach: Reach) -> Bool {
  var counts = List<Size>.filled(reach.back - reach.front + 1, 0)
  for row in progress.order[part.start..] { counts[row - reach.front] += 1 }

  line = progress.line()
  for row in reach.front..=reach.back {
    seats = progress.last_taken(row, counts[row - reach.front])
    if seats[seats.size - 1] - limits.leeways[row] >= line { return false }
    if row < reach.back {
      behind = progress.last_taken(row + 1, counts[row + 1 - reach.front])
      if not any_close(seats, behind, limits.close_angles[row]) { return false }
    }
  }

  true
}

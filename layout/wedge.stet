// Seats one group in a section, so that it sits together.

import ./angles { Angle }
import ./closeness { any_close, has_close_pair }
import ./progress { Progress, RowSpan, no_seat }
import ./sections { Part }
import ./standards { Limits }

// Changes which seats a wedge prefers, so that another try comes out differently.
pub data Nudge {
  // For each row, how much later its seats count as being.
  delays: List<Int>,
  // Lets a row be used up while those on both sides have seats left. That seldom works, since the
  // groups at the end of the section then have to fit exactly on either side of it.
  may_split: Bool,
}

pub fn Nudge.straight(row_count: Size) -> Nudge {
  Nudge { delays: List.filled(row_count, 0), may_split: false }
}

// Returns the angle that the row's next seat counts as being at.
fn Nudge.next_angle(self, progress: Progress, row: Size) -> Int? {
  if progress.next_angles[row] == no_seat { return none }
  progress.next_angles[row] + @delays[row]
}

fn Nudge.allows(self, progress: Progress, row: Size) -> Bool {
  @may_split or not progress.would_split(row)
}

// Grows a wedge from the earliest free seat. If that isn't within the limits, it tries again from
// the earliest in the rows that no try has used. A part that already has seats is just finished.
// Returns false, and takes no seats, if it finds no wedge.
pub fn seat_as_wedge(edit progress: Progress, part: Part, limits: Limits, nudge: Nudge) -> Bool {
  claim if result {
    progress.order.size == part.end and is_wedge(limits, progress, part)
  }

  (start, row_count) = (progress.order.size, progress.rows.size)
  var was_tried = List.filled(row_count, false)
  for _ in 0..(if start == part.start { row_count } else { 1 }) {
    // Each try looks at every row, which is much quicker than taking a seat.
    progress.effort += row_count / 16
    if start == part.start {
      progress.take_seat(first_row(progress, nudge, was_tried) else break)
    }

    span = grow(edit progress, part, nudge)
    if progress.order.size == part.end and is_within(limits, progress, part, span) { return true }

    progress.undo_to(start)
    was_tried[span.front..span.back + 1].fill(true)
  }

  false
}

fn first_row(progress: Progress, nudge: Nudge, was_tried: [Bool]) -> Size? {
  var earliest: Size? = none, earliest_angle = no_seat
  for row in 0..was_tried.size {
    angle = nudge.next_angle(progress, row) else continue
    if angle < earliest_angle and not was_tried[row] and nudge.allows(progress, row) {
      earliest = row
      earliest_angle = angle
    }
  }

  earliest
}

// Keeps taking the earliest seat in the part's rows or beside them, so it never skips a row. It
// stops short if there's none.
fn grow(edit progress: Progress, part: Part, nudge: Nudge) -> RowSpan {
  var span = RowSpan { front: progress.order[part.start], back: progress.order[part.start] }
  for row in progress.order[part.start..] { span = span.including(row) }

  var offers = Offers { queue: Heap(), is_queued: List.filled(progress.rows.size, false) }
  offers.add_around(span, progress, nudge)
  for _ in progress.order.size..part.end {
    row = offers.pop_earliest() else break
    progress.take_seat(row)
    span = span.including(row)
    offers.add_around(RowSpan { front: row, back: row }, progress, nudge)
  }

  span
}

// The rows that a wedge may take its next seat from, each with that seat's angle.
type Offers { queue: Heap<(Int, Size)>, is_queued: List<Bool> }

fn Offers.add_around(edit self, rows: RowSpan, progress: Progress, nudge: Nudge) {
  for row in max(rows.front - 1, 0)..min(rows.back + 2, @is_queued.size) {
    angle = nudge.next_angle(progress, row) else continue
    if not @is_queued[row] and nudge.allows(progress, row) {
      @queue.push((angle, row), (a, b) => a < b)
      @is_queued[row] = true
    }
  }
}

fn Offers.pop_earliest(edit self) -> Size? {
  (_, row) = try @queue.pop((a, b) => a < b)
  @is_queued[row] = false
  row
}

// Checks the part that was seated last: its edge, and that each of its rows is close to the next.
fn is_within(limits: Limits, progress: Progress, part: Part, span: RowSpan) -> Bool {
  claim if result { is_wedge(limits, progress, part) }

  var counts = List<Size>.filled(span.back - span.front + 1, 0)
  for at, row in progress.order[part.start..] {
    invariant every seen in progress.order[part.start..][..at] { span.front <= seen <= span.back }
    invariant every i, count in counts {
      count == progress.order[part.start..][..at].count(seen => seen == span.front + i)
    }

    counts[row - span.front] += 1
  }

  line = progress.line()
  for row in span.front..span.back + 1 {
    invariant every passed in span.front..row {
      keeps_edge(limits, progress, part, passed)
        and (passed == span.back or joins_next(limits, progress, part, passed))
    }

    seats = progress.last_taken(row, counts[row - span.front])
    if seats[seats.size - 1] - limits.leeways[row] >= line { return false }
    if row < span.back {
      behind = progress.last_taken(row + 1, counts[row + 1 - span.front])
      if not any_close(seats, behind, limits.to_next_row[row]) { return false }
    }
  }

  true
}

// In each of the part's rows, it isn't too far past any free seat. Each but the last has a seat
// close to one of the part's in the next row, so none is skipped.
pub spec fn is_wedge(limits: Limits, progress: Progress, part: Part) -> Bool {
  part.start <= progress.order.size and every row in progress.order[part.start..] {
    keeps_edge(limits, progress, part, row)
      and (progress.order[part.start..].all(other => other <= row)
        or joins_next(limits, progress, part, row))
  }
}

spec fn keeps_edge(limits: Limits, progress: Progress, part: Part, row: Int) -> Bool {
  seats_in(progress, part, row).last() is some(last)
    and limits.leeways.get(row) is some(leeway)
    and every free in progress.next_angles { last - free < leeway }
}

spec fn joins_next(limits: Limits, progress: Progress, part: Part, row: Int) -> Bool {
  limits.to_next_row.get(row) is some(limit)
    and has_close_pair(seats_in(progress, part, row), seats_in(progress, part, row + 1), limit)
}

// The angles of the seats that the part took in a row.
spec fn seats_in(progress: Progress, part: Part, row: Int) -> [Angle] {
  if part.start > progress.order.size { return [] }

  count = progress.order[part.start..].count(each => each == row)
  seats = progress.rows.get(row) else return []
  taken = progress.taken.get(row) else return []
  if count <= taken <= seats.angles.size { seats.angles[taken - count..taken] } else { [] }
}

// Gives the seats to the groups, by sweeping a line clockwise across the rows.

import ./angles { Angle }
import ./progress { Progress, RowSpan, no_seat }
import ./sections { Part, SeatRow, Section, divide, side_of }
import ./standards { Purpose }
import ./together { seat_together }
import ./wedge { Nudge, seat_as_wedge }

// A seat that has been given to a group. Its number is its index in its row, and its side is the
// number of aisles that come before it.
pub data TakenSeat { group: Size, row: Size, number: Size, angle: Angle, side: Size }

// No group crosses an aisle until all the seats before it are taken. The rows need exactly one seat
// for everyone.
pub fn sweep(
  rows: [SeatRow],
  head_counts: [Size],
  aisles: [Angle],
  place_reaches_a_row: Bool,
) -> List<TakenSeat> {
  claim is_seating(result, rows, head_counts, aisles)

  purpose: Purpose = if place_reaches_a_row { :beside_places } else { :open_rows }
  order = divide(rows, head_counts, aisles).flat_map(section => fill(section, purpose))
  take_seats(order, rows, head_counts, aisles)
}

// Each person in turn takes the first seat that's left in the row that `order` names. So whichever
// rows those are, the groups are in order in all of them.
pub fn take_seats(
  order: [Size],
  rows: [SeatRow],
  head_counts: [Size],
  aisles: [Angle],
) -> List<TakenSeat> {
  claim is_seating(result, rows, head_counts, aisles)

  var seats = List<TakenSeat>(), taken = List<Size>.filled(rows.size, 0)
  for group, head_count in head_counts {
    for seated in 0..head_count {
      invariant every seat in seats { seat.group <= group }
      invariant every row, count in taken { count == seats.count(seat => seat.row == row) }
      invariant every seat in seats { is_seat_of(seat, rows) and seat.number < taken[seat.row] }

      invariant is_in_order(seats)
      invariant seats.count(seat => seat.group == group) == seated

      row = order[seats.size]
      angle = rows[row].angles[taken[row]]
      seats.push(TakenSeat { group, row, number: taken[row], angle, side: side_of(angle, aisles) })
      taken[row] += 1
    }
  }

  seats
}

// Every group has its head count of the rows' seats, in order.
pub spec fn is_seating(
  seats: [TakenSeat],
  rows: [SeatRow],
  head_counts: [Size],
  aisles: [Angle],
) -> Bool {
  every group, head_count in head_counts { seats.count(seat => seat.group == group) == head_count }
    and seats.size == head_counts.sum()
    and is_in_order(seats)
    and every seat in seats { is_seat_of(seat, rows) }
    and every seat in seats { seat.side == side_of(seat.angle, aisles) }
}

// Groups come in order, and each row's seats are taken clockwise, numbered from 0.
pub spec fn is_in_order(seats: [TakenSeat]) -> Bool {
  every i, later in seats {
    later.number == seats[..i].count(earlier => earlier.row == later.row)
      and every earlier in seats[..i] {
        earlier.group <= later.group
          and (earlier.row != later.row
            or (earlier.number < later.number and earlier.angle < later.angle))
      }
  }
}

pub spec fn is_seat_of(seat: TakenSeat, rows: [SeatRow]) -> Bool {
  seat.row < rows.size and rows[seat.row].angles.get(seat.number) == seat.angle
}

// Returns the row of each of the section's seats, in the order that they're taken.
fn fill(section: Section, purpose: Purpose) -> List<Size> {
  for standard in purpose.standards() {
    if seat_together(section, standard) is some(order) { return order }
  }

  // Some group can't sit together, as when a reserved place is in its way. The others still may.
  limits = purpose.loosest.limits(section.rows)
  straight = Nudge.straight(section.rows.size)
  var progress = Progress.new(section.rows)
  for part in section.parts {
    if not seat_as_wedge(edit progress, part, limits, straight) {
      seat_near_line(edit progress, part)
    }
  }

  progress.order
}

// This always finds seats, with a straight edge, but they may be in pieces.
fn seat_near_line(edit progress: Progress, part: Part) {
  var span: RowSpan? = none
  for _ in part.start..part.end {
    row = next_row(progress, span)
    progress.take_seat(row)
    span = (span else RowSpan { front: row, back: row }).including(row)
  }
}

// Picks the row of a group's next seat. Going strictly by angle would scatter a small group from
// the front to the back. So any seat that's less than a step ahead of the line will do, and those
// beside the group's rows come first.
fn next_row(progress: Progress, span: RowSpan?) -> Size {
  line = progress.line()
  var best: (Size, Int, Size)? = none
  for index, angle in progress.next_angles {
    if angle == no_seat or angle - progress.rows[index].step >= line { continue }

    candidate = (rows_skipped(span, index), angle, index)
    if best is not some(other) or candidate < other { best = candidate }
  }

  (_, _, row) = best else panic("there's a seat for everyone")
  row
}

// Counts the rows between a group's rows and this one.
fn rows_skipped(span: RowSpan?, row: Size) -> Size {
  so_far = span else return 0
  max(max(so_far.front - row, row - so_far.back) - 1, 0)
}

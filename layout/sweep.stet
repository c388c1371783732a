// Gives the seats to the groups, by sweeping a line clockwise across the rows.

import ./angles { Angle }
import ./progress { Progress, Reach, no_seat }
import ./sections { Part, SeatRow, Section, divide, side_of }
import ./standards { Purpose }
import ./together { seat_together }
import ./wedge { Nudge, seat_as_wedge }

// A seat that has been given to a group. Its number is its index in its row, and its side is the
// number of aisles that come before it.
pub data Place { group: Size, row: Size, number: Size, angle: Angle, side: Size }

// No group crosses an aisle until all the seats before it are taken. The rows need exactly one seat
// for everyone.
pub fn sweep(
  rows: [SeatRow],
  head_counts: [Size],
  aisles: [Angle],
  place_reaches_a_row: Bool,
) -> List<Place> {
  claim is_seating(result, rows, head_counts, aisles)

  purpose: Purpose = if place_reaches_a_row { :beside_places } else { :open_rows }
  order = divide(rows, head_counts, aisles).flat_map(section => fill(section, purpose))
  take_seats(order, rows, head_counts, aisles)
}

// Each person in turn takes the first seat that's left in the row that `order` names. So whichever
// rows those are, the groups are in order in all of them.
pub fn take_seats(
  order: [Size],
  rows: [SeatRow],
  head_counts: [Size],
  aisles: [Angle],
) -> List<Place> {
  claim is_seating(result, rows, head_counts, aisles)

  var places = List<Place>(), taken = List<Size>.filled(rows.size, 0)
  for group, head_count in head_counts {
    for seated in 0..head_count {
      invariant every place in places { place.group <= group }
      invariant every row, count in taken { count == places.count(place => place.row == row) }
      invariant every place in places {
        is_seat_of(place, rows) and place.number < taken[place.row]
      }

      invariant is_in_order(places)
      invariant places.count(place => place.group == group) == seated

      row = order[places.size]
      angle = rows[row].angles[taken[row]]
      places.push(Place { group, row, number: taken[row], angle, side: side_of(angle, aisles) })
      taken[row] += 1
    }
  }

  places
}

// Every group has its head count of the rows' seats, in order.
pub spec fn is_seating(
  places: [Place],
  rows: [SeatRow],
  head_counts: [Size],
  aisles: [Angle],
) -> Bool {
  every group, head_count in head_counts {
    places.count(place => place.group == group) == head_count
  }
    and places.size == head_counts.sum()
    and is_in_order(places)
    and every place in places { is_seat_of(place, rows) }
    and every place in places { place.side == side_of(place.angle, aisles) }
}

// Groups come in order, and each row's seats are taken clockwise, numbered from 0.
pub spec fn is_in_order(places: [Place]) -> Bool {
  every i, later in places {
    later.number == places[..i].count(earlier => earlier.row == later.row)
      and every earlier in places[..i] {
        earlier.group <= later.group
          and (earlier.row != later.row
            or (earlier.number < later.number and earlier.angle < later.angle))
      }
  }
}

pub spec fn is_seat_of(place: Place, rows: [SeatRow]) -> Bool {
  place.row < rows.size and rows[place.row].angles.get(place.number) == place.angle
}

// Returns the row of each of the section's seats, in the order that they're taken.
fn fill(section: Section, purpose: Purpose) -> List<Size> {
  for standard in purpose.standards() {
    if seat_together(section, standard) is some(order) { return order }
  }

  // Some group can't sit together, as when a reserved place is in its way. The others still may.
  limits = purpose.loosest.limits(section.rows)
  straight = Nudge.straight(section.rows.size)
  var progress = Progress.new(section.rows)
  for part in section.parts {
    if not seat_as_wedge(edit progress, part, limits, straight) {
      seat_near_line(edit progress, part)
    }
  }

  progress.order
}

// This always finds seats, with a straight edge, but they may be in pieces.
fn seat_near_line(edit progress: Progress, part: Part) {
  var reach: Reach? = none
  for _ in part.start..part.end {
    row = next_row(progress, reach)
    progress.take_seat(row)
    reach = (reach else Reach { front: row, back: row }).including(row)
  }
}

// Picks the row of a group's next seat. Going strictly by angle would scatter a small group from
// the front to the back. So any seat that's less than a step ahead of the line will do, and those
// beside the group's rows come first.
fn next_row(progress: Progress, reach: Reach?) -> Size {
  line = progress.line()
  var best: (Size, Int, Size)? = none
  for index, angle in progress.next_angles {
    if angle == no_seat or angle - progress.rows[index].step >= line { continue }

    candidate = (rows_skipped(reach, index), angle, index)
    if best is not some(other) or candidate < other { best = candidate }
  }

  (_, _, row) = best else panic("there's a seat for everyone")
  row
}

// Counts the rows between a group's rows and this one.
fn rows_skipped(reach: Reach?, row: Size) -> Size {
  so_far = reach else return 0
  max(max(so_far.front - row, row - so_far.back) - 1, 0)
}

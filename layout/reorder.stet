// Gives the same seats out differently, when the sweep has left whole groups out of order. Each row
// is in order by itself, but where rows have few seats, one seat can take a group across the hall.

import ./angles { Angle }
import ./closeness { Closeness }
import ./exhaustive { try_every_seating }
import ./label_order { LabelOrder, most_lag }
import ./pieces { groups_in_pieces }
import ./sections { SeatRow, Section, divide }
import ./standards { Purpose }
import ./sweep { TakenSeat, is_in_order, is_seating, take_seats }
import ./together { seat_together }

// Returns a seating whose labels are in order and whose groups all sit together, if it finds one.
pub fn reorder(
  swept: [TakenSeat],
  rows: [SeatRow],
  head_counts: [Size],
  aisles: [Angle],
  closeness: Closeness,
) -> List<TakenSeat>? {
  claim if result is some(seats) { is_seating(seats, rows, head_counts, aisles) }

  sections = divide(rows, head_counts, aisles)
  wedges = take_seats(search_sections(swept, sections), rows, head_counts, aisles)
  if is_mended(wedges, closeness) { return wedges }

  order = try try_every_seating(swept, rows, sections, aisles, closeness)
  seats = take_seats(order, rows, head_counts, aisles)
  if is_mended(seats, closeness) { seats } else { none }
}

fn is_mended(seats: [TakenSeat], closeness: Closeness) -> Bool {
  proved require is_in_order(seats)

  label_order.are_in_order(seats) and groups_in_pieces(seats, closeness).is_empty()
}

// Returns the row of each seat in the order that they're taken. A section stays as it was if it's
// in order, or if no better way is found.
fn search_sections(swept: [TakenSeat], sections: [Section]) -> List<Size> {
  var order = List<Size>()
  for index, seats in swept.chunks_by(seat => seat.side) {
    found = if label_order.are_in_order(seats) { none } else { seat_in_order(sections[index]) }
    order.append(found else seats.map(seat => seat.row))
  }

  order
}

// The straightest edges come first, and then labels that don't lag at all.
fn seat_in_order(section: Section) -> List<Size>? {
  for standard in Purpose.labels_in_order.standards() {
    for lag in [0.0, most_lag] {
      if seat_together(section, standard, LabelOrder.new(lag)) is some(order) { return order }
    }
  }

  none
}

// Gives the same seats out differently, when the sweep has left whole groups out of order. Each row
// is in order by itself, but where rows have few seats, one seat can take a group across the hall.

import ./angles { Angle }
import ./closeness { Closeness }
import ./exhaustive { try_every_seating }
import ./label_order { LabelOrder, most_lag }
import ./pieces { groups_in_pieces }
import ./sections { SeatRow, Section, divide }
import ./standards { Purpose }
import ./sweep { Place, is_in_order, is_seating, take_seats }
import ./together { seat_together }

// Returns a seating whose labels are in order and whose groups all sit together, if it finds one.
pub fn reorder(
  swept: [Place],
  rows: [SeatRow],
  head_counts: [Size],
  aisles: [Angle],
  closeness: Closeness,
) -> List<Place>? {
  claim if result is some(places) { is_seating(places, rows, head_counts, aisles) }

  sections = divide(rows, head_counts, aisles)
  wedges = take_seats(search_sections(swept, sections), rows, head_counts, aisles)
  if is_mended(wedges, closeness) { return wedges }

  order = try try_every_seating(swept, rows, sections, aisles, closeness)
  places = take_seats(order, rows, head_counts, aisles)
  if is_mended(places, closeness) { places } else { none }
}

fn is_mended(places: [Place], closeness: Closeness) -> Bool {
  proved require is_in_order(places)

  label_order.are_in_order(places) and groups_in_pieces(places, closeness).is_empty()
}

// Returns the row of each seat in the order that they're taken. A section stays as it was if it's
// in order, or if no better way is found.
fn search_sections(swept: [Place], sections: [Section]) -> List<Size> {
  var order = List<Size>()
  for index, places in swept.chunks_by(place => place.side) {
    found = if label_order.are_in_order(places) { none } else { seat_in_order(sections[index]) }
    order.append(found else places.map(place => place.row))
  }

  order
}

// The straightest edges come first, and then labels that don't lag at all.
fn seat_in_order(section: Section) -> List<Size>? {
  for standard in Purpose.labels_in_order.standards() {
    for lag in [0.0, most_lag] {
      if seat_together(section, standard, LabelOrder.new(lag)) is some(order) { return order }
    }
  }

  none
}

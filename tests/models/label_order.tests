// Says whether labels are in order, and tries every seating to see if they could be. It shares no
// code with the package.

import seats { Hall, Layout, Seat }
import ./rules { angle_of, neighbor_distances, side_of, sits_together, too_ragged }

// No group's mean angle is more than 30 degrees before an earlier group's.
pub fn are_in_order(seats: [Seat]) -> Bool {
  angles = seats
    .chunks_by(seat => seat.group)
    .map(own => own.sum(seat => angle_of(seat.center)) / F64(own.size))
  for i, later in angles {
    if angles[..i].any(earlier => later < earlier - 30.0 - 1e-9) { return false }
  }

  true
}

// Tries every way to give out the layout's other seats, once these people have theirs. Returns
// whether one has its labels in order, with every group together and no edge too ragged.
pub fn would_do(seated: [Seat], hall: Hall, layout: Layout) -> Bool {
  aisles = hall.aisles + layout.group_aisles
  next = layout.seats.get(seated.size)
  var first_row = 0
  if seated.last() is some(last) and next?.group != last.group {
    spacings = neighbor_distances(hall, layout)
    parts = seated
      .filter(seat => seat.group == last.group)
      .group_by(seat => side_of(seat, aisles))
      .values()
    if not (are_in_order(seated)
        and parts.all(part => sits_together(part, hall, layout, spacings))) {
      return false
    }
  }

  person = next else return too_ragged(hall, Layout { ..layout, seats: seated }).is_empty()
  side = side_of(person, aisles)

  // A group takes its seats from front to back, so that no seating is tried twice.
  if seated.last() is some(last) and last.group == person.group and side_of(last, aisles) == side {
    first_row = last.row
  }

  layout.seats.any(seat => {
    seat.row >= first_row
      and seat.number == seated.count(taken => taken.row == seat.row)
      and side_of(seat, aisles) == side
      and would_do(seated + [Seat { ..seat, group: person.group }], hall, layout)
  })
}

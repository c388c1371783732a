// Chooses how far to close up the rows.

import ./chart { Chart, Venue }
import ./closing { close_up }
import ./seating { Setting }
import ./turning { turn_in }

// Closes up the rows as far as it can without parting a group. That's a risk beside a fixed aisle,
// where one row may give up its seats on the far side while the rows around it can't. The order of
// the labels never holds the rows back.
pub fn closed_chart(venue: Venue, spread: Setting) -> Chart {
  proved require venue.has_safe_rows() and venue.allows(spread)

  claim venue.seats_everyone(result)
  claim venue.keeps_margins(result)

  // Unless a place reaches a row, nobody is parted who would have sat together.
  claim if not venue.place_reaches_a_row() and venue.chart(spread) returns before {
    every group in result.groups_in_pieces { before.groups_in_pieces.has(group) }
  }

  seat_radius = venue.seat_kind.radius()
  closed = close_up(spread, venue.rows, venue.floor, seat_radius, fences: [])
  chart = venue.chart(closed)

  // Usually nobody is parted, which saves giving out the seats of the spread rows too.
  if venue.accepts(chart, [], needs_order: false) { return turn_in(venue, closed, chart) }

  unclosed = venue.chart(spread)
  if venue.accepts(chart, unclosed.groups_in_pieces, needs_order: false) {
    return turn_in(venue, closed, chart)
  }

  fenced = close_up(spread, venue.rows, venue.floor, seat_radius, venue.floor.fences())
  fenced_chart = venue.chart(fenced)
  if venue.accepts(fenced_chart, unclosed.groups_in_pieces, needs_order: false) {
    return turn_in(venue, fenced, fenced_chart)
  }

  unclosed
}

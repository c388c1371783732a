// Reads the package's answers, in forms that are easy to compare.

import seats { Group, Hall, Layout, arrange }
import ../models/rules { angle_of, step_of, strayings }

pub fn row_sizes(layout: Layout) -> List<Int> {
  List.filled_by(layout.row_radii.size, row => layout.seats.count(seat => seat.row == row))
}

// Returns the angles of a row's seats in clockwise order, to this many places.
pub fn angles_in(layout: Layout, row: Int, places: u8 = 2) -> List<F64> {
  layout.seats.filter(seat => seat.row == row).map(seat => angle_of(seat.center).round_to(places))
}

// Returns the words of the refusal, or nothing if the groups are seated.
pub fn refusal_of(groups: [Group], hall: Hall) -> Text {
  _ = arrange(groups, hall) catch problem { return "{problem}" }
  ""
}

// Returns how many steps a seat strays into a later group's wedge, at most.
pub fn raggedness(hall: Hall, layout: Layout) -> F64 {
  strayings(layout).map(((seat, strayed)) => strayed / step_of(seat, hall, layout)).max() else 0.0
}

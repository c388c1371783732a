// Tests that closing up leaves no groups out at the side, across empty floor from the rest.

import seats { Aisle, Hall, Layout, Point, Reserved }
import ../helpers/requests { aisles_between, closed_room }
import ../models/rules { angle_of, checked, distance }

fn angles_of(group: Int, layout: Layout) -> List<F64> {
  layout.seats.filter(seat => seat.group == group).map(seat => angle_of(seat.center).round_to(1))
}

// Seats two groups with an aisle between them, and expects their nearest seats to be this near.
fn seated_within(most: F64, head_counts: [Int], hall: Hall) -> Layout {
  layout = checked(aisles_between(head_counts), hall)
  (first, second) = (layout.seats[..head_counts[0]], layout.seats[head_counts[0]..])
  expect first.any(a => second.any(b => distance(a.center, b.center) <= most))
  expect layout.groups_in_pieces == []
  layout
}

test "a pair moves in beside a large group that a fixed aisle has spread out" {
  hall = Hall { ..closed_room, aisles: [Aisle { angle: 50.0, width: 1.0 }] }
  expect angles_of(0, seated_within(1.10, [2, 46], hall)) == [-48.0, -46.8]
}

test "the first group moves in as far as a fixed aisle" {
  hall = Hall { ..closed_room, aisles: [Aisle { angle: 25.0, width: 1.0 }] }
  layout = seated_within(1.51, [5, 3], hall)
  expect angles_of(0, layout) == [-53.2, -38.5, -23.8, -9.2, 5.5]
  expect angles_of(1, layout) == [44.5, 59.2, 73.8]
}

test "a pair on both sides of a thin aisle moves in past it, and then sits side by side" {
  aisles = [Aisle { angle: -40.0, width: 0.2 }, Aisle { angle: 10.0, width: 1.0 }]
  layout = seated_within(1.51, [2, 3], Hall { ..closed_room, aisles })
  expect angles_of(0, layout) == [-24.2, -9.5]
}

test "the first group moves in as far as a pillar" {
  reserved = [Reserved { center: Point.polar(10.0, 2.25), radius: 0.75 }]
  layout = seated_within(1.96, [2, 2], Hall { ..closed_room, reserved })
  expect angles_of(0, layout) == [-30.4, -15.7] and angles_of(1, layout) == [35.7, 50.4]
}

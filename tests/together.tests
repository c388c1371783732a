// Tests that every group sits together.

import seats { Aisle, Hall, Layout }
import ./rules { checked, groups_in_pieces, groups_of }

fn row_sizes(layout: Layout) -> List<Int> {
  List.filled_by(layout.row_radii.size, row => layout.seats.count(seat => seat.row == row))
}

test "the last two people sit together" {
  hall = Hall { radius: 100.0 }
  layout = checked(groups_of([38, 3, 2]), hall)
  expect row_sizes(layout) == [7, 9, 12, 15]
  expect groups_in_pieces(hall, layout) == []
}

test "small groups sit together at the end of a half circle" {
  hall = Hall { radius: 100.0 }
  layout = checked(groups_of([111, 4, 7, 4]), hall)
  expect row_sizes(layout) == [13, 16, 19, 23, 26, 29]
  expect groups_in_pieces(hall, layout) == []
}

test "small groups sit together in a deep hall" {
  hall = Hall { radius: 100.0 }
  layout = checked(groups_of([153, 143, 8, 4, 3]), hall)
  expect layout.row_radii.size == 10
  expect groups_in_pieces(hall, layout) == []
}

test "a thin wedge between large ones is in one piece" {
  hall = Hall { radius: 100.0 }
  layout = checked(groups_of([143, 6, 13, 137, 80, 141, 3, 46, 56, 8, 50]), hall)
  expect layout.row_radii.size == 14
  expect groups_in_pieces(hall, layout) == []
}

test "small groups sit together where a ring closes" {
  hall = Hall { radius: 100.0, opening: 360.0 }
  layout = checked(groups_of([9, 131, 4, 3]), hall)
  expect layout.row_radii.size == 5
  expect groups_in_pieces(hall, layout) == []
}

test "a small group sits together before its aisle" {
  var groups = groups_of([60, 6, 4, 70])
  groups[2].aisle_after = true
  hall = Hall { radius: 100.0 }
  layout = checked(groups, hall)
  expect layout.group_aisles.map(aisle => aisle.angle.round_to(6)) == [0.0]
  expect groups_in_pieces(hall, layout) == []
}

test "the few seats that a fixed aisle cuts off a group are together" {
  hall = Hall { radius: 100.0, aisles: [Aisle { angle: 0.0, width: 8.0 }] }
  layout = checked(groups_of([55, 6, 4, 75]), hall)
  expect layout.seats.count(seat => seat.group == 3 and seat.center.x < 0.0) == 5
  expect groups_in_pieces(hall, layout) == []
}

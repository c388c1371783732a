// Tests which groups are listed as in pieces when reserved places are in their way. `checked` also
// compares the list with its own measurements.

import seats { Aisle, Hall, Point, Reserved }
import ../helpers/requests { groups_of }
import ../models/rules { checked }

// Each place is its center's x and y, and its radius.
fn hall_with(places: [(F64, F64, F64)]) -> Hall {
  reserved = places.map(((x, y, radius)) => Reserved { center: Point { x, y }, radius })
  Hall { radius: 100.0, reserved }
}

test "a group with half its seats on each side of a large place is listed" {
  layout = checked(groups_of([30, 10, 30]), hall_with([(0.0, -70.0, 35.0)]))
  expect layout.seats.count(seat => seat.group == 1 and seat.center.x < 0.0) == 5
  expect layout.groups_in_pieces == [1]
}

test "a group is listed if one member is alone beyond a pillar" {
  layout = checked(groups_of([25, 4, 4, 16, 15, 11, 9]), hall_with([(55.0, -68.0, 11.0)]))
  expect layout.groups_in_pieces == [4]
}

test "a small group that two pillars part is listed" {
  hall = hall_with([(-61.0, -39.0, 13.0), (-25.0, -60.0, 14.0)])
  expect checked(groups_of([9, 5, 26]), hall).groups_in_pieces == [1]
}

test "a group that flows around a pillar is together" {
  expect checked(groups_of([40, 60, 40]), hall_with([(0.0, -70.0, 12.0)])).groups_in_pieces == []
}

test "a pillar parts a group in one row, unless the seats beside it are close" {
  (radius, listed) = each((20.0, true), (0.0, false))
  layout = checked(groups_of([12]), Hall { ..hall_with([(0.0, -90.0, radius)]), row_count: 1 })
  expect layout.seats.count(seat => seat.center.x < 0.0) == 6
  expect layout.groups_in_pieces == if listed { [0] } else { [] }
}

test "the halves of a group meet where a ring closes" {
  hall = Hall { ..hall_with([(0.0, -90.0, 20.0)]), opening: 360.0, row_count: 1 }
  expect checked(groups_of([30]), hall).groups_in_pieces == []
}

test "each side of a fixed aisle is judged alone, in a hall with a pillar" {
  hall = Hall { ..hall_with([(-60.0, -40.0, 5.0)]), aisles: [Aisle { angle: 0.0, width: 20.0 }] }
  layout = checked(groups_of([30, 10, 30]), hall)
  expect Set.of(layout.seats.filter(seat => seat.group == 1).map(seat => seat.center.x < 0.0)).size
    == 2
  expect layout.groups_in_pieces == []
}

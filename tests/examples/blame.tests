// Tests which problem a refusal names, when the request has several.

import seats { Aisle, Hall, Point, Reserved, arrange, capacity }
import ../helpers/requests { groups_of, room }
import ../models/rules { checked }

const all_bad = Hall {
  radius: -1.0,
  opening: 400.0,
  inner_ratio: 1.0,
  gap_ratio: -1.0,
  group_aisle_width: -1.0,
  aisles: [Aisle { angle: 0.0, width: -1.0 }],
  reserved: [Reserved { center: Point { x: 0.0, y: 0.0 }, radius: -1.0 }],
  chair_size: 0.0,
  row_spacing: 0.1,
  row_count: 0,
}

// Its opening is under a billionth of a degree.
const shut = Hall { radius: 100.0, opening: 1e-12 }

const aisle_outside = Aisle { angle: 1.0, width: 1.0 }

test "each refusal names the next bad number, as they're mended one at a time" {
  groups = groups_of([5])
  var hall = all_bad
  expect arrange(groups, hall) fails :bad_radius
  hall.radius = room.radius
  expect arrange(groups, hall) fails :bad_opening
  hall.opening = room.opening
  expect arrange(groups, hall) fails :bad_inner_ratio
  hall.inner_ratio = room.inner_ratio
  expect arrange(groups, hall) fails :bad_gap_ratio
  hall.gap_ratio = room.gap_ratio
  expect arrange(groups, hall) fails :bad_group_aisle_width
  hall.group_aisle_width = room.group_aisle_width
  expect arrange(groups, hall) fails :bad_aisle(0)
  hall.aisles = room.aisles
  expect arrange(groups, hall) fails :bad_reserved(0)
  hall.reserved = room.reserved
  expect arrange(groups, hall) fails :bad_chair_size
  hall.chair_size = room.chair_size
  expect arrange(groups, hall) fails :bad_row_spacing
  hall.row_spacing = room.row_spacing
  expect arrange(groups, hall) fails :bad_row_count
  hall.row_count = room.row_count
  _ = checked(groups, hall)
}

test "the head counts are blamed before the hall" {
  expect arrange(groups_of([-1]), all_bad) fails :negative_head_count(0)
  expect arrange(groups_of([0]), all_bad) fails :no_seats
}

test "a hall with next to no opening has no room, whatever its aisles and row count" {
  hall = each(Hall { ..shut, aisles: [aisle_outside] }, Hall { ..shut, row_count: 0 })
  expect arrange(groups_of([1]), hall) fails :no_room
  expect capacity(hall) fails :no_chair_size
}

test "with chairs, its aisles and row count are blamed first" {
  hall = Hall { ..shut, chair_size: 5.0 }
  expect arrange(groups_of([1]), Hall { ..hall, aisles: [aisle_outside] }) fails :bad_aisle(0)
  expect arrange(groups_of([1]), Hall { ..hall, row_count: 0 }) fails :bad_row_count
}

test "its own measures are blamed first, with chairs or without" {
  hall = Hall { ..shut, group_aisle_width: -1.0, chair_size: each(none, F64(5.0)) }
  expect arrange(groups_of([1]), hall) fails :bad_group_aisle_width
  expect capacity(hall) fails :bad_group_aisle_width
}

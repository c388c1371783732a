// Tests rows that are closed up.

import seats { Aisle, Hall, Layout, Point, Reserved, arrange, capacity }
import ../helpers/answers { angles_in, row_sizes }
import ../helpers/requests { aisles_between, closed_room, groups_of, room }
import ../models/rules { angle_of, checked, distance }

// Each row is its number of seats and the angle of its last.
fn expect_rows(layout: Layout, rows: [(Int, F64)], apart: F64 = 0.575) {
  expect row_sizes(layout) == rows.map(row => row.0)
  for row, (count, last) in rows {
    expect angles_in(layout, row)[0] == -last and angles_in(layout, row)[count - 1] == last

    seats = layout.seats.filter(seat => seat.row == row)
    for i in 1..count {
      expect distance(seats[i - 1].center, seats[i].center).is_near(apart, 8e-9)
    }
  }
}

test "five singers sit side by side, and their labels and bounds follow them" {
  layout = checked(groups_of([2, 3]), closed_room)
  expect layout.row_radii == [2.25] and layout.seats.map(seat => seat.group) == [0, 0, 1, 1, 1]
  expect angles_in(layout, 0) == [-29.36, -14.68, 0.0, 14.68, 29.36]
  expect layout.labels[0].angle.round_to(2) == -22.02

  box = layout.bounds
  expect [box.left, box.right, box.top, box.bottom].map(side => side.round_to(3))
    == [-1.353, 1.353, -2.5, -1.711]
}

test "rows are spread from end to end unless the hall asks" {
  expect angles_in(checked(groups_of([2, 3]), room), 0) == [-83.62, -41.81, 0.0, 41.81, 83.62]
}

test "thirteen singers are closed up in two rows" {
  expect_rows(checked(groups_of([4, 3, 3, 3]), closed_room), [(5, 29.36), (8, 34.46)])
}

test "a choir of 85 is closed up in five rows" {
  layout = checked(groups_of([26, 22, 15, 22]), closed_room)
  expect_rows(layout, [(9, 58.73), (13, 59.08), (17, 59.27), (21, 59.39), (25, 59.47)])
}

test "a full room is closed up too, and holds no more" {
  expect_rows(checked(groups_of([162]), closed_room), [
    (12, 80.75),
    (18, 83.69),
    (24, 85.2),
    (30, 86.11),
    (36, 86.72),
    (42, 87.17),
  ])

  expect capacity(closed_room) == 162
  expect arrange(groups_of([163]), closed_room) fails :only_room_for(162)
}

test "rows that were asked for keep their seats, and a lone seat is in the middle" {
  layout = checked(groups_of([16]), Hall { ..closed_room, row_count: 5 })
  expect_rows(layout, [(2, 7.34), (2, 4.92), (3, 7.41), (4, 8.91), (5, 9.91)])
  expect_rows(checked(groups_of([1]), closed_room), [(1, 0.0)])
}

test "a ring's spare floor is at the bottom" {
  expect_rows(checked(groups_of([10]), Hall { ..closed_room, opening: 360.0 }), [(10, 66.07)])
}

test "seats with no chair size are closed up, and keep their size" {
  (groups, hall) = (groups_of([6, 4]), Hall { radius: 100.0, row_count: 3 })
  layout = checked(groups, Hall { ..hall, close_up: true })
  expect layout.seat_diameter == arrange(groups, hall).seat_diameter

  apart = layout.seat_diameter * 1.15
  expect layout.seat_diameter.round_to(3) == 19.697 and apart.round_to(3) == 22.652
  expect_rows(layout, [(2, 14.63), (3, 19.32), (5, 28.87)], apart)
}

fn with_aisle(angle: F64) -> Hall {
  Hall { ..closed_room, aisles: [Aisle { angle, width: 1.0 }] }
}

// The pillar is in the front row.
fn with_pillar(angle: F64) -> Hall {
  Hall { ..closed_room, reserved: [Reserved { center: Point.polar(angle, 2.25), radius: 0.2 }] }
}

test "a row is centered if an aisle or a pillar is off to one side, though seats were beyond it" {
  hall = each(with_aisle(55.0), with_pillar(55.0))
  expect angles_in(arrange(groups_of([2, 3]), Hall { ..hall, close_up: false }), 0)[4] > 55.0
  expect_rows(checked(groups_of([2, 3]), hall), [(5, 29.36)])
}

test "a row is centered if a pillar that grazes it fits between two seats, or beside the last" {
  reserved = [Reserved { center: Point.polar(each(6.0, 35.0), 2.68), radius: 0.2 }]
  expect_rows(checked(groups_of([2, 3]), Hall { ..closed_room, reserved }), [(5, 29.36)])
}

test "a row shifts aside if its end would overlap a pillar" {
  expect angles_in(checked(groups_of([2, 3]), with_pillar(35.0)), 0)
    == [-35.21, -20.53, -5.84, 8.84, 23.52]
}

test "a row closes up to both sides of an aisle down the middle, and an odd seat goes clockwise" {
  expect angles_in(checked(groups_of([2, 3]), with_aisle(0.0)), 0)
    == [-34.15, -19.47, 19.47, 34.15, 48.84]
}

test "an aisle that follows a group moves in with the seats" {
  layout = checked(aisles_between([1, 4]), Hall { ..closed_room, group_aisle_width: 1.0 })
  expect angles_in(layout, 0) == [-41.49, -2.55, 12.13, 26.81, 41.49]
  expect layout.group_aisles.map(aisle => aisle.angle.round_to(2)) == [-22.02]
}

test "an aisle that fits in the gap leaves a row as it would be with none" {
  layout = checked(aisles_between([1, 3, 1]), Hall { ..closed_room, group_aisle_width: 0.05 })
  expect_rows(layout, [(5, 29.36)])
}

test "a ring's blocs close up at the top, and its closing aisle stays at the bottom" {
  layout =
    checked(aisles_between([3, 3]), Hall { ..closed_room, opening: 360.0, group_aisle_width: 1.0 })
  expect angles_in(layout, 0) == [-48.84, -34.15, -19.47, 19.47, 34.15, 48.84]
  expect layout.group_aisles.map(aisle => aisle.angle.round_to(2)) == [0.0, 180.0]
}

test "sections with aisles between them close up toward the middle" {
  layout = checked(aisles_between([4, 3, 3, 3]), closed_room)
  expect row_sizes(layout) == row_sizes(arrange(aisles_between([4, 3, 3, 3]), room))

  angles = layout.seats.map(seat => angle_of(seat.center).round_to(2)).sorted()
  expect angles[0] == -angles[12] and angles[12] < 60.0
}

// Returns how many seats each row has beyond an angle.
fn seats_beyond(layout: Layout, angle: F64) -> List<Int> {
  List.filled_by(layout.row_radii.size, row => angles_in(layout, row).count(each => each > angle))
}

// The middle row has room for its eight on the near side, which would strand two beyond the aisle.
test "seats keep to their side of a fixed aisle, if crossing it would leave a group in pieces" {
  layout = checked(groups_of([25]), with_aisle(35.0))
  spread = arrange(groups_of([25]), Hall { ..with_aisle(35.0), close_up: false })
  expect seats_beyond(layout, 35.0) == seats_beyond(spread, 35.0)
  expect angles_in(layout, 1).all(angle => angle.abs() < 60.0)
}

test "groups still sit together beside a fixed aisle, with no chair size" {
  (head_count, angle, width) = each((20, 55.0, 10.0), (40, 65.0, 5.0), (67, 70.0, 10.0))
  hall = Hall { radius: 100.0, aisles: [Aisle { angle, width }], close_up: true }
  _ = checked(groups_of([head_count]), hall)
}

// Lone seats along the edge of so wide an aisle wouldn't be close to each other.
test "rows stay spread out if closing them up either way would leave a group in pieces" {
  hall = Hall {
    radius: 100.0,
    inner_ratio: 0.0,
    group_aisle_width: 20.0,
    row_count: 9,
    chair_size: 3.0,
  }

  groups = aisles_between([2, 7])
  expect checked(groups, Hall { ..hall, close_up: true }) == arrange(groups, hall)
}

test "rows are closed up beside a place that reaches them, even if that parts a group" {
  hall = Hall { ..room, reserved: [Reserved { center: Point.polar(0.0, 2.25), radius: 1.0 }] }
  spread = checked(groups_of([4]), hall)
  expect angles_in(spread, 0, places: 1) == [-83.6, -32.3, 32.3, 83.6]
  expect spread.groups_in_pieces == []

  closed = checked(groups_of([4]), Hall { ..hall, close_up: true })
  expect angles_in(closed, 0, places: 1) == [-46.9, -32.3, 32.3, 46.9]
  expect closed.groups_in_pieces == [0]
}

// Tests reserved places that reach no row, such as a conductor's podium.

import seats { Aisle, Hall, Point, Reserved, arrange }
import ../helpers/answers { angles_in }
import ../helpers/requests { groups_of, room }
import ../models/rules { checked }

const podium = Reserved { center: Point { x: 0.0, y: 0.0 }, radius: 0.5 }

test "a podium doesn't part a group that's closed up beside an aisle" {
  hall = Hall { ..room, close_up: true, aisles: [Aisle { angle: 35.0, width: 1.0 }] }
  layout = checked(groups_of([25]), Hall { ..hall, reserved: [podium] })
  expect layout.groups_in_pieces == []
  expect angles_in(layout, 0, places: 1) == [-28.5, -13.8, 0.8, 15.5, 54.5, 69.2]
  expect layout == arrange(groups_of([25]), hall)
}

test "a podium doesn't part a group in sparse rows" {
  hall = Hall { radius: 12.0, inner_ratio: 0.1, gap_ratio: 0.0, row_count: 5 }
  layout = checked(groups_of([4, 2]), Hall { ..hall, reserved: [podium] })
  expect layout.groups_in_pieces == []
  expect layout.seats.filter(seat => seat.group == 1).map(seat => seat.row).sorted() == [0, 1]
  expect layout == arrange(groups_of([4, 2]), hall)
}

test "a place that only touches the front row doesn't reach it" {
  hall = Hall {
    radius: 100.0,
    opening: 360.0,
    inner_ratio: 0.08,
    gap_ratio: 0.0,
    chair_size: 1.0,
    row_count: 3,
  }

  reserved = [Reserved { center: Point { x: 4.0, y: 0.0 }, radius: 4.0 }]
  expect checked(groups_of([2, 2]), Hall { ..hall, reserved }) == arrange(groups_of([2, 2]), hall)
}

test "nor does a podium that fills the open floor" {
  hall = Hall { ..room, close_up: true, aisles: [Aisle { angle: 35.0, width: 1.0 }] }
  reserved = [Reserved { ..podium, radius: 2.0 }]
  expect checked(groups_of([25]), Hall { ..hall, reserved }) == arrange(groups_of([25]), hall)
}

test "a place beyond the opening counts if it's on a row's circle, and otherwise doesn't" {
  hall = Hall { ..room, close_up: true, aisles: [Aisle { angle: 35.0, width: 1.0 }] }
  on_row = Reserved { center: Point.polar(180.0, 3.35), radius: 0.2 }
  layout = checked(groups_of([25]), Hall { ..hall, reserved: [on_row] })
  expect angles_in(layout, 0, places: 1) == [-43.2, -28.5, -13.8, 0.8, 15.5, 54.5]
  expect layout.groups_in_pieces == [0]

  behind_rows = Reserved { ..on_row, center: Point.polar(180.0, 7.0) }
  expect checked(groups_of([25]), Hall { ..hall, reserved: [behind_rows] })
    == arrange(groups_of([25]), hall)
}

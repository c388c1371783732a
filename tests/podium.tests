// Tests reserved places that reach no row, such as a conductor's podium.

import seats { Aisle, Hall, Point, Reserved, arrange }
import ./chairs { room }
import ./closing { angles_in }
import ./rules { checked, groups_of }

const podium = Reserved { center: Point { x: 0.0, y: 0.0 }, radius: 0.5 }

test "a podium doesn't part a group that's closed up beside an aisle" {
  hall = Hall { ..room, close_up: true, aisles: [Aisle { angle: 35.0, width: 1.0 }] }
  layout = checked(groups_of([25]), Hall { ..hall, reserved: [podium] })
  expect layout.groups_in_pieces == []
  expect angles_in(layout, 0).map(angle => angle.round_to(1))
    == [-28.5, -13.8, 0.8, 15.5, 54.5, 69.2]
  expect layout == arrange(groups_of([25]), hall)
}

test "a podium doesn't part a group in sparse rows" {
  hall = Hall { radius: 12.0, inner_ratio: 0.1, gap_ratio: 0.0, row_count: 5 }
  layout = checked(groups_of([4, 2]), Hall { ..hall, reserved: [podium] })
  expect layout.groups_in_pieces == []
  expect layout.seats.filter(seat => seat.group == 1).map(seat => seat.row).sorted() == [0, 1]
  expect layout == arrange(groups_of([4, 2]), hall)
}

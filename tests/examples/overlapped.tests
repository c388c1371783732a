// Tests which of the aisles that follow groups are listed as overlapped by a reserved place.

import seats { Aisle, Hall, Layout, Point, Reserved }
import ../helpers/answers { row_sizes }
import ../helpers/requests { aisles_between, place_at, room }
import ../models/rules { checked }

fn two_forties(reserved: [Reserved]) -> Layout {
  checked(aisles_between([40, 40]), Hall { ..room, reserved })
}

test "an aisle that runs into a pillar stays where it is, and is listed" {
  layout = two_forties([place_at(0.0, 4.45, 0.4)])
  expect layout.row_radii.map(radius => radius.round_to(9)) == [2.25, 3.35, 4.45, 5.55, 6.65]
  expect row_sizes(layout) == [8, 12, 16, 20, 24]
  expect layout.group_aisles == [Aisle { angle: 0.0, width: 0.4 }]
  expect layout.overlapped_aisles == [0]
}

test "it isn't listed for a place that's beside it, behind the last row or before the first" {
  place = each(place_at(45.0, 4.45, 0.4), place_at(0.0, 7.5, 0.4), place_at(0.0, 0.0, 2.0))
  expect two_forties([place]).overlapped_aisles == []
}

test "a place that only touches an aisle's side or end isn't listed, and one a hair larger is" {
  (x, y) = each((0.3, -3.9), (-0.3, -3.9), (0.0, -2.15), (0.0, -6.75), (0.26, -6.73))
  (radius, listed) = each((0.1, false), (0.1 + 1e-8, true))
  layout = two_forties([Reserved { center: Point { x, y }, radius }])
  expect layout.overlapped_aisles == if listed { [0] } else { [] }
}

test "an aisle is listed once, for places that are between the rows or have no size" {
  reserved = [place_at(0.0, 3.9, each(0.0, 0.1)), place_at(0.0, 5.0, 0.0)]
  expect two_forties(reserved).overlapped_aisles == [0]
}

test "the aisle where a ring closes is listed too" {
  hall = Hall { ..room, opening: 360.0, reserved: [place_at(180.0, 2.8, 0.1)] }
  expect checked(aisles_between([40, 40]), hall).overlapped_aisles == [1]
}

test "aisles are listed in their own order, and no longer once closing up has moved them clear" {
  reserved = [place_at(45.0, 3.9, 0.2), place_at(-45.0, 3.9, 0.2)]
  (close_up, angle, listed): (Bool, F64, List<Int>) = each((false, 47.4, [0, 2]), (true, 37.8, []))
  layout = checked(aisles_between([20, 20, 20, 20]), Hall { ..room, reserved, close_up })
  expect layout.group_aisles.map(aisle => aisle.angle.round_to(1)) == [-angle, 0.0, angle]
  expect layout.overlapped_aisles == listed
}

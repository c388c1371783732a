// Tests which of the aisles that follow groups are listed as overlapped by a reserved place.

import seats { Aisle, Hall, Layout, Point, Reserved }
import ./chairs { room, row_sizes, with_aisles }
import ./rules { checked }

fn place_at(angle: F64, distance: F64, radius: F64) -> Reserved {
  Reserved { center: Point.polar(angle, distance), radius }
}

fn two_forties(reserved: [Reserved]) -> Layout {
  checked(with_aisles([40, 40]), Hall { ..room, reserved })
}

test "an aisle that runs into a pillar stays where it is, and is listed" {
  layout = two_forties([place_at(0.0, 4.45, 0.4)])
  expect layout.row_radii.map(radius => radius.round_to(9)) == [2.25, 3.35, 4.45, 5.55, 6.65]
  expect row_sizes(layout) == [8, 12, 16, 20, 24]
  expect layout.group_aisles == [Aisle { angle: 0.0, width: 0.4 }]
  expect layout.overlapped_aisles == [0]
}

test "it isn't listed for a place that's beside it, behind the last row or before the first" {
  place = each(place_at(45.0, 4.45, 0.4), place_at(0.0, 7.5, 0.4), place_at(0.0, 0.0, 2.0))
  expect two_forties([place]).overlapped_aisles == []
}

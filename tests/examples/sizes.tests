// Compares the seat sizes of a few hard halls with the plain model in models/sizes.tests.

import seats { Group, Hall, Point, Reserved, arrange }
import ../helpers/requests { groups_of }
import ../models/sizes { expect_largest, has_room }

// The place covers the hall from 49.5 to 96.5 from the center. Only sizes from about 3.88 to 4.006
// take a 14th row past it while still fitting between the walls.
test "a size that only fits in a narrow range, past a reserved place, gets no needless row" {
  groups = [Group { name: "one", head_count: 1 }]
  reserved = [Reserved { center: Point { x: 0.0, y: -73.0 }, radius: 23.5 }]
  hall = Hall { radius: 100.0, opening: 5.0, inner_ratio: 0.0, gap_ratio: 0.0, reserved }
  layout = arrange(groups, hall)
  expect layout.seat_diameter.is_near(4.006, 0.001) and layout.row_radii.size == 14
  expect has_room(groups, hall, 14, layout.seat_diameter)
}

test "100,000 seats get 175 rows, and the same size if those are asked for" {
  row_count: Int? = each(none, 175)
  layout = arrange(groups_of([100_000]), Hall { radius: 100.0, row_count })
  expect layout.row_radii.size == 175 and layout.seat_diameter.round_to(5) == 0.32273
}

test "a million seats are as large as they can be, in hundreds of rows or in thousands" {
  set_time_limit(120s)
  hall = each(
    Hall { radius: 100.0, reserved: [Reserved { center: Point.polar(20.0, 70.0), radius: 20.0 }] },
    Hall { radius: 100.0, opening: 1.0, inner_ratio: 0.0 },
  )

  _ = expect_largest(groups_of([1_000_000]), hall)
}

// Tests how many people a room with chairs holds.

import seats { Aisle, Hall, Point, Reserved, arrange, capacity }
import ../helpers/answers { refusal_of }
import ../helpers/requests { aisles_between, arena, choir, cluttered_room, groups_of, room, stage }
import ../models/rules { checked, distance }

test "a capacity counts every row that there's depth for, or those that were asked for" {
  expect capacity(room) == 162
  expect List.filled_by(6, row => capacity(Hall { ..room, row_count: row + 1 }))
    == [12, 30, 54, 84, 120, 162]
  expect capacity(arena) == 254_616
}

test "a capacity allows for fixed aisles and reserved places" {
  expect capacity(cluttered_room) == 148
  expect capacity(Hall { ..room, reserved: [stage] }) == 132
}

test "a hall that no chair fits has a capacity of 0" {
  chair_size = each(7.0, 9.0, F64.max_value())
  expect capacity(Hall { ..room, chair_size, row_spacing: none }) == 0
  expect capacity(Hall { ..room, opening: each(1.0, 1e-12) }) == 0
}

test "a chair may be as large as the radius, and a row spacing far larger" {
  radius = each(1e-300, 8.0)
  hall = Hall { radius, opening: 360.0, inner_ratio: 0.0, chair_size: radius }
  expect capacity(hall) == 1
  _ = checked(groups_of([1]), hall)

  sparse = Hall { ..room, radius, chair_size: radius / 16.0, row_spacing: F64.max_value() }
  expect capacity(sparse) == 12
  _ = checked(groups_of([5, 7]), sparse)
}

test "a row may pass the outer edge by a billionth of the radius, and no more" {
  expect capacity(Hall { ..room, row_spacing: 1.1 + 7e-9 / 5.0 }) == 162
  expect capacity(Hall { ..room, row_spacing: 1.1 + 9e-9 / 5.0 }) == 120
}

test "the smallest chairs have depth for 100,000 rows" {
  (radius, chair_size) = each((8.0, 0.00008), (0.3, 0.000003), (0.7, 0.000007), (1e5, 1.0))
  hall = Hall { radius, inner_ratio: 0.0, gap_ratio: 0.0, chair_size, row_count: 100_001 }
  expect capacity(hall) fails :only_depth_for(100_000)
}

// These touch the front row from the open floor, the last from beyond the wall, and two from
// between.
test "a reserved place that only touches a row takes no chair from it" {
  angle = each(0.0, 17.0, -60.0)
  (distance, radius) = each((0.0, 2.0), (1.3, 0.7), (9.0, 1.0), (3.9, 0.3))
  hall = Hall { ..room, reserved: [Reserved { center: Point.polar(angle, distance), radius }] }
  expect capacity(hall) == 162
  _ = checked(groups_of([100, 62]), hall)
}

test "a capacity needs a chair size" {
  expect capacity(Hall { radius: 8.0, opening: each(180.0, 1e-12) }) fails :no_chair_size
}

test "a bad hall is refused as it is for seating" {
  hall = each(
    Hall { radius: -8.0 },
    Hall { ..room, radius: F64.nan() },
    Hall { ..room, opening: 361.0 },
    Hall { ..room, inner_ratio: 1.0 },
    Hall { ..room, gap_ratio: -0.1 },
    Hall { ..room, group_aisle_width: -1.0 },
    Hall { ..room, opening: 1e-12, aisles: [Aisle { angle: 1.0, width: 1.0 }] },
    Hall { ..room, reserved: [Reserved { ..stage, radius: -1.0 }] },
    Hall { ..room, chair_size: 0.0 },
    Hall { ..room, chair_size: none },
    Hall { ..room, row_spacing: 0.55 },
    Hall { ..room, row_count: 0 },
    Hall { ..room, row_count: 7 },
  )

  _ = capacity(hall) catch problem {
    expect arrange(choir(), hall) fails seating_problem and seating_problem == problem
    return
  }

  panic("the hall wasn't refused")
}

test "groups that don't fit are told how many people there's room for" {
  groups = groups_of([each(163, 200, 1 << 56)])
  expect arrange(groups, room) fails :only_room_for(162)
  expect refusal_of(groups, room).contains("room for 162 of their people")
  expect arrange(choir(), Hall { ..room, row_count: 3 }) fails :only_room_for(54)
}

test "aisles after groups leave room for fewer than the capacity" {
  hall = Hall { ..room, group_aisle_width: 1.0 }
  expect arrange(aisles_between([50, 40, 30, each(7, 30)]), hall) fails :only_room_for(126)
  _ = checked(aisles_between([50, 40, 30, 6]), hall)
}

test "there's room for nobody if no chair fits" {
  hall = each(Hall { ..room, chair_size: 7.0, row_spacing: none }, Hall { ..room, opening: 1e-12 })
  expect arrange(choir(), hall) fails :only_room_for(0)
}

test "the last group that fits needs no room for an aisle after it" {
  hall = Hall { ..room, opening: 359.0, group_aisle_width: 3.0 }
  full = capacity(hall)
  expect arrange(aisles_between([full + 1, 5]), hall) fails :only_room_for(full)

  head_count = each(full, full - 1)
  expect arrange(aisles_between([head_count, 5]), hall) fails :only_room_for(head_count)
}

test "a ring keeps the aisle where it closes, even if the group that asked for it is emptied" {
  hall = Hall { ..room, opening: 360.0, group_aisle_width: 1.0 }
  expect capacity(hall) == 324
  expect arrange(aisles_between([400, 5]), hall) fails :only_room_for(315)
  _ = checked(aisles_between([315, 0]), hall)
  expect arrange(aisles_between([316, 0]), hall) fails :only_room_for(315)
}

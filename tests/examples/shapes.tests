import seats { Hall, Point, Reserved, arrange }
import ../helpers/answers { refusal_of }
import ../helpers/requests { groups_of }
import ../models/rules { checked, distance }

test "three seats in a half circle are at its left, top and right" {
  layout = checked(groups_of([1, 2]), Hall { radius: 3.0, inner_ratio: 0.0, gap_ratio: 0.0 })
  expect layout.seat_diameter.is_near(2.0, 1e-9)
  expect layout.seats.map(seat => seat.group) == [0, 1, 1]
  expect layout.seats.map(seat => seat.facing.round_to(6)) == [120.0, 180.0, 240.0]
  expect distance(layout.seats[0].center, Point { x: -(3.0.sqrt()), y: -1.0 }) < 1e-9
}

test "a ring's seats are evenly spaced all the way around" {
  layout = checked(groups_of([4]), Hall { radius: 1.0, opening: 360.0, inner_ratio: 0.8 })
  expect layout.seats.map(seat => seat.facing.round_to(6)) == [45.0, 135.0, 225.0, 315.0]
}

test "the rules hold in every shape of hall" {
  opening = each(1.0, 90.0, 180.0, 270.0, 359.9, 360.0)
  hall = Hall {
    radius: 10.0,
    opening,
    inner_ratio: each(0.0, 0.35, 0.95),
    gap_ratio: each(0.0, 3.0),
  }

  _ = checked(groups_of([each(1, 2, 40), 0, each(0, 9)]), hall)
}

test "the rules hold at any scale" {
  radius = each(F64.smallest_normal(), 1e-9, 1e9, F64.max_value())
  _ = checked(groups_of([20, 13]), Hall { radius, gap_ratio: 0.0 })
}

test "a row count can be asked for, and none gives larger seats than the package's own choice" {
  groups = groups_of([51, 49])
  chosen = checked(groups, Hall { radius: 1.0 })
  for row_count in 1..=12 {
    layout = checked(groups, Hall { radius: 1.0, row_count })
    expect layout.row_radii.size == row_count
    expect (layout == chosen) == (row_count == chosen.row_radii.size)
    expect layout.seat_diameter <= chosen.seat_diameter
  }
}

test "a hall with no depth for a hundred rows isn't refused if one row will do" {
  hall = each(
    Hall { radius: 100.0, opening: 43.0, gap_ratio: 8e11 },
    Hall { radius: 100.0, opening: 1e-8, inner_ratio: 1.0 - 1.7e-10 },
  )

  groups = groups_of([1])
  expect arrange(groups, hall) == arrange(groups, Hall { ..hall, row_count: 1 })
}

test "head counts that make no sense are refused" {
  hall = Hall { radius: 1.0 }
  expect arrange([], hall) fails :no_seats
  expect arrange(groups_of([0, 0]), hall) fails :no_seats
  expect arrange(groups_of([5, -1]), hall) fails :negative_head_count(1)
  expect arrange(groups_of([Int.max_value(), 1]), hall) fails :too_many_seats
  expect arrange(groups_of([1 << 56, 1]), hall) fails :too_many_seats
}

test "a hall that makes no sense is refused" {
  groups = groups_of([5])
  hall = Hall { radius: 1.0 }
  bad = each(-1.0, F64.nan(), F64.infinity())
  expect arrange(groups, Hall { radius: each(bad, 0.0) }) fails :bad_radius
  expect arrange(groups, Hall { ..hall, opening: each(bad, 0.0, 360.1) }) fails :bad_opening
  expect arrange(groups, Hall { ..hall, inner_ratio: each(bad, 1.0) }) fails :bad_inner_ratio
  expect arrange(groups, Hall { ..hall, gap_ratio: bad }) fails :bad_gap_ratio
  expect arrange(groups, Hall { ..hall, row_count: each(0, 6) }) fails :bad_row_count
  expect arrange(groups, Hall { ..hall, opening: 1e-12 }) fails :no_room
}

test "a finite number that's refused as too small or too far is told the limit" {
  expect refusal_of(groups_of([5]), Hall { radius: 1e-310 }).contains("2.3e-308")

  far = Reserved { center: Point { x: 1e10, y: 0.0 }, radius: 1.0 }
  expect refusal_of(groups_of([5]), Hall { radius: 1e-300, reserved: [far] }).contains("1.7e308")
}

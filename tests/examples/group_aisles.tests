import seats { Aisle, Hall, Point, Reserved, arrange }
import ../helpers/requests { aisle_after_each, groups_of, room }
import ../models/rules { checked }

test "two equal groups get an aisle down the middle" {
  head_count = each(1, 8, 75)
  layout = checked(aisle_after_each([head_count, head_count]), Hall { radius: 10.0 })
  expect layout.group_aisles.map(aisle => (aisle.angle.round_to(6), aisle.width)) == [(0.0, 0.5)]
}

test "each group's share of the opening follows its head count" {
  layout = checked(aisle_after_each([100, 200, 100]), Hall { radius: 10.0, group_aisle_width: 0.0 })
  expect layout.group_aisles[0].angle.is_near(-45.0, 2.0)
  expect layout.group_aisles[1].angle.is_near(45.0, 2.0)
}

test "a group of one between two aisles costs the others little" {
  with_one = checked(aisle_after_each([150, 1, 150]), Hall { radius: 10.0 })
  without = checked(aisle_after_each([150, 150]), Hall { radius: 10.0 })
  expect with_one.seat_diameter > 0.95 * without.seat_diameter
}

test "empty groups add no aisles" {
  hall = Hall { radius: 10.0 }
  expect checked(aisle_after_each([0, 9, 0, 0, 7, 0]), hall).group_aisles
    == checked(aisle_after_each([9, 7]), hall).group_aisles
  expect arrange(aisle_after_each([9]), hall) == arrange(groups_of([9]), hall)
}

test "a ring also gets an aisle where it closes" {
  hall = Hall { radius: 10.0, opening: 360.0 }
  expect checked(aisle_after_each([30, 30]), hall).group_aisles
      .map(aisle => aisle.angle.round_to(6))
    == [0.0, 180.0]
  expect checked(aisle_after_each([30]), hall).group_aisles.size == 1
}

test "an aisle near one end stays clear of the seats at the other" {
  hall = Hall {
    radius: 10.0,
    opening: each(280.0, 355.0, 360.0),
    inner_ratio: 0.0,
    group_aisle_width: 3.0,
  }

  _ = checked(aisle_after_each(each([1, 80, 1], [2, 1, 80])), hall)
}

test "they're placed around fixed aisles and reserved places" {
  hall = Hall {
    radius: 10.0,
    aisles: [Aisle { angle: each(-40.0, 0.0), width: 1.0 }],
    reserved: [Reserved { center: Point.polar(each(-10.0, 45.0), 7.0), radius: 2.0 }],
  }

  _ = checked(aisle_after_each([40, 5, 30, 25]), hall)
}

test "a width that makes no sense, or leaves no room, is refused" {
  groups = aisle_after_each([5, 5])
  bad = each(-1.0, F64.nan(), F64.infinity())
  expect arrange(groups, Hall { radius: 1.0, group_aisle_width: bad }) fails :bad_group_aisle_width
  expect arrange(groups, Hall { radius: 1.0, group_aisle_width: 2.0 }) fails :no_room
}

test "as many aisles are placed as the outer edge has room for, and no more" {
  (opening, most_groups) = each((360.0, 12), (180.0, 7), (90.0, 4), (20.0, 1))
  hall = Hall { radius: 10.0, opening, group_aisle_width: 5.0, row_count: each(none, Int(1)) }
  _ = checked(aisle_after_each(List.filled(most_groups, 1)), hall)
  expect arrange(aisle_after_each(List.filled(most_groups + 1, 1)), hall) fails :no_room
}

test "if the aisles leave no floor, a refusal of chairs still says how many people fit" {
  groups = aisle_after_each(List.filled(40, 5))
  hall = Hall { ..room, group_aisle_width: 1.0, close_up: each(false, true) }
  expect arrange(groups, hall) fails :only_room_for(50)
  expect arrange(groups, Hall { ..hall, chair_size: none, row_spacing: none }) fails :no_room
}

test "a bad row count is the reason that's given, even if the aisles leave no floor" {
  hall = Hall { radius: 1.0, group_aisle_width: 2.0, row_count: each(0, 11) }
  expect arrange(aisle_after_each([5, 5]), hall) fails :bad_row_count
}

test "an aisle can be as wide as the radius, even when their sum would overflow" {
  _ = checked(aisle_after_each([4, 3]), Hall { radius: 1.66e308, group_aisle_width: 1.66e308 })
}

import seats { Hall, Point, Reserved, arrange }
import ../helpers/requests { groups_of }
import ../models/rules { checked, distance }

fn hall_with(center: Point, radius: F64, opening: F64 = 180.0) -> Hall {
  Hall { radius: 10.0, opening, reserved: [Reserved { center, radius }] }
}

test "seats come right up to a reserved place" {
  center = Point.polar(30.0, 7.0)
  layout = checked(groups_of([90, 60]), hall_with(center, 1.5))
  edge = 1.5 + layout.seat_diameter / 2.0
  expect layout.seats.count(seat => distance(seat.center, center).is_near(edge, 1e-6)) >= 6
}

test "a reserved place stays clear at the center, on a ring's seam and over an edge" {
  center = Point.polar(each(0.0, 90.0, 178.0, 180.0), each(0.0, 4.0, 10.0))
  _ = checked(groups_of([20, 3, 17]), hall_with(center, each(0.0, 5.0), each(180.0, 360.0)))
}

test "a reserved place that's away from the rows changes nothing" {
  groups = groups_of([40, 30])
  center = each(Point { x: 0.0, y: 0.0 }, Point { x: 0.0, y: 6.0 }, Point { x: 1e300, y: 0.0 })
  expect arrange(groups, hall_with(center, 2.0)) == arrange(groups, Hall { radius: 10.0 })
}

test "a pillar that only touches the outer edge takes no seat from the back row" {
  layout = checked(groups_of([7]), hall_with(Point { x: 0.0, y: -11.0 }, 1.0))
  expect layout.row_radii.size == 1 and layout.seat_diameter.is_near(3.294, 0.001)
}

test "two seats fill a ring although a point on its edge is reserved" {
  hall = Hall {
    ..hall_with(Point { x: 10.0, y: 0.0 }, 0.0, opening: 360.0),
    inner_ratio: 0.0,
    gap_ratio: 0.0,
    row_count: 1,
  }

  expect checked(groups_of([1, 1]), hall).seat_diameter.is_near(10.0, 1e-9)
}

test "a huge circle works as a straight wall" {
  layout = checked(groups_of([50]), hall_with(Point { x: 1e9, y: 0.0 }, 1e9 - 5.0))
  expect layout.seats.all(seat => seat.center.x < 5.0)
}

test "one person finds a seat in front of a place that takes the back of the hall" {
  layout = checked(groups_of([1]), hall_with(Point.polar(0.0, 11.0), 6.0, opening: 30.0))
  expect layout.seat_diameter > 1.0
}

test "no row count gives larger seats than the one that's chosen" {
  groups = groups_of([each(30, 47, 120)])
  hall = hall_with(Point.polar(20.0, each(3.0, 6.0, 9.0)), each(1.0, 4.0))
  chosen = arrange(groups, hall)
  for row_count in 1..=20 {
    expect arrange(groups, Hall { ..hall, row_count }).seat_diameter <= chosen.seat_diameter
  }
}

test "a row count is still tried when a reserved place only lets it fit larger seats" {
  layout = checked(groups_of([33]), hall_with(Point.polar(0.0, 7.0), 3.0, opening: 60.0))
  expect layout.row_radii.size == 10 and layout.seat_diameter > 0.54
}

// In each of these, larger seats push a row forward until it's clear of the place.
test "a hall isn't refused because only large seats get a row past a reserved place" {
  hall = Hall { ..hall_with(Point.polar(0.0, 13.0), 5.5, opening: 45.0), row_count: 2 }
  expect checked(groups_of([2]), hall).seat_diameter.is_near(2.27, 0.001)
}

test "seats aren't squeezed in behind a reserved place if large ones fit in front of it" {
  hall = Hall { ..hall_with(Point.polar(0.0, 10.0), 5.0, opening: 60.0), row_count: 10 }
  expect checked(groups_of([20]), hall).seat_diameter.is_near(0.545, 0.001)
}

test "a row count is chosen even if it only fits a few of the larger sizes" {
  layout = checked(groups_of([1]), hall_with(Point.polar(0.0, 9.0), 1.5, opening: 20.0))
  expect layout.row_radii.size == 2 and layout.seat_diameter.is_near(2.208, 0.001)
}

test "a reserved place that covers the hall leaves no room" {
  expect arrange(
    groups_of([each(1, 500)]),
    hall_with(Point { x: 1.0, y: 0.0 }, 11.0),
  ) fails :no_room
}

test "a reserved place that makes no sense is refused" {
  groups = groups_of([9])
  bad = each(F64.nan(), F64.infinity())
  expect arrange(groups, hall_with(Point { x: bad, y: 0.0 }, 1.0)) fails :bad_reserved(0)
  expect arrange(groups, hall_with(Point { x: 0.0, y: 0.0 }, each(bad, -1.0))) fails :bad_reserved(
    0
  )
}

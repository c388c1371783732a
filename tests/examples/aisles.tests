import seats { Aisle, Hall, arrange }
import ../helpers/requests { groups_of }
import ../models/rules { checked }

test "a middle aisle has straight edges, with the seats right up to them" {
  hall = Hall { radius: 10.0, aisles: [Aisle { angle: 0.0, width: 1.0 }] }
  layout = checked(groups_of([100]), hall)
  edge = 0.5 + layout.seat_diameter / 2.0
  for row in 0..layout.row_radii.size {
    expect layout.seats.count(seat => seat.row == row and seat.center.x.abs().is_near(edge, 1e-6))
      == 2
  }

  expect layout.seats.count(seat => seat.center.x < 0.0) == 50
}

test "aisles stay clear when they overlap, are out of order, or are at the hall's ends" {
  opening = each(120.0, 350.0, 360.0)
  width = each(0.0, 0.3, 4.0)
  angles = [10.0, opening / 2.0 - each(0.0, 2.0), 10.0, -30.0, 12.0]
  aisles = angles.map(angle => Aisle { angle, width })
  _ = checked(groups_of([30, 2, 3, 25]), Hall { radius: 10.0, opening, inner_ratio: 0.0, aisles })
}

test "an aisle that covers the hall leaves no room" {
  hall = Hall { radius: 1.0, aisles: [Aisle { angle: 0.0, width: each(2.0, F64.max_value()) }] }
  expect arrange(groups_of([each(1, 500)]), hall) fails :no_room
}

test "an aisle that makes no sense is refused" {
  good = Aisle { angle: 0.0, width: 0.1 }
  bad = each(
    Aisle { ..good, angle: each(90.1, -91.0, F64.nan()) },
    Aisle { ..good, width: each(-0.1, F64.nan(), F64.infinity()) },
  )

  expect arrange(groups_of([9]), Hall { radius: 1.0, aisles: [good, bad] }) fails :bad_aisle(1)
}

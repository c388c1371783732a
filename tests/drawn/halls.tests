// Tests the rules in generated halls with no chair size.

import seats { Aisle, Group, Hall, Layout, Point, Reserved, arrange }
import ../helpers/draw { HeadCount, Opening, Percent, Sketch }
import ../models/rules { checked, checked_allowing_pieces, distance, distance_from_ray }

// Looks along the back of the hall for a spot that's well clear of everything.
fn has_open_floor(hall: Hall) -> Bool {
  List.filled_by(99, step => F64(step - 49) / 100.0 * hall.opening).any(angle => {
    spot = Point.polar(angle, 100.0)
    hall.aisles.all(aisle => distance_from_ray(spot, aisle.angle) > aisle.width / 2.0 + 1.0)
      and hall.reserved.all(place => distance(spot, place.center) > place.radius + 1.0)
  })
}

test "every rule holds in any hall, and one with open floor isn't refused" (sketch: Sketch) {
  (groups, hall) = (sketch.group_list(), sketch.hall())
  _ = checked(groups, hall) catch problem {
    if groups.all(group => group.head_count == 0) {
      expect problem == :no_seats
    } else {
      // The aisles that follow groups need floor too, and there are at most five of them.
      expect problem == :no_room
      is_parted = groups.any(group => group.aisle_after)
      is_crowded = hall.opening < 90.0 or hall.aisles.size + hall.reserved.size > 0
      expect not has_open_floor(hall) or (is_parted and is_crowded)
    }

    return
  }
}

test "every rule holds with any row count, in any hall" (sketch: Sketch, row_count: HeadCount) {
  (groups, hall) = (sketch.group_list(), Hall { ..sketch.hall(), row_count })
  seat_count = groups.sum(group => group.head_count)
  _ = checked_allowing_pieces(groups, hall) catch problem {
    expect problem
      == if seat_count == 0 {
        :no_seats
      } else if 1 <= row_count <= seat_count {
        :no_room
      } else {
        :bad_row_count
      }

    return
  }
}

test "asking for a row count never gives larger seats" (sketch: Sketch, row_count: HeadCount) {
  groups = sketch.group_list()
  asked = arrange(groups, Hall { ..sketch.hall(), row_count }) catch _ { return }
  expect arrange(groups, sketch.hall()).seat_diameter >= asked.seat_diameter
}

test "numbers of any size are either refused or seated" (numbers: [F64; 10], aisle_after: Bool) {
  groups = [Group { name: "a", head_count: 4, aisle_after }, Group { name: "b", head_count: 3 }]
  hall = each(
    Hall { radius: numbers[0].abs(), group_aisle_width: numbers[1].abs() },
    Hall { radius: 1.0, opening: numbers[2], inner_ratio: numbers[3].abs() },
    Hall { radius: 1.0, gap_ratio: numbers[4].abs() },
    Hall {
      radius: numbers[0].abs(),
      aisles: [Aisle { angle: numbers[5], width: numbers[6].abs() }],
    },
    Hall {
      radius: numbers[0].abs(),
      reserved: [
        Reserved { center: Point { x: numbers[7], y: numbers[8] }, radius: numbers[9].abs() },
      ],
    },
  )

  _ = checked(groups, hall) catch _ { return }
}

test "a radius or a reserved place is only refused if it breaks a limit that the refusal states" (
  numbers: [F64; 4],
) {
  [drawn_radius, x, y, place_radius] = numbers
  radius = drawn_radius * each(1.0, 1e-307)
  reserved = [Reserved { center: Point { x, y }, radius: place_radius }]
  _ = arrange([Group { name: "a", head_count: 3 }], Hall { radius, reserved }) catch problem {
    text = "{problem}"
    if problem is :bad_radius and radius.is_finite() and radius > 0.0 {
      expect text.contains("2.3e-308") and radius < 2.3e-308
    }

    if problem is :bad_reserved(_) and numbers.all(n => n.is_finite()) and place_radius >= 0.0 {
      expect text.contains("1.7e308")
      expect (x / radius).hypot(y / radius) + place_radius / radius > 1.7e308
    }

    return
  }
}

test "a reserved place changes nothing if it only touches the floor for seats" (
  sketch: Sketch,
  angle: Opening,
  share: Percent,
) {
  (groups, hall) = (sketch.group_list(), Hall { ..sketch.hall(), reserved: [] })
  without = arrange(groups, hall) catch _ { return }

  // One is beyond the outer edge, and the other is on the open floor.
  open_floor = hall.inner_ratio * hall.radius
  (outer, inner) = (F64(share), open_floor * F64(share) / 100.0)
  place = each(
    Reserved { center: Point.polar(F64(angle), hall.radius + outer), radius: outer },
    Reserved { center: Point.polar(F64(angle), open_floor - inner), radius: inner },
  )

  layout = checked(groups, Hall { ..hall, reserved: [place] })
  expect layout.seat_diameter == without.seat_diameter
  expect centers_of(layout) == centers_of(without)
}

fn centers_of(layout: Layout) -> List<Point> {
  layout.seats.sorted_by(seat => (seat.row, seat.number)).map(seat => seat.center)
}

// Tests that a layout is a good one, and not just a valid one.

import seats { Aisle, Hall, Seat, arrange }
import ../helpers/requests { groups_of }
import ../models/rules { checked, distance }

// A plain model of how many seats of a diameter fit, in as many rows as there's depth for. The hall
// has a radius of 1, isn't nearly a ring, and has at most one aisle, which is wider than a gap.
fn room_for(diameter: F64, hall: Hall) -> Int {
  pitch = diameter * (1.0 + hall.gap_ratio)
  var seats = 0, radius = 1.0 - diameter / 2.0
  while radius - diameter / 2.0 >= hall.inner_ratio {
    end = hall.opening.to_radians() / 2.0 - (diameter / 2.0 / radius).asin()
    var angle = -end
    while angle <= end {
      for aisle in hall.aisles {
        width = ((aisle.width + diameter) / 2.0 / radius).asin()
        if (angle - aisle.angle.to_radians()).abs() < width {
          angle = aisle.angle.to_radians() + width
        }
      }

      if angle <= end { seats += 1 }
      angle += 2.0 * (pitch / 2.0 / radius).asin()
    }

    radius -= pitch
  }

  seats
}

test "the seats fit, and wouldn't if they were a millionth larger" {
  aisles: List<Aisle> = each([], [Aisle { angle: 12.0, width: 0.1 }])
  hall = Hall { radius: 1.0, opening: each(60.0, 180.0, 270.0), aisles }
  for seat_count in 1..200 {
    diameter = arrange(groups_of([seat_count]), hall).seat_diameter
    expect room_for(diameter, hall) >= seat_count
    expect room_for(diameter * 1.000001, hall) < seat_count
  }
}

test "seats are about as far apart in every row, and as far apart as the rows are" {
  layout =
    checked(groups_of([each(150, 435, 720)]), Hall { radius: 1.0, opening: each(180.0, 360.0) })
  pitch = layout.seat_diameter * 1.15
  for row, radius in layout.row_radii {
    if row > 0 {
      expect (radius - layout.row_radii[row - 1]).is_near(pitch, 1e-9)
    }

    seats = layout.seats.filter(seat => seat.row == row)
    for i in 1..seats.size {
      expect distance(seats[i - 1].center, seats[i].center) < 1.2 * pitch
    }
  }
}

fn is_one_cluster(seats: [Seat], reach: F64) -> Bool {
  var cluster: List<Seat> = [seats[0]]
  while seats.first_where(
    seat => not cluster.has(seat)
      and cluster.any(other => distance(seat.center, other.center) <= reach)
  ) is some(next) {
    cluster.push(next)
  }

  cluster.size == seats.size
}

test "a small group sits together, wherever it comes in the order" {
  head_count = each(2, 3, 5, 8)
  for before in 0..=100 {
    layout = arrange(groups_of([before, head_count, 100 - before]), Hall { radius: 1.0 })
    expect is_one_cluster(
      layout.seats.filter(seat => seat.group == 1),
      1.9 * 1.15 * layout.seat_diameter,
    )
  }
}

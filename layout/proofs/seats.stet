// Why what holds of a plan holds of the layout that shows it.

part of seats

spec fn shows(layout: Layout, plan: Plan, hall: Hall) -> Bool {
  identical(layout.seat_diameter, hall.chair_size else (plan.seat_kind.diameter() * hall.radius))
    and identical(layout.row_radii, plan.rows.map(row => row.radius * hall.radius))
    and identical(layout.group_aisles, plan.group_aisles.map(angle => Aisle {
      angle: to_degrees(angle),
      width: hall.group_aisle_width else hall.radius / 20.0,
    }))
    and layout.groups_in_pieces == plan.groups_in_pieces
    and layout.seats.size == plan.seats.size
    and every i, seat in layout.seats { shows_seat(seat, plan.seats[i], layout.row_radii) }
}

spec fn shows_seat(seat: Seat, taken: TakenSeat, row_radii: [F64]) -> Bool {
  seat.group == taken.group
    and seat.row == taken.row
    and seat.number == taken.number
    and seat.row < row_radii.size
    and identical(seat.center, Point.polar(to_degrees(taken.angle), row_radii[seat.row]))
    and identical(seat.facing, to_degrees(taken.angle) + 180.0)
}

proof fn diameter_follows_size(small: SeatSize, large: SeatSize, radius: F64) {
  require small <= large, 0.0 < radius <= F64.max_value()
  claim drawn_diameter(small) * radius <= drawn_diameter(large) * radius

  prove 0.0 <= drawn_diameter(small) <= drawn_diameter(large) <= 1.0
}

// A tick is far larger than any rounding, so different angles never face the same way.
proof fn facings_follow_angles(seats: [TakenSeat]) {
  claim every a in seats {
    every b in seats {
      if a.angle < b.angle { to_degrees(a.angle) + 180.0 < to_degrees(b.angle) + 180.0 }
    }
  }
}

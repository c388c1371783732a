// Times seating 100,000 people on chairs, refusing them, and giving the capacity of their hall.

import seats { Aisle, Group, Hall, Point, Reserved, arrange, capacity }

const arena = Hall {
  radius: 200.0,
  opening: 360.0,
  inner_ratio: 0.25,
  group_aisle_width: 1.0,
  chair_size: 0.5,
  row_spacing: 0.8,
}

// The smallest chairs that are allowed, for which there's depth for 100,000 rows.
const finest = Hall {
  radius: 200.0,
  inner_ratio: 0.0,
  gap_ratio: 0.0,
  group_aisle_width: 0.01,
  chair_size: 0.002,
}

fn cluttered(hall: Hall) -> Hall {
  aisles = List.filled_by(8, i => Aisle { angle: F64(i) * 20.0 - 70.0, width: 1.5 })
  reserved = List.filled_by(20, i => Reserved {
    center: Point.polar(F64(i) * 9.0 - 85.0, 55.0 + F64(i * 37 % 140)),
    radius: 1.0,
  })

  Hall { ..hall, aisles, reserved }
}

fn crowd(head_count: Int, aisle_after: Bool) -> List<Group> {
  List.filled(100_000 / head_count, Group { name: "Fans", head_count, aisle_after })
}

// Returns how many people were seated, or how many there's room for.
fn time_seating(groups: [Group], hall: Hall) -> Int {
  start = Clock.monotonic()
  count = arrange(groups, hall).seats.size catch :only_room_for(room) { room }
  if Clock.monotonic() - start > 1s { panic("100,000 people took more than a second") }
  count
}

fn time_capacity(hall: Hall) -> Int {
  start = Clock.monotonic()
  count = capacity(hall)
  if Clock.monotonic() - start > 1s { panic("a capacity took more than a second") }
  count
}

fn main() {
  halls = [
    arena,
    Hall { ..arena, row_count: 187 },
    Hall { ..arena, opening: 120.0 },
    cluttered(arena),
    finest,
    Hall { ..finest, opening: 0.001 },
    cluttered(finest),
    Hall { ..arena, row_count: 187, close_up: true },
    Hall { ..cluttered(arena), close_up: true },
    Hall { ..cluttered(arena), reserved: [], close_up: true },
    Hall { ..finest, close_up: true },
  ]

  for hall in halls {
    expected = min(time_capacity(hall), 100_000)
    for head_count in [2, 10, 100, 100_000] {
      if time_seating(crowd(head_count, false), hall) != expected { panic("the count is wrong") }
    }

    if time_seating(crowd(1000, true), hall) > expected { panic("aisles made room for more") }
  }

  for head_count in [2, 100] {
    if time_seating(crowd(head_count, true), arena) == 100_000 { panic("so many aisles can't fit") }
  }
}

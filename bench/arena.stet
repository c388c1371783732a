// Times seating 100,000 people on chairs, refusing them, and giving the capacity of their hall.

import seats { Aisle, Group, Hall, Point, Reserved, arrange, capacity }
import ./timing { blocks, crowd, describe, timed }

const arena = Hall {
  radius: 200.0,
  opening: 360.0,
  inner_ratio: 0.25,
  group_aisle_width: 1.0,
  chair_size: 0.5,
  row_spacing: 0.8,
}

// The smallest chairs that are allowed, for which there's depth for 100,000 rows.
const finest = Hall {
  radius: 200.0,
  inner_ratio: 0.0,
  gap_ratio: 0.0,
  group_aisle_width: 0.01,
  chair_size: 0.002,
}

fn cluttered(hall: Hall) -> Hall {
  aisles = List.filled_by(8, i => Aisle { angle: F64(i) * 20.0 - 70.0, width: 1.5 })
  reserved = List.filled_by(20, i => Reserved {
    center: Point.polar(F64(i) * 9.0 - 85.0, 55.0 + F64(i * 37 % 140)),
    radius: 1.0,
  })

  Hall { ..hall, aisles, reserved }
}

// Returns how many people were seated, or how many there's room for.
fn time_seating(groups: [Group], hall: Hall) -> Int {
  timed(1s, describe(groups), () => {
    arrange(groups, hall).seats.size catch :only_room_for(room) { room }
  })
}

fn main() {
  halls = [
    arena,
    Hall { ..arena, row_count: 187 },
    Hall { ..arena, opening: 120.0 },
    cluttered(arena),
    finest,
    Hall { ..finest, opening: 0.001 },
    cluttered(finest),
    Hall { ..arena, row_count: 187, close_up: true },
    Hall { ..cluttered(arena), close_up: true },
    Hall { ..cluttered(arena), reserved: [], close_up: true },
    Hall { ..finest, close_up: true },
  ]

  for hall in halls {
    expected = min(timed(1s, "a capacity", () => capacity(hall)), 100_000)
    for head_count in [2, 10, 100, 100_000] {
      groups = crowd(100_000 / head_count, head_count)
      if time_seating(groups, hall) != expected { panic("the count is wrong") }
    }

    if time_seating(blocks(100, 1000), hall) > expected { panic("aisles made room for more") }
  }

  for head_count in [2, 100] {
    groups = blocks(100_000 / head_count, head_count)
    if time_seating(groups, arena) == 100_000 { panic("so many aisles can't fit") }
  }
}

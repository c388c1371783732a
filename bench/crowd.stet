// Times 100,000 seats in groups of many sizes, since small groups take more searching.

import seats { Hall, Point, Reserved, arrange }
import ./timing { crowd, describe, timed }

const plain = Hall { radius: 100.0 }

// This takes the whole depth of the rows, so it parts any group that spans it.
const blocked = Hall {
  ..plain,
  reserved: [Reserved { center: Point { x: 0.0, y: -70.0 }, radius: 36.0 }],
}

fn main() {
  for hall in [plain, Hall { ..plain, row_count: 300 }, blocked, Hall { ..blocked, row_count: 1 }] {
    for head_count in [2, 10, 100, 50_000, 100_000] {
      groups = crowd(100_000 / head_count, head_count)
      layout = timed(1s, describe(groups), () => arrange(groups, hall))
      if layout.seats.size != 100_000 { panic("some seats are missing") }
      if hall.reserved.is_empty() {
        if not layout.groups_in_pieces.is_empty() { panic("a group is in pieces") }
      } else if groups.size == 1 and layout.groups_in_pieces != [0] {
        panic("a group that's parted isn't listed")
      }
    }
  }
}

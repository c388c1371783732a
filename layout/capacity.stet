// Works out how many people a hall's chairs have room for.

import ../seats { Group, Hall, Problem }
import ./blocs { is_room_for, is_start_of, most_seated, room_after, room_in }
import ./floor { Row }
import ./request { needs_group_aisles }

// Returns the rows of chairs that were asked for, or else all that there's depth for.
pub fn usable_rows(hall: Hall, has_group_aisles: Bool) -> List<Row> fails Problem {
  claim if succeeds {
    hall.chair_size is not none and (hall.row_count else 1) >= 1 and every problem: Problem {
      not request.hall_has_fault(problem, hall) and not request.chairs_have_fault(problem, hall)
    }
  }

  // A shut hall is refused as early as it is for seating, but a capacity is never :no_room.
  if request.is_shut(hall) { fail :no_chair_size }

  floor = request.floor(hall, has_group_aisles)
  chairs = request.chairs(hall) else fail :no_chair_size
  chairs.rows(floor, request.most_rows(chairs, floor, hall.row_count))
}

pub fn capacity_of(hall: Hall) -> Int fails Problem {
  claim if succeeds {
    usable_rows(hall, false) returns rows and result == room_in(rows, none, none)
  }

  room_after(usable_rows(hall, has_group_aisles: false), none)
}

// Returns the most people that fit, when the rest are taken off the end of the groups.
pub fn room_for(groups: [Group], blocs: [Size], hall: Hall) -> Int fails Problem {
  proved require blocs.size >= 1 and every bloc in blocs { bloc >= 1 }

  claim if succeeds { is_exact(result, groups, blocs, hall) }

  // Left alone, the first bloc may need no aisle, and then the rows' ends leave no room for one.
  first = blocs[..1]
  alone = most_seated(usable_rows(hall, needs_group_aisles(groups, first, hall)), first)
  if alone < blocs[0] { return alone }
  max(alone, most_seated(usable_rows(hall, needs_group_aisles(groups, blocs, hall)), blocs))
}

// The blocs don't fit, and there's room for just this many of their first people.
pub spec fn is_refused(room: Int, groups: [Group], blocs: [Size], hall: Hall) -> Bool {
  usable_rows(hall, needs_group_aisles(groups, blocs, hall)) returns _
    and is_verdict(false, groups, blocs, hall)
    and is_exact(room, groups, blocs, hall)
}

// Up to this many of the first people fit, and one more doesn't.
pub spec fn is_exact(room: Int, groups: [Group], blocs: [Size], hall: Hall) -> Bool {
  opaque

  room >= 0 and every fewer: List<Size> {
    if is_start_of(fewer, blocs) and fewer.sum() <= room + 1 {
      is_verdict(fewer.sum() <= room, groups, fewer, hall)
    }
  }
}

// This is whether there's room for the blocs, in all the rows that they may use.
pub spec fn is_verdict(has_room: Bool, groups: [Group], blocs: [Size], hall: Hall) -> Bool {
  if usable_rows(hall, needs_group_aisles(groups, blocs, hall)) returns rows {
    is_room_for(blocs, rows) == has_room
  }
}

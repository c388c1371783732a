// Finds the groups that don't sit together. It looks only at who ended up where, so it doesn't
// matter which standard the search settled for, or whether it gave up.

import ./angles { Angle }
import ./closeness { Closeness }
import ./sweep { TakenSeat, is_in_order }
import ./walks { is_together, sits_together }

// Returns the groups whose seats on some side of the aisles aren't together, in order.
pub fn groups_in_pieces(seats: [TakenSeat], closeness: Closeness) -> List<Int> {
  require seats.is_sorted_by(seat => seat.side)
  proved require is_in_order(seats)

  claim every group: Int { result.has(group) == is_in_pieces(group, seats, closeness) }

  var groups = List<Int>(), start = 0, scratch = List<List<Angle>>()
  for last, seat in seats {
    invariant 0 <= start <= last and (last < seats.size or start == last)
    invariant last == seats.size
      or every other in seats[start..last] { is_same_part(other, seats[last]) }
    invariant every before in seats[..start] {
      every after in seats[start..] { not is_same_part(before, after) }
    }

    invariant every group: Int {
      groups.has(group) == any seen in seats[..start] {
        seen.group == group and not sits_together(part_of(seen, seats), closeness)
      }
    }

    if seats.get(last + 1) is some(next) and next.group == seat.group and next.side == seat.side {
      continue
    }

    part = seats[start..last + 1]
    prove every member in part { part_of(member, seats) == part } by {
      part_is_whole(member, seats, start, last + 1)
    }

    if not is_together(part, closeness, edit scratch) and groups.last() != seat.group {
      groups.push(seat.group)
    }

    start = last + 1
  }

  groups
}

// On some side of the aisles, the group's seats don't sit together.
pub spec fn is_in_pieces(group: Int, seats: [TakenSeat], closeness: Closeness) -> Bool {
  any seat in seats {
    seat.group == group and not sits_together(part_of(seat, seats), closeness)
  }
}

pub spec fn part_of(seat: TakenSeat, seats: [TakenSeat]) -> [TakenSeat] {
  seats.filter(other => is_same_part(other, seat))
}

pub spec fn is_same_part(a: TakenSeat, b: TakenSeat) -> Bool {
  a.group == b.group and a.side == b.side
}

proof fn part_is_whole(member: TakenSeat, seats: [TakenSeat], start: Int, end: Int) {
  require 0 <= start <= end <= seats.size
  require every i, other in seats { is_same_part(other, member) == (start <= i < end) }
  claim part_of(member, seats) == seats[start..end]
}

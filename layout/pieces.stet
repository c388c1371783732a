// Finds the groups that don't sit together. It looks only at who ended up where, so it doesn't
// matter which standard the search settled for, or whether it gave up.

import ./angles { Angle }
import ./closeness { Closeness }
import ./reach { is_together, sits_together }
import ./sweep { Place, is_in_order }

// Returns the groups whose seats on some side of the aisles aren't together, in order.
pub fn groups_in_pieces(places: [Place], closeness: Closeness) -> List<Int> {
  require places.is_sorted_by(place => place.side)
  proved require is_in_order(places)

  claim every group: Int { result.has(group) == is_in_pieces(group, places, closeness) }

  var groups = List<Int>(), start = 0, scratch = List<List<Angle>>()
  for last, place in places {
    invariant 0 <= start <= last and (last < places.size or start == last)
    invariant last == places.size
      or every other in places[start..last] { is_same_part(other, places[last]) }
    invariant every before in places[..start] {
      every after in places[start..] { not is_same_part(before, after) }
    }

    invariant every group: Int {
      groups.has(group) == any seen in places[..start] {
        seen.group == group and not sits_together(part_of(seen, places), closeness)
      }
    }

    if places.get(last + 1) is some(next)
        and next.group == place.group
        and next.side == place.side {
      continue
    }

    part = places[start..last + 1]
    prove every member in part { part_of(member, places) == part } by {
      part_is_whole(member, places, start, last + 1)
    }

    if not is_together(part, closeness, edit scratch) and groups.last() != place.group {
      groups.push(place.group)
    }

    start = last + 1
  }

  groups
}

// On some side of the aisles, the group's seats don't sit together.
pub spec fn is_in_pieces(group: Int, places: [Place], closeness: Closeness) -> Bool {
  any place in places {
    place.group == group and not sits_together(part_of(place, places), closeness)
  }
}

pub spec fn part_of(place: Place, places: [Place]) -> [Place] {
  places.filter(other => is_same_part(other, place))
}

pub spec fn is_same_part(a: Place, b: Place) -> Bool { a.group == b.group and a.side == b.side }

proof fn part_is_whole(member: Place, places: [Place], start: Int, end: Int) {
  require 0 <= start <= end <= places.size
  require every i, other in places { is_same_part(other, member) == (start <= i < end) }
  claim part_of(member, places) == places[start..end]
}

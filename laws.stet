// What's proved of how two calls compare. What's proved of one call is claimed on its function.

part of seats

// Asking for a row count never gives larger seats than leaving it out.
pub proof fn asking_gives_no_larger_seats(groups: [Group], hall: Hall, row_count: Int) {
  require hall.row_count is none

  claim if arrange(groups, hall) returns chosen
      and arrange(groups, Hall { ..hall, row_count }) returns asked {
    asked.seat_diameter <= chosen.seat_diameter
  }

  if hall.chair_size is none { asking_plans_no_larger(groups, hall, row_count) }
  if plan_for(groups, hall) returns chosen
      and plan_for(groups, Hall { ..hall, row_count }) returns asked
      and hall.chair_size is none
      and asked.seat_kind is :fitted(small)
      and chosen.seat_kind is :fitted(large) {
    diameter_follows_size(small, large, hall.radius)
  }
}

// With chairs, no fewer rows than were chosen would hold everyone.
pub proof fn no_fewer_rows_would_do(groups: [Group], hall: Hall, row_count: Int) {
  require hall.row_count is none, hall.chair_size is not none

  claim if arrange(groups, hall) returns chosen
      and arrange(groups, Hall { ..hall, row_count }) returns _asked {
    row_count >= chosen.row_radii.size
  }

  no_fewer_rows_are_planned(groups, hall, row_count)
}

// One group with no aisle after it is seated if it's within the capacity, and otherwise refused.
pub proof fn capacity_is_exact(hall: Hall, group: Group) {
  require group.head_count >= 1, not group.aisle_after

  claim if capacity(hall) returns most and arrange([group], hall) returns _layout {
    group.head_count <= most
  }

  claim if capacity(hall) returns most and arrange([group], hall) fails Problem(_) {
    group.head_count > most or group.head_count > 1 << 56
  }

  one_group_fits_capacity(hall, group)
}

// When people are taken off the head counts from the end of the list, as many as a refusal says
// there's room for are seated, and so are fewer. One more is refused.
pub proof fn room_is_exact(groups: [Group], hall: Hall, fewer: [Group], last: Int) {
  require request.is_cut_at(last, fewer, groups)

  spec people = fewer.sum(group => group.head_count)
  claim if arrange(groups, hall) fails :only_room_for(room)
      and arrange(fewer, hall) fails Problem(_) {
    people > room
  }

  claim if arrange(groups, hall) fails :only_room_for(room)
      and arrange(fewer, hall) returns _layout {
    people != room + 1
  }

  refusal_plans_exactly(groups, hall, fewer, last)
}

// Closing up never changes the seat size, the rows, a capacity or a refusal.
pub proof fn closing_up_changes_no_measure(groups: [Group], hall: Hall) {
  require not hall.close_up

  spec closed_hall = Hall { ..hall, close_up: true }
  claim if arrange(groups, hall) returns spread and arrange(groups, closed_hall) returns closed {
    identical(closed.seat_diameter, spread.seat_diameter)
      and identical(closed.row_radii, spread.row_radii)
  }

  claim not (arrange(groups, hall) returns _spread
    and arrange(groups, closed_hall) fails Problem(_))
  claim not (arrange(groups, hall) fails Problem(_)
    and arrange(groups, closed_hall) returns _closed)
  claim if arrange(groups, hall) fails Problem(before)
      and arrange(groups, closed_hall) fails Problem(after) {
    after == before
  }

  claim if capacity(hall) returns before and capacity(closed_hall) returns after { after == before }
}

// Unless a reserved place reaches a row, closing up never parts a group that would have sat
// together. With nothing reserved, that doesn't rest on the package's own test of what's reached.
pub proof fn closing_up_parts_no_group(groups: [Group], hall: Hall) {
  require not hall.close_up

  claim if (hall.reserved.is_empty()
        or (plan_for(groups, hall) returns plan and not plan.place_reaches_a_row()))
      and arrange(groups, hall) returns spread
      and arrange(groups, Hall { ..hall, close_up: true }) returns closed {
    every group in closed.groups_in_pieces { spread.groups_in_pieces.has(group) }
  }

  closed_plan_parts_no_group(groups, hall)
}

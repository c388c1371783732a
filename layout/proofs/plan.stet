// How the plans for two requests compare, which laws.stet then claims of their layouts.

part of plan

pub proof fn asking_plans_no_larger(groups: [Group], hall: Hall, row_count: Int) {
  require hall.row_count is none, hall.chair_size is none

  claim if plan_for(groups, hall) returns chosen
      and plan_for(groups, Hall { ..hall, row_count }) returns asked {
    asked.seat_kind is :fitted(small) and chosen.seat_kind is :fitted(large) and small <= large
  }

  if plan_for(groups, hall) returns chosen
      and plan_for(groups, Hall { ..hall, row_count }) returns asked {
    prove identical(asked.floor, chosen.floor)
  }
}

pub proof fn no_fewer_rows_are_planned(groups: [Group], hall: Hall, row_count: Int) {
  require hall.row_count is none, hall.chair_size is not none

  claim if plan_for(groups, hall) returns chosen
      and plan_for(groups, Hall { ..hall, row_count }) returns _asked {
    row_count >= chosen.rows.size
  }

  if plan_for(groups, hall) returns chosen
      and plan_for(groups, Hall { ..hall, row_count }) returns asked {
    prove identical(asked.floor, chosen.floor)
    prove identical(asked.seat_kind, chosen.seat_kind)
    prove asked.rows.size == row_count >= 1
    if row_count < chosen.rows.size { prove identical(asked.rows, chosen.rows[..row_count]) }
  }
}

pub proof fn one_group_fits_capacity(hall: Hall, group: Group) {
  require group.head_count >= 1, not group.aisle_after

  claim if capacity_of(hall) returns most and plan_for([group], hall) returns _plan {
    group.head_count <= most
  }

  claim if capacity_of(hall) returns most and plan_for([group], hall) fails Problem(_) {
    group.head_count > most or group.head_count > 1 << 56
  }

  if usable_rows(hall, false) returns rows
      and request.head_counts([group]) returns counts
      and request.blocs([group], counts) returns all {
    prove all.size == 1 and all[0] == group.head_count
    one_bloc_needs_no_aisle(rows, all)
  }
}

pub proof fn refusal_plans_exactly(groups: [Group], hall: Hall, fewer: [Group], last: Int) {
  require request.is_cut_at(last, fewer, groups)

  spec people = fewer.sum(group => group.head_count)
  claim if plan_for(groups, hall) fails :only_room_for(room)
      and plan_for(fewer, hall) fails Problem(_) {
    people > room
  }

  claim if plan_for(groups, hall) fails :only_room_for(room)
      and plan_for(fewer, hall) returns _plan {
    people != room + 1
  }

  if plan_for(groups, hall) fails :only_room_for(room)
      and request.head_counts(groups) returns counts
      and request.blocs(groups, counts) returns all {
    prove 1 <= people <= counts.sum() <= 1 << 56
    prove usable_rows(hall, request.needs_group_aisles(groups, all, hall)) returns _
    if request.head_counts(fewer) returns fewer_counts
        and request.blocs(fewer, fewer_counts) returns start {
      request.cut_groups_start_blocs(last, fewer, groups, start, all)
      prove start.sum() == people
      prove request.needs_group_aisles(fewer, start, hall)
        == request.needs_group_aisles(groups, start, hall)
      prove if people <= room + 1 { is_verdict(people <= room, fewer, start, hall) }
    }
  }
}

pub proof fn closed_plan_parts_no_group(groups: [Group], hall: Hall) {
  require not hall.close_up

  claim if plan_for(groups, hall) returns spread
      and not spread.place_reaches_a_row()
      and plan_for(groups, Hall { ..hall, close_up: true }) returns closed {
    every group in closed.groups_in_pieces { spread.groups_in_pieces.has(group) }
  }

  if plan_for(groups, hall) returns spread
      and plan_for(groups, Hall { ..hall, close_up: true }) returns closed {
    prove identical(closed.floor, spread.floor)
    prove identical(closed.seat_kind, spread.seat_kind) and identical(closed.rows, spread.rows)
    prove closed.blocs == spread.blocs

    // Both plans start from the same spread rows.
    if request.head_counts(groups) returns head_counts
        and place_aisles(spread.rows, spread.blocs) returns aisles
        and seating.set_out(spread.rows, spread.blocs, aisles) returns rows {
      venue = Venue {
        floor: spread.floor,
        seat_kind: spread.seat_kind,
        rows: spread.rows,
        head_counts,
      }

      setting = Setting { rows, group_aisles: aisles }
      prove venue.has_safe_rows()
      prove venue.allows(setting)
      prove venue.place_reaches_a_row() == spread.place_reaches_a_row()
      prove venue.chart(setting) returns _
      prove venue.chart(setting).groups_in_pieces == spread.groups_in_pieces
      prove closed_chart(venue, setting) returns _
      prove closed_chart(venue, setting).groups_in_pieces == closed.groups_in_pieces
    }
  }
}

// Why the search loses nothing by only trying the most rows that there's depth for.

part of sizing

proof fn fewer_rows_fail_too(
  floor: Floor,
  blocs: [Size],
  most: RowCount,
  low: SeatSize,
  high: SeatSize,
) {
  claim every fewer in 1..=most {
    if floor.rows(fewer, low) returns rows {
      if is_room_for(blocs, rows) {
        (if floor.rows(most, low) returns all { is_room_for(blocs, all) })
          and (if floor.roomiest_rows(most, low, high) returns all { is_room_for(blocs, all) })
      }
    }
  } by {
    if floor.rows(fewer, low) returns rows {
      if floor.rows(most, low) returns all { more_rows_keep_room(all, rows, blocs) }
      if floor.roomiest_rows(most, low, high) returns all {
        // The back ones cover the real rows.
        cover_keeps_room(all[most - fewer..], rows, blocs)

        // Those in front can only add room.
        more_rows_keep_room(all, all[most - fewer..], blocs)
      }
    }
  }
}

// Both searches halve the same ranges, so one that's of a single count rules this one out too.
proof fn one_count_fails_too(
  floor: Floor,
  blocs: [Size],
  counts: Counts,
  count: RowCount,
  low: SeatSize,
  high: SeatSize,
) {
  require counts.fewest <= count <= counts.most, is_cheap_to_test(floor, counts, low, high)
  require may_fit(floor, blocs, counts, low, high) returns _,
    not may_fit(floor, blocs, counts, low, high)

  spec one = Counts { fewest: count, most: count }
  claim is_cheap_to_test(floor, one, low, high) and not passes(floor, blocs, one, low, high)

  if count < counts.most { more_rows_are_shallower(floor, count, counts.most) }
  if rows_with_depth(floor, counts, low) returns some(most)
      and count <= most
      and floor.roomiest_rows(most, low, high) returns all
      and floor.roomiest_rows(count, low, high) returns rows {
    more_rows_keep_room(all, rows, blocs)
  }
}

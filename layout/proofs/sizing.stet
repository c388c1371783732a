// Why the search loses nothing by only trying the most rows that there's depth for.

part of sizing

proof fn fewer_rows_fail_too(
  floor: Floor,
  blocs: [Size],
  most: RowCount,
  low: SeatSize,
  high: SeatSize,
) {
  claim every fewer in 1..=most {
    if floor.rows(fewer, low) returns rows {
      if is_room_for(blocs, rows) {
        (if floor.rows(most, low) returns all { is_room_for(blocs, all) })
          and (if floor.roomiest_rows(most, low, high) returns all { is_room_for(blocs, all) })
      }
    }
  } by {
    if floor.rows(fewer, low) returns rows {
      if floor.rows(most, low) returns all { more_rows_keep_room(all, rows, blocs) }
      if floor.roomiest_rows(most, low, high) returns all {
        cover_keeps_room(all[most - fewer..], rows, blocs)
        more_rows_keep_room(all, all[most - fewer..], blocs)
      }
    }
  }
}

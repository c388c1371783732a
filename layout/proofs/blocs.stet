// Why more floor never leaves less room for the blocs.

part of blocs

proof fn wider_has_more_room(rows: [Row], before: Angle?, after: Angle?, from: Angle?, to: Angle?) {
  require (before else 0) <= (from else 0), (before is none) == (from is none)
  require (to else 0) <= (after else 0), (after is none) == (to is none)
  claim room_in(rows, from, to) <= room_in(rows, before, after)

  prove every row in rows {
    room_in_row(row, from, to) <= room_in_row(row, before, after)
  } by {
    narrower_has_less_room(
      row.arcs,
      low_end(row, before),
      high_end(row, after),
      low_end(row, from),
      high_end(row, to),
    )
  }
}

proof fn no_room_before_start(rows: [Row], before: Angle?) {
  claim room_in(rows, before, -half_turn) == 0

  prove every row in rows { room_in_row(row, before, -half_turn) == 0 }
}

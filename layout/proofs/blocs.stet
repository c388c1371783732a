// Why more floor never leaves less room for the blocs.

part of blocs

proof fn wider_has_more_room(rows: [Row], before: Angle?, after: Angle?, from: Angle?, to: Angle?) {
  require (before else 0) <= (from else 0), (before is none) == (from is none)
  require (to else 0) <= (after else 0), (after is none) == (to is none)
  claim room_in(rows, from, to) <= room_in(rows, before, after)
}

proof fn no_room_before_start(rows: [Row], before: Angle?) {
  claim room_in(rows, before, -half_turn) == 0
}

pub proof fn more_rows_keep_room(more: [Row], rows: [Row], blocs: [Size]) {
  require rows.size <= more.size
  require every i, row in rows { identical(more[more.size - rows.size + i], row) }
  claim if is_room_for(blocs, rows) { is_room_for(blocs, more) }

  spec added = more[..more.size - rows.size]
  prove identical(more, added + rows)
}

pub proof fn rows_behind_keep_room(more: [Row], rows: [Row], blocs: [Size]) {
  require rows.size <= more.size
  require every i, row in rows { identical(more[i], row) }
  claim if is_room_for(blocs, rows) { is_room_for(blocs, more) }

  spec added = more[rows.size..]
  prove identical(more, rows + added)
}

pub proof fn cover_keeps_room(cover: [Row], rows: [Row], blocs: [Size]) {
  require rows.size == cover.size
  require every i, row in rows { row.keeps_step() and cover[i].covers(row) }
  claim if is_room_for(blocs, rows) { is_room_for(blocs, cover) }

  prove every before: Angle? {
    every after: Angle? {
      room_in(rows, before, after) <= room_in(cover, before, after)
    }
  } by {
    cover_holds_as_many(cover, rows, before, after)
  }
}

proof fn cover_holds_as_many(cover: [Row], rows: [Row], before: Angle?, after: Angle?) {
  require rows.size == cover.size
  require every i, row in rows { row.keeps_step() and cover[i].covers(row) }
  claim room_in(rows, before, after) <= room_in(cover, before, after)

  if rows.size > 0 {
    spec last = rows.size - 1
    spec row = rows[last]
    cover_has_more_room(
      cover[last].arcs,
      row.arcs,
      row.step,
      low_end(row, before),
      high_end(row, after),
    )
    cover_holds_as_many(cover[..last], rows[..last], before, after)
  }
}

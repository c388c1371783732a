// Why more floor never leaves less room for the blocs, and packing them early seats the most.

part of blocs

proof fn wider_has_more_room(rows: [Row], before: Angle?, after: Angle?, from: Angle?, to: Angle?) {
  require (before else 0) <= (from else 0), (before is none) == (from is none)
  require (to else 0) <= (after else 0), (after is none) == (to is none)
  claim room_in(rows, from, to) <= room_in(rows, before, after)
}

proof fn no_room_before_start(rows: [Row], before: Angle?) {
  claim room_in(rows, before, -half_turn) == 0
}

pub proof fn one_bloc_needs_no_aisle(rows: [Row], blocs: [Size]) {
  require blocs.size == 1, blocs[0] >= 1
  claim is_room_for(blocs, rows) == (room_in(rows, none, none) >= blocs[0])

  prove leave_room([], rows, blocs) == (room_in(rows, none, none) >= blocs[0])
}

pub proof fn more_rows_keep_room(more: [Row], rows: [Row], blocs: [Size]) {
  require rows.size <= more.size
  require every i, row in rows { identical(more[more.size - rows.size + i], row) }
  claim if is_room_for(blocs, rows) { is_room_for(blocs, more) }

  spec added = more[..more.size - rows.size]
  prove identical(more, added + rows)
}

pub proof fn rows_behind_keep_room(more: [Row], rows: [Row], blocs: [Size]) {
  require rows.size <= more.size
  require every i, row in rows { identical(more[i], row) }
  claim if is_room_for(blocs, rows) { is_room_for(blocs, more) }

  spec added = more[rows.size..]
  prove identical(more, rows + added)
}

pub proof fn cover_keeps_room(cover: [Row], rows: [Row], blocs: [Size]) {
  require rows.size == cover.size
  require every i, row in rows { row.keeps_step() and cover[i].covers(row) }
  claim if is_room_for(blocs, rows) { is_room_for(blocs, cover) }

  prove every before: Angle? {
    every after: Angle? {
      room_in(rows, before, after) <= room_in(cover, before, after)
    }
  } by {
    cover_holds_as_many(cover, rows, before, after)
  }
}

proof fn cover_holds_as_many(cover: [Row], rows: [Row], before: Angle?, after: Angle?) {
  require rows.size == cover.size
  require every i, row in rows { row.keeps_step() and cover[i].covers(row) }
  claim room_in(rows, before, after) <= room_in(cover, before, after)

  if rows.size > 0 {
    spec last = rows.size - 1
    spec row = rows[last]
    cover_has_more_room(
      cover[last].arcs,
      row.arcs,
      row.step,
      low_end(row, before),
      high_end(row, after),
    )
    cover_holds_as_many(cover[..last], rows[..last], before, after)
  }
}

// Each aisle is at the first angle that leaves room for the bloc before it.
spec fn are_soonest(aisles: [Angle], rows: [Row], blocs: [Size]) -> Bool {
  aisles.size <= blocs.size and every i, soonest in aisles {
    every aisle: Angle {
      (room_in(rows, aisles.get(i - 1), aisle) >= blocs[i]) == (soonest <= aisle)
    }
  }
}

// However the aisles are placed, a bloc has no more room than it would after the soonest ones.
proof fn none_is_sooner(
  other: [Angle],
  fewer: [Size],
  blocs: [Size],
  rows: [Row],
  aisles: [Angle],
  at: Int,
) {
  require is_start_of(fewer, blocs),
    are_soonest(aisles, rows, blocs),
    leave_room(other, rows, fewer)
  require 0 <= at < fewer.size, at <= aisles.size
  decreases at
  claim room_in(rows, aisles.get(at - 1), other.get(at)) >= fewer[at]

  if at > 0 { none_is_sooner(other, fewer, blocs, rows, aisles, at - 1) }

  wider_has_more_room(rows, aisles.get(at - 1), other.get(at), other.get(at - 1), other.get(at))
}

proof fn soonest_leave_room(fewer: [Size], blocs: [Size], rows: [Row], aisles: [Angle]) {
  require is_start_of(fewer, blocs), are_soonest(aisles, rows, blocs), blocs.all(bloc => bloc >= 1)
  require fewer.size - 1 <= aisles.size
  require room_in(rows, aisles.get(fewer.size - 2), none) >= fewer[fewer.size - 1]
  claim is_room_for(fewer, rows)

  prove every i in 0..fewer.size - 1 { room_in(rows, aisles.get(i - 1), aisles[i]) >= fewer[i] }
  prove leave_room(aisles[..fewer.size - 1], rows, fewer)
}

proof fn early_start_fits(fewer: [Size], blocs: [Size], rows: [Row], aisles: [Angle]) {
  require is_start_of(fewer, blocs), are_soonest(aisles, rows, blocs), blocs.all(bloc => bloc >= 1)
  require fewer.size <= aisles.size
  claim is_room_for(fewer, rows) and fewer.sum() <= blocs[..aisles.size].sum()

  spec last = fewer.size - 1
  no_aisle_has_more_room(rows, aisles.get(last - 1), aisles[last])
  soonest_leave_room(fewer, blocs, rows, aisles)
  prove fewer.sum() == blocs[..last].sum() + fewer[last]
}

proof fn no_aisle_has_more_room(rows: [Row], before: Angle?, after: Angle) {
  claim room_in(rows, before, after) <= room_in(rows, before, none)
}

// The next bloc has no room for an aisle after it, so nobody after it fits.
proof fn start_fits_up_to(fewer: [Size], blocs: [Size], rows: [Row], aisles: [Angle]) {
  require is_start_of(fewer, blocs), are_soonest(aisles, rows, blocs), blocs.all(bloc => bloc >= 1)
  require aisles.size < blocs.size
  require every aisle: Angle { room_in(rows, aisles.last(), aisle) < blocs[aisles.size] }

  spec next = aisles.size
  spec most = blocs[..next].sum() + min(room_in(rows, aisles.last(), none), blocs[next])
  claim is_room_for(fewer, rows) == (fewer.sum() <= most)

  spec last = fewer.size - 1
  prove fewer.sum() == blocs[..last].sum() + fewer[last]
  if last < next {
    early_start_fits(fewer, blocs, rows, aisles)
  } else if fewer.sum() <= most {
    soonest_leave_room(fewer, blocs, rows, aisles)
  } else {
    prove every other: List<Angle> { not leave_room(other, rows, fewer) } by {
      if leave_room(other, rows, fewer) { none_is_sooner(other, fewer, blocs, rows, aisles, next) }
    }
  }
}

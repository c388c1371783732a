// Closes up the rows, by pushing the seats that were set out toward the middle of the hall.

import ./angles { Angle, full_turn, half_turn }
import ./arcs { Arc }
import ./blocs { Borders }
import ./floor { Floor, Row }
import ./search { boundary }
import ./seating { Setting, may_sit }
import ./sections { SeatRow }

// The angles from `low` to `high`, which seats are kept within.
data Stretch { low: Int, high: Int }

// It grows at one end at a time, so each tick makes room for one more seat in a row at most.
fn Stretch.around_middle(width: Int) -> Stretch {
  Stretch { low: -(width / 2), high: width - width / 2 }
}

fn Stretch.within(self, other: Stretch) -> Stretch {
  Stretch { low: max(@low, other.low), high: min(@high, other.high) }
}

// The seats that one bloc has in one row, between two fences.
data Batch { row: Size, bloc: Size, fenced: Stretch, count: Size }

// The aisles that follow groups move in with the seats, and each row keeps its number of seats
// between them. No seat is moved across a fence, which is the angle of a fixed aisle.
pub fn close_up(
  spread: Setting,
  rows: [Row],
  floor: Floor,
  seat_radius: F64,
  fences: [Angle],
) -> Setting {
  require fences.is_sorted()
  proved require spread.is_safe(rows, floor, seat_radius) and every row in rows {
    every angle: Angle {
      if row.has_room_at(angle) { floor.is_safe_at(angle, row, seat_radius) }
    }
  }

  claim result.is_safe(rows, floor, seat_radius)
  claim result.group_aisles.size == spread.group_aisles.size

  batches = List.filled_by(rows.size, row => batches_in(spread, row, fences))
  group_aisles = move_aisles(rows, batches, spread.group_aisles.size)
  is_undivided = group_aisles.is_empty() and fences.is_empty()
  closed = List.filled_by(rows.size, index => {
    row = rows[index]
    angles = if is_undivided
        and centered(row, spread.rows[index], floor, seat_radius) is some(unbroken) {
      unbroken
    } else {
      close_row(row, batches[index], group_aisles)
    }

    SeatRow { radius: row.radius, step: row.step, angles }
  })

  Setting { rows: closed, group_aisles }
}

// Closes up each row again, without moving an aisle or taking a seat across one.
pub fn close_in_place(setting: Setting, rows: [Row], fences: [Angle]) -> Setting {
  require setting.group_aisles.is_sorted()

  claim result.group_aisles == setting.group_aisles and result.rows.size == rows.size
  claim every i, row in result.rows {
    row.step == rows[i].step
      and every angle in row.angles { may_sit(rows[i], angle, result.group_aisles) }
  }

  closed = List.filled_by(rows.size, index => {
    row = rows[index]
    angles = close_row(row, batches_in(setting, index, fences), setting.group_aisles)
    SeatRow { radius: row.radius, step: row.step, angles }
  })

  Setting { ..setting, rows: closed }
}

// Returns none if a seat would overlap something. The row's arcs can't say, since they keep half a
// step from even a thin obstacle, which may fit between two seats or beside the last.
fn centered(row: Row, spread: SeatRow, floor: Floor, seat_radius: F64) -> List<Angle>? {
  proved require spread.step == row.step
    and every angle in spread.angles { floor.is_safe_at(angle, row, seat_radius) }

  claim if result is some(angles) {
    every angle in angles { floor.is_safe_at(angle, row, seat_radius) }
  }

  count = spread.angles.size
  prove every i in 0..count { spread.angles[i] - spread.angles[0] >= i * row.step }
  angles = List<Angle>.filled_by(count, i => i * row.step - (count - 1) * row.step / 2)
  if floor.is_unobstructed(angles, row.radius, seat_radius) { angles } else { none }
}

fn batches_in(setting: Setting, row: Size, fences: [Angle]) -> List<Batch> {
  sides = setting.rows[row].angles.map(
    angle => (
      setting.group_aisles.partition_point(aisle => aisle < angle),
      fences.partition_point(fence => fence < angle),
    )
  )

  sides.chunks_by(side => side).map(seats => {
    (bloc, passed) = seats[0]
    fenced = Stretch {
      low: fences.get(passed - 1) else -half_turn,
      high: fences.get(passed) else half_turn,
    }

    Batch { row, bloc, fenced, count: seats.size }
  })
}

// Returns where the aisles are when the blocs are packed into the narrowest stretch.
fn move_aisles(rows: [Row], batches: [List<Batch>], aisle_count: Size) -> List<Angle> {
  claim result.size == aisle_count and result.is_sorted()

  var blocs = List.filled(aisle_count + 1, List<Batch>())
  for row_batches in batches {
    for batch in row_batches { blocs[batch.bloc].push(batch) }
  }

  width =
    boundary(full_turn, -1, trial => pack(rows, blocs, Stretch.around_middle(trial)) is not none)
  pack(rows, blocs, Stretch.around_middle(width)) else panic("the seats fit when they were spread")
}

// Packs the blocs from the start of the stretch, and returns the aisles between them if they fit.
fn pack(rows: [Row], blocs: [List<Batch>], stretch: Stretch) -> List<Angle>? {
  claim if result is some(aisles) { aisles.size == max(blocs.size - 1, 0) and aisles.is_sorted() }

  var aisles = List<Angle>()
  for index, batches in blocs {
    invariant aisles.size == min(index, max(blocs.size - 1, 0)) and aisles.is_sorted()

    var aisle: Int = aisles.last() else -half_turn
    for batch in batches {
      invariant every before in aisles { before <= aisle }

      row = rows[batch.row]
      low = if aisles.last() is some(before) { before + row.aisle_margin } else { stretch.low }
      last = try last_seat(row.arcs, batch, Stretch { ..stretch, low })
      aisle = max(aisle, last + row.aisle_margin)
    }

    if index < blocs.size - 1 { aisles.push(try Angle.of(aisle)) }
  }

  aisles
}

// Packs a batch from the start of the stretch, and returns the angle of its last seat if they all
// fit.
fn last_seat(arcs: [Arc], batch: Batch, stretch: Stretch) -> Int? {
  allowed = stretch.within(batch.fenced)
  var left = batch.count
  for arc in arcs {
    part = arc.within(allowed.low, allowed.high) else continue
    if left <= part.capacity() { return part.first + (left - 1) * part.step }
    left -= part.capacity()
  }

  none
}

fn close_row(row: Row, batches: [Batch], aisles: [Angle]) -> List<Angle> {
  require batches.all(batch => batch.bloc <= aisles.size)
  proved require aisles.is_sorted()

  claim every angle in result { may_sit(row, angle, aisles) }

  var angles = List<Angle>()
  for batch in batches {
    borders = Borders { before: aisles.get(batch.bloc - 1), after: aisles.get(batch.bloc) }
    angles.append(gather(row.arcs.filter_map(arc => borders.clip(row, arc)), batch))
  }

  angles
}

// Puts the seats in the narrowest stretch around the middle that has room for them.
fn gather(arcs: [Arc], batch: Batch) -> List<Angle> {
  claim every angle in result {
    any arc in arcs { arc.first <= angle <= arc.last }
  }

  width = boundary(
    full_turn,
    -1,
    trial => last_seat(arcs, batch, Stretch.around_middle(trial)) is not none,
  )
  stretch = Stretch.around_middle(width).within(batch.fenced)
  arcs.filter_map(arc => arc.within(stretch.low, stretch.high)).flat_map(part => part.packed())
}

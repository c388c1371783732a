// Sets the seats out along the rows.

import ./angles { Angle }
import ./arcs { Arc }
import ./balance { share_seats }
import ./blocs { Borders }
import ./floor { Floor, Row }
import ./sections { SeatRow }

// The seats of every row and the aisles that follow groups, before anyone is given a seat.
pub data Setting { rows: List<SeatRow>, group_aisles: List<Angle> }

// Every seat is clear of the floor's obstacles, and of the aisles that follow groups.
pub spec fn Setting.is_safe(self, rows: [Row], floor: Floor, seat_radius: F64) -> Bool {
  @rows.size == rows.size and every i, row in @rows {
    row.step == rows[i].step and every angle in row.angles {
      floor.is_safe_at(angle, rows[i], seat_radius)
        and every aisle in @group_aisles { (angle - aisle).abs() >= rows[i].aisle_margin }
    }
  }
}

// Gives each bloc exactly its number of seats, between the aisles that were placed for it.
pub fn set_out(rows: [Row], blocs: [Size], aisles: [Angle]) -> List<SeatRow> {
  require aisles.size == blocs.size - 1, aisles.is_sorted()
  proved require every row in rows { row.keeps_step() }

  claim result.size == rows.size
  claim every i, row in result {
    identical(row.radius, rows[i].radius)
      and row.step == rows[i].step
      and every angle in row.angles { may_sit(rows[i], angle, aisles) }
  }

  var angles = seat_angles(rows, blocs, aisles)
  List.filled_by(rows.size, row => SeatRow {
    radius: rows[row].radius,
    step: rows[row].step,
    angles: angles[row].take(),
  })
}

fn seat_angles(rows: [Row], blocs: [Size], aisles: [Angle]) -> List<List<Angle>> {
  proved require aisles.size == blocs.size - 1 and aisles.is_sorted()
  proved require every row in rows { row.keeps_step() }

  claim result.size == rows.size
  claim every i, row in rows { is_spaced(result[i], row.step) }
  claim every i, row in rows {
    every angle in result[i] { may_sit(row, angle, aisles) }
  }

  var angles = List.filled(rows.size, List<Angle>())
  for index, bloc in blocs {
    // The seats so far are all before the last aisle, so the next bloc stays clear of them.
    invariant index == blocs.size or every i, row in rows {
      every angle in angles[i] { index > 0 and angle <= aisles[index - 1] - row.aisle_margin }
    }

    borders = Borders { before: aisles.get(index - 1), after: aisles.get(index) }
    add_bloc(edit angles, rows, borders, bloc)
  }

  angles
}

spec fn is_spaced(angles: [Angle], step: Int) -> Bool {
  every i in 1..angles.size { angles[i] - angles[i - 1] >= step }
}

pub spec fn may_sit(row: Row, angle: Angle, aisles: [Angle]) -> Bool {
  row.has_room_at(angle) and every aisle in aisles { (angle - aisle).abs() >= row.aisle_margin }
}

spec fn is_between(borders: Borders, row: Row, angle: Int) -> Bool {
  row.has_room_at(angle)
    and (if borders.before is some(aisle) { angle >= aisle + row.aisle_margin })
    and (if borders.after is some(aisle) { angle <= aisle - row.aisle_margin })
}

fn add_bloc(edit angles: [List<Angle>], rows: [Row], borders: Borders, bloc: Size) {
  require angles.size == rows.size
  proved require every i, row in rows {
    row.keeps_step() and is_spaced(angles[i], row.step) and every angle in angles[i] {
      borders.before is some(aisle) and angle <= aisle - row.aisle_margin
    }
  }

  claim every i, row in rows { is_spaced(angles[i], row.step) }
  claim every i, row in rows {
    every angle in angles[i] {
      (old angles)[i].has(angle) or is_between(borders, row, angle)
    }
  }

  var arcs = List<Arc>(), row_of_arc = List<Size>()
  for index, row in rows {
    for at, arc in row.arcs {
      invariant are_between(borders, rows, arcs, row_of_arc)
      invariant are_apart_by_row(rows, arcs, row_of_arc)
      invariant every i, owner in row_of_arc {
        owner < index or (owner == index and at > 0 and arcs[i].last <= row.arcs[at - 1].last)
      }

      arcs.push(borders.clip(row, arc) else continue)
      row_of_arc.push(index)
    }
  }

  for index, count in share_seats(arcs, bloc) {
    invariant every i in index..arcs.size {
      every angle in angles[row_of_arc[i]] { angle + arcs[i].step <= arcs[i].first }
    }

    angles[row_of_arc[index]].append(arcs[index].spread(count))
  }
}

spec fn are_between(borders: Borders, rows: [Row], arcs: [Arc], row_of_arc: [Size]) -> Bool {
  arcs.size == row_of_arc.size and every i, arc in arcs {
    row_of_arc[i] < rows.size
      and every angle in arc.first..=arc.last { is_between(borders, rows[row_of_arc[i]], angle) }
  }
}

spec fn are_apart_by_row(rows: [Row], arcs: [Arc], row_of_arc: [Size]) -> Bool {
  arcs.size == row_of_arc.size and every j, arc in arcs {
    row_of_arc[j] < rows.size and arc.step == rows[row_of_arc[j]].step and every i in 0..j {
      row_of_arc[i] != row_of_arc[j] or arcs[i].last + arc.step <= arc.first
    }
  }
}

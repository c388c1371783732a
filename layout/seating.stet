// Sets the seats out along the rows.

import ./angles { Angle }
import ./arcs { Arc }
import ./balance { share_seats }
import ./blocs { Borders }
import ./floor { Row }
import ./sections { SeatRow }

// Gives each bloc exactly its number of seats, between the aisles that were placed for it.
pub fn set_out(rows: [Row], blocs: [Size], aisles: [Angle]) -> List<SeatRow> {
  require aisles.size == blocs.size - 1, aisles.is_sorted()

  claim result.size == rows.size
  claim every i, row in result {
    identical(row.radius, rows[i].radius)
      and row.step == rows[i].step
      and every angle in row.angles { may_sit(rows[i], angle, aisles) }
  }

  var angles = List.filled(rows.size, List<Angle>())
  for index, bloc in blocs {
    invariant angles.size == rows.size
    invariant every i, row in rows {
      every angle in angles[i] { may_sit(row, angle, aisles) }
    }

    borders = Borders { before: aisles.get(index - 1), after: aisles.get(index) }
    add_bloc(edit angles, rows, borders, bloc)
  }

  List.filled_by(rows.size, row => SeatRow {
    radius: rows[row].radius,
    step: rows[row].step,
    angles: angles[row].take(),
  })
}

pub spec fn may_sit(row: Row, angle: Angle, aisles: [Angle]) -> Bool {
  row.has_room_at(angle) and every aisle in aisles { (angle - aisle).abs() >= row.aisle_margin }
}

spec fn is_between(borders: Borders, row: Row, angle: Int) -> Bool {
  row.has_room_at(angle)
    and (if borders.before is some(aisle) { angle >= aisle + row.aisle_margin })
    and (if borders.after is some(aisle) { angle <= aisle - row.aisle_margin })
}

fn add_bloc(edit angles: [List<Angle>], rows: [Row], borders: Borders, bloc: Size) {
  require angles.size == rows.size

  claim every i, row in rows {
    every angle in angles[i] {
      (old angles)[i].has(angle) or is_between(borders, row, angle)
    }
  }

  var arcs = List<Arc>(), row_of_arc = List<Size>()
  for index, row in rows {
    invariant are_between(borders, rows, arcs, row_of_arc)

    for arc in row.arcs {
      invariant are_between(borders, rows, arcs, row_of_arc)

      arcs.push(borders.clip(row, arc) else continue)
      row_of_arc.push(index)
    }
  }

  for index, count in share_seats(arcs, bloc) {
    invariant every i, row in rows {
      every angle in angles[i] {
        (old angles)[i].has(angle) or is_between(borders, row, angle)
      }
    }

    angles[row_of_arc[index]].append(arcs[index].spread(count))
  }
}

spec fn are_between(borders: Borders, rows: [Row], arcs: [Arc], row_of_arc: [Size]) -> Bool {
  arcs.size == row_of_arc.size and every i, arc in arcs {
    row_of_arc[i] < rows.size
      and every angle in arc.first..=arc.last { is_between(borders, rows[row_of_arc[i]], angle) }
  }
}

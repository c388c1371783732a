// Sets the seats out along the rows.

import ./angles { Angle }
import ./arcs { Arc }
import ./balance { share_seats }
import ./blocs { Borders }
import ./floor { Row }
import ./sections { SeatRow }

// Gives each bloc exactly its number of seats, between the aisles that were placed for it.
pub fn set_out(rows: [Row], blocs: [Size], aisles: [Angle]) -> List<SeatRow> {
  var angles = List.filled(rows.size, List<Angle>())
  for index, bloc in blocs {
    borders = Borders { before: aisles.get(index - 1), after: aisles.get(index) }
    add_bloc(edit angles, rows, borders, bloc)
  }

  List.filled_by(rows.size, row => SeatRow {
    radius: rows[row].radius,
    step: rows[row].step,
    angles: angles[row].take(),
  })
}

fn add_bloc(edit angles: [List<Angle>], rows: [Row], borders: Borders, bloc: Size) {
  var arcs = List<Arc>(), row_of_arc = List<Size>()
  for index, row in rows {
    for arc in row.arcs {
      arcs.push(borders.clip(row, arc) else continue)
      row_of_arc.push(index)
    }
  }

  for index, count in share_seats(arcs, bloc) {
    angles[row_of_arc[index]].append(arcs[index].spread(count))
  }
}

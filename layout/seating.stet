// Sets the seats out along the rows.

import ./angles { Angle }
import ./balance { share_seats }
import ./floor { Row }
import ./sweep { SeatRow }

// The rows have to have room for all the seats.
pub fn set_out(rows: [Row], seat_count: Size) -> List<SeatRow> {
  var owners = List<Size>()
  for index, row in rows { owners.grow_by(row.arcs.size, index) }
  arcs = rows.flat_map(row => row.arcs)

  var angles = List.filled(rows.size, List<Angle>())
  for index, count in share_seats(arcs, seat_count) {
    angles[owners[index]].append(arcs[index].spread(count))
  }

  List.filled_by(rows.size, row => SeatRow { step: rows[row].step, angles: angles[row].take() })
}

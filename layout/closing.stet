// Closes up the rows, by pushing the seats that were set out toward the middle of the hall.

import ./angles { Angle, full_turn, half_turn }
import ./arcs { Arc }
import ./blocs { Borders }
import ./floor { Row }
import ./search { boundary }
import ./sections { SeatRow }

// The seats that one bloc has in one row.
data Run { bloc: Size, count: Size }

// Each row keeps its number of seats between the aisles that follow groups.
pub fn close_up(rows: [Row], spread: [SeatRow], aisles: [Angle]) -> List<SeatRow> {
  List.filled_by(rows.size, row => close_row(rows[row], runs_of(spread[row], aisles), aisles))
}

fn runs_of(row: SeatRow, aisles: [Angle]) -> List<Run> {
  blocs = row.angles.map(angle => aisles.partition_point(aisle => aisle < angle))
  blocs.chunks_by(bloc => bloc).map(seats => Run { bloc: seats[0], count: seats.size })
}

fn close_row(row: Row, runs: [Run], aisles: [Angle]) -> SeatRow {
  var angles = List<Angle>()
  for run in runs {
    borders = Borders { before: aisles.get(run.bloc - 1), after: aisles.get(run.bloc) }
    angles.append(gather(row.arcs.filter_map(arc => borders.clip(row, arc)), run.count))
  }

  SeatRow { radius: row.radius, step: row.step, angles }
}

// Puts the seats in the narrowest stretch around the middle that has room for them. If nothing is
// in the way, that's one centered run.
fn gather(arcs: [Arc], count: Size) -> List<Angle> {
  width = boundary(full_turn, -1, trial => {
    arcs.sum(arc => middle_of(arc, trial)?.capacity() else 0) >= count
  })

  arcs.filter_map(arc => middle_of(arc, width)).flat_map(part => part.packed())
}

// The stretch grows at one end at a time, so each tick makes room for one more seat at most.
fn middle_of(arc: Arc, width: Int) -> Arc? { arc.within(-(width / 2), width - width / 2) }

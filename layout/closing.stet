// Closes up the rows, by pushing the seats that were set out toward the middle of the hall.

import ./angles { Angle, full_turn, half_turn }
import ./arcs { Arc }
import ./blocs { Borders }
import ./floor { Row }
import ./search { boundary }
import ./sections { SeatRow }

// The seats that one bloc has in one row.
data Run { row: Size, bloc: Size, count: Size }

// The angles that seats are kept within.
data Stretch { low: Int, high: Int }

// It grows at one end at a time, so each tick makes room for one more seat in a row at most.
fn Stretch.around_middle(width: Int) -> Stretch {
  Stretch { low: -(width / 2), high: width - width / 2 }
}

// Returns the seats, and the aisles that follow groups, in their new places. Each row keeps its
// number of seats between those aisles.
pub fn close_up(rows: [Row], spread: [SeatRow], aisles: [Angle]) -> (List<SeatRow>, List<Angle>) {
  runs = List.filled_by(rows.size, row => runs_in(spread, row, aisles))
  moved = move_aisles(rows, runs, aisles.size)
  (List.filled_by(rows.size, row => close_row(rows[row], runs[row], moved)), moved)
}

fn runs_in(spread: [SeatRow], row: Size, aisles: [Angle]) -> List<Run> {
  blocs = spread[row].angles.map(angle => aisles.partition_point(aisle => aisle < angle))
  blocs.chunks_by(bloc => bloc).map(seats => Run { row, bloc: seats[0], count: seats.size })
}

// Returns where the aisles are when the blocs are packed into the narrowest stretch.
fn move_aisles(rows: [Row], runs: [List<Run>], aisle_count: Size) -> List<Angle> {
  var blocs = List.filled(aisle_count + 1, List<Run>())
  for row_runs in runs {
    for run in row_runs { blocs[run.bloc].push(run) }
  }

  width =
    boundary(full_turn, -1, trial => pack(rows, blocs, Stretch.around_middle(trial)) is not none)
  pack(rows, blocs, Stretch.around_middle(width)) else panic("the seats fit when they were spread")
}

// Packs the blocs from the start of the stretch, and returns the aisles between them if they fit.
fn pack(rows: [Row], blocs: [List<Run>], stretch: Stretch) -> List<Angle>? {
  var aisles = List<Angle>()
  for index, runs in blocs {
    var aisle = -half_turn
    for run in runs {
      row = rows[run.row]
      low = if aisles.last() is some(before) { before + row.aisle_margin } else { stretch.low }
      last = try last_seat(row.arcs, Stretch { ..stretch, low }, run.count)
      aisle = max(aisle, last + row.aisle_margin)
    }

    if index < blocs.size - 1 { aisles.push(try Angle.of(aisle)) }
  }

  aisles
}

// Packs seats from the start of the stretch, and returns the angle of the last if they all fit.
fn last_seat(arcs: [Arc], stretch: Stretch, count: Size) -> Int? {
  var left = count
  for arc in arcs {
    part = arc.within(stretch.low, stretch.high) else continue
    if left <= part.capacity() { return part.first + (left - 1) * part.step }
    left -= part.capacity()
  }

  none
}

fn close_row(row: Row, runs: [Run], aisles: [Angle]) -> SeatRow {
  var angles = List<Angle>()
  for run in runs {
    borders = Borders { before: aisles.get(run.bloc - 1), after: aisles.get(run.bloc) }
    angles.append(gather(row.arcs.filter_map(arc => borders.clip(row, arc)), run.count))
  }

  SeatRow { radius: row.radius, step: row.step, angles }
}

// Puts the seats in the narrowest stretch around the middle that has room for them. If nothing is
// in the way, that's one centered run.
fn gather(arcs: [Arc], count: Size) -> List<Angle> {
  stretch = Stretch.around_middle(boundary(full_turn, -1, trial => {
    last_seat(arcs, Stretch.around_middle(trial), count) is not none
  }))

  arcs.filter_map(arc => arc.within(stretch.low, stretch.high)).flat_map(part => part.packed())
}

// Places the aisles that follow groups. A bloc is a run of groups with no such aisle among them,
// and is given here by its number of seats, which is never 0.

import ./angles { Angle, full_turn, half_turn }
import ./arcs { Arc }
import ./floor { Row }
import ./search { boundary }

// The aisles on either side of a bloc. The first bloc has none before it, and the last none after.
pub data Borders { before: Angle?, after: Angle? }

// Returns the part of one of the row's arcs that a bloc may use.
pub fn Borders.clip(self, row: Row, arc: Arc) -> Arc? {
  low = if @before is some(aisle) { aisle + row.aisle_margin } else { -half_turn }
  high = if @after is some(aisle) { aisle - row.aisle_margin } else { half_turn }
  arc.within(low, high)
}

pub fn has_room(rows: [Row], blocs: [Size]) -> Bool { earliest_aisles(rows, blocs) is not none }

// Returns the angle of the aisle after each bloc but the last. The room that's to spare is shared
// in proportion to the blocs' sizes, so that they're all about as tightly spaced.
pub fn place_aisles(rows: [Row], blocs: [Size]) -> List<Angle> {
  earliest = earliest_aisles(rows, blocs) else panic("the rows have room for every bloc")
  latest = latest_aisles(rows, blocs, earliest)

  var aisles = List<Angle>(), unseated = blocs.sum()
  for index, limit in latest {
    soonest = soonest_aisle(rows, aisles.last(), blocs[index])
      else panic("no aisle was put later than the blocs after it allow")

    spare = (limit - soonest).mul_div(blocs[index], unseated, :down)
      else panic("a share is no more than the whole")
    aisles.push(soonest + spare)
    unseated -= blocs[index]
  }

  aisles
}

// Packs the blocs as far counterclockwise as they'll go. If they don't fit that way, none works.
fn earliest_aisles(rows: [Row], blocs: [Size]) -> List<Angle>? {
  var aisles = List<Angle>()
  for bloc in blocs[..blocs.size - 1] { aisles.push(try soonest_aisle(rows, aisles.last(), bloc)) }

  rest = Borders { before: aisles.last(), after: none }
  if holds(rows, rest, blocs[blocs.size - 1]) { aisles } else { none }
}

// Packs the blocs as far clockwise as they'll go, starting from positions that are known to work.
fn latest_aisles(rows: [Row], blocs: [Size], earliest: [Angle]) -> List<Angle> {
  var aisles = copy earliest
  for index in reverse 0..aisles.size {
    after = aisles.get(index + 1)
    aisles[index] = boundary(earliest[index], half_turn, trial => {
      holds(rows, Borders { before: trial, after }, blocs[index + 1])
    })
  }

  aisles
}

// Returns the first angle at which an aisle would leave room for a bloc before it.
fn soonest_aisle(rows: [Row], before: Angle?, bloc: Size) -> Angle? {
  if not holds(rows, Borders { before, after: half_turn }, bloc) { return none }
  boundary(half_turn, -half_turn, trial => holds(rows, Borders { before, after: trial }, bloc))
}

fn holds(rows: [Row], borders: Borders, bloc: Size) -> Bool {
  var left = bloc
  for row in rows {
    for arc in row.arcs {
      part = borders.clip(row, arc) else continue
      if part.capacity() >= left { return true }
      left -= part.capacity()
    }
  }

  false
}

// Says whether whole groups are in clockwise order, going by their labels. A label is at the mean
// angle of its group's seats. Angles here are in degrees.

import ./angles { to_degrees }
import ./progress { Progress }
import ./sections { Part }
import ./sweep { TakenSeat }

// How far a label may be before an earlier group's.
pub const most_lag = 30.0

// The furthest of the labels so far, and how far before it the next one may be.
data Lead { lag: F64, furthest: F64 = -180.0 }

// Takes in the label of some seats whose angles add up to `total`, unless it lags too far.
fn Lead.after(self, total: F64, seat_count: Size) -> Lead? {
  label = total / F64(seat_count)
  if label < @furthest - @lag { none } else { Lead { ..self, furthest: max(@furthest, label) } }
}

// The seats have to be in order of their groups.
pub fn are_in_order(seats: [TakenSeat]) -> Bool {
  var lead = Lead { lag: most_lag }
  for wedge in seats.chunks_by(seat => seat.group) {
    lead = lead.after(wedge.sum(seat => to_degrees(seat.angle)), wedge.size) else return false
  }

  true
}

// Follows the labels of a section's parts as they're seated, and seated again. If the parts are in
// order on both sides of an aisle, so are the whole groups.
pub type LabelOrder {
  // For each part that the search has come to, the lead of those before it.
  leads: List<Lead>,
}

pub fn LabelOrder.new(lag: F64) -> LabelOrder { LabelOrder { leads: [Lead { lag }] } }

// Takes in the part that was seated last, unless its label would lag too far.
pub fn LabelOrder.admit(edit self, progress: Progress, parts: [Part], index: Size) -> Bool {
  // The angles are added up row by row. Labels often tie, and then rounding decides, so adding them
  // in another order would change who gets which seat.
  rows = progress.order[parts[index].start..].sorted()
  total =
    rows.chunks_by(row => row).sum(same => progress.last_taken(same[0], same.size).sum(to_degrees))
  lead = @leads[index].after(total, rows.size) else return false

  @leads.truncate(index + 1)
  @leads.push(lead)
  true
}

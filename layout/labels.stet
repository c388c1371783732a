// Says whether whole groups are in clockwise order, going by their labels. A label is at the mean
// angle of its group's seats. Angles here are in degrees.

import ./angles { to_degrees }
import ./progress { Progress }
import ./sections { Part }
import ./sweep { Place }

// How far a label may be before an earlier group's.
pub const most_lag = 30.0

// The places have to be in order of their groups.
pub fn are_in_order(places: [Place]) -> Bool {
  var furthest = -180.0
  for seats in places.chunks_by(place => place.group) {
    label = seats.sum(seat => to_degrees(seat.angle)) / F64(seats.size)
    if label < furthest - most_lag { return false }
    furthest = max(furthest, label)
  }

  true
}

// Follows the labels of a section's parts as they're seated, and seated again. If the parts are in
// order on both sides of an aisle, so are the whole groups.
pub type Labels {
  lag: F64,
  // For each part that's been reached, the furthest label of those before it.
  furthest: List<F64>,
}

pub fn Labels.new(lag: F64) -> Labels { Labels { lag, furthest: [-180.0] } }

// Takes in the part that was seated last, unless its label would lag too far.
pub fn Labels.admit(edit self, progress: Progress, parts: [Part], index: Size) -> Bool {
  rows = progress.order[parts[index].start..].sorted()
  label = rows
      .chunks_by(row => row)
      .sum(run => progress.last_taken(run[0], run.size).sum(to_degrees))
    / F64(rows.size)
  if label < @furthest[index] - @lag { return false }

  @furthest.truncate(index + 1)
  @furthest.push(max(@furthest[index], label))
  true
}

// Gives the seats to the groups, by sweeping a line clockwise across the rows.

import ./angles { Angle, Step }

// The seats of one row, in clockwise order.
pub data SeatRow { step: Step, angles: List<Angle> }
  where every i in 1..angles.size { angles[i] - angles[i - 1] >= step }

// A seat that has been given to a group. Its number is its index in its row.
pub data Place { group: Size, row: Size, number: Size }

// The lowest and highest rows in which a group has seats so far.
data Reach { front: Size, back: Size }

// Each group in turn takes seats from the start of what's left of the rows, so whichever rows it
// picks, the groups are in order in all of them. No group crosses an aisle until all the seats
// before it are taken. The rows need a seat for everyone.
pub fn sweep(rows: [SeatRow], head_counts: [Size], aisles: [Angle]) -> List<Place> {
  claim every group, head_count in head_counts {
    result.count(place => place.group == group) == head_count
  }

  claim result.size == head_counts.sum()
  claim every i, later in result {
    every earlier in result[..i] {
      earlier.group <= later.group and (earlier.row != later.row or earlier.number < later.number)
    }
  }

  var places = List<Place>(), taken = List<Size>.filled(rows.size, 0)
  for group, head_count in head_counts {
    invariant every done in 0..group {
      places.count(place => place.group == done) == head_counts[done]
    }

    var reach: Reach? = none
    for seated in 0..head_count {
      invariant every place in places { place.group <= group }
      invariant places.count(place => place.group == group) == seated

      row = next_row(rows, taken, aisles, reach)
      places.push(Place { group, row, number: taken[row] })
      taken[row] += 1
      reach = Reach { front: min(reach?.front else row, row), back: max(reach?.back else row, row) }
    }
  }

  places
}

// Picks the row of a group's next seat. Going strictly by angle would scatter a small group from
// the front to the back. So any seat that's less than a step ahead of the line will do, and those
// beside the group's rows come first.
fn next_row(rows: [SeatRow], taken: [Size], aisles: [Angle], reach: Reach?) -> Size {
  var line = Int.max_value()
  for index, row in rows {
    if row.angles.get(taken[index]) is some(angle) { line = min(line, angle) }
  }

  var next_aisle = Int.max_value()
  for aisle in aisles {
    if aisle > line { next_aisle = min(next_aisle, aisle) }
  }

  var best: (Size, Angle, Size)? = none
  for index, row in rows {
    angle = row.angles.get(taken[index]) else continue
    if angle - row.step >= line or angle > next_aisle { continue }

    candidate = (rows_skipped(reach, index), angle, index)
    if best is not some(other) or candidate < other { best = candidate }
  }

  (_, _, row) = best else panic("there's a seat for everyone")
  row
}

// Counts the rows between a group's rows and this one.
fn rows_skipped(reach: Reach?, row: Size) -> Size {
  so_far = reach else return 0
  max(max(so_far.front - row, row - so_far.back) - 1, 0)
}

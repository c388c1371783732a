// Compares the seat sizes of drawn halls with the plain model in models/sizes.tests.

import random
import seats { Aisle, Group, Hall, Point, Reserved, arrange }
import ../helpers/draw { HeadCount, Sketch }
import ../helpers/requests { groups_of }
import ../models/sizes { deepest, expect_largest, has_room, narrow_range, rounding }

test "in the rows that were asked for, the seats fit and larger ones don't" (
  sketch: Sketch,
  row_count: HeadCount,
) {
  (groups, hall) = (sketch.group_list(), Hall { ..sketch.hall(), row_count })
  if not (1 <= row_count <= groups.sum(group => group.head_count)) { return }

  layout = arrange(groups, hall) catch :no_room {
    for halvings in 0..10 {
      diameter = deepest(hall, row_count) / F64(1 << halvings) - rounding
      expect not has_room(groups, hall, row_count, diameter)
    }

    return
  }

  expect has_room(groups, hall, row_count, layout.seat_diameter)
  expect not has_room(groups, hall, row_count, layout.seat_diameter + rounding)
}

test "the seats fit in the chosen rows, and larger ones fit in no number of rows" (sketch: Sketch) {
  (groups, hall) = (sketch.group_list(), sketch.hall())
  seat_count = groups.sum(group => group.head_count)
  if seat_count == 0 { return }

  layout = arrange(groups, hall) catch :no_room {
    for row_count in 1..=100 {
      expect not has_room(groups, hall, row_count, deepest(hall, row_count) - rounding)
    }

    return
  }

  (chosen, diameter) = (layout.row_radii.size, layout.seat_diameter)
  expect has_room(groups, hall, chosen, diameter)
  expect not has_room(groups, hall, chosen, diameter + rounding)
  for row_count in 1..=max(seat_count, 100) {
    full = deepest(hall, row_count) - rounding
    expect full <= diameter or not has_room(groups, hall, row_count, full)
  }

  // A reserved place can make two counts tie exactly, and then the rounding of angles decides.
  expect layout.seats.any(seat => seat.row == 0)
  if hall.reserved.is_empty() { expect not has_room(groups, hall, chosen - 1, diameter) }
  for row_count in 1..=seat_count {
    expect not has_room(groups, hall, row_count, diameter + rounding)
  }
}

// Returns the seat diameter, or 0 if the request is refused for lack of room.
fn diameter_in(groups: [Group], hall: Hall) -> F64 {
  arrange(groups, hall).seat_diameter catch :no_room { 0.0 }
}

// Tries sizes all the way from this one to the largest that the rows have depth for.
fn expect_nothing_larger(groups: [Group], hall: Hall, row_count: Int, diameter: F64, tries: Int) {
  span = deepest(hall, row_count) - diameter
  if span <= 0.0 { return }

  for step in 1..=tries {
    trial = diameter + rounding + span * F64(step) / F64(tries + 1)
    expect not has_room(groups, hall, row_count, trial)
      or not has_room(groups, hall, row_count, trial + narrow_range)
  }
}

// Reserved places take much of the back of these halls, so whether a size fits depends on where it
// puts the rows.
test "no larger size fits, however far it is from the one that was found" (seed: u64) {
  var rng = random.new(seed)
  for _ in 0..5 {
    groups = groups_of([rng.between(1, 12)])
    opening = 5.0 + rng.float() * 55.0
    reserved = List.filled_by(rng.between(1, 2), _ => Reserved {
      center: Point.polar((rng.float() - 0.5) * opening / 2.0, 60.0 + rng.float() * 70.0),
      radius: 10.0 + rng.float() * 45.0,
    })

    hall = Hall { radius: 100.0, opening, gap_ratio: rng.float(), reserved }
    for row_count in 1..=groups[0].head_count {
      asked = diameter_in(groups, Hall { ..hall, row_count })
      expect_nothing_larger(groups, hall, row_count, asked, tries: 30)
    }

    chosen = diameter_in(groups, hall)
    for row_count in 1..=100 {
      expect_nothing_larger(groups, hall, row_count, chosen, tries: 10)
    }
  }
}

// The narrowest and deepest of these have thousands of rows.
test "seats are as large as they can be in large halls, with or without a row count" (seed: u64) {
  set_time_limit(120s)
  var rng = random.new(seed)
  bloc_count = rng.between(1, 3)
  head_count = (300.0 * 100.0.pow(rng.float())).to_int() else panic("it's at most 30,000")
  groups = List.filled(bloc_count, Group { name: "Fans", head_count, aisle_after: true })

  opening = if rng.chance(0.2) { 360.0 } else { 360.0 / 100.0.pow(rng.float()) }
  width = min(opening, 60.0) / 10.0
  var hall = Hall {
    radius: 100.0,
    opening,
    inner_ratio: rng.float() * 0.6,
    gap_ratio: rng.float() / 2.0,
    group_aisle_width: rng.float() * width,
  }

  if rng.chance(0.3) {
    hall.aisles.push(Aisle { angle: (rng.float() - 0.5) * opening, width })
  }

  for _ in 0..rng.below(3) {
    center = Point.polar((rng.float() - 0.5) * opening, rng.float() * 100.0)
    hall.reserved.push(Reserved { center, radius: rng.float() * 4.0 * width })
  }

  chosen = expect_largest(groups, hall)
  rows = chosen.row_radii.size
  for row_count in [rows, rng.between(rows / 2 + 1, min(2 * rows, head_count))] {
    asked = expect_largest(groups, Hall { ..hall, row_count })
    expect asked.seat_diameter <= chosen.seat_diameter
    if row_count == rows {
      expect asked.seat_diameter >= chosen.seat_diameter - narrow_range
    }
  }
}

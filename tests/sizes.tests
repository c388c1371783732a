// Compares seat sizes with a plain model that covers every kind of hall. The model packs seats one
// at a time, in radians, and shares no code with the package.

import math { pi, tau }
import random
import seats { Aisle, Group, Hall, Layout, Point, Reserved, arrange }
import ./helpers/draw { HeadCount, Sketch }
import ./helpers/requests { groups_of }
import ./rules { distance }

// Seats in the row are centered within `end` of the top, and outside the blocked spans. They're a
// step apart, and `aisle_margin` from the aisles that follow groups.
data ModelRow { end: F64, step: F64, aisle_margin: F64, blocked: List<(F64, F64)> }

// Returns the angle at which a point of the row is this far from a ray out of the center.
fn angle_for(distance: F64, radius: F64) -> F64 {
  if distance < radius { (distance / radius).asin() } else { pi }
}

fn model_row(hall: Hall, has_group_aisles: Bool, diameter: F64, radius: F64) -> ModelRow {
  half_step = angle_for(diameter * (1.0 + hall.gap_ratio) / 2.0, radius)
  wall = hall.opening.to_radians() / 2.0
  width = hall.group_aisle_width else hall.radius / 20.0
  aisle_margin = max(angle_for((width + diameter) / 2.0, radius), half_step)

  var end = pi - half_step
  if hall.opening < 360.0 { end = min(end, wall - angle_for(diameter / 2.0, radius)) }

  // An aisle that follows a group may be at the far wall, around the back of the hall.
  if has_group_aisles { end = min(end, tau - wall - aisle_margin - 1e-15) }

  var obstacles = hall.aisles.map(aisle => {
    (aisle.angle.to_radians(), angle_for((aisle.width + diameter) / 2.0, radius))
  })

  for place in hall.reserved {
    (reach, away) = (place.radius + diameter / 2.0, place.center.x.hypot(place.center.y))

    // A place that only touches the row doesn't cut it, whichever way the sums were rounded.
    if (radius - away).abs() >= reach - 1e-12 { continue }

    cosine = (radius * radius + away * away - reach * reach) / (2.0 * radius * away)
    obstacles.push((place.center.x.atan2(-place.center.y), cosine.clamp(-1.0, 1.0).acos()))
  }

  var blocked = List<(F64, F64)>()
  for (angle, margin) in obstacles {
    reach = max(margin, half_step) + 1e-15
    for turn in [-tau, 0.0, tau] { blocked.push((angle + turn - reach, angle + turn + reach)) }
  }

  ModelRow { end, step: 2.0 * half_step, aisle_margin, blocked }
}

// Returns the angles of at most `limit` seats, each as early as it can be.
fn ModelRow.pack(self, start: F64, limit: Int) -> List<F64> {
  var angles = List<F64>(), angle = max(start, -@end)
  while angle <= @end and angles.size < limit {
    if @blocked.first_where(((from, to)) => from < angle < to) is some((_, to)) {
      angle = to
    } else {
      angles.push(angle)
      angle += @step
    }
  }

  angles
}

// Returns the number of seats in each run of groups that has no aisle among them.
fn blocs_of(groups: [Group]) -> List<Int> {
  var blocs: List<Int> = [0]
  for group in groups {
    blocs[blocs.size - 1] += group.head_count
    if group.aisle_after { blocs.push(0) }
  }

  blocs.filter(bloc => bloc > 0)
}

// Returns the largest diameter at which this many rows stay off the open floor.
fn deepest(hall: Hall, row_count: Int) -> F64 {
  hall.radius * (1.0 - hall.inner_ratio) / (F64(row_count) + F64(row_count - 1) * hall.gap_ratio)
}

fn has_room(groups: [Group], hall: Hall, row_count: Int, diameter: F64) -> Bool {
  if diameter > deepest(hall, row_count) { return false }

  radii = List.filled_by(row_count, behind => {
    hall.radius - diameter / 2.0 - F64(behind) * diameter * (1.0 + hall.gap_ratio)
  })

  rows_hold(groups, hall, radii, diameter)
}

// Each bloc takes the seats that let the aisle after it come soonest.
pub fn rows_hold(groups: [Group], hall: Hall, radii: [F64], diameter: F64) -> Bool {
  blocs = blocs_of(groups)
  has_group_aisles =
    blocs.size > 1 or (hall.opening == 360.0 and groups.any(group => group.aisle_after))
  rows = radii.map(radius => model_row(hall, has_group_aisles, diameter, radius))

  var aisle = -F64.infinity()
  for bloc in blocs {
    choices = rows.flat_map(row => {
      row.pack(aisle + row.aisle_margin, bloc).map(angle => angle + row.aisle_margin)
    })

    aisle = choices.sorted_by(angle => angle).get(bloc - 1) else return false
  }

  true
}

// The package rounds each angle by a billionth of a degree or two, which costs a seat the same
// width however small it is. In a hall with a radius of 100, this is about 600 of those.
pub const rounding = 1e-6

test "in the rows that were asked for, the seats fit and larger ones don't" (
  sketch: Sketch,
  row_count: HeadCount,
) {
  (groups, hall) = (sketch.group_list(), Hall { ..sketch.hall(), row_count })
  if not (1 <= row_count <= groups.sum(group => group.head_count)) { return }

  layout = arrange(groups, hall) catch :no_room {
    for halvings in 0..10 {
      diameter = deepest(hall, row_count) / F64(1 << halvings) - rounding
      expect not has_room(groups, hall, row_count, diameter)
    }

    return
  }

  expect has_room(groups, hall, row_count, layout.seat_diameter)
  expect not has_room(groups, hall, row_count, layout.seat_diameter + rounding)
}

test "the seats fit in the chosen rows, and larger ones fit in no number of rows" (sketch: Sketch) {
  (groups, hall) = (sketch.group_list(), sketch.hall())
  seat_count = groups.sum(group => group.head_count)
  if seat_count == 0 { return }

  layout = arrange(groups, hall) catch :no_room {
    for row_count in 1..=100 {
      expect not has_room(groups, hall, row_count, deepest(hall, row_count) - rounding)
    }

    return
  }

  (chosen, diameter) = (layout.row_radii.size, layout.seat_diameter)
  expect has_room(groups, hall, chosen, diameter)
  expect not has_room(groups, hall, chosen, diameter + rounding)
  for row_count in 1..=max(seat_count, 100) {
    full = deepest(hall, row_count) - rounding
    expect full <= diameter or not has_room(groups, hall, row_count, full)
  }

  // A reserved place can make two counts tie exactly, and then the rounding of angles decides.
  expect layout.seats.any(seat => seat.row == 0)
  if hall.reserved.is_empty() { expect not has_room(groups, hall, chosen - 1, diameter) }
  for row_count in 1..=seat_count {
    expect not has_room(groups, hall, row_count, diameter + rounding)
  }
}

// Returns the seat diameter, or 0 if the request is refused for lack of room.
fn diameter_in(groups: [Group], hall: Hall) -> F64 {
  arrange(groups, hall).seat_diameter catch :no_room { 0.0 }
}

// The search may miss sizes that only fit in a range this narrow: a millionth of the radius.
const narrow_range = 1e-4

// Tries sizes all the way from this one to the largest that the rows have depth for.
fn expect_nothing_larger(groups: [Group], hall: Hall, row_count: Int, diameter: F64, tries: Int) {
  span = deepest(hall, row_count) - diameter
  if span <= 0.0 { return }

  for step in 1..=tries {
    trial = diameter + rounding + span * F64(step) / F64(tries + 1)
    expect not has_room(groups, hall, row_count, trial)
      or not has_room(groups, hall, row_count, trial + narrow_range)
  }
}

// Reserved places take much of the back of these halls, so whether a size fits depends on where it
// puts the rows.
test "no larger size fits, however far it is from the one that was found" (seed: u64) {
  var rng = random.new(seed)
  for _ in 0..5 {
    groups = groups_of([rng.between(1, 12)])
    opening = 5.0 + rng.float() * 55.0
    reserved = List.filled_by(rng.between(1, 2), _ => Reserved {
      center: Point.polar((rng.float() - 0.5) * opening / 2.0, 60.0 + rng.float() * 70.0),
      radius: 10.0 + rng.float() * 45.0,
    })

    hall = Hall { radius: 100.0, opening, gap_ratio: rng.float(), reserved }
    for row_count in 1..=groups[0].head_count {
      asked = diameter_in(groups, Hall { ..hall, row_count })
      expect_nothing_larger(groups, hall, row_count, asked, tries: 30)
    }

    chosen = diameter_in(groups, hall)
    for row_count in 1..=100 {
      expect_nothing_larger(groups, hall, row_count, chosen, tries: 10)
    }
  }
}

// The place covers the hall from 49.5 to 96.5 from the center. Only sizes from about 3.88 to 4.006
// take a 14th row past it while still fitting between the walls.
test "a size that only fits in a narrow range, past a reserved place, gets no needless row" {
  groups = [Group { name: "one", head_count: 1 }]
  reserved = [Reserved { center: Point { x: 0.0, y: -73.0 }, radius: 23.5 }]
  hall = Hall { radius: 100.0, opening: 5.0, inner_ratio: 0.0, gap_ratio: 0.0, reserved }
  layout = arrange(groups, hall)
  expect layout.seat_diameter.is_near(4.006, 0.001) and layout.row_radii.size == 14
  expect has_room(groups, hall, 14, layout.seat_diameter)
}

test "100,000 seats get 175 rows, and the same size if those are asked for" {
  row_count: Int? = each(none, 175)
  layout = arrange(groups_of([100_000]), Hall { radius: 100.0, row_count })
  expect layout.row_radii.size == 175 and layout.seat_diameter.round_to(5) == 0.32273
}

fn rows_with_depth(hall: Hall, diameter: F64) -> Int {
  var row_count = 1
  while diameter <= deepest(hall, row_count + 1) { row_count += 1 }
  row_count
}

// Checks the size in a hall that's too large to try every row count. The most rows that there's
// depth for stand in for the rest, since one more row takes no room away.
fn expect_largest(groups: [Group], hall: Hall) -> Layout {
  layout = arrange(groups, hall)
  (chosen, diameter) = (layout.row_radii.size, layout.seat_diameter)
  expect has_room(groups, hall, chosen, diameter)

  for share in [0.0, 1e-4, 1e-3, 1e-2, 0.1] {
    trial = diameter * (1.0 + share) + rounding
    row_count = hall.row_count else rows_with_depth(hall, trial)

    // Only a reserved place can make a narrow range of sizes fit, and so be missed.
    width = if hall.reserved.is_empty() { 0.0 } else { narrow_range }
    expect [0.0, 1.0, 0.5, 0.25, 0.75].any(
      part => not has_room(groups, hall, row_count, trial + part * width)
    )
  }

  layout
}

// The narrowest and deepest of these have thousands of rows.
test "seats are as large as they can be in large halls, with or without a row count" (seed: u64) {
  set_time_limit(120s)
  var rng = random.new(seed)
  bloc_count = rng.between(1, 3)
  head_count = (300.0 * 100.0.pow(rng.float())).to_int() else panic("it's at most 30,000")
  groups = List.filled(bloc_count, Group { name: "Fans", head_count, aisle_after: true })

  opening = if rng.chance(0.2) { 360.0 } else { 360.0 / 100.0.pow(rng.float()) }
  width = min(opening, 60.0) / 10.0
  var hall = Hall {
    radius: 100.0,
    opening,
    inner_ratio: rng.float() * 0.6,
    gap_ratio: rng.float() / 2.0,
    group_aisle_width: rng.float() * width,
  }

  if rng.chance(0.3) {
    hall.aisles.push(Aisle { angle: (rng.float() - 0.5) * opening, width })
  }

  for _ in 0..rng.below(3) {
    center = Point.polar((rng.float() - 0.5) * opening, rng.float() * 100.0)
    hall.reserved.push(Reserved { center, radius: rng.float() * 4.0 * width })
  }

  chosen = expect_largest(groups, hall)
  rows = chosen.row_radii.size
  for row_count in [rows, rng.between(rows / 2 + 1, min(2 * rows, head_count))] {
    asked = expect_largest(groups, Hall { ..hall, row_count })
    expect asked.seat_diameter <= chosen.seat_diameter
    if row_count == rows {
      expect asked.seat_diameter >= chosen.seat_diameter - narrow_range
    }
  }
}

test "a million seats are as large as they can be, in hundreds of rows or in thousands" {
  set_time_limit(120s)
  hall = each(
    Hall { radius: 100.0, reserved: [Reserved { center: Point.polar(20.0, 70.0), radius: 20.0 }] },
    Hall { radius: 100.0, opening: 1.0, inner_ratio: 0.0 },
  )

  _ = expect_largest(groups_of([1_000_000]), hall)
}

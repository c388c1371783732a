// A plain model of whether seats of some size fit, which covers every kind of hall. It packs seats
// one at a time, in radians, and shares no code with the package.

import math { pi, tau }
import seats { Group, Hall, Layout, arrange }

// Seats in the row are centered within `end` of the top, and outside the blocked spans. They're a
// step apart, and `aisle_margin` from the aisles that follow groups.
data ModelRow { end: F64, step: F64, aisle_margin: F64, blocked: List<(F64, F64)> }

// Returns the angle at which a point of the row is this far from a ray out of the center.
fn angle_for(distance: F64, radius: F64) -> F64 {
  if distance < radius { (distance / radius).asin() } else { pi }
}

fn model_row(hall: Hall, has_group_aisles: Bool, diameter: F64, radius: F64) -> ModelRow {
  half_step = angle_for(diameter * (1.0 + hall.gap_ratio) / 2.0, radius)
  wall = hall.opening.to_radians() / 2.0
  width = hall.group_aisle_width else hall.radius / 20.0
  aisle_margin = max(angle_for((width + diameter) / 2.0, radius), half_step)

  var end = pi - half_step
  if hall.opening < 360.0 { end = min(end, wall - angle_for(diameter / 2.0, radius)) }

  // An aisle that follows a group may be at the far wall, around the back of the hall.
  if has_group_aisles { end = min(end, tau - wall - aisle_margin - 1e-15) }

  var obstacles = hall.aisles.map(aisle => {
    (aisle.angle.to_radians(), angle_for((aisle.width + diameter) / 2.0, radius))
  })

  for place in hall.reserved {
    (reach, away) = (place.radius + diameter / 2.0, place.center.x.hypot(place.center.y))

    // A place that only touches the row doesn't cut it, whichever way the sums were rounded.
    if (radius - away).abs() >= reach - 1e-12 { continue }

    cosine = (radius * radius + away * away - reach * reach) / (2.0 * radius * away)
    obstacles.push((place.center.x.atan2(-place.center.y), cosine.clamp(-1.0, 1.0).acos()))
  }

  var blocked = List<(F64, F64)>()
  for (angle, margin) in obstacles {
    reach = max(margin, half_step) + 1e-15
    for turn in [-tau, 0.0, tau] { blocked.push((angle + turn - reach, angle + turn + reach)) }
  }

  ModelRow { end, step: 2.0 * half_step, aisle_margin, blocked }
}

// Returns the angles of at most `limit` seats, each as early as it can be.
fn ModelRow.pack(self, start: F64, limit: Int) -> List<F64> {
  var angles = List<F64>(), angle = max(start, -@end)
  while angle <= @end and angles.size < limit {
    if @blocked.first_where(((from, to)) => from < angle < to) is some((_, to)) {
      angle = to
    } else {
      angles.push(angle)
      angle += @step
    }
  }

  angles
}

// Returns the number of seats in each run of groups that has no aisle among them.
fn blocs_of(groups: [Group]) -> List<Int> {
  var blocs: List<Int> = [0]
  for group in groups {
    blocs[blocs.size - 1] += group.head_count
    if group.aisle_after { blocs.push(0) }
  }

  blocs.filter(bloc => bloc > 0)
}

// Returns the largest diameter at which this many rows stay off the open floor.
pub fn deepest(hall: Hall, row_count: Int) -> F64 {
  hall.radius * (1.0 - hall.inner_ratio) / (F64(row_count) + F64(row_count - 1) * hall.gap_ratio)
}

pub fn has_room(groups: [Group], hall: Hall, row_count: Int, diameter: F64) -> Bool {
  if diameter > deepest(hall, row_count) { return false }

  radii = List.filled_by(row_count, behind => {
    hall.radius - diameter / 2.0 - F64(behind) * diameter * (1.0 + hall.gap_ratio)
  })

  rows_hold(groups, hall, radii, diameter)
}

// Each bloc takes the seats that let the aisle after it come soonest.
pub fn rows_hold(groups: [Group], hall: Hall, radii: [F64], diameter: F64) -> Bool {
  blocs = blocs_of(groups)
  has_group_aisles =
    blocs.size > 1 or (hall.opening == 360.0 and groups.any(group => group.aisle_after))
  rows = radii.map(radius => model_row(hall, has_group_aisles, diameter, radius))

  var aisle = -F64.infinity()
  for bloc in blocs {
    choices = rows.flat_map(row => {
      row.pack(aisle + row.aisle_margin, bloc).map(angle => angle + row.aisle_margin)
    })

    aisle = choices.sorted_by(angle => angle).get(bloc - 1) else return false
  }

  true
}

// The package rounds each angle by a billionth of a degree or two, which costs a seat the same
// width however small it is. In a hall with a radius of 100, this is about 600 of those.
pub const rounding = 1e-6

// The search may miss sizes that only fit in a range this narrow: a millionth of the radius.
pub const narrow_range = 1e-4

fn rows_with_depth(hall: Hall, diameter: F64) -> Int {
  var row_count = 1
  while diameter <= deepest(hall, row_count + 1) { row_count += 1 }
  row_count
}

// Checks the size in a hall that's too large to try every row count. The most rows that there's
// depth for stand in for the rest, since one more row takes no room away.
pub fn expect_largest(groups: [Group], hall: Hall) -> Layout {
  layout = arrange(groups, hall)
  (chosen, diameter) = (layout.row_radii.size, layout.seat_diameter)
  expect has_room(groups, hall, chosen, diameter)

  for share in [0.0, 1e-4, 1e-3, 1e-2, 0.1] {
    trial = diameter * (1.0 + share) + rounding
    row_count = hall.row_count else rows_with_depth(hall, trial)

    // Only a reserved place can make a narrow range of sizes fit, and so be missed.
    width = if hall.reserved.is_empty() { 0.0 } else { narrow_range }
    expect [0.0, 1.0, 0.5, 0.25, 0.75].any(
      part => not has_room(groups, hall, row_count, trial + part * width)
    )
  }

  layout
}

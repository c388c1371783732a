// Tests reserved places that reach no row, such as a conductor's podium.

import random
import seats { Aisle, Hall, Layout, Point, Reserved, arrange }
import ./helpers/answers { angles_in }
import ./helpers/draw { draw_room }
import ./helpers/requests { groups_of, room }
import ./models/rules { checked, checked_allowing_pieces }

const podium = Reserved { center: Point { x: 0.0, y: 0.0 }, radius: 0.5 }

test "a podium doesn't part a group that's closed up beside an aisle" {
  hall = Hall { ..room, close_up: true, aisles: [Aisle { angle: 35.0, width: 1.0 }] }
  layout = checked(groups_of([25]), Hall { ..hall, reserved: [podium] })
  expect layout.groups_in_pieces == []
  expect angles_in(layout, 0, places: 1) == [-28.5, -13.8, 0.8, 15.5, 54.5, 69.2]
  expect layout == arrange(groups_of([25]), hall)
}

test "a podium doesn't part a group in sparse rows" {
  hall = Hall { radius: 12.0, inner_ratio: 0.1, gap_ratio: 0.0, row_count: 5 }
  layout = checked(groups_of([4, 2]), Hall { ..hall, reserved: [podium] })
  expect layout.groups_in_pieces == []
  expect layout.seats.filter(seat => seat.group == 1).map(seat => seat.row).sorted() == [0, 1]
  expect layout == arrange(groups_of([4, 2]), hall)
}

test "a place that only touches the front row doesn't reach it" {
  hall = Hall {
    radius: 100.0,
    opening: 360.0,
    inner_ratio: 0.08,
    gap_ratio: 0.0,
    chair_size: 1.0,
    row_count: 3,
  }

  reserved = [Reserved { center: Point { x: 4.0, y: 0.0 }, radius: 4.0 }]
  expect checked(groups_of([2, 2]), Hall { ..hall, reserved }) == arrange(groups_of([2, 2]), hall)
}

test "nor does a podium that fills the open floor" {
  hall = Hall { ..room, close_up: true, aisles: [Aisle { angle: 35.0, width: 1.0 }] }
  reserved = [Reserved { ..podium, radius: 2.0 }]
  expect checked(groups_of([25]), Hall { ..hall, reserved }) == arrange(groups_of([25]), hall)
}

test "a place beyond the opening counts if it's on a row's circle, and otherwise doesn't" {
  hall = Hall { ..room, close_up: true, aisles: [Aisle { angle: 35.0, width: 1.0 }] }
  on_row = Reserved { center: Point.polar(180.0, 3.35), radius: 0.2 }
  layout = checked(groups_of([25]), Hall { ..hall, reserved: [on_row] })
  expect angles_in(layout, 0, places: 1) == [-43.2, -28.5, -13.8, 0.8, 15.5, 54.5]
  expect layout.groups_in_pieces == [0]

  behind_rows = Reserved { ..on_row, center: Point.polar(180.0, 7.0) }
  expect checked(groups_of([25]), Hall { ..hall, reserved: [behind_rows] })
    == arrange(groups_of([25]), hall)
}

// Draws a place in front of the rows, between two of them or behind them.
fn draw_place_off_rows(edit rng: random.Rng, hall: Hall, layout: Layout) -> Reserved {
  (radii, seat_radius) = (layout.row_radii, layout.seat_diameter / 2.0)
  row = rng.between(0, radii.size)
  near = if row == 0 { 0.0 } else { radii[row - 1] + seat_radius }
  far = if row == radii.size { 2.0 * hall.radius } else { radii[row] - seat_radius }
  center = Point.polar((rng.float() - 0.5) * 360.0, (near + far) / 2.0)
  Reserved { center, radius: 0.45 * rng.float() * (far - near) }
}

// Some of these halls have other places too, which do reach a row.
test "a place that reaches no row changes no seat, label or aisle" (seed: u64) {
  var rng = random.new(seed)
  for opening in [20.0 + rng.float() * 340.0, 180.0, 270.0, 360.0] {
    var groups = groups_of(List.filled_by(rng.between(1, 6), _ => rng.between(1, 12)))
    for edit group in groups { group.aisle_after = rng.chance(0.2) }

    var hall = Hall { ..draw_room(edit rng, opening), close_up: rng.chance(0.5) }
    hall.inner_ratio = max(hall.inner_ratio, 0.05)
    hall.gap_ratio = max(hall.gap_ratio, 0.02)
    if rng.chance(0.5) { hall = Hall { ..hall, chair_size: none, row_spacing: none } }

    without = arrange(groups, hall) catch _ { continue }
    hall.reserved.push(draw_place_off_rows(edit rng, hall, without))
    layout = checked_allowing_pieces(groups, hall)
    expect layout.seats == without.seats and layout.labels == without.labels
    expect layout.group_aisles == without.group_aisles
    expect layout.groups_in_pieces == without.groups_in_pieces
  }
}

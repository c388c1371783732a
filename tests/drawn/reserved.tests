// Tests reserved places in drawn halls: the groups that they part, the aisles that they overlap,
// and those that reach no row.

import random
import seats { Aisle, Hall, Layout, Point, Reserved, arrange }
import ../helpers/draw { draw_room }
import ../helpers/requests { aisles_between, groups_of, place_at, room }
import ../models/rules { checked_allowing_pieces }

// The generated halls elsewhere seldom have a pillar among the seats. In these, it may part a
// group, leave it a way around, or stand where a ring closes.
test "the list of groups in pieces is exact in rooms with pillars among the seats" (seed: u64) {
  var rng = random.new(seed)
  opening = each(180.0, 350.0, 360.0)
  for _ in 0..5 {
    var groups = groups_of(List.filled_by(rng.between(1, 7), _ => rng.between(2, 30)))
    var hall = Hall {
      radius: 100.0,
      opening,
      inner_ratio: rng.float() * 0.8,
      gap_ratio: if rng.chance(0.25) { 0.0 } else { rng.float() / 2.0 },
    }

    for _ in 0..rng.between(1, 3) {
      center = Point.polar((rng.float() - 0.5) * hall.opening, 35.0 + rng.float() * 65.0)
      hall.reserved.push(Reserved { center, radius: rng.float() * 25.0 })
    }

    if rng.chance(0.25) {
      hall.row_count = rng.between(1, min(groups.sum(group => group.head_count), 12))
    }

    if rng.chance(0.25) {
      groups[0].aisle_after = rng.chance(0.5)
      hall.aisles.push(Aisle { angle: (rng.float() - 0.5) * hall.opening, width: 8.0 })
    }

    _ = checked_allowing_pieces(groups, hall)
  }
}

// The shared checks measure each aisle against each place.
test "the list of overlapped aisles is exact in rooms with pillars and three aisles" (seed: u64) {
  var rng = random.new(seed)
  opening = each(180.0, 360.0)
  groups = aisles_between(List.filled_by(4, _ => rng.between(1, 15)))
  reserved = List.filled_by(rng.between(1, 4), _ => {
    place_at((rng.float() - 0.5) * opening, 8.0 * rng.float(), rng.float() * rng.float())
  })

  hall = Hall { ..room, opening, reserved, close_up: rng.chance(0.5) }
  _ = checked_allowing_pieces(groups, hall) catch :only_room_for(_) { return }
}

// Draws a place in front of the rows, between two of them or behind them.
fn draw_place_off_rows(edit rng: random.Rng, hall: Hall, layout: Layout) -> Reserved {
  (radii, seat_radius) = (layout.row_radii, layout.seat_diameter / 2.0)
  row = rng.between(0, radii.size)
  near = if row == 0 { 0.0 } else { radii[row - 1] + seat_radius }
  far = if row == radii.size { 2.0 * hall.radius } else { radii[row] - seat_radius }
  center = Point.polar((rng.float() - 0.5) * 360.0, (near + far) / 2.0)
  Reserved { center, radius: 0.45 * rng.float() * (far - near) }
}

// Some of these halls have other places too, which do reach a row.
test "a place that reaches no row changes no seat, label or aisle" (seed: u64) {
  var rng = random.new(seed)
  for opening in [20.0 + rng.float() * 340.0, 180.0, 270.0, 360.0] {
    var groups = groups_of(List.filled_by(rng.between(1, 6), _ => rng.between(1, 12)))
    for edit group in groups { group.aisle_after = rng.chance(0.2) }

    var hall = Hall { ..draw_room(edit rng, opening), close_up: rng.chance(0.5) }
    hall.inner_ratio = max(hall.inner_ratio, 0.05)
    hall.gap_ratio = max(hall.gap_ratio, 0.02)
    if rng.chance(0.5) { hall = Hall { ..hall, chair_size: none, row_spacing: none } }

    without = arrange(groups, hall) catch _ { continue }
    hall.reserved.push(draw_place_off_rows(edit rng, hall, without))
    layout = checked_allowing_pieces(groups, hall)
    expect layout.seats == without.seats and layout.labels == without.labels
    expect layout.group_aisles == without.group_aisles
    expect layout.groups_in_pieces == without.groups_in_pieces
  }
}

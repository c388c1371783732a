// Tests closing up in generated halls, against the rules, against the same halls spread out, and
// against a plain model of a centered row.

import random
import seats { Aisle, Group, Hall, Layout, Point, Reserved, Seat, arrange, capacity }
import ../helpers/answers { refusal_of, row_sizes }
import ../helpers/draw { HeadCount, Percent, Sketch, draw_room }
import ../helpers/requests { aisles_between, room }
import ../models/rules {
  angle_of, checked_allowing_pieces, distance, distance_from_ray, is_between, rows_are_clear,
  side_of,
}
import ../models/turns { better_turn }

fn pitch_of(hall: Hall, layout: Layout) -> F64 { layout.seat_diameter * (1.0 + hall.gap_ratio) }

fn expect_side_by_side(left: Seat, right: Seat, hall: Hall, layout: Layout) {
  expect distance(left.center, right.center).is_near(pitch_of(hall, layout), 1e-9 * hall.radius)
}

// Returns where a row's seats would be, if they were side by side and centered on 0 degrees.
fn centered(row: [Seat], hall: Hall, layout: Layout) -> List<Point> {
  radius = layout.row_radii[row[0].row]
  if row.size == 1 { return [Point.polar(0.0, radius)] }

  step = 2.0 * (pitch_of(hall, layout) / 2.0 / radius).asin().to_degrees()
  List.filled_by(row.size, i => Point.polar((F64(i) - F64(row.size - 1) / 2.0) * step, radius))
}

// A seat here overlaps no fixed aisle or reserved place, and doesn't just touch one.
fn is_free(center: Point, hall: Hall, layout: Layout) -> Bool {
  reach = layout.seat_diameter / 2.0 + 1e-3
  hall.aisles.all(aisle => distance_from_ray(center, aisle.angle) > aisle.width / 2.0 + reach)
    and hall.reserved.all(place => distance(center, place.center) > place.radius + reach)
}

fn check_centering(hall: Hall, layout: Layout) {
  if layout.group_aisles.any(aisle => aisle.angle < 180.0) { return }

  rows = layout.seats.group_by(seat => seat.row).values()
  free_rows = rows.filter(row => centered(row, hall, layout).all(at => is_free(at, hall, layout)))

  // One row's trouble with a fixed aisle may hold the others back, to keep a group together.
  if free_rows.size < rows.size and rows_are_clear(hall, layout) { return }

  for row in free_rows {
    expect angle_of(row[0].center).is_near(-angle_of(row[row.size - 1].center), 1e-9)
    for i in 1..row.size { expect_side_by_side(row[i - 1], row[i], hall, layout) }
  }
}

// Neighbors are just a diameter and a gap apart, unless something is between them.
fn check_neighbors(hall: Hall, layout: Layout) {
  aisles = hall.aisles + layout.group_aisles
  for _, run in layout.seats.group_by(seat => (seat.row, side_of(seat, aisles))) {
    for i in 1..run.size {
      (left, right) = (run[i - 1], run[i])
      if hall.reserved.any(place => is_between(place, left, right, hall, layout)) { continue }
      expect_side_by_side(left, right, hall, layout)
    }
  }
}

fn widest_angle(layout: Layout) -> F64 {
  layout.seats.map(seat => angle_of(seat.center).abs()).max() else panic("a layout has a seat")
}

fn capacity_or_refusal(hall: Hall) -> Text {
  most = capacity(hall) catch problem { return "{problem}" }
  "{most}"
}

fn check_closing(groups: [Group], given: Hall) {
  hall = Hall { ..given, close_up: true }
  expect capacity_or_refusal(hall) == capacity_or_refusal(given)
  spread = arrange(groups, given) catch _ {
    expect refusal_of(groups, hall) == refusal_of(groups, given)
    return
  }

  layout = checked_allowing_pieces(groups, hall)
  expect layout.seat_diameter == spread.seat_diameter and layout.row_radii == spread.row_radii
  expect row_sizes(layout) == row_sizes(spread)
  expect widest_angle(layout) <= widest_angle(spread) + 1e-8
  if rows_are_clear(hall, layout) {
    expect layout.groups_in_pieces.all(group => spread.groups_in_pieces.has(group))
  }

  check_centering(hall, layout)

  // Only an aisle can make the rows stay spread out.
  may_stay = rows_are_clear(hall, layout) and hall.aisles.size + layout.group_aisles.size > 0
  if may_stay and layout == spread { return }

  check_neighbors(hall, layout)
  if not (hall.aisles.is_empty() and rows_are_clear(hall, layout)) {
    expect better_turn(hall, layout, stride: 1.0) is none
  }
}

test "closing up keeps every rule in halls of round numbers, with chairs or without" (
  sketch: Sketch,
  size: Percent?,
  row_count: HeadCount?,
) {
  chair_size = size.map(percent => 1.0 + F64(percent) / 4.0)
  check_closing(sketch.group_list(), Hall { ..sketch.hall(), chair_size, row_count })
}

test "closing up keeps every rule in drawn rooms, with chairs or without" (seed: u64) {
  var rng = random.new(seed)
  for opening in [20.0 + rng.float() * 340.0, 180.0, 345.0 + rng.float() * 15.0, 360.0] {
    (largest, aisle_chance) = (rng.between(2, 25), if rng.chance(0.5) { 0.0 } else { 0.3 })
    groups = List.filled_by(rng.between(1, 10), index => Group {
      name: "{index}",
      head_count: rng.between(if index == 0 { 1 } else { 0 }, largest),
      aisle_after: rng.chance(aisle_chance),
    })

    hall = draw_room(edit rng, opening)
    check_closing(groups, hall)
    check_closing(groups, Hall { ..hall, chair_size: none, row_spacing: none })
  }
}

// The rooms above seldom have both spare floor and an aisle that could move.
test "closing up strands nobody in a choir with aisles, beside an aisle or a pillar" (seed: u64) {
  var rng = random.new(seed)
  for opening in [180.0, 270.0, 360.0] {
    head_counts =
      List.filled_by(rng.between(2, 4), _ => rng.between(1, if rng.chance(0.7) { 5 } else { 30 }))
    var hall = Hall { ..room, opening }
    for _ in 0..rng.between(1, 2) {
      angle = (rng.float() - 0.5) * 140.0
      if rng.chance(0.5) {
        hall.aisles.push(Aisle { angle, width: 0.2 + rng.float() })
      } else {
        hall.reserved.push(Reserved {
          center: Point.polar(angle, 2.0 + 2.0 * rng.float()),
          radius: rng.float(),
        })
      }
    }

    check_closing(aisles_between(head_counts), hall)
  }
}

test "closing up keeps every rule with numbers of any size" (numbers: [F64; 3], aisle_after: Bool) {
  [radius, length, gap_ratio] = numbers.map(number => number.abs()) else return
  groups = [Group { name: "a", head_count: 4, aisle_after }, Group { name: "b", head_count: 3 }]
  hall = each(
    Hall { radius, group_aisle_width: length },
    Hall { radius, chair_size: radius / 16.0, row_spacing: length },
    Hall { radius: 1.0, gap_ratio, row_count: 2 },
  )

  _ = checked_allowing_pieces(groups, Hall { ..hall, close_up: true }) catch _ { return }
}

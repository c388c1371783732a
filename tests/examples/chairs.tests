// Tests real rooms, whose chairs have a given size.

import seats { Group, Hall, Layout, Point, arrange }
import ../helpers/answers { refusal_of, row_sizes }
import ../helpers/requests { aisles_between, arena, choir, cluttered_room, groups_of, room, stage }
import ../models/rules { checked, distance }

fn rows_for(groups: [Group], hall: Hall) -> Int { checked(groups, hall).row_radii.size }

fn radii_of(layout: Layout) -> List<F64> { layout.row_radii.map(radius => radius.round_to(9)) }

test "a choir gets its own chairs in the front rows, and labels just behind them" {
  layout = checked(choir(), room)
  expect layout.seat_diameter == 0.5 and radii_of(layout) == [2.25, 3.35, 4.45, 5.55]
  for label in layout.labels {
    expect distance(label.rim, Point { x: 0.0, y: 0.0 }).is_near(5.8, 1e-9)
  }
}

test "a row is added just when the others are full" {
  expect rows_for(groups_of([84]), room) == 4
  expect rows_for(groups_of([85]), room) == 5
}

test "with no row spacing, rows are a diameter and a gap apart" {
  layout = checked(choir(), Hall { ..room, row_spacing: none })
  expect radii_of(layout) == [2.25, 2.825, 3.4, 3.975, 4.55]
}

test "a row that just touches the wall is used" {
  expect row_sizes(checked(groups_of([162]), room)) == [12, 18, 24, 30, 36, 42]
}

test "both kinds of aisle, and reserved places, can take another row" {
  hall = Hall { ..room, group_aisle_width: 1.0 }
  expect rows_for(aisles_between([26, 22, 15, 17]), hall) == 5
  expect rows_for(choir(), cluttered_room) == 5

  ring = Hall { ..hall, opening: 360.0 }
  expect rows_for(groups_of([30, 30]), ring) == 2
  expect rows_for(aisles_between([30, 30]), ring) == 3
}

test "a ring seats 100,000 in 102 rows" {
  layout = arrange(groups_of([100_000]), arena)
  expect layout.seats.size == 100_000 and layout.row_radii.size == 102
}

test "a row that a reserved place leaves empty still counts" {
  hall = Hall { ..room, reserved: [stage] }
  layout = checked(groups_of([2]), hall)
  expect row_sizes(layout) == [0, 0, 2]
  expect arrange(groups_of([2]), Hall { ..hall, row_count: 3 }) == layout
}

test "a row count may be any that there's depth for, however few the people" {
  expect rows_for(choir(), Hall { ..room, row_count: 6 }) == 6
  row_count = each(1..=6)
  expect rows_for(groups_of([1]), Hall { ..room, row_count }) == row_count
}

test "a row count is refused if it's under 1, or there's no depth for it" {
  expect arrange(choir(), Hall { ..room, row_count: each(0, Int.min_value()) }) fails :bad_row_count

  hall = Hall { ..room, row_count: each(7, Int.max_value()) }
  expect arrange(choir(), hall) fails :only_depth_for(6)
  expect refusal_of(choir(), hall).contains("depth for 6 of its rows")
  expect arrange(choir(), Hall { ..hall, opening: 1e-12 }) fails :only_depth_for(6)
}

test "a chair size that makes no sense is refused" {
  chair_size = each(0.0, -0.5, 0.0000799, F64.nan(), F64.infinity())
  expect arrange(choir(), Hall { ..room, chair_size }) fails :bad_chair_size
}

test "a row spacing is refused if it's too small, or has no chair size" {
  row_spacing = each(0.55, 0.575 - 9e-9, -1.1, F64.nan(), F64.infinity())
  expect arrange(choir(), Hall { ..room, row_spacing }) fails :bad_row_spacing
  expect rows_for(choir(), Hall { ..room, row_spacing: each(0.575, 0.575 - 7e-9) }) == 5

  hall = Hall { ..room, chair_size: none, opening: each(180.0, 1e-12) }
  expect arrange(choir(), hall) fails :no_chair_size
}

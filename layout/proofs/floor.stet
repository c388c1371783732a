// Why rounding never takes a row outside the hall, or too near the next. Each seat is drawn a grain
// smaller than its room, and all the roundings together come to far less than a grain.

part of floor

spec fn Floor.radius_of(self, size: SeatSize, rows_behind: Size) -> F64 {
  1.0 - seat_radius_of(size) - F64(rows_behind) * @pitch_of(size)
}

proof fn row_is_inside(floor: Floor, row_count: RowCount, size: SeatSize, rows_behind: Size) {
  require floor.gap <= widest_proved_gap,
    floor.has_depth_for(row_count, size),
    rows_behind < row_count
  claim floor.is_inside(floor.radius_of(size, rows_behind), size)

  rows_fit(floor, row_count, size, rows_behind)
  a_grain_is_spare(size, F64(rows_behind) * floor.pitch_of(size), floor.inner_radius)
}

proof fn a_grain_is_spare(size: SeatSize, behind: F64, inner: F64) {
  require 0.0 <= behind <= 1.1, 0.0 <= inner < 1.0
  require F64(size) / F64(grains_per_radius) + behind <= 1.0 - inner + 1e-13

  spec radius = 1.0 - seat_radius_of(size) - behind
  claim inner <= radius - drawn_diameter(size) / 2.0
  claim radius + drawn_diameter(size) / 2.0 <= 1.0
}

proof fn rows_are_apart(floor: Floor, row_count: RowCount, size: SeatSize, rows_behind: Size) {
  require floor.gap <= widest_proved_gap,
    floor.has_depth_for(row_count, size),
    rows_behind + 1 < row_count
  claim floor.radius_of(size, rows_behind) - floor.radius_of(size, rows_behind + 1)
    >= drawn_diameter(size) * (1.0 + floor.gap)

  size_is_shallow(size, floor.gap, floor.inner_radius, row_count)
  rows_fit(floor, row_count, size, rows_behind + 1)
}

proof fn rows_fit(floor: Floor, row_count: RowCount, size: SeatSize, rows_behind: Size) {
  require floor.gap <= widest_proved_gap,
    floor.has_depth_for(row_count, size),
    rows_behind < row_count

  spec diameter = F64(size) / F64(grains_per_radius)
  spec behind = F64(rows_behind) * floor.pitch_of(size)
  claim 0.0 <= behind <= 1.1
  claim diameter + behind <= 1.0 - floor.inner_radius + 1e-13

  size_is_shallow(size, floor.gap, floor.inner_radius, row_count)
  depth_is_enough(
    diameter,
    floor.gap,
    floor.inner_radius,
    F64(row_count),
    F64(row_count - 1),
    F64(rows_behind),
  )
}

proof fn size_is_shallow(size: SeatSize, gap: F64, inner: F64, row_count: RowCount) {
  require 0.0 <= gap <= widest_proved_gap, 0.0 <= inner < 1.0

  spec deepest = (1.0 - inner) / (F64(row_count) + F64(row_count - 1) * gap)

  require (deepest * F64(grains_per_radius)).to_int() is some(grains) and size <= grains

  claim F64(size) / F64(grains_per_radius) <= deepest * (1.0 + 2e-15)
  claim row_count <= grains_per_radius
}

proof fn depth_is_enough(diameter: F64, gap: F64, inner: F64, rows: F64, gaps: F64, behind: F64) {
  require 0.0 <= gap <= widest_proved_gap,
    0.0 <= inner < 1.0,
    1.0 <= rows <= 2e12,
    1e-12 <= diameter <= 1.0
  require 0.0 <= behind <= gaps, gaps == rows - 1.0
  require diameter <= (1.0 - inner) / (rows + gaps * gap) * (1.0 + 2e-15)
  claim diameter + behind * (diameter * (1.0 + gap)) <= 1.0 - inner + 1e-13
}

// This is why the most rows that there's depth for can be found by bisecting.
pub proof fn more_rows_are_shallower(floor: Floor, fewer: RowCount, more: RowCount) {
  require fewer < more
  claim if floor.full_depth_size(more) is some(size) { floor.has_depth_for(fewer, size) }

  if floor.gap > widest_proved_gap {
    wide_gap_leaves_one_row(floor, more)
  } else if floor.full_depth_size(more) is some(size) {
    spec depth = 1.0 - floor.inner_radius
    spec short = F64(fewer) + F64(fewer - 1) * floor.gap
    spec long = F64(more) + F64(more - 1) * floor.gap
    size_is_shallow(size, floor.gap, floor.inner_radius, more)
    depth_falls(depth, floor.gap, fewer, more)
    grains_keep_order(depth / long, depth / short, size)
  }
}

proof fn depth_falls(depth: F64, gap: F64, fewer: RowCount, more: RowCount) {
  require 0.0 <= gap <= widest_proved_gap, 0.0 < depth <= 1.0, fewer < more <= grains_per_radius

  spec short = F64(fewer) + F64(fewer - 1) * gap
  spec long = F64(more) + F64(more - 1) * gap
  claim 0.0 <= depth / long <= depth / short <= 1.0

  prove 1.0 <= short <= long
}

proof fn grains_keep_order(small: F64, large: F64, size: SeatSize) {
  require 0.0 <= small <= large <= 1.0, (small * F64(grains_per_radius)).to_int() == size
  claim (large * F64(grains_per_radius)).to_int() is some(grains)
    and size <= grains <= grains_per_radius

  prove F64(size)
    <= small * F64(grains_per_radius)
    <= large * F64(grains_per_radius)
    <= F64(grains_per_radius)
}

proof fn wide_gap_leaves_one_row(floor: Floor, row_count: RowCount) {
  require floor.gap > widest_proved_gap, row_count > 1
  claim floor.full_depth_size(row_count) is none

  spec gaps = F64(row_count - 1) * floor.gap
  share_is_under_a_grain(1.0 - floor.inner_radius, F64(row_count), gaps)
}

// The gaps may add up to infinity.
proof fn share_is_under_a_grain(depth: F64, rows: F64, gaps: F64) {
  require 0.0 <= depth <= 1.0, 2.0 <= rows <= 1e18, gaps >= widest_proved_gap
  claim 0.0 <= depth / (rows + gaps) <= 2e-13

  prove rows + gaps >= widest_proved_gap
}

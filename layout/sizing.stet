// Chooses the seat size and the row count.
//
// Rows are counted from the outer edge, so one more never takes any room away. Each size is
// therefore tried in as many rows as there's depth for, and the count is chosen afterward.

part proofs/sizing

import ./blocs { cover_keeps_room, has_room, is_room_for, more_rows_keep_room }
import ./floor { Floor, RowCount, SeatSize, grains_per_radius, more_rows_are_shallower }
import ./search { boundary }

// A range of sizes that's this narrow is given up if its smallest doesn't fit. Otherwise, two
// reserved places that only just close a gap could have every size tried, one by one.
const narrow_range = grains_per_radius / 1_000_000

pub data Fit { row_count: RowCount, size: SeatSize }

// The row counts to choose from.
pub data Counts { fewest: RowCount, most: RowCount } where fewest <= most

// Returns the largest seats that fit, in the fewest rows that hold them.
pub fn best_fit(floor: Floor, blocs: [Size], counts: Counts) -> Fit? {
  claim if result is some(best) {
    is_best(best, floor, blocs, counts)
  } else {
    every size: SeatSize { is_ruled_out(floor, blocs, counts, size) }
  }

  size = try largest_size(floor, blocs, counts, 2, grains_per_radius)
  enough = rows_with_depth(floor, counts, size) else panic("the size was found to fit")
  row_count = boundary(enough, counts.fewest - 1, trial => fits(floor, blocs, trial, size))
  Fit { row_count, size }
}

// The seats fit, and wouldn't in one row fewer. The next size up fits in none of the row counts,
// and every larger size was ruled out. No search of just one of those counts finds a larger one.
pub spec fn is_best(best: Fit, floor: Floor, blocs: [Size], counts: Counts) -> Bool {
  counts.fewest <= best.row_count <= counts.most
    and fits(floor, blocs, best.row_count, best.size)
    and (best.row_count == counts.fewest or not fits(floor, blocs, best.row_count - 1, best.size))
    and (best.size == grains_per_radius or fits_in_none(floor, blocs, counts, best.size + 1))
    and every size: SeatSize {
      size <= best.size or is_ruled_out(floor, blocs, counts, size)
    }
    and is_found(floor, blocs, counts, best.size, 2, grains_per_radius)
    and every size in best.size + 1..=grains_per_radius {
      is_found_in_none(floor, blocs, counts, size, 2, grains_per_radius)
    }
}

// The size passes every test on the way down to it, as the range is halved.
pub spec fn is_found(
  floor: Floor,
  blocs: [Size],
  counts: Counts,
  size: SeatSize,
  low: SeatSize,
  high: SeatSize,
) -> Bool {
  decreases max(high - low, 0)

  if is_cheap_to_test(floor, counts, low, high) and not passes(floor, blocs, counts, low, high) {
    return false
  }

  if low >= high { return true }

  middle = (low + high) / 2
  if size > middle {
    is_found(floor, blocs, counts, size, middle + 1, high)
  } else {
    is_found(floor, blocs, counts, size, low, middle)
  }
}

pub spec fn passes(
  floor: Floor,
  blocs: [Size],
  counts: Counts,
  low: SeatSize,
  high: SeatSize,
) -> Bool {
  may_fit(floor, blocs, counts, low, high) returns _ and may_fit(floor, blocs, counts, low, high)
}

pub spec fn is_found_in_none(
  floor: Floor,
  blocs: [Size],
  counts: Counts,
  size: SeatSize,
  low: SeatSize,
  high: SeatSize,
) -> Bool {
  every count in counts.fewest..=counts.most {
    not is_found(floor, blocs, Counts { fewest: count, most: count }, size, low, high)
  }
}

pub spec fn fits_in_none(floor: Floor, blocs: [Size], counts: Counts, size: SeatSize) -> Bool {
  every row_count in counts.fewest..=counts.most {
    if fits(floor, blocs, row_count, size) returns does_fit { not does_fit }
  }
}

pub spec fn is_ruled_out(floor: Floor, blocs: [Size], counts: Counts, size: SeatSize) -> Bool {
  any low: SeatSize {
    any high: SeatSize {
      low <= size <= high and not may_fit(floor, blocs, counts, low, high)
    }
  }
}

// Returns the largest size from `low` to `high` at which everyone fits. Bisecting wouldn't do,
// since a size may fit although a smaller one doesn't, by moving a row off a reserved place.
fn largest_size(
  floor: Floor,
  blocs: [Size],
  counts: Counts,
  low: SeatSize,
  high: SeatSize,
) -> SeatSize? {
  require low <= high
  decreases high - low

  claim if result is some(size) {
    low <= size <= high and may_fit(floor, blocs, counts, size, size)
  }

  claim every size: SeatSize {
    if low <= size <= high and (result is not some(found) or size > found) {
      is_ruled_out(floor, blocs, counts, size)
    }
  }

  claim if result is some(size) {
    size == high or fits_in_none(floor, blocs, counts, size + 1)
  } else {
    fits_in_none(floor, blocs, counts, low)
  }

  claim if result is some(size) { is_found(floor, blocs, counts, size, low, high) }
  claim every size in low..=high {
    if result is not some(found) or size > found {
      is_found_in_none(floor, blocs, counts, size, low, high)
    }
  }

  if is_cheap_to_test(floor, counts, low, high) and not may_fit(floor, blocs, counts, low, high) {
    prove every count in counts.fewest..=counts.most {
      is_cheap_to_test(floor, Counts { fewest: count, most: count }, low, high)
        and not passes(floor, blocs, Counts { fewest: count, most: count }, low, high)
    } by {
      one_count_fails_too(floor, blocs, counts, count, low, high)
    }

    return none
  }

  if low == high { return low }

  middle = (low + high) / 2
  largest_size(floor, blocs, counts, middle + 1, high)
    else largest_size(floor, blocs, counts, low, middle)
}

// A range is split untested if its smallest seats would take far more rows than its largest.
fn is_cheap_to_test(floor: Floor, counts: Counts, low: SeatSize, high: SeatSize) -> Bool {
  high <= 2 * low or has_depth(floor, counts.most, high)
}

// Returns false if no size in the range fits, or if it's narrow and its smallest doesn't.
fn may_fit(floor: Floor, blocs: [Size], counts: Counts, low: SeatSize, high: SeatSize) -> Bool {
  claim result or fits_in_none(floor, blocs, counts, low)

  row_count = rows_with_depth(floor, counts, low) else return false
  proof fewer_rows_fail_too(floor, blocs, row_count, low, high)
  if high - low <= min(low, narrow_range) { return fits(floor, blocs, row_count, low) }
  has_room(floor.roomiest_rows(row_count, low, high), blocs)
}

// Returns the most rows that there's depth for, with seats of this size.
fn rows_with_depth(floor: Floor, counts: Counts, size: SeatSize) -> RowCount? {
  claim if result is some(most) {
    counts.fewest <= most <= counts.most and floor.has_depth_for(most, size)
  }

  claim every row_count in counts.fewest..=counts.most {
    if floor.has_depth_for(row_count, size) { result is some(most) and row_count <= most }
  }

  most = boundary(counts.fewest - 1, counts.most + 1, trial => has_depth(floor, trial, size))
  prove every row_count in most + 1..=counts.most { not floor.has_depth_for(row_count, size) } by {
    if most + 1 < row_count { more_rows_are_shallower(floor, most + 1, row_count) }
  }

  if most >= counts.fewest { most } else { none }
}

fn has_depth(floor: Floor, row_count: RowCount, size: SeatSize) -> Bool {
  floor.full_depth_size(row_count) is some(deepest) and size <= deepest
}

fn fits(floor: Floor, blocs: [Size], row_count: RowCount, size: SeatSize) -> Bool {
  claim if result { floor.has_depth_for(row_count, size) }

  has_depth(floor, row_count, size) and has_room(floor.rows(row_count, size), blocs)
}

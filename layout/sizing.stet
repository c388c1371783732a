// Chooses the row count and the seat size.

import ./blocs { has_room }
import ./floor {
  Floor, RowCount, SeatSize, grains_per_radius, more_rows_are_shallower, widest_proved_gap,
}
import ./search { boundary }

// Even for a few seats, this many rows are tried, to reach any floor in front of reserved places.
const rows_always_tried = 100

// A range of sizes that's this narrow is given up if its smallest doesn't fit. Otherwise, two
// reserved places that only just close a gap could have every size tried, one by one.
const narrow_range = grains_per_radius / 1_000_000

pub data Fit { row_count: RowCount, size: SeatSize }

// Returns the row count that permits the largest seats, and the fewest rows if there's a tie.
pub fn choose_rows(floor: Floor, blocs: [Size]) -> Fit? {
  claim if result is some(best) { largest_size(floor, blocs, best.row_count) == best.size }
  claim if result is some(best) and floor.gap <= widest_proved_gap {
    every row_count in 1..=max(blocs.sum(), 100) {
      if largest_size(floor, blocs, row_count) is some(size) {
        is_no_better(floor, blocs, best, row_count, size)
      }
    }
  }

  most_rows = most_useful_rows(floor, blocs)
  var best = Fit { row_count: most_rows, size: try largest_size(floor, blocs, most_rows) }
  var fewest_rows = most_rows

  // Once a count has no room for seats of the best size, no smaller count has room for larger ones.
  // That's only sure without reserved places, since a change of size can move a row off one of
  // them.
  unreserved = Floor { ..floor, reserved: [] }
  while fewest_rows > 1 and fits(unreserved, blocs, fewest_rows - 1, best.size) {
    invariant fewest_rows <= best.row_count <= most_rows
    invariant largest_size(floor, blocs, best.row_count) == best.size
    invariant every row_count in fewest_rows..=most_rows {
      if largest_size(floor, blocs, row_count) is some(size) {
        size < best.size or (size == best.size and row_count >= best.row_count)
      }
    }

    fewest_rows -= 1
    if largest_size(floor, blocs, fewest_rows) is some(size) and size >= best.size {
      best = Fit { row_count: fewest_rows, size }
    }
  }

  prove every row_count in most_rows + 1..=max(blocs.sum(), 100) {
    if floor.gap <= widest_proved_gap and floor.full_depth_size(row_count) is some(size) {
      size <= best.size
    }
  } by {
    more_rows_are_shallower(floor, most_rows, row_count)
    if most_rows + 1 < row_count { more_rows_are_shallower(floor, most_rows + 1, row_count) }
  }

  best
}

// Another count has smaller seats than the best, or ties with it and has no fewer rows. The only
// counts that are let off are those up to one which has no room for the best size, even with
// nothing reserved.
pub spec fn is_no_better(
  floor: Floor,
  blocs: [Size],
  best: Fit,
  row_count: RowCount,
  size: SeatSize,
) -> Bool {
  size < best.size
    or (size == best.size and row_count >= best.row_count)
    or any too_few in row_count..best.row_count {
      not fits(Floor { ..floor, reserved: [] }, blocs, too_few, best.size)
    }
}

// Returns the largest size at which everyone fits in this many rows.
pub fn largest_size(floor: Floor, blocs: [Size], row_count: RowCount) -> SeatSize? {
  claim if result is some(size) { fits(floor, blocs, row_count, size) }
  claim if result is some(size) { floor.has_depth_for(row_count, size) }
  claim if floor.full_depth_size(row_count) is some(deepest)
      and fits(floor, blocs, row_count, deepest) {
    result == deepest
  }

  deepest = try floor.full_depth_size(row_count)
  if fits(floor, blocs, row_count, deepest) { return deepest }
  largest_between(floor, blocs, row_count, 2, deepest)
}

// Returns the largest size from `low` to `high` at which everyone fits. Bisecting wouldn't do,
// since a size may fit although a smaller one doesn't, by moving a row off a reserved place.
fn largest_between(
  floor: Floor,
  blocs: [Size],
  row_count: RowCount,
  low: SeatSize,
  high: SeatSize,
) -> SeatSize? {
  require low <= high
  decreases high - low

  claim if result is some(size) { low <= size <= high and fits(floor, blocs, row_count, size) }
  claim every size: SeatSize {
    if low <= size <= high and (result is not some(found) or size > found) {
      is_ruled_out(floor, blocs, row_count, size)
    }
  }

  if not may_fit(floor, blocs, row_count, low, high) { return none }
  if low == high { return low }

  middle = (low + high) / 2
  largest_between(floor, blocs, row_count, middle + 1, high)
    else largest_between(floor, blocs, row_count, low, middle)
}

spec fn is_ruled_out(floor: Floor, blocs: [Size], row_count: RowCount, size: SeatSize) -> Bool {
  any low: SeatSize {
    any high: SeatSize {
      low <= size <= high and not may_fit(floor, blocs, row_count, low, high)
    }
  }
}

// Returns false if no size in the range fits, or if it's narrow and its smallest doesn't.
fn may_fit(
  floor: Floor,
  blocs: [Size],
  row_count: RowCount,
  low: SeatSize,
  high: SeatSize,
) -> Bool {
  if high - low <= min(low, narrow_range) { return fits(floor, blocs, row_count, low) }
  has_room(floor.roomiest_rows(row_count, low, high), blocs)
}

// Returns a row count that seats everyone while filling the hall's depth, since any more rows than
// that would need smaller seats. If no count does, it stops at one row for each seat, which is
// enough unless reserved places take the back of the hall.
fn most_useful_rows(floor: Floor, blocs: [Size]) -> RowCount {
  claim fills_depth(floor, blocs, result)
    or result >= max(blocs.sum(), 100)
    or floor.full_depth_size(result + 1) is none

  limit = rows_with_depth(floor, max(blocs.sum(), rows_always_tried))
  var too_few = 0, enough = 1
  while not fills_depth(floor, blocs, enough) {
    if enough >= limit { return enough }
    too_few = enough
    enough = min(2 * enough, limit)
  }

  boundary(enough, too_few, trial => fills_depth(floor, blocs, trial))
}

// Returns as many of the wanted rows as there's depth for, with the smallest seats that there are.
fn rows_with_depth(floor: Floor, wanted: RowCount) -> RowCount {
  if floor.full_depth_size(wanted) is not none { return wanted }
  boundary(1, wanted, trial => floor.full_depth_size(trial) is not none)
}

fn fills_depth(floor: Floor, blocs: [Size], row_count: RowCount) -> Bool {
  floor.full_depth_size(row_count) is some(size) and fits(floor, blocs, row_count, size)
}

fn fits(floor: Floor, blocs: [Size], row_count: RowCount, size: SeatSize) -> Bool {
  has_room(floor.rows(row_count, size), blocs)
}

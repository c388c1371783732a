// Chooses the row count and the seat size.

import ./blocs { has_room }
import ./floor { Floor, RowCount, SeatSize, more_rows_are_shallower, widest_proved_gap }
import ./search { boundary }

// Even for a few seats, this many rows are tried, to reach any floor in front of reserved places.
const rows_always_tried = 100

pub data Fit { row_count: RowCount, size: SeatSize }

// Returns the row count that permits the largest seats, and the fewest rows if there's a tie.
pub fn choose_rows(floor: Floor, blocs: [Size]) -> Fit? {
  claim if result is some(best) { largest_size(floor, blocs, best.row_count) == best.size }
  claim if result is some(best) and floor.gap <= widest_proved_gap {
    every row_count in 1..=max(blocs.sum(), 100) {
      if largest_size(floor, blocs, row_count) is some(size) {
        is_no_better(floor, blocs, best, row_count, size)
      }
    }
  }

  most_rows = most_useful_rows(floor, blocs)
  var best = Fit { row_count: most_rows, size: try largest_size(floor, blocs, most_rows) }
  var fewest_rows = most_rows

  // Once a count has no room for seats of the best size, no smaller count has room for larger ones.
  // That's only sure without reserved places, since a change of size can move a row off one of
  // them.
  unreserved = Floor { ..floor, reserved: [] }
  while fewest_rows > 1 and fits(unreserved, blocs, fewest_rows - 1, best.size) {
    invariant fewest_rows <= best.row_count <= most_rows
    invariant largest_size(floor, blocs, best.row_count) == best.size
    invariant every row_count in fewest_rows..=most_rows {
      if largest_size(floor, blocs, row_count) is some(size) {
        size < best.size or (size == best.size and row_count >= best.row_count)
      }
    }

    fewest_rows -= 1
    if largest_size(floor, blocs, fewest_rows) is some(size) and size >= best.size {
      best = Fit { row_count: fewest_rows, size }
    }
  }

  prove every row_count in most_rows + 1..=max(blocs.sum(), 100) {
    if floor.gap <= widest_proved_gap and floor.full_depth_size(row_count) is some(size) {
      size <= best.size
    }
  } by {
    more_rows_are_shallower(floor, most_rows, row_count)
    if most_rows + 1 < row_count { more_rows_are_shallower(floor, most_rows + 1, row_count) }
  }

  best
}

// Another count has smaller seats than the best, or ties with it and has no fewer rows. The only
// counts that are let off are those up to one which has no room for the best size, even with
// nothing reserved.
pub spec fn is_no_better(
  floor: Floor,
  blocs: [Size],
  best: Fit,
  row_count: RowCount,
  size: SeatSize,
) -> Bool {
  size < best.size
    or (size == best.size and row_count >= best.row_count)
    or any too_few in row_count..best.row_count {
      not fits(Floor { ..floor, reserved: [] }, blocs, too_few, best.size)
    }
}

// Returns the largest size at which everyone fits in this many rows. With reserved places, it can
// miss a larger one at which the rows happen to pass them better.
pub fn largest_size(floor: Floor, blocs: [Size], row_count: RowCount) -> SeatSize? {
  claim if result is some(size) { fits(floor, blocs, row_count, size) }
  claim if result is some(size) { floor.has_depth_for(row_count, size) }

  // One grain more would be too deep for the hall, or would leave someone out.
  claim if result is some(size) and floor.full_depth_size(row_count) is some(deepest) {
    size <= deepest and (size == deepest or not fits(floor, blocs, row_count, size + 1))
  }

  claim if floor.full_depth_size(row_count) is some(deepest)
      and fits(floor, blocs, row_count, deepest) {
    result == deepest
  }

  limit = try floor.full_depth_size(row_count)
  var size = limit, too_large = limit + 1
  while not fits(floor, blocs, row_count, size) {
    invariant size < too_large <= limit + 1
    invariant too_large > limit or not fits(floor, blocs, row_count, too_large)

    too_large = size
    size = try SeatSize.of(size / 2)
  }

  boundary(size, too_large, trial => fits(floor, blocs, row_count, trial))
}

// Returns a row count that seats everyone while filling the hall's depth, since any more rows than
// that would need smaller seats. If no count does, it stops at one row for each seat, which is
// enough unless reserved places take the back of the hall.
fn most_useful_rows(floor: Floor, blocs: [Size]) -> RowCount {
  claim fills_depth(floor, blocs, result)
    or result >= max(blocs.sum(), 100)
    or floor.full_depth_size(result + 1) is none

  limit = rows_with_depth(floor, max(blocs.sum(), rows_always_tried))
  var too_few = 0, enough = 1
  while not fills_depth(floor, blocs, enough) {
    if enough >= limit { return enough }
    too_few = enough
    enough = min(2 * enough, limit)
  }

  boundary(enough, too_few, trial => fills_depth(floor, blocs, trial))
}

// Returns as many of the wanted rows as there's depth for, with the smallest seats that there are.
fn rows_with_depth(floor: Floor, wanted: RowCount) -> RowCount {
  if floor.full_depth_size(wanted) is not none { return wanted }
  boundary(1, wanted, trial => floor.full_depth_size(trial) is not none)
}

fn fills_depth(floor: Floor, blocs: [Size], row_count: RowCount) -> Bool {
  floor.full_depth_size(row_count) is some(size) and fits(floor, blocs, row_count, size)
}

fn fits(floor: Floor, blocs: [Size], row_count: RowCount, size: SeatSize) -> Bool {
  has_room(floor.rows(row_count, size), blocs)
}

// Tests that whole groups come in order, going by their labels, even where rows have few seats.

import seats { Hall, Layout }
import ./chairs { room }
import ./closing { angles_in }
import ./rules { checked, groups_of }

const five_rows = Hall { ..room, row_count: 5 }

fn label_angles(layout: Layout) -> List<F64> { layout.labels.map(label => label.angle.round_to(1)) }

// Each row is the angles of its seats.
fn expect_in_order(head_counts: [Int], hall: Hall, rows: [List<F64>]) {
  layout = checked(groups_of(head_counts), hall)
  expect List.filled_by(rows.size, row => angles_in(layout, row)) == rows
  expect label_angles(layout).is_sorted()
}

test "a pair doesn't go to the far wall, beyond the group that follows it" {
  expect_in_order([2, 2, 4], five_rows, [
    [0.0],
    [0.0],
    [-86.78, 86.78],
    [-87.42, 87.42],
    [-87.85, 87.85],
  ])
}

test "it doesn't with no chair size either" {
  expect_in_order([2, 2, 4], Hall { radius: 100.0, row_count: 5 }, [
    [0.0],
    [0.0],
    [-85.07, 85.07],
    [-85.88, 85.88],
    [-86.47, 86.47],
  ])
}

test "a group doesn't sit on both sides of the one that follows it" {
  expect_in_order([4, 3, 3, 4], five_rows, [
    [-83.62, 83.62],
    [-85.72, 85.72],
    [-86.78, 0.0, 86.78],
    [-87.42, 0.0, 87.42],
    [-87.85, -29.28, 29.28, 87.85],
  ])
}

test "four quartets go around a ring in order" {
  expect_in_order([4, 4, 4, 4], Hall { ..five_rows, opening: 360.0 }, [
    [-90.0, 90.0],
    [-90.0, 90.0],
    [-120.0, 0.0, 120.0],
    [-135.0, -45.0, 45.0, 135.0],
    [-144.0, -72.0, 0.0, 72.0, 144.0],
  ])
}

test "tiny groups keep their seats if their labels are only a little out of order" {
  layout = checked(groups_of([7, 6, 10, 2, 1, 8]), Hall { radius: 100.0 })
  expect label_angles(layout) == [-72.4, -37.8, 5.8, 42.3, 36.3, 69.4]
}

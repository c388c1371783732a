import ./floor { drawn_diameter }

test "a gap across an aisle isn't a spacing" {
  row = SeatRow { radius: 1.0, step: 10, angles: [-60, -50, 50, 70] }
  expect widest_gap(row, []) == 100
  expect widest_gap(row, [0]) == 20
}

test "neighbors are close, even if they're only a few ticks apart" {
  gap = each(1..20)
  row = SeatRow { radius: 1.0, step: 1, angles: [0, gap] }
  floor = Floor { half_opening: half_turn, inner_radius: 0.0, gap: 0.0 }
  closeness = Closeness.of([row], [], floor, drawn_diameter(2), drawn_diameter(2))
  expect closeness.along_row[0] >= gap
}

import ./angles { ticks_per_degree }

fn floor_of(opening: Int, inner_radius: F64 = 0.0, gap: F64 = 0.0) -> Floor {
  Floor { half_opening: opening * ticks_per_degree / 2, inner_radius, gap }
}

fn size_of(diameter: F64) -> SeatSize {
  (diameter * F64(grains_per_radius)).to_int() else panic("a diameter is at most 1")
}

fn capacities(rows: [Row]) -> List<Int> { rows.map(row => row.arcs.sum(arc => arc.capacity())) }

test "rows at full depth touch both edges, with a gap between them" {
  floor = floor_of(180, inner_radius: 0.5, gap: 1.0)
  size = floor.full_depth_size(3) else panic("three rows fit")
  expect drawn_diameter(size).is_near(0.1, 1e-9)
  expect floor.rows(3, size).map(row => row.radius.round_to(9)) == [0.55, 0.75, 0.95]
}

// Six equal circles fit exactly around a seventh.
test "a ring holds six seats of a third of its width, and no larger" {
  expect capacities(floor_of(360).rows(1, size_of(0.6666))) == [6]
  expect capacities(floor_of(360).rows(1, size_of(0.6667))) == [5]
}

test "a half circle holds three of those between its walls" {
  expect capacities(floor_of(180).rows(1, size_of(0.6666))) == [3]
  expect capacities(floor_of(180).rows(1, size_of(0.6667))) == [2]
}

test "a row that's narrower than a seat holds none" {
  expect capacities(floor_of(20).rows(4, size_of(0.2))) == [0, 0, 1, 1]
}

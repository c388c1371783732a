import random
import ./angles { ticks_per_degree }

fn floor_of(opening: Int, inner_radius: F64 = 0.0, gap: F64 = 0.0) -> Floor {
  Floor { half_opening: opening * ticks_per_degree / 2, inner_radius, gap }
}

fn size_of(diameter: F64) -> SeatSize {
  (diameter * F64(grains_per_radius)).to_int() else panic("a diameter is at most 1")
}

fn capacities(rows: [Row]) -> List<Int> { rows.map(row => row.arcs.sum(arc => arc.capacity())) }

test "rows at full depth touch both edges, with a gap between them" {
  floor = floor_of(180, inner_radius: 0.5, gap: 1.0)
  size = floor.full_depth_size(3) else panic("three rows fit")
  expect drawn_diameter(size).is_near(0.1, 1e-9)
  expect floor.rows(3, size).map(row => row.radius.round_to(9)) == [0.55, 0.75, 0.95]
}

test "one grain more than the full depth is too deep, in any number of rows" (seed: u64) {
  var rng = random.new(seed)
  floor = floor_of(180, inner_radius: rng.float() * 0.99, gap: rng.float())
  row_count = rng.between(1, 10.pow(each(1..=7)))
  size = floor.full_depth_size(row_count) else panic("ten million rows fit")
  diameter = F64(size + 1) / F64(grains_per_radius)
  depth = diameter + F64(row_count - 1) * diameter * (1.0 + floor.gap)
  expect depth > 1.0 - floor.inner_radius - 1e-15
}

// Six equal circles fit exactly around a seventh.
test "a ring holds six seats of a third of its width, and no larger" {
  expect capacities(floor_of(360).rows(1, size_of(0.6666))) == [6]
  expect capacities(floor_of(360).rows(1, size_of(0.6667))) == [5]
}

test "a half circle holds three of those between its walls" {
  expect capacities(floor_of(180).rows(1, size_of(0.6666))) == [3]
  expect capacities(floor_of(180).rows(1, size_of(0.6667))) == [2]
}

test "a row that's narrower than a seat holds none" {
  expect capacities(floor_of(20).rows(4, size_of(0.2))) == [0, 0, 1, 1]
}

// Rounding may move the end of an arc by a tick or two.
test "the roomiest rows have all the room that a size in their range has" (seed: u64) {
  var rng = random.new(seed)
  floor = Floor {
    ..floor_of(each(40, 180, 355, 360), gap: rng.float()),
    aisles: [
      Strip { angle: rng.between(-20, 20) * ticks_per_degree, half_width: rng.float() / 9.0 },
    ],
    reserved: List.filled_by(3, _ => Disc {
      angle: rng.between(-180, 180) * ticks_per_degree,
      distance: rng.float() * 1.3,
      radius: rng.float() / 2.0,
    }),
    group_aisle_half_width: if rng.chance(0.5) { rng.float() / 9.0 } else { none },
  }

  // The largest seats of the range may be too deep for the rows.
  row_count = rng.between(1, each(12, 1000))
  deepest = floor.full_depth_size(row_count) else panic("a thousand rows fit")
  size = rng.between(deepest / 4, deepest)
  low = rng.between(size / 2, size)
  high = rng.between(size, min(2 * low + 1, grains_per_radius))

  roomiest = floor.roomiest_rows(row_count, low, high)
  for index, row in floor.rows(row_count, size) {
    roomy = roomiest[index]
    expect roomy.step <= row.step and roomy.aisle_margin <= row.aisle_margin
    for arc in row.arcs {
      expect roomy.arcs.any(wider => wider.first - 2 <= arc.first and arc.last <= wider.last + 2)
    }
  }
}

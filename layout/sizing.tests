import random
import ./angles { margin_from_ray, ticks_per_degree }
import ./floor { Disc, Floor, drawn_diameter }

fn floor_of(opening: Int, inner_radius: F64 = 0.0) -> Floor {
  Floor { half_opening: opening * ticks_per_degree / 2, inner_radius, gap: 0.0 }
}

fn chosen(floor: Floor, seat_count: Size) -> Fit {
  best_fit(floor, [seat_count], Counts { fewest: 1, most: 1000 }) else panic("there's room")
}

fn size_in(floor: Floor, seat_count: Size, row_count: RowCount) -> SeatSize? {
  best_fit(floor, [seat_count], Counts { fewest: row_count, most: row_count })?.size
}

test "one row in a ring is as large as the formula for a chain of circles says" {
  for seat_count in 2..40 {
    sine = (180.0 / F64(seat_count)).to_radians().sin()
    size = size_in(floor_of(360), seat_count, 1) else panic("there's room")
    expect drawn_diameter(size).is_near(2.0 * sine / (1.0 + sine), 1e-9)
  }
}

// Two rows need a diameter of 0.5. One row of 9 has 0.51, and one of 10 has 0.47.
test "a second row is added just when it permits larger seats" {
  expect chosen(floor_of(360), 9).row_count == 1
  expect chosen(floor_of(360), 10).row_count == 2
}

test "no other row count permits larger seats" {
  floor = floor_of(each(5, 90, 180, 300, 360), each(0.0, 0.4, 0.9))
  seat_count = each(1, 2, 7, 60, 435)
  best = chosen(floor, seat_count)
  for row_count in 1..=2 * best.row_count + 3 {
    size = size_in(floor, seat_count, row_count) else continue
    expect size < best.size or (size == best.size and row_count >= best.row_count)
  }
}

// A huge place covers all but the front row of a thin hall. That row only lands on what's left at
// sizes within two millionths of the radius of the one that's drawn.
test "a size is found that puts the last of hundreds of rows on the only floor" (seed: u64) {
  var rng = random.new(seed)
  (row_count, gap) = (rng.between(2, 500), rng.float())
  pitches = F64(row_count - 1) * (1.0 + gap)
  diameter = (0.2 + 0.3 * rng.float()) / (1.0 + pitches)
  front = 1.0 - diameter * (0.5 + pitches)
  half_depth = diameter / 2.0 + 2e-6 * (1.0 + pitches)
  floor = Floor {
    half_opening: margin_from_ray(0.6 * diameter, front),
    inner_radius: front - half_depth,
    gap,
    reserved: [Disc { angle: 0, distance: 10.0, radius: 10.0 - front - half_depth }],
  }

  asked = size_in(floor, 1, row_count) else panic("there's room")
  expect drawn_diameter(asked) >= diameter and chosen(floor, 1).size >= asked
}

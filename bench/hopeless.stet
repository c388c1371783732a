// Times refusing halls in which the aisles that follow groups leave no floor by themselves.

import random
import seats { Group, Hall, arrange }
import ./timing { blocks, describe, timed }

// It has room for 125 aisles.
const ring = Hall { radius: 200.0, opening: 360.0 }

fn time_refusal(groups: [Group], hall: Hall) {
  timed(1s, "refusing {describe(groups)}", () => expect_no_floor(groups, hall))
}

fn expect_no_floor(groups: [Group], hall: Hall) {
  _ = arrange(groups, hall) catch problem {
    if problem is :no_room | :only_room_for(_) { return }
    panic("a hall was refused for another reason")
  }

  panic("a hall with no floor was seated")
}

// Returns a hall, and the fewest groups whose aisles cover its outer edge.
fn draw_hall(edit rng: random.Rng, most_groups: F64) -> (Hall, Int) {
  opening = if rng.chance(0.3) { 360.0 } else { 1.0 + 359.0 * rng.float() }
  aisle_angle = min(opening / most_groups.pow(rng.float()), 170.0)
  aisle_count = (opening / aisle_angle).ceil().to_int() else panic("it's at most most_groups")
  hall = Hall {
    ..ring,
    opening,
    inner_ratio: 0.9 * rng.float(),
    group_aisle_width: 400.0 * (aisle_angle / 2.0).to_radians().sin(),
    close_up: rng.chance(0.5),
  }

  (hall, if opening == 360.0 { aisle_count } else { aisle_count + 1 })
}

fn draw_size(edit rng: random.Rng, most: F64) -> Int {
  most.pow(rng.float()).to_int() else panic("it's at most `most`")
}

fn main() {
  var rng = random.new(0)
  for _ in 0..200 {
    (hall, count) = draw_hall(edit rng, 100_000.0)
    head_count = draw_size(edit rng, 1e11)
    row_count = if rng.chance(0.3) { draw_size(edit rng, F64(count * head_count)) } else { none }
    time_refusal(blocks(count, head_count), Hall { ..hall, row_count })
  }

  // With chairs, the refusal also has to count the people who do fit.
  for _ in 0..40 {
    (hall, count) = draw_hall(edit rng, 1000.0)
    chair_size = 200.0 / F64(draw_size(edit rng, 10_000.0))
    time_refusal(blocks(count, draw_size(edit rng, 1e11)), Hall { ..hall, chair_size })
  }

  finest = Hall { ..ring, chair_size: 0.002 }
  for head_count in [1, 5000] { time_refusal(blocks(200, head_count), finest) }

  time_refusal(blocks(126, 800), ring)
  time_refusal(blocks(200, 5000), ring)
  if arrange(blocks(125, 800), ring).seats.size != 100_000 { panic("some seats are missing") }
}

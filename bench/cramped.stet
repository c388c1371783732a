// Times halls that have only a little floor to sit on, or none. Their seats are so small that
// there's depth for thousands of rows, nearly all of them useless.

import math { pi }
import random
import seats { Aisle, Group, Hall, Point, Reserved, arrange }
import ./timing { blocks, crowd, describe, timed }

const half_circle = Hall { radius: 100.0 }

// Returns whether there was room.
fn time(kind: Str, groups: [Group], hall: Hall) -> Bool {
  timed(5s, "{kind} with {describe(groups)}", () => {
    (arrange(groups, hall).seats.size catch :no_room { 0 }) > 0
  })
}

// Each hall leaves about this much floor to spare, or is short of that much if it's negative.
fn time_each_kind(spare: F64, head_count: Int) {
  middle = Reserved { center: Point { x: 0.0, y: 0.0 }, radius: 100.0 - spare }
  aisle = Aisle { angle: 0.0, width: 200.0 - 2.0 * spare }

  // These are like two straight walls, with a passage between them that crosses the rows aslant.
  walls = [-1e12, 1e12].map(away => Reserved {
    center: Point { x: away, y: away - 70.0 },
    radius: 1e12 * 2.0.sqrt() - spare / 2.0,
  })

  outcomes = [
    time("a reserved middle", crowd(1, head_count), Hall { ..half_circle, reserved: [middle] }),
    time("a wide aisle", crowd(1, head_count), Hall { ..half_circle, aisles: [aisle] }),
    time("a passage", crowd(1, head_count), Hall { ..half_circle, reserved: walls }),
    time("aisles after groups", blocks(21, head_count / 21), Hall {
      ..half_circle,
      group_aisle_width: 2.0 * (100.0 - spare) * (pi / 40.0).sin(),
    }),
  ]

  if outcomes.has(spare < 0.0) {
    panic("a hall was refused with floor to spare, or seated without")
  }
}

fn main() {
  if not time("default aisles", blocks(60, 30), half_circle) { panic("there's room for 60 blocks") }

  var rng = random.new(0)
  for _ in 0..10 {
    spare = 10.0.pow(1.0 - 3.0 * rng.float())
    head_count = rng.between(1000, 20_000)
    for sign in [1.0, -1.0] { time_each_kind(sign * spare, head_count) }
  }
}

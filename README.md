# seats
A Stet package that arranges an exact number of equal seats in a half circle, a horseshoe or a ring, and gives each group a compact wedge. It's for election graphics, choir plans and meeting rooms. You give it head counts and a hall, and it chooses the row count and the seat size.

Add it to your program with `stet add PATH/TO/THIS/FOLDER plans/seats`.

```stet
import plans/seats { Group, Hall, arrange }

fn main() {
  groups = [
    Group { name: "Government", head_count: 58, aisle_after: true },
    Group { name: "Opposition", head_count: 37 },
    Group { name: "Independent", head_count: 5 },
  ]

  layout = arrange(groups, Hall { radius: 200.0 })
  Console.print("{layout.row_radii.size} rows, seats {layout.seat_diameter.to_fixed(1)} across")
  for seat in layout.seats {
    (x, y) = (seat.center.x.to_fixed(1), seat.center.y.to_fixed(1))
    Console.print("{groups[seat.group].name}: row {seat.row}, seat {seat.number}, at {x}, {y}")
  }
}
```

demo/main.stet draws four halls as an SVG picture. Build it with `stet build demo/main.stet -o tmp/demo`, and run `tmp/demo > halls.svg`.

## What you give it
Positions are as in SVG: the hall's center is (0, 0), and y grows downward. Angles are in degrees, clockwise from straight up, so a half circle runs from -90 to 90. Lengths are in the radius's unit. Seats are circles, and groups are seated clockwise in the order given.

| Field of `Hall` | Default | Meaning |
|-|-|-|
| `radius` | | The outer size. No part of a seat is beyond it. |
| `opening` | 180 | The angle that the rows span. Try 270 for a horseshoe, and 360 for a ring. |
| `inner_ratio` | 0.35 | The least open floor in the middle, as a fraction of the radius. |
| `gap_ratio` | 0.15 | The least space between two seats, as a fraction of their diameter. |
| `aisles` | none | Straight aisles at fixed angles, such as `Aisle { angle: 0.0, width: 12.0 }`. One may run through a group. |
| `group_aisle_width` | radius / 20 | The width of the aisle that follows a group with `aisle_after: true`. The package places it, so it never splits a group. |
| `reserved` | none | Circles of floor to keep clear, such as `Reserved { center: Point.polar(0.0, 90.0), radius: 30.0 }`. |
| `row_count` | chosen | Set it if you need a certain number of rows. |

`arrange` fails with a `Problem` that names the number that's out of range, or with `:no_room` if aisles and reserved places leave nowhere to sit.

## What you get
| Field of `Layout` | Meaning |
|-|-|
| `seats` | Each seat's `group` (an index into your list), `row` (0 is the front), `number` in its row, `center`, and the angle that it's `facing`. |
| `seat_diameter`, `row_radii` | The size of every seat, and how far each row is from the center. |
| `labels` | For each group that has seats, an `anchor` on its middle seat, and a `rim` point for a label outside the hall. |
| `group_aisles` | Where the aisles that follow groups were put. |
| `bounds` | The smallest box around the seats. |
| `groups_in_pieces` | The groups that couldn't be seated together. It's usually empty, and the next section says when it may not be. |

A plain hall of 1,000 seats takes under a millisecond, 100,000 under a tenth of a second, and a million under a second. Large reserved places, dozens of group aisles and thousands of rows make it slower.

## Groups sit together
A group skips no row between its front row and its back row. Wherever it has two adjoining rows, one of its seats in each is within two spacings of the other. A spacing is the distance between rows, or between neighbors in either row if that's more, not counting across an aisle. If a fixed aisle runs through a group, the part on each side sits together. To allow for this, a wedge's edge may be ragged by up to two seats.

There are two limits. If either leaves a group in pieces, you still get a layout, and its `groups_in_pieces` lists that group.
- **It isn't promised in a hall with reserved places,** which can make it impossible. The package still tries.
- **A `row_count` so high that some rows have only one seat between aisles can make it impossible too.** That takes a hall that spans more than 300 degrees, or a wide aisle. Two adjoining rows may then have no seats near each other, or a row may have no seat at all, and a group that spans them is in pieces. Ask for fewer rows.

## What's proved
Of `arrange` itself:
- In any layout that it returns, every group has exactly its head count, and there are no other seats.
- Going along any row by seat number, the groups come in the order that you gave.
- It never loops forever.

And of the steps inside it:
- None of the row counts that were considered was found to permit larger seats than the chosen one. For each count, the size that's found passes the package's own test for room, and the next size up doesn't, or is too deep. That test, and whether enough counts are considered, are only tested.
- Cutting a row around blocked angles leaves none of them in it, and spreading seats along one of the pieces keeps them inside it and a full step apart. Working out those angles from lengths is only tested.

It's checked on every call that each row's seats are in clockwise order and a full step apart. Each wedge is also checked on every call, for sitting together and for its edge, and the package searches for another seating if it fails. If the search finds none, you still get a layout, with some group in pieces.

## What's only tested
The geometry is tested on chosen and generated halls, by measuring the returned positions:
- No seat overlaps another seat, an aisle, a reserved place or the hall's edges.
- With nothing reserved, that search succeeds and every group sits together, within the limits above.
- Groups form wedges whose edges are ragged by two seats at most, and an aisle that follows a group has it all on one side.
- Facing directions, labels and bounds are right, and rows are about equally spaced.
- Sensible requests succeed, and senseless ones are refused without a panic.
- Seats are as large as a plain model says they can be, in halls with at most one fixed aisle and nothing reserved. In generated halls, asking for a row count never gives larger seats.

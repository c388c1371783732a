# seats
This Stet package arranges an exact number of equal seats in a half circle, a horseshoe or a ring, and gives each group a compact wedge of them. It's for election graphics, choir plans and meeting rooms. You give it head counts and a hall, and it tells you where every seat is and who sits there.

## Arranging a hall
Add the package to your program with `stet add PATH/TO/THIS/FOLDER plans/seats`. Then list your groups in clockwise order, and call `arrange`. It chooses the number of rows that permits the largest seats.

```stet
import plans/seats { Group, Hall, arrange }

fn main() {
  groups = [
    Group { name: "Government", head_count: 58, aisle_after: true },
    Group { name: "Opposition", head_count: 37 },
    Group { name: "Independent", head_count: 5 },
  ]

  layout = arrange(groups, Hall { radius: 200.0 })
  Console.print("{layout.row_radii.size} rows, seats {layout.seat_diameter.to_fixed(1)} across")
  for seat in layout.seats.first_items(3) {
    (x, y) = (seat.center.x.to_fixed(1), seat.center.y.to_fixed(1))
    Console.print("{groups[seat.group].name}: row {seat.row}, seat {seat.number}, at {x}, {y}")
  }
}
```

It prints the size of the seats, and the first three of the hundred:

```text
6 rows, seats 19.3 across
Government: row 5, seat 0, at -190.1, -9.6
Government: row 4, seat 0, at -167.9, -9.6
Government: row 3, seat 0, at -145.8, -9.6
```

Positions are as in SVG, so the hall's center is (0, 0) and y grows downward. Angles are in degrees, clockwise from straight up, so a half circle runs from -90 to 90. Seats are circles, and every length is in the radius's unit.

To see some halls as a picture, run `stet run demo/main.stet > halls.svg` in this folder.

## A room with real chairs
If you give the size of your chairs, the package uses the fewest rows that hold everyone. The front row touches the open floor in the middle, and each next one is a row spacing further out. Here's a choir in a room of radius 8 m, on chairs of 0.5 m, in rows that are 1.1 m apart.

```stet
import plans/seats { Group, Hall, arrange, capacity }

fn main() {
  room = Hall { radius: 8.0, inner_ratio: 0.25, chair_size: 0.5, row_spacing: 1.1 }
  Console.print("The room holds {capacity(room)}.")

  choir = [Group { name: "Women", head_count: 7 }, Group { name: "Men", head_count: 6 }]
  layout = arrange(choir, Hall { ..room, close_up: true }) catch :only_room_for(people) {
    Console.print("There's only room for {people} of the choir.")
    return
  }

  width = (layout.bounds.right - layout.bounds.left).to_fixed(1)
  Console.print("The choir takes {layout.row_radii.size} rows, and is {width} m wide.")
}
```

```text
The room holds 162.
The choir takes 2 rows, and is 4.3 m wide.
```

`capacity` gives the most people that the hall seats as one group with no aisle after it, in its `row_count` if it has one. That may be 0, and aisles after groups can leave room for fewer.

Seats are spread from one end of a row to the other, unless you set `close_up`, which pushes them together around 0 degrees. The aisles that follow groups move in with them, while fixed aisles and reserved places stay clear.

## What you give it
| Field of `Hall` | Default | Meaning |
|-|-|-|
| `radius` | | This is the outer size. No part of a seat is beyond it. |
| `opening` | 180 | The rows span this angle. Try 270 for a horseshoe, and 360 for a ring. |
| `inner_ratio` | 0.35 | At least this fraction of the radius is open floor in the middle. |
| `gap_ratio` | 0.15 | Two seats have at least this fraction of their diameter between them. |
| `aisles` | none | These are straight aisles at fixed angles, such as `Aisle { angle: 0.0, width: 12.0 }`. One may run through a group. |
| `group_aisle_width` | radius / 20 | An aisle of this width follows each group that has `aisle_after: true`. The package chooses its angle, so it never splits a group. |
| `reserved` | none | These places are circles of floor to keep clear, such as `Reserved { center: Point.polar(0.0, 90.0), radius: 30.0 }`. |
| `row_count` | chosen | Set this if you need a certain number of rows. |
| `chair_size` | none | Every seat has this diameter. Leave it out to get the largest seats that fit. |
| `row_spacing` | a diameter and a gap | Rows of chairs are this far apart, from center to center. It can't be less than the default, and needs a `chair_size`. |
| `close_up` | false | This pushes each row's seats together, until they're a diameter and a gap apart. |

## What you get
| Field of `Layout` | Meaning |
|-|-|
| `seats` | Each seat has its `group` (an index into your list), its `row` (0 is the front), its `number` in that row, its `center` and the angle that it's `facing`. |
| `seat_diameter`, `row_radii` | These are the size of every seat, and each row's distance from the center. |
| `labels` | Each group that has seats gets an `anchor` on its middle seat, and a `rim` point for a label outside the hall. With chairs, that's at the back edge of the last row. |
| `group_aisles` | These are the aisles that follow groups, where they were put. |
| `overlapped_aisles` | This lists those of `group_aisles` that a reserved place overlaps, by their indexes. |
| `bounds` | This is the smallest box around the seats. |
| `groups_in_pieces` | This lists the groups that don't sit together, and is usually empty. |

A group *sits together* if you can get from any of its seats to any other by steps between its own close seats. Seats are close if they're in the same row or adjoining rows, and no more than two spacings apart. If a fixed aisle runs through a group, each side is judged alone. NOTES.md has the exact rules for this and for everything else.

If `arrange` can't meet a request, it fails with a `Problem`, which names any number that's out of range. `:no_room` means that there's nowhere to sit. With chairs you get `:only_room_for(people)` instead, which is the most that fit when people are taken off the end of your list, or `:only_depth_for(rows)` if the row count is too high. `capacity` refuses a bad hall in the same way, and one without chairs with `:no_chair_size`.

## Limits
- **People who sit together may be far apart.** A spacing grows with the distance between a row's neighbors. So in sparse spread rows, a pair at opposite walls counts as sitting together. The remedy is `close_up`.
- **A reserved place can leave a group in pieces,** if it *reaches* a row. It does that if a seat anywhere on the row's circle would overlap it, even beyond the opening. The labels may then be out of order too. A place that reaches no row, such as a conductor's podium, moves nobody.
- **Rows with only one seat between aisles can leave a group in pieces too.** That takes chairs or a high `row_count`, and also a wide aisle or an opening of over 300 degrees. If you asked for a row count, ask for fewer.
- **Closing up may stop short.** Unless a place reaches a row, the rows close up less, or stay spread out, if that keeps a group together.
- **Wedges may be ragged** by up to two seats, to keep groups together.
- **Labels may collide or be out of order.** Tiny groups may swap theirs by up to 30 degrees. In rows of very few seats it can be more, and the layout doesn't say so. That has mostly been seen in rings with a fixed aisle near the bottom, and with thousands of groups. Every seating is tried for up to five groups of seven in six rows, but in a larger hall the search may miss an order. Fewer rows help here too.
- **An aisle that follows a group may run into a reserved place,** so check `overlapped_aisles`.
- **The largest seats may be missed.** The search tries one row for each seat, or 100 rows if that's more. Beside a reserved place, it can miss sizes that only fit in a range narrower than a millionth of the radius. So a place that would reach a row at a size that near the chosen one may still change the layout.
- **Rounding decides ties.** A chair that would fit with nothing to spare may be left out, and so may a whole row, as when an aisle is just as wide as the open floor. So the same room may hold fewer in another unit of length.
- **Numbers have ranges.** The radius is at least 2.3e-308, a chair is at least a hundred-thousandth of it, and a reserved place ends within 1.7e308 radii. The head counts may add up to 2^56, so only memory limits the number of seats.
- **Some halls are slow.** A plain hall of 1,000 seats takes under a millisecond, 100,000 under a tenth of a second, and a million under a second. Dozens of aisles after groups, thousands of rows, tiny chairs or a mere sliver of floor can take seconds. At the extreme, 50,000 pairs in 33,333 rows take about 100 seconds. Closing up usually adds little.
- **Some refusals are slow.** If the aisles that follow groups leave no floor by themselves, you're told within a second, unless the chairs are tiny. Counting who fits on those can take seconds or more, with thousands of aisles or many millions of people. A hall that has no floor for another reason is searched, which took 2 seconds for 600,000 people.

## What's proved
These hold for every call that doesn't panic, whether or not the rows are closed up. The prover can't follow trigonometry, so the proofs are about each seat's angle and its distance from the center. Where they say that seats fit, that's by the package's own count of the room in each row. Turning lengths into angles, and angles into positions, is only tested.

- **Every group has exactly its head count,** and there are no other seats.
- **In every row, the groups come in the order that you gave.** A row's seats are numbered clockwise from 0, and no two people get the same seat.
- **Each seat keeps a margin** from the others in its row, from the hall's two ends, and from every aisle and reserved place. That the margins are wide enough is only tested. With no chair size, rows are at least a seat and a gap apart, and stay between the open floor and the outer edge. That last proof leaves out a `gap_ratio` over 10^13, where only one row can fit.
- **`groups_in_pieces` lists exactly the groups that don't sit together,** given how near two seats have to be to count as close. Working that out is only tested.
- **`overlapped_aisles` is in order, with no repeats.** Which aisles it lists is only tested.
- **With no chair size, everyone fits at the size that you get.** The next size up, which is larger by about a trillionth of the radius, fits in none of the row counts that were considered. That no still larger size fits is only tested.
- **You get the row count that you ask for.** If a request is seated both with a count and without, asking doesn't give larger seats. If you don't ask, the same seats wouldn't fit in one row fewer, and chairs wouldn't fit in any smaller number of rows.
- **Chairs keep the very size that you gave.** To within rounding, the front row touches the open floor, and each next one is a row spacing further out, which is at least a diameter. No row passes the outer edge by more than a billionth of the radius.
- **The numbers of people are exact.** One group with no aisle after it is seated if it's within the capacity, and is otherwise refused. If a refusal says that there's room for some number, the groups are seated when they're cut down from the end to that many or fewer, and refused with one more. That still more are refused is only tested.
- **Closing up never changes** the seat size, the rows' distances, a capacity, whether `arrange` refuses a request, or its reason. Where the seats move to is only tested.
- **`arrange` always refuses a number that's out of range.** A refusal that blames one of your numbers, or says how many rows there's depth for, is true. That `:no_room` is deserved is only tested, as is which halls `capacity` refuses.
- **No call loops forever.** How long one takes isn't proved.

## What's checked on every call
Unless a place reaches a row, `arrange` checks that closing up parts no group that would sit together in spread rows. It's proved that no layout gets past this check, but working out whether a place reaches a row is only tested. If seats are given out again to put the labels in order, `arrange` checks that they are, and that every group sits together, before it uses the new seating.

The proofs also rely on these checks, and `arrange` would panic if one failed:
- The aisles that follow groups are in clockwise order and within the opening, and take up no wider an angle in one row than in the row in front.
- Nobody is seated past an aisle until all the seats before it are taken.
- The seats of a closed-up row are in clockwise order, and keep their margin from their neighbors.
- Each turn of groups toward the middle, after closing up, makes progress.

## What's only tested
The tests measure the returned positions with geometry of their own, in chosen halls and in ones that are drawn at random. They check these things, within the limits above.
- No seat overlaps another seat, an aisle, a reserved place or the hall's edges.
- Groups sit together in wedges, with their labels in order, and an aisle that follows a group has it all on one side. For small choirs, the order is compared with trying every seating.
- The facing directions, bounds, labels, `groups_in_pieces` and `overlapped_aisles` agree with the measurements.
- Seat sizes, row counts, capacities and the numbers in refusals agree with a plain model. Beside reserved places, and in large halls, it's only asked about a sample of the larger sizes.
- Sensible requests succeed, and senseless ones are refused without a panic. One that's seated in a given row count is also seated without one.
- A place that reaches no row changes no seat, label or aisle.
- Closed-up rows keep their numbers of seats, sit side by side, and are centered if nothing is in their way. No turn by whole degrees would bring the groups beside an aisle nearer the middle.
- Rows are about equally spaced, in a few plain halls.
- A hall whose aisles leave no floor is refused within a second, with up to 100,000 aisles, or 1,000 with chairs. Other cramped halls are answered within five seconds, with up to 20,000 people in 21 groups.

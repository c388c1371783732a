# seats
A Stet package that arranges an exact number of equal seats in a half circle, a horseshoe or a ring, and gives each group a compact wedge. It's for election graphics, choir plans and meeting rooms. You give it head counts and a hall, and it chooses the row count and the seat size. Or give it the size of your chairs, and it uses the fewest rows.

Add it to your program with `stet add PATH/TO/THIS/FOLDER plans/seats`.

```stet
import plans/seats { Group, Hall, arrange }

fn main() {
  groups = [
    Group { name: "Government", head_count: 58, aisle_after: true },
    Group { name: "Opposition", head_count: 37 },
    Group { name: "Independent", head_count: 5 },
  ]

  layout = arrange(groups, Hall { radius: 200.0 })
  Console.print("{layout.row_radii.size} rows, seats {layout.seat_diameter.to_fixed(1)} across")
  for seat in layout.seats {
    (x, y) = (seat.center.x.to_fixed(1), seat.center.y.to_fixed(1))
    Console.print("{groups[seat.group].name}: row {seat.row}, seat {seat.number}, at {x}, {y}")
  }
}
```

demo/main.stet draws five halls, including the real room below, as an SVG picture. It shows that room closed up too. Build it with `stet build demo/main.stet -o tmp/demo`, and run `tmp/demo > halls.svg`.

## A real room
Here's a choir of 80 in a room of radius 8 m, on chairs of 0.5 m, in rows that are 1.1 m apart.

```stet
import plans/seats { Group, Hall, arrange, capacity }

fn main() {
  room = Hall { radius: 8.0, inner_ratio: 0.25, chair_size: 0.5, row_spacing: 1.1 }
  Console.print("The room holds {capacity(room)}.")  // 162

  choir = [
    Group { name: "Sopranos", head_count: 26 },
    Group { name: "Altos", head_count: 22 },
    Group { name: "Tenors", head_count: 15 },
    Group { name: "Basses", head_count: 17 },
  ]

  layout = arrange(choir, room) catch :only_room_for(people) {
    Console.print("There's only room for {people} of the choir.")
    return
  }

  Console.print("The choir takes {layout.row_radii.size} rows.")  // 4

  // Thirteen singers would be up to 1.6 m apart. Closed up, they're 0.575 m apart.
  few = [Group { name: "Women", head_count: 7 }, Group { name: "Men", head_count: 6 }]
  closed = arrange(few, Hall { ..room, close_up: true })
  width = closed.bounds.right - closed.bounds.left
  Console.print("They take {width.to_fixed(1)} m of the room's 16.")  // 4.3
}
```

- **Rows.** The front row touches the open floor, and each next one is a row spacing further out. You get the fewest rows that hold everyone, counting any that an aisle or a reserved place leaves empty. A `row_count` may be any that there's depth for, however few the people.
- **Capacity.** `capacity(hall)` is the most people that the hall seats as one group with no aisle after it, in its `row_count` if it has one. It may be 0.
- **Groups that don't fit.** `arrange` fails with `:only_room_for(people)`. That's the most that fit when people are taken off the head counts from the end of the list. Aisles after groups can make it less than the capacity.
- **Rounding.** A row may pass the outer edge by a billionth of the radius, and a row spacing may be that much short of a diameter and a gap. A chair that would fit along its row with nothing at all to spare may be left out. An exact tie can cost a whole row of chairs, as when an aisle is just as wide as the open floor. So the same room may hold fewer in another unit of length.

## Closing up the rows
Seats are spread from one end of a row to the other, unless the hall has `close_up: true`. Then each row's seats are pushed together around 0 degrees, with neighbors a diameter and a gap apart. A ring's spare floor is at the bottom. It works with or without a chair size, and never changes the seat size, the rows, the number of seats in each, a capacity or a refusal.

- **Fixed aisles and reserved places stay clear.** If one is in a centered row's way, the row shifts aside or goes on beyond it, as near the middle as it can. So a fixed aisle may run through a different group than it does in spread rows.
- **Aisles that follow groups move in with the seats.** `group_aisles` says where they are.
- **Groups aren't left out at the side.** In a hall with a fixed aisle or a reserved place, the groups before or after an aisle that follows a group turn with it, until no turn would bring their outermost seat nearer 0 degrees without moving another seat or breaking a rule.
- **Keeping groups together comes first,** if nothing is reserved. If closing up would part a group, seats keep to their own side of each fixed aisle, and close up there. If that would part one too, as lone seats beside a wide aisle can, the rows stay spread out, and nobody is turned. If a reserved place reaches a row, the rows are always closed up, and any group that's parted is listed.

## What you give it
Positions are as in SVG: the hall's center is (0, 0), and y grows downward. Angles are in degrees, clockwise from straight up, so a half circle runs from -90 to 90. Lengths are in the radius's unit. Seats are circles, and groups are seated clockwise in the order given.

| Field of `Hall` | Default | Meaning |
|-|-|-|
| `radius` | | The outer size. No part of a seat is beyond it. |
| `opening` | 180 | The angle that the rows span. Try 270 for a horseshoe, and 360 for a ring. |
| `inner_ratio` | 0.35 | The least open floor in the middle, as a fraction of the radius. |
| `gap_ratio` | 0.15 | The least space between two seats, as a fraction of their diameter. |
| `aisles` | none | Straight aisles at fixed angles, such as `Aisle { angle: 0.0, width: 12.0 }`. One may run through a group. |
| `group_aisle_width` | radius / 20 | The width of the aisle that follows a group with `aisle_after: true`. The package places it, so it never splits a group. These aisles don't avoid reserved places. |
| `reserved` | none | Circles of floor to keep clear, such as `Reserved { center: Point.polar(0.0, 90.0), radius: 30.0 }`. |
| `row_count` | chosen | Set it if you need a certain number of rows. |
| `chair_size` | none | The diameter of every seat, which is at least a hundred-thousandth of the radius. Leave it out to get the largest seats that fit. |
| `row_spacing` | a diameter and a gap | The distance between rows of chairs, from center to center. It can't be less than the default, and needs a `chair_size`. |
| `close_up` | false | Pushes each row's seats together around its middle, as described above. |

A reserved place *reaches* a row if a seat anywhere on that row's circle would overlap it, even beyond the hall's opening. Adding one that reaches none of a layout's rows, such as a conductor's podium, changes no seat, label or aisle. If no place reaches any row, all that's promised here with nothing reserved still holds.

`arrange` fails with a `Problem` that names the number that's out of range, or with `:no_room` if aisles and reserved places leave nowhere to sit. With chairs, it's `:only_room_for(people)` in place of `:no_room`, and `:only_depth_for(rows)` if the row count is too high. `capacity` refuses a bad hall in the same way, and one without chairs with `:no_chair_size`.

## What you get
| Field of `Layout` | Meaning |
|-|-|
| `seats` | Each seat's `group` (an index into your list), `row` (0 is the front), `number` in its row, `center`, and the angle that it's `facing`. |
| `seat_diameter`, `row_radii` | The size of every seat, and how far each row is from the center. |
| `labels` | For each group that has seats, an `anchor` on its middle seat, and a `rim` point for a label outside the hall. With chairs, that's at the back edge of the last row. |
| `group_aisles` | Where the aisles that follow groups were put. |
| `overlapped_aisles` | Those of `group_aisles` that a reserved place overlaps, as indexes into that list, in order. |
| `bounds` | The smallest box around the seats. |
| `groups_in_pieces` | The groups that don't sit together. It's usually empty, and the next section says when it may not be. |

An aisle that follows a group may run into a pillar. A reserved place may also be open floor, so nothing is moved or refused for that, and it's up to you to check `overlapped_aisles`. For that list, an aisle is a rectangle of its width, from the front row's radius to the last row's. Touching isn't overlapping, and within a billionth of the radius it may go either way.

A plain hall of 1,000 seats takes under a millisecond, 100,000 under a tenth of a second, and a million under a second. Dozens of group aisles, thousands of rows and reserved places that leave only a sliver of floor make it slower. A very high `row_count` can take minutes: 50,000 pairs in 33,333 rows take about 100 seconds.

If the aisles that follow groups leave no floor by themselves, a hall with no chair size is refused within a second, whatever the head counts. So is one with chairs, unless they're tiny, since that refusal has to count who fits. With tiny chairs, that can take seconds or more if there are thousands of aisles or many millions of people. A hall that has no floor for any other reason has to be searched, which takes longer the more people there are: 600,000 in 120 groups with aisles take 2 seconds to refuse beside a wide fixed aisle.

With chairs, seating or refusing 100,000 usually takes under a tenth of a second, and a capacity takes milliseconds. Tiny chairs can take more than a second, if they let thousands of groups have aisles, or spread many groups over ten thousand rows or more. For example, 100 groups with aisles in 60,000 rows take a second, and 1,000 take 9. Tens of thousands of small groups in a few thousand rows of them can take seconds too.

Closing up usually adds little time. Where it would part a group, the seats are given out up to three times, and they're given out again for each turn that's tried.

Beside a reserved place, a seat size may fit although a smaller one doesn't, since it puts the rows elsewhere. The search allows for that, but it can miss sizes that only fit in a range narrower than a millionth of the radius. So a place that would reach a row at a size that near the chosen one may still change the layout.

## Groups sit together
A group sits together if any of its seats can be reached from any other, by steps between its own close seats. So one that flows around a pillar is together. If a fixed aisle runs through a group, each side is judged alone. To keep groups together, a wedge's edge may be ragged by up to two seats.
- Two seats are close if they're in the same row or adjoining rows, and their centers are within two spacings in a straight line. That goes across the line where a ring closes too.
- A spacing is the distance between rows, which is a diameter and a gap unless you give a `row_spacing`, or the widest distance between neighbors anywhere in the row of either seat if that's more.
- Neighbors don't count if there's an aisle or a reserved place between them. A place is between them if a seat that slid along the row from one to the other would overlap it.

There are two limits. If either leaves a group in pieces, you still get a layout, and its `groups_in_pieces` lists that group.
- **It isn't promised if a reserved place reaches a row,** which can make it impossible. The package still tries.
- **Rows that have only one seat between aisles can make it impossible too.** A high `row_count` can cause those, and so can any plan with chairs. It also takes a hall that spans more than 300 degrees, or a wide aisle. Two adjoining rows may then have no seats near each other, or a row may have no seat at all, and a group that spans them is in pieces. If you asked for a row count, ask for fewer.

## Groups come in order
In every row, the groups are in the order that you gave. With nothing reserved, whole groups are too: no label's angle is more than 30 degrees before an earlier group's. Tiny groups may swap their labels by less than that.

**Sitting together comes first.** If no seating of the same seats is found that has the labels in order, with every group together and no edge too ragged, the labels stay out of order. The layout doesn't list that. It takes rows of very few seats, and has mostly been seen in rings with a fixed aisle near the bottom, and with thousands of groups. Every seating is tried for a choir of up to five groups of seven in six rows, but in a larger hall the search may miss one. If you asked for a row count, ask for fewer.

## What's proved
These hold whether or not the rows are closed up. They say nothing of a call that panics.

The prover can't follow trigonometry, so the proofs are about each seat's angle and its distance from the center. Turning lengths into angles, and angles into positions, is only tested. So where a rule below says that seats fit, it means by the package's own count of the room in each row. That this count matches real geometry is only tested.

- **Head counts.** Every group has exactly its head count, and there are no other seats.
- **Order.** Each row's seats are numbered from 0 in clockwise order, and no two people get the same seat. In every row, the groups come in the order that you gave.
- **No overlap.** Each seat keeps a margin from every other seat in its row, from the hall's two ends, and from every aisle and reserved place, even around the back of the hall. The margins are angles, so that they're wide enough is only tested. With no chair size, rows are at least a seat and a gap apart, and stay between the open floor and the outer edge. That last proof leaves out a `gap_ratio` over 10^13, where only one row can fit.
- **Groups in pieces are listed.** `groups_in_pieces` lists exactly the groups that don't sit together, given how near two seats have to be to count as close. Working that out is only tested. So is the promise that groups do sit together, in compact wedges.
- **Overlapped aisles** are listed in order and once each. Which ones are listed is only tested.
- **Seat size.** With no chair size, everyone fits at the size that you get. The next size up, which is larger by about a trillionth of the radius, fits in none of the row counts that were considered. That no still larger size fits is only tested, and may be false of the narrow ranges described above.
- **Row counts.** A row count that you ask for is the one you get. If a request is seated both with a count and without, asking doesn't give larger seats. If you don't ask, the same seats wouldn't fit in one row fewer, and chairs wouldn't fit in any smaller number of rows.
- **Chairs.** The layout reports the very size that you gave. To within rounding, the front row touches the open floor, and each next one is a row spacing further out, which is at least a diameter. No row passes the outer edge by more than a billionth of the radius.
- **How many fit.** If `capacity` gives a number, one group with no aisle after it is seated if it's no larger than that, and is otherwise refused. If a refusal says that there's room for some number, the groups are seated when they're cut down from the end to that many or fewer, and refused with one more. That still more are refused is only tested.
- **Closing up.** It never changes the seat size, the rows' distances, a capacity, whether `arrange` refuses a request, or its reason. That each row keeps its number of seats is only tested, as is where the seats and the aisles move to.
- **Refusals.** `arrange` always refuses a number that's out of range. A refusal that blames one of your numbers, or says how many rows there's depth for, is true. That `:no_room` is deserved is only tested, as is which halls `capacity` refuses.
- **It never loops forever.** How long it takes isn't proved.

## What's checked on every call
`arrange` would panic if one of these failed, and the proofs above rely on them:
- The aisles that follow groups are in clockwise order, and within the opening.
- Nobody is seated past an aisle until all the seats before it are taken, so an aisle splits at most one group.
- The seats of a closed-up row are in clockwise order, and keep their margin from their neighbors.
- Each turn of groups toward the middle brings some outermost seat nearer 0 degrees, and takes none as far out as that one was, which is why turning comes to an end.
- An aisle that follows a group takes up no wider an angle in one row than in the row in front.

With nothing reserved, `arrange` also checks that closing up parts no group that would sit together in spread rows. If it would, `arrange` closes the rows up less, or leaves them spread. It's proved that no layout gets past this check, even if there are places that reach no row. Working out whether one does is only tested.

If seats are given out again to put the labels in order, the new seating is only used once `arrange` has checked that they are in order, and that every group sits together.

## What's only tested
The geometry is tested by measuring the returned positions, in chosen and generated halls. Those have any opening and row count, both kinds of aisle, reserved places and chairs.
- No seat overlaps another seat, an aisle, a reserved place or the hall's edges. A chair that touches one may be over by the rounding that NOTES.md allows.
- Every group sits together, within the limits above, and `groups_in_pieces` agrees with the measurements.
- Groups form wedges whose edges are ragged by two seats at most, and an aisle that follows a group has it all on one side.
- Labels are in order. For small choirs, that's compared with trying every seating.
- A place that reaches no row changes no seat, label or aisle.
- `overlapped_aisles` agrees with the measurements.
- Facing directions, bounds, and each label's anchor, rim and angle are right.
- Sensible requests succeed, and senseless ones are refused without a panic.
- With no chair size, seats are as large as a plain model says they can be, in any number of rows, and the chosen rows have no empty one in front. With reserved places, or in large halls of up to a million seats, the model is asked about a sample of the larger sizes.
- With chairs, the row count, the capacity and the number in a refusal agree with the plain model, and `capacity` refuses a bad hall as `arrange` does.
- Closed-up rows keep their numbers of seats, and the hall's outermost seat is at no wider an angle than in spread rows. Neighbors with nothing between them are a diameter and a gap apart, and in a hall with no aisles between groups, a row with nothing in its way is centered. Both leave out the cases above that keep groups together. Beside a fixed aisle or a reserved place, no turn by whole degrees would bring the groups on one side of an aisle nearer the middle.
- A request that's seated in a given row count is also seated without one.
- A hall whose aisles between groups leave no floor is refused within a second. That's tested with up to 100,000 aisles, or with chairs, up to 1,000.
- Other halls with little floor or none are seated or refused within five seconds, if they have up to 20,000 people and 21 groups. Larger ones may take far longer.

That rows are about equally spaced is tested in a few plain halls.

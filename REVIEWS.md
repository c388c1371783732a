# Reviews

## 2027-01-09, at "Keep a proof that took a long search"
I called the package from a program of my own, and measured its answers with separate geometry.
- About 690,000 drawn halls, each spread and closed up: ordinary rooms, and ones with extreme openings, gaps, aisles and row counts. None panicked, and none had an overlap, a wrong head count, groups out of order or a wrong `groups_in_pieces`. Closing up never changed a row's number of seats or a refusal.
- About 100,000 more with one thing changed: the unit of length, a mirror image, a wider opening, or an aisle or a place that was dropped, repeated or reordered.
- About 95,000 closed-up choirs with an aisle after a group, and a fixed aisle or a pillar too.
- The times of about 9,000 halls of up to 100,000 people, and a few of a million.

Below, "the room" is the ticket's: `Hall { radius: 8.0, inner_ratio: 0.25, chair_size: 0.5, row_spacing: 1.1 }`. Distances are from center to center.

### Bugs
**1. Closing up can strand the first group far out at the side, with empty floor between it and the rest.** It takes an aisle after the group, and a fixed aisle or a reserved place elsewhere in the hall.
- Input: the room with `close_up: true` and `aisles: [Aisle { angle: 50.0, width: 1.0 }]`. The groups are 2 with `aisle_after: true`, and 46.
- Right answer: the pair and their 0.4 m aisle move in beside the others. Turned 27.5 degrees clockwise, they're at -48.1 and -46.9, 1.09 m from the next group. No other seat has to move, and I measured that every rule still holds. NOTES.md says that a row "is closed up as far as" the rules allow, and that "the aisles that follow groups move in with the seats". The mirror image (46 and 2, with the aisle at -50) does close up, to 0.90 m.
- What it did: the pair are at -75.6 and -74.4, and their aisle is at -69.8, but the next group starts at -35.6. They're **2.93 m from the nearest other singer, and were 0.98 m before closing up.** Nothing in the layout warns of it.
- The same with groups of 5 and 3, and the fixed aisle at 25: the five sit from -73.8 to -15.1, though -53.2 to 5.5 is free. The groups are 2.24 m apart, and were 1.50.
- The same with groups of 2 and 2, no fixed aisle, and `Reserved { center: Point.polar(10.0, 2.25), radius: 0.75 }`: the first pair sit at -50.4 and -35.7, though -30.4 and -15.7 are free. The groups are 2.62 m apart, and were 1.95.

**2. A very large hall with too many aisles takes over a minute and a half to refuse.** This matters much less.
- Input: `Hall { radius: 200.0, opening: 360.0 }`, and 200 groups of 5,000, each with `aisle_after: true`.
- Right answer: `:no_room`, within seconds. Only 125 aisles of the default width fit around the ring, whatever the head counts. README.md warns that group aisles are slower, but also says that a hall with little floor or none "is seated or refused within seconds". That's only tested for up to 20,000 people.
- What it did: `:no_room` after 98 seconds, in a built program. With 126 groups of 800 it took 6 seconds to refuse, and with 125 it took 12 to seat them.

### For the owner to decide
These aren't counted as bugs, since the documents allow them or don't say.
- **Should a reserved place that's nowhere near a seat end the promise that groups sit together?** Take the room closed up, with a 1 m aisle at 35 degrees and one group of 25. It sits together. Reserve a conductor's podium of radius 0.5 at the center, and two singers are left alone beyond the aisle, so the group is listed as in pieces. Spread rows with the podium keep it together. A podium can part a group in spread rows too: groups of 4 and 2, with radius 12, `inner_ratio` 0.1, `gap_ratio` 0 and 5 rows.
- **May an aisle that follows a group run into a pillar?** In the room, with groups of 40 and 40 and a place of radius 0.4 at `Point.polar(0.0, 4.45)`, the aisle is put at 0 degrees. The pillar blocks it completely.
- **May a capacity depend on the unit of length?** A ring of radius 6, with `inner_ratio` 0.1, chairs of 0.45 and an aisle of 1.2 at 0 degrees, holds 348. In centimeters it holds 344, with an empty front row. The aisle is exactly as wide as the open floor, so it's a tie, but it costs a whole row where README.md speaks of a chair.
- **Should the layout say when rows weren't closed up?** With radius 100, `inner_ratio` 0, chairs of 3, 9 rows, and groups of 2 and 7 with an aisle of 20 between them, `close_up` gives the spread layout with no sign of it. I never saw that in an ordinary room.

## 2027-01-09, a second look, at "Say more plainly what's proved, and where the proofs stop"
The code is the same, so the two bugs above are still open. I looked at what that review left out, again from a program of my own.
- **Sizes and capacities,** against my own model of NOTES.md's rules, in about 155,000 rooms with both kinds of aisle and pillars. It covered the largest seat, the fewest rows of chairs, the capacity and the number in a refusal. I found no wrong answer once the radii were moved off exact ties.
- **Wedges,** in about 880,000 halls of up to 100 groups. No edge was more ragged than NOTES.md allows, and with nothing reserved, no group was in pieces outside README.md's exception.
- **The order of groups across the whole hall,** by their labels, in about 890,000 drawn halls and 56,000 small choirs with a row count. That found the bug below.
- **Times,** with up to 5,000 reserved places, walls made of them, 60 fixed aisles and very high row counts. The only one over a minute is far from a real request: 50,000 pairs in 33,333 rows take 106 seconds.
- Two equal groups meet at a center aisle, README.md's examples print what it says, and the demo's SVG is well formed.

Nothing panicked. "The room" is the same as above, and its rows are spread unless it says otherwise.

### Bugs
**3. A small choir in many rows can have whole groups in the wrong order, with no warning.** It takes a `row_count` that leaves an average of about three seats to a row, or fewer.
- Input: the room with `row_count: 5`, and groups of 2, 2 and 4.
- Right answer: the first group on the left, then the second, then the third. README.md says that "groups are seated clockwise in the order given", and SPEC.md that each gets a compact wedge. The same seats allow that order: give the second group the two front seats, and the third the two at the right wall. The labels are then at -87.6, 0 and 43.8, and every group still sits together.
- What it did: **the second group is against the right wall, beyond all of the third.** The labels are at -87.6, **87.6 and 0**, and `groups_in_pieces` is empty. From the front, the rows are `C`, `C`, `C C`, `A B` and `A B`, with lone seats at 0 degrees and the others at the walls.
- The same with groups of 4, 3, 3 and 4 in those 5 rows. The labels are at -86.9, 28.6, -9.8 and 72.8. The second group has one seat at the left wall and two at the right, with the third group between them.
- The same as a ring with four groups of 4 in 5 rows, whose labels are at -122.2, 22.5, -18.0 and 117.8. It needs no chairs either: radius 100 with the first groups and row count gives -86.2, 86.2 and 0.
- About 200 of the 56,000 small choirs had labels more than 30 degrees out of order. I tried every seating of 102 of them, and each had one with the labels in order and every group together.
- Each row is in order by itself, and NOTES.md's "two seats" of raggedness is met, since a seat here counts as about 175 degrees wide. I count it as a bug even so, since nobody who lists three sections would want the last in the middle.

### For the owner to decide
- **Should a lone seat go behind a pillar when everyone would fit on one side of it?** In the room, put a pillar of radius 0.3 at `Point.polar(-50.0, 2.25)`, and seat one pair. They're at -73.8 and 23.8, with the pillar between them, and are listed as in pieces. A group of 6 with a pillar of 0.75 at -40 loses one singer in the same way. README.md makes no promise here, but says that the package "still tries".
- **Should an aisle that follows a group join a fixed aisle that's close by?** In the room with a 1 m aisle at 0 degrees, seat groups of 21 with `aisle_after`, and 29. A second aisle is put at -14.1, and one of the 29 sits alone on the strip between the two. That isn't listed, since each side is judged alone.
- **Should labels always run clockwise?** Tiny groups can swap theirs in a default hall. With radius 100 and groups of 7, 6, 10, 2, 1 and 8, the fourth label is at 42.3 and the fifth at 36.3. About one in seven drawn parliaments with tiny parties had such a swap, of up to 7 degrees. NOTES.md only says that labels may collide.
- **May closing up leave a group further from the rest, with no fixed aisle or pillar?** In the room, seat 2, 25 and 21, with aisles after the first two. The pair are 1.00 m from their nearest neighbor when spread, and 1.75 m when closed up. Unlike in bug 1, they can't move in, since the front row keeps its seats between the aisles and so holds their aisle back.

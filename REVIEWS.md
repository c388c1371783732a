# Reviews

## 2027-01-09, at "Keep a proof that took a long search"
I called the package from a program of my own, and measured its answers with separate geometry.
- About 690,000 drawn halls, each spread and closed up: ordinary rooms, and ones with extreme openings, gaps, aisles and row counts. None panicked, and none had an overlap, a wrong head count, groups out of order or a wrong `groups_in_pieces`. Closing up never changed a row's number of seats or a refusal.
- About 100,000 more with one thing changed: the unit of length, a mirror image, a wider opening, or an aisle or a place that was dropped, repeated or reordered.
- About 95,000 closed-up choirs with an aisle after a group, and a fixed aisle or a pillar too.
- The times of about 9,000 halls of up to 100,000 people, and a few of a million.

Below, "the room" is the ticket's: `Hall { radius: 8.0, inner_ratio: 0.25, chair_size: 0.5, row_spacing: 1.1 }`. Distances are from center to center.

### Bugs
**1. Closing up can strand the first group far out at the side, with empty floor between it and the rest.** It takes an aisle after the group, and a fixed aisle or a reserved place elsewhere in the hall.
- Input: the room with `close_up: true` and `aisles: [Aisle { angle: 50.0, width: 1.0 }]`. The groups are 2 with `aisle_after: true`, and 46.
- Right answer: the pair and their 0.4 m aisle move in beside the others. Turned 27.5 degrees clockwise, they're at -48.1 and -46.9, 1.09 m from the next group. No other seat has to move, and I measured that every rule still holds. NOTES.md says that a row "is closed up as far as" the rules allow, and that "the aisles that follow groups move in with the seats". The mirror image (46 and 2, with the aisle at -50) does close up, to 0.90 m.
- What it did: the pair are at -75.6 and -74.4, and their aisle is at -69.8, but the next group starts at -35.6. They're **2.93 m from the nearest other singer, and were 0.98 m before closing up.** Nothing in the layout warns of it.
- The same with groups of 5 and 3, and the fixed aisle at 25: the five sit from -73.8 to -15.1, though -53.2 to 5.5 is free. The groups are 2.24 m apart, and were 1.50.
- The same with groups of 2 and 2, no fixed aisle, and `Reserved { center: Point.polar(10.0, 2.25), radius: 0.75 }`: the first pair sit at -50.4 and -35.7, though -30.4 and -15.7 are free. The groups are 2.62 m apart, and were 1.95.

**2. A very large hall with too many aisles takes over a minute and a half to refuse.** This matters much less.
- Input: `Hall { radius: 200.0, opening: 360.0 }`, and 200 groups of 5,000, each with `aisle_after: true`.
- Right answer: `:no_room`, within seconds. Only 125 aisles of the default width fit around the ring, whatever the head counts. README.md warns that group aisles are slower, but also says that a hall with little floor or none "is seated or refused within seconds". That's only tested for up to 20,000 people.
- What it did: `:no_room` after 98 seconds, in a built program. With 126 groups of 800 it took 6 seconds to refuse, and with 125 it took 12 to seat them.

### For the owner to decide
These aren't counted as bugs, since the documents allow them or don't say.
- **Should a reserved place that's nowhere near a seat end the promise that groups sit together?** Take the room closed up, with a 1 m aisle at 35 degrees and one group of 25. It sits together. Reserve a conductor's podium of radius 0.5 at the center, and two singers are left alone beyond the aisle, so the group is listed as in pieces. Spread rows with the podium keep it together. A podium can part a group in spread rows too: groups of 4 and 2, with radius 12, `inner_ratio` 0.1, `gap_ratio` 0 and 5 rows.
- **May an aisle that follows a group run into a pillar?** In the room, with groups of 40 and 40 and a place of radius 0.4 at `Point.polar(0.0, 4.45)`, the aisle is put at 0 degrees. The pillar blocks it completely.
- **May a capacity depend on the unit of length?** A ring of radius 6, with `inner_ratio` 0.1, chairs of 0.45 and an aisle of 1.2 at 0 degrees, holds 348. In centimeters it holds 344, with an empty front row. The aisle is exactly as wide as the open floor, so it's a tie, but it costs a whole row where README.md speaks of a chair.
- **Should the layout say when rows weren't closed up?** With radius 100, `inner_ratio` 0, chairs of 3, 9 rows, and groups of 2 and 7 with an aisle of 20 between them, `close_up` gives the spread layout with no sign of it. I never saw that in an ordinary room.

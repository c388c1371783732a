# Notes

## Rules that must always hold
1. Every group gets exactly its head count, and no two people get the same seat.
2. No seat overlaps another seat, an aisle or a reserved place. A chair keeps its exact size, so where it touches one, rounding may take it over by less than a trillionth of the radius.
3. Every seat is inside the outer size and the opening angle. A row of chairs may pass the outer edge by a billionth of the radius.
4. Groups appear in the same order in every row.
5. Each group sits in one wedge, and an aisle that follows a group has that group on one side and the next on the other.
6. With no chair size, no row count that was considered permits larger seats than the one that was chosen, apart from the narrow ranges of sizes that README.md describes. Asking for a row count never gives larger seats than leaving it out.
7. A request that can't be met is refused with its reason, and never gets a wrong plan.
8. With nothing reserved, every group sits together, on each side of any fixed aisle. The one exception is where a high row count, or any plan with chairs, leaves lone seats, and the request isn't refused for that.
9. In any hall, `groups_in_pieces` lists exactly the groups that don't sit together.
10. A chair is never shrunk, and the layout reports the very size that was given.
11. With chairs and no row count, no fewer rows would hold everyone.
12. A capacity, or the number of people in a refusal, is exact: that many fit, and one more doesn't. That holds even for tiny chairs, where counting them is slow.
13. Closing up never changes the seat size, the rows, the number of seats in each row, a capacity or a refusal.
14. With nothing reserved, no label's angle is more than 30 degrees before an earlier group's. The one exception is where no seating of the same seats is found that does so with every group together and no edge too ragged. Edges aren't made more ragged to put labels in order, since the groups would no longer be wedges.
15. A place reaches a row if a seat anywhere on that row's circle would overlap it. Adding one that reaches none of a layout's rows changes no seat, label or aisle, apart from the narrow ranges of sizes that README.md describes. Wherever these notes say "with nothing reserved", such places don't count.
16. Where rows are closed up, the groups before or after an aisle that follows a group are never left where they and that aisle could be turned to bring their outermost seat nearer 0 degrees, with no other seat moving and no rule broken. That's for a hall with a fixed aisle or a reserved place, and a turn may take them past one. A turn that gains a ten-millionth of a degree or less isn't made. With nothing reserved, nor is one that would part a group or put the labels out of order. Rows that stay spread out aren't turned.
17. `overlapped_aisles` lists, in order and once each, the aisles that follow groups which a reserved place overlaps. A place may be open floor, so no aisle avoids one and no request is refused for it.
18. If the aisles that follow groups leave no floor by themselves, the request is refused within a second, whatever the head counts. The one exception is with tiny chairs, where the refusal stays exact, by rule 12, and can take longer if there are thousands of aisles or many millions of people.

## Other rules
### Rows and sizes
- With no chair size, the back row touches the outer edge, and rows are one seat and one gap apart. Any depth that's left over goes to the open floor in the middle.
- If two row counts are found to permit the same seat size, the smaller count is chosen. Sizes are compared after rounding, so an exact tie beside a reserved place may go either way.
- A row is still counted if it has no seats, as when aisles or reserved places cover it, or a row count asks for more rows of chairs than are needed. A label's rim point is still behind the last one.
- A row spacing that's up to a billionth of the radius short of a diameter and a gap is used as it's given. But rows are never less than a diameter apart, since chairs would overlap.
- With chairs and an `inner_ratio` of 0, a front chair would just touch the walls where they meet. That's a tie, and the row stays empty, unless the hall is a ring.
- Seats may touch an aisle, a reserved place or an edge. The gap is only kept between seats. But where a thin aisle or a reserved place cuts a row, seats keep half a diameter and half a gap from its middle, since those on either side are neighbors. A closed-up row that's centered and unbroken needn't.

### Groups
- An empty group gets no seats and no label, and never causes two aisles side by side.
- The distance between close seats is measured from center to center in a straight line, even across the line where a ring closes. A spacing is the distance between rows, or the widest distance between neighbors anywhere in the row of either seat if that's more.
- Two seats aren't neighbors for that if they're a ring's last and first, or have an aisle or a reserved place between them. A place is between them if a seat that slid along the row from one to the other would overlap it.
- Between two aisles, edges are kept within one seat if the search finds a way, and otherwise within two. A seat here is as wide as its diameter and one gap. If groups can't be kept together that way and nothing is reserved, it's as wide as the row's real spacing, and a seat that's alone in its row may go to any group.

### Aisles and reserved places
- A fixed aisle has to be within the opening, and splits at most one group. Aisles and reserved places may overlap each other.
- A ring starts and ends at the bottom, and no seat lies across that line. If it has an aisle, the seats before the first one and those after the last are different sides, and each is judged alone.
- If any group in a ring has an aisle after it, there's also one where the ring closes. That's so even for a group that's emptied, when people are taken off to find how many fit. In other halls, an aisle after the last group is ignored.
- In a horseshoe that's nearly closed, the ends of the rows leave room for an aisle that follows a group, wherever it's put. That costs about 3% of the seat size at 359 degrees, with an aisle a fifth of the radius wide.
- For `overlapped_aisles`, an aisle is a rectangle of its width, from the front row's radius to the last row's, and the one where a ring closes is included. A place counts even if it reaches no row, or is a point inside the aisle. Touching isn't overlapping, and within a billionth of the radius it may go either way. A place that's over 100,000 radii away may count when it's a few quadrillionths of that distance short.

### Closing up
- If nothing is in the way, a closed-up row is centered on 0 degrees, even if some of its seats were beyond a fixed aisle or a reserved place before. So a ring's spare floor is at the bottom, and a fixed aisle may run through another group than it does in spread rows. The hall's outermost seat is never at a wider angle than in those.
- Neighbors are a diameter and a gap apart to within a billionth of the radius. With no chair size and a `gap_ratio` over 1,000, they may be further apart by a trillionth of the radius times the ratio, since the gap is worked out before the seat size is rounded down.
- A row with something in its way takes the narrowest stretch around 0 degrees that has room for its seats. So it may shift to one side, or go on beyond what's in its way. A tie goes to the clockwise side.
- Each row keeps its number of seats between the aisles that follow groups. The aisle where a ring closes stays at the bottom.
- With nothing reserved, closing up never parts a group that would sit together in spread rows. If it would, as when a few seats are stranded beyond a fixed aisle, every seat keeps to its own side of the fixed aisles and is closed up there. If that would too, the rows stay spread out. If a place reaches a row, they're always closed up.

### Refusals
- A request with no seats at all is `:no_seats`, and head counts that add up to more than 2^56 are `:too_many_seats`, even with chairs.
- A row count that's asked for is from 1 to the number of seats, or with chairs to what there's depth for. One under 1 is a `:bad_row_count` either way.
- If several numbers are bad, the first of these is blamed: the head counts, the radius, the opening, `inner_ratio`, `gap_ratio`, `group_aisle_width`, the fixed aisles, the reserved places, the chair size, the row spacing and the row count.
- With no chair size or row spacing, an opening of under two billionths of a degree is `:no_room`, or `:no_chair_size` for a capacity. That comes just before the fixed aisles in the order above.

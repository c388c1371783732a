# Notes

## Open questions
- **May an aisle run through a group?** The spec gives each group "a compact wedge between the aisles", but an aisle at a fixed angle seldom falls where one group ends, and one large group has to use both sides of it. So there are two kinds. An aisle that's asked for after a group is placed by the package, and never splits a group. An aisle at a fixed angle stays where it is, and splits at most one group.
- **Is a reserved place a seat, or a piece of floor?** The caller can't name a seat before the rows are chosen. So it's taken to be a circle of floor that no seat may overlap, as for a pillar, a lectern or a wheelchair. Seats that are only vacant can be a group of their own.

## Rules that must always hold
1. Every group gets exactly its head count.
2. No seat overlaps another seat, an aisle or a reserved place.
3. Every seat is inside the outer size and the opening angle.
4. Groups appear in the same order in every row.
5. Each group sits in one wedge, and an aisle that follows a group has that group on one side and the next on the other.
6. No row count that was considered permits larger seats than the one that was chosen.
7. A request that can't be met is refused with its reason, and never gets a wrong plan.

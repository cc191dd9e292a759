# Notes

## What must always hold
1. A cell belongs to a gate only if it belongs to that gate's parent.
2. The counts in four quadrants add up exactly to their parent's count, including cells on the dividing lines.
3. A bleed table that can't be inverted, or that is in percent, is refused, and one that is accepted undoes the bleed. Percent is told by the diagonal, so a table that has 1 there and percent elsewhere isn't caught.
4. A gate holds the cells that I see inside it, when I draw its corners by `corner_positions` and the cells by `positions`. So a box holds the same cells as ranges or as a polygon, also at and below a log scale's floor, and two gates that share an edge neither share a cell nor lose one. On a curved scale, rounding may pick the side of a cell that's on a slanted edge, and so give cells to a polygon with no area. Neighbors that have the same corners along that edge must still agree.
5. A population's count and medians describe exactly the cells that are listed as its members.
6. A cell's populations don't depend on which other cells are in its batch, or on how many cores I have.
7. A table from my controls can always take the place of the plan's present one. The plan accepts it, it lists every channel that the present one does, and it corrects each control's rises to that control's dye alone, apart from rounding.
8. A control's row depends only on the raw readings of the cells that are counted as used, and not on their order, the other controls or my cores.
9. In a table from my controls, two dyes' shares in each other's channels multiply to less than 0.9, unless both rows were kept.

## Other rules
- A cell on a polygon's edge goes to the right of an upright or slanted edge, and above a level one. Gating-ML counts the whole outline as inside, though it agrees with the library about ranges and quadrants.
- Apart from a log scale's floor, a scale changes only what a polygon's slanted edges enclose.
- A plan is refused if it has no channels, two channels with one name, a range that is backwards, a NaN anywhere, an infinite corner or center, or a polygon with fewer than three corners. A quadrant gate's center must be finite even if all four arms are given, though it then decides nothing.
- A range whose ends are equal is accepted and is empty, and so is a polygon with no area on its plot, apart from the rounding in rule 4.
- A part of a plot that a polygon's outline goes around twice is outside it.
- `all_of`, `none_of` and `ranges` with an empty list take the whole parent, and `any_of` takes nothing.
- A quadrant gate itself isn't a population, so another gate may have its name.
- On a log scale, a polygon's corner may be below the floor, but must be above zero. A range's end or a quadrant's center or arm may also be zero or less.
- A log scale's floor and an arcsinh cofactor must be positive and finite. A logicle scale's settings must be in Gating-ML's ranges, give or take their rounding to 32 bits, and not have so many decades (hundreds) that they overflow.
- A bleed table may not list a channel twice.
- A bleed table that isn't in fractions is refused for that only if it has no other fault. The refusal names the first channel at fault in the table's order, and comes before any about a gate.
- A NaN or infinite reading refuses its batch, since dropping the cell would change the counts silently.
- Corrected values are rounded to 32 bits before gates see them, and may be negative. A batch is refused if one overflows, or if its readings end partway through a cell.
- The median of an even number of cells is the mean of the middle two. An empty population has no median.
- A request for a table is refused for its first fault, in this order: no controls, an unknown channel, an unknown population, a channel listed twice, a control for an unlisted channel, two controls for one dye, a row that can't be kept, a missing shared tube, a NaN top, a fewest of 0, and a missing channel of the present table. A dye that isn't one of the plan's channels is an unknown channel, and is reported after those in the list.
- Then each control is checked in the order given: its tube, the shared tube if it uses that, a cell in common (even an off-scale one), too few stained cells, too few unstained cells, and its rise. After those comes a table that can't be inverted, and last a mix-up.
- The pair that a mix-up names is the one whose first dye is earliest in the new table, and then whose second is. So of A, B, C and D, it names A and D before B and C.
- A shared tube that no control uses isn't looked at. One that's empty counts as given, and has too few cells.
- The detectors' top is a 32-bit float, as readings are, and may be infinite.
- A group's raw median of zero is always +0, since the order of its cells could otherwise pick the sign.
- In C++, running out of memory inside the library, a name that isn't UTF-8 or a channel number that's out of range throws `gating::Stopped`.

# Notes

## Open questions
SPEC.md is a brief, so these were decided here. Each would change a count if it were decided otherwise.
- **Which side gets a cell that is on a line?** The higher side: right of an upright or slanted line, and above a level one. Gating-ML agrees for ranges and quadrants, but counts a polygon's whole outline as inside, so that two neighbors there can share a cell.
- **Are gates given in readings or in plot positions?** In corrected readings, the numbers on an axis's labels. So a scale changes only what a polygon's slanted edges enclose.
- **When can't a bleed table be inverted?** When it has no inverse, and also when it is so near to having none that the rounding of a 32-bit reading could outweigh the corrected value.
- **What becomes of a reading that is NaN or infinite?** Its batch is refused, since dropping the cell would change the counts silently.

## What must always hold
1. A cell belongs to a gate only if it belongs to that gate's parent.
2. The counts in four quadrants add up exactly to their parent's count, including cells on the dividing lines.
3. A bleed table that can't be inverted is refused, and one that is accepted undoes the bleed.
4. A gate holds the cells that I see inside it on my plot, and two gates that share an edge neither share a cell nor lose one.
5. A population's count and medians describe exactly the cells that are listed as its members.
6. A cell's populations don't depend on which other cells are in its batch, or on how many cores I have.

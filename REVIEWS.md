# Reviews

## 2027-01-07, at 2f32e4f
**No bug found.** Everything was tried from C++, through cpp/gating.hpp and a release build.

### What I tried
- 3,000 random plans against a model of my own, with all four scales, bleed tables, every kind of gate, moved arms, many ties, and batches that end around a word or a tile. Each plan was freed, and its Sorter's thread ended, before sorting. Members, counts and medians all agreed, leaving aside cells within rounding of an edge on a curved scale. Corrected values mixed back to the readings. `value_at` undid `positions`, apart from the last bit of six values near 0.002, on logicle scales with a top of 4 million.
- 1,500 requests for a table, with shared tubes, tops, kept rows and reordered channels. The 883 that gave a table matched a plain version exactly, and the rest had no controls or too few cells.
- 20,000 tables of up to 21 dyes in which one dye is a blend of others (all refused), the same tables before blending (all accepted), and 30,000 logicle settings (all accepted, with finite positions in order).
- Size and time: over 2^31 readings (12 s), 100,000 nested gates, a million cells through 10,000 gates (6 s) or a polygon of 10,000 corners (0.7 s), 500 channels, and medians of sorted, periodic and tied values. Nothing was slow.
- 32 threads sharing a Sorter among refused and stopped calls, a fork, a caller's own rounding mode, threads that can't start, and allocations that fail throughout a call. Each gave the right answer or the documented exception, and repeated calls leaked nothing.
- Empty batches, odd names, and README.md's three examples, which print what they say.

### For the owner to decide
Each of these follows README.md or NOTES.md, but can give a misleading count with no warning. The likeliest are first.

1. **A cell in the box between moved arms is counted by which dye is on X.** This is NOTES.md's open question. With the center at (500, 500) and `right` and `upper` at 1400, a cell with CD4 600 and CD8 1300 is CD4+ CD8-. Swap the axes, and it's CD8+ CD4-. The box can also be negative for both dyes: with `right` at 1400 and `lower` just past `upper` (500 and 499), (499.5, 1300) is X- Y-, between (498, 1300) in X- Y+ and (500, 1300) in X+ Y-.
2. **A new table that lists fewer channels stops correcting the others.** The plan's table has CD4, CD8 and CD3, and half of CD4's glow shows in CD3. Rerun CD4 with `channels = {"CD4", "CD8"}`, and put the result in the plan. Of 100 cells with only CD4, at (8000, 2000, 4000), those with CD3 from 500 up go from 0 to 100. Should such a request be refused, or the other channels kept?
3. **A gate that's drawn to the end of the axis loses the cells that are piled there.** A rectangle drawn as a polygon from (1000, 0) to (262143, 262143) doesn't have (262143, 5000) or (5000, 262143), which is where a detector puts its brightest cells. Gating-ML would count them. Only NOTES.md says so of polygons.
4. **By default there's no top, so off-scale cells skew a table.** With 150 stained cells at (100000, 25000) and 200 clipped at (262144, 100000), the share is 0.38. With `top` set, it's the true 0.25. Should `top` be required?
5. **A table that's singular but for its rounding is accepted.** `{1, 0.3, 3.3333, 1}` is one dye listed twice, to four decimals. It corrects (1000, 300) to (1000, 0), and (1000, 301) to (-332330, 100000). The limit allows for a float's rounding, and not for a detector's noise.
6. **A table in percent is accepted if its diagonal is 1.** `{1, 25, 10, 1}` makes (8000, 2000) CD4- CD8+ in quadrants centered at (500, 500), where `{1, 0.25, 0.1, 1}` makes it CD4+ CD8-. NOTES.md's rule 9 says that a table in percent never gives counts.
7. **A range that ends at a log scale's floor is empty.** With a floor of 10, the cells -50, 0 and 5 are all in "10 and up", and none is in "below 10".
8. **Neighbors with different corners along a slanted edge can lose the cells on it.** On log scales, two polygons share the edge from (10, 20) to (10000, 20000), and one also has a corner at (300, 600). Of the 9,990 cells (n, 2n) on that edge, 6,841 are in neither.
9. **A control's groups of different kinds give a wrong table.** Unstained cells at (100, 400), and beads that read (100, 0) bare and (2100, 500) stained, give a share of 0.05 and not 0.25. README.md warns of this.
10. **An outline that's traced twice is empty,** so a lasso loses any part that it circles again.

With two channels, `correct` took 2.7 times its readings' memory (520 MB for 190 MB), where README.md says twice.

# Reviews

## 2027-01-07, at 2f32e4f
**No bug found.** Everything was tried from C++, through cpp/gating.hpp and a release build.

### What I tried
- 3,000 random plans against a model of my own, with all four scales, bleed tables, every kind of gate, moved arms, many ties, and batches that end around a word or a tile. Each plan was freed, and its Sorter's thread ended, before sorting. Members, counts and medians all agreed, leaving aside cells within rounding of an edge on a curved scale. Corrected values mixed back to the readings. `value_at` undid `positions`, apart from the last bit of six values near 0.002, on logicle scales with a top of 4 million.
- 1,500 requests for a table, with shared tubes, tops, kept rows and reordered channels. The 883 that gave a table matched a plain version exactly, and the rest had no controls or too few cells.
- 20,000 tables of up to 21 dyes in which one dye is a blend of others (all refused), the same tables before blending (all accepted), and 30,000 logicle settings (all accepted, with finite positions in order).
- Size and time: over 2^31 readings (12 s), 100,000 nested gates, a million cells through 10,000 gates (6 s) or a polygon of 10,000 corners (0.7 s), 500 channels, and medians of sorted, periodic and tied values. Nothing was slow.
- 32 threads sharing a Sorter among refused and stopped calls, a fork, a caller's own rounding mode, threads that can't start, and allocations that fail throughout a call. Each gave the right answer or the documented exception, and repeated calls leaked nothing.
- Empty batches, odd names, and README.md's three examples, which print what they say.

### For the owner to decide
Each of these follows README.md or NOTES.md, but can give a misleading count with no warning. The likeliest are first.

1. **A cell in the box between moved arms is counted by which dye is on X.** This is NOTES.md's open question. With the center at (500, 500) and `right` and `upper` at 1400, a cell with CD4 600 and CD8 1300 is CD4+ CD8-. Swap the axes, and it's CD8+ CD4-. The box can also be negative for both dyes: with `right` at 1400 and `lower` just past `upper` (500 and 499), (499.5, 1300) is X- Y-, between (498, 1300) in X- Y+ and (500, 1300) in X+ Y-.
2. **A new table that lists fewer channels stops correcting the others.** The plan's table has CD4, CD8 and CD3, and half of CD4's glow shows in CD3. Rerun CD4 with `channels = {"CD4", "CD8"}`, and put the result in the plan. Of 100 cells with only CD4, at (8000, 2000, 4000), those with CD3 from 500 up go from 0 to 100. Should such a request be refused, or the other channels kept?
3. **A gate that's drawn to the end of the axis loses the cells that are piled there.** A rectangle drawn as a polygon from (1000, 0) to (262143, 262143) doesn't have (262143, 5000) or (5000, 262143), which is where a detector puts its brightest cells. Gating-ML would count them. Only NOTES.md says so of polygons.
4. **By default there's no top, so off-scale cells skew a table.** With 150 stained cells at (100000, 25000) and 200 clipped at (262144, 100000), the share is 0.38. With `top` set, it's the true 0.25. Should `top` be required?
5. **A table that's singular but for its rounding is accepted.** `{1, 0.3, 3.3333, 1}` is one dye listed twice, to four decimals. It corrects (1000, 300) to (1000, 0), and (1000, 301) to (-332330, 100000). The limit allows for a float's rounding, and not for a detector's noise.
6. **A table in percent is accepted if its diagonal is 1.** `{1, 25, 10, 1}` makes (8000, 2000) CD4- CD8+ in quadrants centered at (500, 500), where `{1, 0.25, 0.1, 1}` makes it CD4+ CD8-. NOTES.md's rule 9 says that a table in percent never gives counts.
7. **A range that ends at a log scale's floor is empty.** With a floor of 10, the cells -50, 0 and 5 are all in "10 and up", and none is in "below 10".
8. **Neighbors with different corners along a slanted edge can lose the cells on it.** On log scales, two polygons share the edge from (10, 20) to (10000, 20000), and one also has a corner at (300, 600). Of the 9,990 cells (n, 2n) on that edge, 6,841 are in neither.
9. **A control's groups of different kinds give a wrong table.** Unstained cells at (100, 400), and beads that read (100, 0) bare and (2100, 500) stained, give a share of 0.05 and not 0.25. README.md warns of this.
10. **An outline that's traced twice is empty,** so a lasso loses any part that it circles again.

With two channels, `correct` took 2.7 times its readings' memory (520 MB for 190 MB), where README.md says twice.

## 2027-01-07, at ffc1208
**No bug found.** This second review looked where the first didn't, again from C++ with a release build.

### What I tried
- Cells on edges, which the first review left aside on curved scales. In 3,000 meshes of 32 triangles, on every pair of scales and across log floors, no cell was shared or lost. 20,000 boxes, some one float wide, had the same cells as ranges and as polygons in any order of corners. 20,000 polygons, many crossing themselves, matched exact integer answers on linear scales, at tiny and huge sizes.
- Positions on 3,000 scales, against Gating-ML's formulas in 128-bit floats (the worst error was 5e-16), and 2,000 tables of up to 21 dyes with negative shares and shares above 1, which gave back known dyes exactly.
- Other builds of one caller: eight sets of compiler flags, including `-Ofast`, LTO, C++23 and sanitizers, with two source files. It also ran as a shared library, as a plugin that was reloaded 200 times, on one to four cores, and under Valgrind, which hides AVX-512. Every answer was the same to the bit. I didn't try a processor without AVX2, or a compiler other than gcc.
- Awkward hosts: calls before and after `main`, float traps with subnormals flushed, a storm of signals, a fiber, a 32 KB stack, 4,500 short-lived threads, odd thread limits, and read-only readings beside unreadable memory. Nothing went wrong.
- Time: a million cells exactly on an edge (0.3 s for ten gates), all 1,024 combinations of ten markers (1.4 s for a million cells, and 14 s for five million in 30 channels), and tiny batches (0.9 ms each with 40 dyes).

### For the owner to decide
The ten above are still open. These can also mislead with no warning, and the likeliest are first.

11. **Control tubes that are mixed up give a table.** CD4's tube has stained cells at (8000, 2000), CD8's at (800, 8000), and both have unstained cells at (0, 0), with README.md's gates at 500. Swap the tubes, and the table is `{1, 10, 4, 1}`, which corrects a cell with only CD4 to (0, 2000), so it counts as CD8+. One noisy CD4 tube given for both dyes passed too, as `{1, 0.252, 4.07, 1}`. Shares above 1 are allowed on purpose. Should a request have to ask for them?
12. **README.md's `top` of 262144 leaves nothing out if the detector stops at 262143,** as an 18-bit one does, though its file gives the range as 262144. With item 4's cells clipped at 262143, the share is still 0.38. With a top of 262143, it's the true 0.25.
13. **A batch of the wrong shape is sorted if its size divides by the plan's channels.** With a plan of two channels, 100 cells from a file that has a third, each (8000, 0, 0), count as 150 cells, and 50 are positive in the second channel. `sort(pointer, size)` wants the number of readings, which gating.hpp doesn't say. Given the number of cells, it sorted 500 of 1,000. Should a caller say how many cells it has?
14. **A second `bleed` replaces the first, even for other channels.** After `{1, 0.25, 0, 1}` for A and B and then for C and D, (1000, 250, 1000, 250) is corrected to (1000, 250, 1000, 0). The harm is item 2's.
15. **Cells whose true corrected value is zero can fall on both sides of a line at zero.** With `{1, 0.375, 0.1, 1}`, the cells (16n, 6n) have none of Y's dye, but (16, 6) is corrected to a Y of -9e-16. For n up to 1,000, 870 are Y- and 130 are Y+. That's rounding, and it takes readings with no noise.
16. **A polygon with no area on log scales can have cells.** The corners (10, 20), (300, 600) and (10000, 20000) are in line, and hold the 6,841 cells that item 8 loses. NOTES.md says that such a polygon is empty, but its rule 4 allows this rounding, so I didn't count it as a bug.

README.md's figures for memory leave two things out. Each population takes two bits a cell while `sort` runs, so those 1,024 combinations took 295 MB for 40 MB of readings. And `estimate_bleed` took 2.5 times its largest tube, with two channels of tied values.

## The owner's decisions
Items 2 and 11 are now refused. README.md now covers items 1, 3, 12 and 13 and the memory figures, and NOTES.md items 6 and 16. Everything else stays as built, so none of the sixteen is open.

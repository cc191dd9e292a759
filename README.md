# gating
A library that sorts measured cells through a tree of gates, for a C++ program to call. It corrects each batch for bleed between dyes, and returns every population's members, count and medians. It can also work out the bleed table from control tubes. Your program keeps the files and the plots.

## Using it
Save this as example.cpp.
```cpp
#include <iostream>
#include "gating.hpp"

int main() {
  gating::Plan plan;
  plan.channel("FSC");
  plan.channel("CD4", gating::logicle_scale(262144));
  plan.channel("CD8", gating::logicle_scale(262144));
  plan.bleed({"CD4", "CD8"}, {1, 0.25,  // A quarter of CD4's glow shows in CD8's channel.
                              0, 1});
  plan.ranges("cells", "all", {{"FSC", 20000}});
  plan.quadrants("T", "cells", "CD4", "CD8", {1000, 1000});
  gating::Sorter sorter(plan);  // Throws gating::BadPlan, which says what's wrong.

  // Each cell's FSC, CD4 and CD8, one cell after another.
  auto tree = sorter.sort({70000, 8000, 2050,  65000, 6000, 1400,  72000, 40, 9000,  500, 0, 0});

  const auto &helpers = gating::find(tree, "T CD4+ CD8-");
  std::cout << helpers.count << " of " << tree[helpers.parent].count << "\n";  // 2 of 3
  std::cout << helpers.has(0) << " " << helpers.medians[1].value() << "\n";    // 1 7000
}
```
```sh
stet release gating.stet --lib c -o out
c++ -std=c++17 -O2 -Icpp -Iout example.cpp out/libgating.a -pthread -o out/example
out/example
```
Build cpp/demo.cpp the same way to sort a million made-up blood cells, through polygons too. cpp/gating.hpp has the whole interface.

| Gate | Takes the parent's cells that are |
|-|-|
| `ranges` | in each of some ranges, `low <= value < high`. Two make a rectangle |
| `polygon` | inside an outline of any shape, whose edges are straight on the plot |
| `quadrants` | on each side of two lines, as four populations. A cell on a line is on its + side. Each of the four arms can be moved |
| `all_of`, `any_of`, `none_of` | in all, any or none of some other populations |

- The root is named `all`. Names are unique, and a gate comes after those that it names.
- Readings are 32-bit floats. Gates and medians are in corrected values, the numbers on an axis's labels.
- A batch's size counts readings, which is cells times channels. The plan must have every channel in the batch, in order, even those that no gate uses. The same goes for a control tube.
- The library can't tell that a batch has the wrong shape, so long as its size divides by the plan's channels. With a plan of two channels, 100 cells from a file of three count as 150. To catch that, check the count of `all` against your file's number of cells.
- A channel's scale is linear, log, arcsinh or logicle. For a plot, `correct` gives the corrected values, `positions` says where to draw them, and `value_at` turns a click back into a value.
- A log scale draws a cell that's below its floor at the floor, and every kind of gate sees it there. So a range that ends at or below the floor is empty, and a quadrant's line or arm at or below it has every cell on its + side. Medians and `correct` give real values.
- Gates can't tell the cells below a floor apart, from one another or from those at it. If you need that, give the channel an arcsinh or logicle scale, which has a place for zero and negative values. A lower floor will do if the cells are above zero.
- Draw a polygon's corners, a range's ends and a quadrant's center and arms by `corner_positions`. It gives what `positions` does, except below a log scale's floor, where it gives the value's log10, or minus infinity for zero or less.
- A detector piles its brightest cells at its highest reading, such as 262143. A polygon or range that ends at that reading loses the cells piled there, so draw past it.
- Give two neighboring polygons the same corners along a slanted edge that they share. Otherwise rounding can put a cell that's on it in both, or in neither.
- The bleed table has a row for each dye, in fractions, as an FCS file's `$SPILLOVER` does. A plan is refused unless each dye's share in its own channel is from 0.999 to 1.001, so divide a table in percent by 100. The table is used as given, and its other shares may be negative or above 1.
- Counts and medians are of one batch. Several threads may share a Sorter.

On four cores, the demo's million cells, with 8 channels and 11 populations, take about 40 ms. With 30 channels and 49 populations they take about 450 ms, and ten million take 4.4 s. `gating_limit_threads(n)` limits the cores for the thread that calls it.

A call needs memory besides your readings. Allow the amounts in its row here, and about 10 MB more. These cover what was measured on four cores.

| Call | For the readings | For each population | Measured |
|-|-|-|-|
| `correct` | 3 times their size | Nothing | 525 MB for 190 MB in two channels |
| `sort` | 3 times their size | 0.25 MB for each million cells, and 100 bytes for each channel | 260 MB for 38 MB in ten channels, through 1,000 gates |
| `estimate_bleed` | 4 times the largest tube | 0.125 MB for each million cells in that tube | 170 MB for tubes of 38 MB, with 1,000 gates |

`sort` and `estimate_bleed` usually need 1 to 1.5 times for the readings, and only come near those figures if there are few channels and most values are tied. Then 190 MB in two channels took 575 MB to sort, and tubes of that size took 600 MB. A new table also takes up to 100 bytes for each of its shares.

## Moving a quadrant gate's arms
Cells that are bright in one dye spread more widely in the other's channel, so one straight line may not suit the whole plot. In the first example, put this in place of the quadrant gate, to have the CD8 line at 500 on the left and at 1400 on the right.
```cpp
  gating::Arms arms;
  arms.right = 1400;
  plan.quadrants("T", "cells", "CD4", "CD8", {1000, 500}, arms);
```
The `left` and `right` arms are level, and each has a Y value. The `lower` and `upper` arms are upright, and each has an X value. An arm may be on either side of the center, and one that you don't give stays at the center's value. A NaN or infinite arm refuses the plan.

| Quadrant | X is | Y is |
|-|-|-|
| X- Y- | below `lower` | below `left` |
| X+ Y- | at or above `lower` | below `right` |
| X- Y+ | below `upper` | at or above `left` |
| X+ Y+ | at or above `upper` | at or above `right` |

**If `left` differs from `right` and `lower` differs from `upper`, the box between the four arms is an exception.** The table would count its cells twice or not at all. So that the quadrants add up to their parent, the whole box is X+ Y- if `lower` is less than `upper`, and otherwise X- Y-. Like a range, it has its low edges and not its high ones. Draw it as part of that quadrant, as here, where `right` and `upper` are both raised:
```
                  upper
                    |
      X- Y+         |   X+ Y+
              +-----+---------- right
              | box
left ---------+         X+ Y-
      X- Y-   |
            lower
```
**Swapping the axes can change the type of a cell in the box,** since the box is always Y-. With the center at (500, 500) and `right` and `upper` at 1400, a cell with CD4 600 and CD8 1300 is CD4+ CD8- if CD4 is on X, and CD8+ CD4- if CD8 is.

## From control tubes to counts
`estimate_bleed` works out a new bleed table from a control tube for each dye. It doesn't change the Sorter, so put the table in your plan and compile that again. Build this as you did the first example.
```cpp
#include <iostream>
#include "gating.hpp"

int main() {
  gating::Plan plan;
  for (std::string dye : {"CD4", "CD8"}) {
    plan.channel(dye, gating::logicle_scale(262144));
    plan.ranges(dye + "+", "all", {{dye, 500}});
    plan.ranges(dye + "-", "all", {{dye, -INFINITY, 500}});
  }

  // Each cell's CD4 and CD8. Your program would read these from its files.
  std::vector<float> cd4_tube{10, 20,  30, 40,  920, 255,  1020, 280,  5020, 1280,  262143, 90000};
  std::vector<float> cd8_tube{20, 30,  120, 1030,  320, 3030};

  gating::BleedRequest request;
  request.channels = {"CD4", "CD8"};
  // The dye, its tube, and the stained and unstained populations. Moving a tube saves copying it.
  request.controls.push_back({"CD4", std::move(cd4_tube), "CD4+", "CD4-"});
  request.controls.push_back({"CD8", std::move(cd8_tube), "CD8+", "CD8-"});
  request.top = 262143;  // The highest reading. Without it, off-scale cells would skew the shares.
  request.fewest = 1;    // Only because these tubes are tiny. The default is 100.

  // Throws gating::BadControls, which says what's wrong.
  auto found = gating::Sorter(plan).estimate_bleed(request);
  for (double share : found.shares) std::cout << share << " ";  // 1 0.25 0.1 1
  const auto &stained = found.controls[0].stained;
  std::cout << "\n" << stained.used << " used, " << stained.left_out << " left out\n";  // 3 and 1

  plan.bleed(found.channels, found.shares);
  auto tree = gating::Sorter(plan).sort({8000, 2000,  6000, 1500,  900, 9000});
  std::cout << gating::find(tree, "CD4+").count << " " << gating::find(tree, "CD8+").count << "\n";  // 2 1
}
```
**A control's two groups must be the same kind of cell or bead, and the library can't check that.** Different kinds have different glows of their own. With stained beads and unstained cells, say, that difference is taken for bleed, and you get a wrong table with no refusal.

**Tubes that look mixed up are refused, but that can't catch every mix-up.** For each two of the new table's dyes, the library multiplies each one's share in the other's channel, in 64 bits. If that's 0.9 or more, the request is refused, unless both rows were kept from the present table. The refusal names the first such pair in the new table's order. Swapping two tubes, or running one dye's tube for two dyes, usually gives such a pair. But three tubes that each take the next one's place can pass, and so can a tube of a dye from another panel, so look at the table too. The rule is only for new tables, and a plan doesn't apply it.

- A control's groups are the cells that `sort` gives for its two populations, with the plan's present table and scales. To take the unstained one from a shared tube, set `request.shared_tube`, and the control's `uses_shared_tube`.
- A cell with a raw reading at or above `top`, in any of the new table's channels, is left out of its group. By default there's no top.
- The top is the highest reading that a detector gives, which may be less than the range in its files. An 18-bit detector's files say 262144, but it stops at 262143, so a top of 262144 would leave nothing out.
- A channel's rise is the stained group's median minus the unstained group's. These are medians of raw readings, untouched by the present table or a log scale's floor. Each share is that channel's rise divided by the rise in the dye's own channel, and may be negative or above 1.
- To rerun some dyes, give just their controls. A listed channel with no control keeps its shares from the plan's present table, by name, and that table must then list all of the new one's channels.
- A request must list every channel of the plan's present table, since one that was dropped would stop being corrected. The refusal names the first that's missing, in the present table's order. To drop a dye, first take it out of your plan's table.
- For each control's groups you get the cells used, the cells left out, and the raw medians in the new table's channels.
- A refusal's `kind` is one of gating.h's `gating_ControlProblem_` constants. A bad request comes first. Then each control in turn is refused for a tube that can't be sorted, a cell in both of its populations, too few cells, or a rise of zero or less in its own channel. After those comes a table that can't be inverted, and last a mix-up. NOTES.md has the whole order.

On four cores, forty tubes of 100,000 cells in 40 channels take 0.3 to 0.7 s. That's about 1.5 times as long as sorting them if the plan has no gates, and less than sorting them if it has many. Besides your tubes, it needs about 25 MB. The table under "Using it" gives the memory for other sizes.

## What's proved
The proofs are about the answers that the library gives. That it gives one for good input is only tested, and so is the C++ header that carries your plan in and the answers out. The prover takes it as given that several cores give the same result as one.

**Sorting** (proofs/laws.stet). A cell's values are those that `correct` returns, and gates see one that's below a log scale's floor at the floor.
- `all` has exactly the batch's cells, and no two populations share a name.
- A cell is in a gate only if it's in that gate's parent.
- A range gate or a combination takes exactly the parent's cells that the table of gates says.
- Wherever a quadrant gate's arms are, each of its parent's cells is in exactly one quadrant, and the four counts add up to the parent's.
- A cell's quadrant is the one that the table of arms gives, or the box's if it's in the box. No cell is X+ Y+ unless it reaches both the upper and the right arm. Arms that are all at the center, given or not, take the same cells as two straight lines.
- A polygon takes exactly the parent's cells that are inside it. A cell is inside if it's between the outermost corners, and a line from it to the right crosses the outline an odd number of times. Where a scale draws a cell, and which side of a slanted edge that is on, are only tested.
- A rectangle takes the same cells as a polygon or as two ranges. That's proved on linear scales, for values up to 10^20 and corners that go counterclockwise from the lower left. Otherwise it's only proved that the ranges have all of the polygon's cells.
- A population's count is the number of its members, and its medians are the middle of just their values. The middle is checked on every call.
- A cell's values are its own readings times the bleed table's inverse, summed in 64 bits and rounded to 32. The inverse is checked for every plan. A channel that the table leaves out keeps its readings.
- A cell's populations don't depend on the rest of its batch.

**Refusing a bleed table**
- A table that can't be inverted is refused. That's proved for one with a row of zeros or two identical rows. Others are stopped by the check on the inverse, below.
- A table is refused unless each dye's share in its own channel is from 0.999 to 1.001. That stops a table in percent, but not one that has 1 for those shares and percent for the rest.

**Tables from control tubes** (proofs/control_laws.stet)
- Your plan accepts the new table in place of its old one. That's checked on every call, by a plan's own check.
- Each group is the cells that `sort` gives for its population and tube, without those at or above the top in a listed channel. Its counts are right, and it has at least `fewest` cells. Its medians are the middle of just those cells' raw readings, checked as a population's are.
- A control's row is its rises divided by its own rise, which is above zero. Every other row is the present table's, by name.
- The new table lists every channel that the present table does.
- Two dyes' shares in each other's channels multiply to less than 0.9, unless both rows were kept. That's checked on every call.
- A control's row depends only on the raw readings of the cells that were used, and not on their order.

**Drawing and finishing**
- `positions` and `corner_positions` draw cells and corners where a polygon gate sees them, apart from rounding and a shift of the whole axis. The two agree except below a log scale's floor.
- Compiling a plan, `positions`, `corner_positions` and `value_at` never hang. For `sort` and `correct`, that's proved of the work on each piece of a batch, but not of the whole call.

## What's checked at run time
- A bleed table is accepted only if multiplying it by the inverse that was found gives the identity, to within 2^-23 and without terms so large that a reading's rounding would swamp the answer. It's proved that no accepted plan skips that check. That it stops every table with no inverse is argued in src/matrices.stet, and tested. It doesn't allow for a detector's noise, so a table whose dyes are almost alike can pass, and magnify that noise enormously.
- The values that a median is made from are checked to be the middle ones, on every call.
- The search for a position on a curved scale is limited to 100 steps. No value is known to need more than 5.

If either of the last two ever failed, the call would throw `gating::Stopped`.

## What's only tested
- That a good plan, batch or request for a table is accepted, which others are refused and why, and that a call doesn't panic.
- The scales' formulas, that each kind of gate has the cells that are drawn inside it, and that two polygons with the same corners along a shared edge neither share a cell nor lose one, on straight and curved scales.
- How near corrected values are to the true dyes, and which tables are too near to singular, on panels of up to 40 dyes.
- How nearly a new table corrects each control's rises to its own dye alone, and that working one out ends.
- The C++ header, including that it reads no freed memory, and several threads sharing a Sorter.

Random plans, with all four scales, are compared with a plain version that takes one cell at a time, and small tables' refusals with exact determinants. Tables from random control tubes are compared with a plain version too, as are refusals for a mix-up, and cpp/panel.cpp checks a 40-dye panel's against its true shares. The tests use made-up cells, and not files from a real instrument.

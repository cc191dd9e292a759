# gating
This library counts the types of cell in a sample, for a C++ program to call. A flow cytometer takes several readings of each cell, such as its size and the glow of each dye that it was stained with. Each kind of reading is a *channel*. You pick out a type of cell by drawing a *gate*, which is a region on a plot of those channels. The cells that a gate takes are a *population*, and a gate only takes cells from its *parent* population, so the gates make a tree.

A dye also shows a little in other dyes' channels, which is called *bleed*. You give the library a table of how much, and it corrects the readings before any gate sees them. If you have no table, it can work one out from *control tubes*, which are samples that are each stained with just one dye.

The library returns every population's members, count and medians. Your program reads the files and draws the plots. Many of the library's rules are [proved](#whats-proved), and the rest are [only tested](#whats-only-tested).

## Sorting your cells
Describe your channels, bleed table and gates in a `Plan`, and compile it into a `Sorter`. Then give the Sorter any number of *batches*, which are lists of cells' readings. Save this as example.cpp, in this folder.
```cpp
#include <iostream>
#include "gating.hpp"

int main() {
  gating::Plan plan;
  plan.channel("FSC");  // This channel measures a cell's size, and the next two measure dyes.
  plan.channel("CD4", gating::logicle_scale(262144));
  plan.channel("CD8", gating::logicle_scale(262144));
  plan.bleed({"CD4", "CD8"}, {1, 0.25,  // A quarter of CD4's glow shows in CD8's channel.
                              0, 1});

  // Of all the cells, take those whose FSC is 20000 or more, and split them four ways by their dyes.
  plan.ranges("cells", "all", {{"FSC", 20000}});
  plan.quadrants("T", "cells", "CD4", "CD8", {1000, 1000});
  gating::Sorter sorter(plan);

  // Each cell's FSC, CD4 and CD8, one cell after another.
  auto tree = sorter.sort({70000, 8000, 2050,  65000, 6000, 1400,  72000, 40, 9000,  500, 0, 0});

  const auto &helpers = gating::find(tree, "T CD4+ CD8-");
  std::cout << helpers.count << " of " << tree[helpers.parent].count << " cells are helpers.\n";
  std::cout << "Their median CD4 is " << helpers.medians[1].value() << ".\n";
  if (helpers.has(0)) std::cout << "Cell 0 is one of them.\n";
}
```
Build the library and the example, and run it.
```sh
stet release gating.stet --lib c -o out
c++ -std=c++17 -O2 -Icpp -Iout example.cpp out/libgating.a -pthread -o out/example
out/example
```
It prints this.
```text
2 of 3 cells are helpers.
Their median CD4 is 7000.
Cell 0 is one of them.
```
The other examples on this page are built in the same way. So is cpp/demo.cpp, which sorts a million made-up blood cells. The whole interface is in cpp/gating.hpp.

## Batches
Readings are 32-bit floats. A batch's size counts readings, which is cells times channels. The plan must have every channel in the batch, in order, even those that no gate uses. The counts and medians that come back are of that one batch.

**The library can't tell that a batch has the wrong shape,** so long as its size divides by the plan's channels. With a plan of two channels, 100 cells from a file of three count as 150. To catch that, check the count of `all` against your file's number of cells.

## Gates
The root of the tree is a population named `all`, which has every cell. No two populations may share a name, and a gate must come after the populations that it names. Gates and medians are in corrected values, which are the numbers on an axis's labels.

| Gate | Takes the parent's cells that are |
|-|-|
| `ranges` | in each of some ranges, `low <= value < high`. Two make a rectangle |
| `polygon` | inside an outline of any shape, whose edges are straight on the plot |
| `quadrants` | on each side of two lines, as four populations. A cell on a line is on its + side |
| `all_of`, `any_of`, `none_of` | in all, any or none of some other populations |

A quadrant gate G on channels X and Y makes the populations "G X- Y-", "G X+ Y-", "G X- Y+" and "G X+ Y+", in that order.

**Draw a gate past the detector's highest reading.** A detector piles its brightest cells at that reading, such as 262143, and a polygon or a range that ends there loses them.

**Give two neighboring polygons the same corners along a slanted edge that they share.** Otherwise rounding can put a cell that's on the edge in both, or in neither.

### Moving a quadrant gate's arms
Cells that are bright in one dye spread more widely in the other's channel, so one straight line may not suit the whole plot. A quadrant gate's lines make four *arms* around its center, and you can move each of them. This gate has its CD8 line at 500 on the left, and at 1400 on the right.
```cpp
#include <iostream>
#include "gating.hpp"

int main() {
  gating::Plan plan;
  plan.channel("CD4").channel("CD8");
  gating::Arms arms;
  arms.right = 1400;
  plan.quadrants("T", "all", "CD4", "CD8", {1000, 500}, arms);

  // Both cells have a CD8 of 900.
  for (const auto &population : gating::Sorter(plan).sort({40, 900,  8000, 900}))
    std::cout << population.name << ": " << population.count << "\n";
}
```
```text
all: 2
T CD4- CD8-: 0
T CD4+ CD8-: 1
T CD4- CD8+: 1
T CD4+ CD8+: 0
```
The `left` and `right` arms are level, and each has a Y value. The `lower` and `upper` arms are upright, and each has an X value. An arm may be on either side of the center, and one that you don't give stays at the center's value. A plan with a NaN or infinite arm is refused.

| Quadrant | X is | Y is |
|-|-|-|
| X- Y- | below `lower` | below `left` |
| X+ Y- | at or above `lower` | below `right` |
| X- Y+ | below `upper` | at or above `left` |
| X+ Y+ | at or above `upper` | at or above `right` |

**If `left` differs from `right` and `lower` differs from `upper`, the box between the four arms is an exception.** The table would count its cells twice or not at all. So that the quadrants add up to their parent, the whole box is X+ Y- if `lower` is less than `upper`, and otherwise X- Y-. Like a range, it has its low edges and not its high ones. Draw it as part of that quadrant, as here, where `right` and `upper` are both raised:
```
                  upper
                    |
      X- Y+         |   X+ Y+
              +-----+---------- right
              | box
left ---------+         X+ Y-
      X- Y-   |
            lower
```
**Swapping the axes can change the type of a cell in the box,** since the box is always Y-. With the center at (500, 500) and `right` and `upper` at 1400, a cell with CD4 600 and CD8 1300 is CD4+ CD8- if CD4 is on X, and CD8+ CD4- if CD8 is.

## Scales and plots
A channel's *scale* says where its values are drawn along an axis, and may be linear, log, arcsinh or logicle. A Sorter has four calls to help you draw a plot.

| Call | Returns |
|-|-|
| `correct` | a batch's corrected values |
| `positions` | where to draw cells that have those values |
| `corner_positions` | where to draw a polygon's corners, a range's ends, and a quadrant's center and arms |
| `value_at` | the value at a position, which turns a click into a gate's corner |

A log scale has a *floor*. It draws a cell that's below the floor at the floor, and every kind of gate sees it there. So a range that ends at or below the floor is empty, and a quadrant's line or arm at or below it has every cell on its + side. Medians and `correct` still give real values. A corner isn't moved up to the floor, so below it `corner_positions` gives the value's log10, or minus infinity for zero or less. Everywhere else it gives what `positions` does.

**Gates can't tell the cells below a floor apart,** from one another or from those at it. If you need that, give the channel an arcsinh or logicle scale, which has a place for zero and negative values. A lower floor will do if the cells are above zero.

## The bleed table
The table has a row for each dye, as an FCS file's `$SPILLOVER` does. A row has the dye's *share* in each of the table's channels, which is the fraction of its glow that shows there. A channel that the table doesn't list isn't corrected.

A plan is refused unless each dye's share in its own channel is from 0.999 to 1.001, so divide a table in percent by 100. That won't catch a table that has 1 for those shares and percent for the rest. The table is used as given, and its other shares may be negative or above 1.

A plan is also refused if its table can't be inverted, or is so nearly singular that the rounding of a 32-bit reading could outweigh the corrected value. **That doesn't allow for a detector's noise,** so a table whose dyes are almost alike can pass, and magnify the noise enormously.

**A plan has only one table.** A second call of `bleed` replaces the first, even if it's for other channels, so list all of your dyes in one call.

## Working out a table from control tubes
Give `estimate_bleed` a control for each dye. A control has the readings of that dye's tube, laid out as a batch is, and names two of your plan's populations: the cells that took up the dye, and those that didn't. The call doesn't change the Sorter, so put the new table in your plan and compile that again.
```cpp
#include <iostream>
#include "gating.hpp"

int main() {
  gating::Plan plan;
  for (std::string dye : {"CD4", "CD8"}) {
    plan.channel(dye, gating::logicle_scale(262144));
    plan.ranges(dye + "+", "all", {{dye, 500}});
    plan.ranges(dye + "-", "all", {{dye, -INFINITY, 500}});
  }

  // Each cell's CD4 and CD8. Your program would read these from its files.
  std::vector<float> cd4_tube{10, 20,  30, 40,  920, 255,  1020, 280,  5020, 1280,  262143, 90000};
  std::vector<float> cd8_tube{20, 30,  120, 1030,  320, 3030};

  gating::BleedRequest request;
  request.channels = {"CD4", "CD8"};
  // The dye, its tube, and the stained and unstained populations. Moving a tube saves copying it.
  request.controls.push_back({"CD4", std::move(cd4_tube), "CD4+", "CD4-"});
  request.controls.push_back({"CD8", std::move(cd8_tube), "CD8+", "CD8-"});
  request.top = 262143;  // The detectors' highest reading.
  request.fewest = 1;    // Only because these tubes are tiny.

  auto found = gating::Sorter(plan).estimate_bleed(request);
  std::cout << "Shares:";
  for (double share : found.shares) std::cout << " " << share;
  const auto &stained = found.controls[0].stained;
  std::cout << "\nStained CD4 cells: " << stained.used << " used, " << stained.left_out << " left out\n";

  plan.bleed(found.channels, found.shares);
  auto tree = gating::Sorter(plan).sort({8000, 2000,  6000, 1500,  900, 9000});
  for (std::string name : {"CD4+", "CD8+"})
    std::cout << name << ": " << gating::find(tree, name).count << "\n";
}
```
```text
Shares: 1 0.25 0.1 1
Stained CD4 cells: 3 used, 1 left out
CD4+: 2
CD8+: 1
```

### Which cells are used
A control's two *groups*, stained and unstained, are the cells that `sort` gives for its two populations, with the plan's present table and scales. To take the unstained group from a tube that several controls share, set `request.shared_tube` and the control's `uses_shared_tube`. A group needs at least `request.fewest` cells, which is 100 by default.

**A control's two groups must be the same kind of cell or bead, and the library can't check that.** Different kinds have different glows of their own. With stained beads and unstained cells, say, that difference is taken for bleed, and you get a wrong table with no refusal.

**Set `request.top`, or cells that are too bright for a detector will skew the shares.** A cell with a raw reading at or above it, in any of the new table's channels, is left out of its group. By default there's no top. Give the highest reading that a detector gives, which may be less than the range in its files. An 18-bit detector's files say 262144, but it stops at 262143, so a top of 262144 would leave nothing out.

### How the shares are found
A channel's *rise* is the stained group's median minus the unstained group's. These are medians of raw readings, untouched by the present table or a log scale's floor. Each share is that channel's rise divided by the rise in the dye's own channel, and may be negative or above 1. For each group, you also get the number of cells that were used and left out, and the raw medians in the new table's channels.

### Rerunning some dyes
To rerun some dyes, give just their controls. A listed channel with no control keeps its shares from the plan's present table, by name, and that table must then list all of the new one's channels.

A request must list every channel of the present table, since one that was dropped would stop being corrected. The refusal names the first that's missing, in the present table's order. To drop a dye, first take it out of your plan's table.

### Mixed-up tubes
**Tubes that look mixed up are refused, but that can't catch every mix-up.** For each two of the new table's dyes, the library multiplies each one's share in the other's channel, in 64 bits. If that's 0.9 or more, the request is refused, unless both rows were kept from the present table. The refusal names the first such pair in the new table's order. The rule is only for new tables, and a plan doesn't apply it.

Swapping two tubes, or running one dye's tube for two dyes, usually gives such a pair. But three tubes that each take the next one's place can pass, and so can a tube of a dye from another panel, so look at the table too.

## When something is refused
A refusal is an exception, whose `what()` says what's wrong. Its `kind` is one of the constants in the generated gating.h.

| Exception | Is thrown by | Its kinds begin with |
|-|-|-|
| `gating::BadPlan` | making a Sorter | `gating_PlanProblem_` |
| `gating::BadBatch` | `sort` and `correct` | `gating_BatchProblem_` |
| `gating::BadControls` | `estimate_bleed` | `gating_ControlProblem_` |

Besides the reasons above, a control is refused if its tube can't be sorted, if a cell is in both of its populations, or if its dye's own channel has a rise of zero or less. A new table is refused if it can't be inverted. NOTES.md has the other reasons for a refusal, and says which one a request gets if it has several faults.

## Speed and memory
Several threads may share a Sorter. A call uses several cores, and `gating_limit_threads(n)` limits them for the thread that calls it. The figures here were measured on four cores.

The demo's million cells, with 8 channels and 11 populations, take about 40 ms to sort. With 30 channels and 49 populations they take about 450 ms, and ten million take 4.4 s.

Working out a table from forty tubes of 100,000 cells in 40 channels takes 0.3 to 0.7 s, and about 25 MB besides your tubes. That's about 1.5 times as long as sorting them if the plan has no gates, and less than sorting them if it has many.

A call needs memory besides your readings. Allow the amounts in its row here, and about 10 MB more.

| Call | For the readings | For each population | Measured |
|-|-|-|-|
| `correct` | 3 times their size | Nothing | 525 MB for 190 MB in two channels |
| `sort` | 3 times their size | 0.25 MB for each million cells, and 100 bytes for each channel | 260 MB for 38 MB in ten channels, through 1,000 gates |
| `estimate_bleed` | 4 times the largest tube | 0.125 MB for each million cells in that tube | 170 MB for tubes of 38 MB, with 1,000 gates |

`sort` and `estimate_bleed` usually need only 1 to 1.5 times the readings' size. They come near the table's figures if there are few channels and most values are tied. Then 190 MB in two channels took 575 MB to sort, and tubes of that size took 600 MB. A new table also takes up to 100 bytes for each of its shares.

## What's proved
The library is written in Stet, whose compiler proves the rules in this section. The proofs are about the answers that the library gives. That it gives one for good input is only tested, and so is the C++ header that carries your plan in and the answers out. The prover takes it as given that several cores give the same result as one.

**Sorting** (proofs/laws.stet). A cell's values are those that `correct` returns, and gates see one that's below a log scale's floor at the floor.
- `all` has exactly the batch's cells, and no two populations share a name.
- A cell is in a gate only if it's in that gate's parent.
- A range gate or a combination takes exactly the parent's cells that the table of gates says.
- Wherever a quadrant gate's arms are, each of its parent's cells is in exactly one quadrant, and the four counts add up to the parent's.
- A cell's quadrant is the one that the table of arms gives, or the box's if it's in the box. No cell is X+ Y+ unless it reaches both the upper and the right arm. Arms that are all at the center, given or not, take the same cells as two straight lines.
- A polygon takes exactly the parent's cells that are inside it. A cell is inside if it's between the outermost corners, and a line from it to the right crosses the outline an odd number of times. Where a scale draws a cell, and which side of a slanted edge that is on, are only tested.
- A rectangle takes the same cells as a polygon or as two ranges. That's proved on linear scales, for values up to 10^20 and corners that go counterclockwise from the lower left. Otherwise it's only proved that the ranges have all of the polygon's cells.
- A population's count is the number of its members, and its medians are the middle of just their values. The middle is checked on every call.
- A cell's values are its own readings times the bleed table's inverse, summed in 64 bits and rounded to 32. The inverse is checked for every plan. A channel that the table leaves out keeps its readings.
- A cell's populations don't depend on the rest of its batch.

**Refusing a bleed table**
- A table that can't be inverted is refused. That's proved for one with a row of zeros or two identical rows. Others are stopped by the check on the inverse, below.
- No table is accepted unless each dye's share in its own channel is from 0.999 to 1.001.

**Tables from control tubes** (proofs/control_laws.stet)
- Your plan accepts the new table in place of its old one. That's checked on every call, by a plan's own check.
- Each group is the cells that `sort` gives for its population and tube, without those at or above the top in a listed channel. Its counts are right, and it has at least `fewest` cells. Its medians are the middle of just those cells' raw readings, checked as a population's are.
- A control's row is its rises divided by its own rise, which is above zero. Every other row is the present table's, by name.
- The new table lists every channel that the present table does.
- Two dyes' shares in each other's channels multiply to less than 0.9, unless both rows were kept. That's checked on every call.
- A control's row depends only on the raw readings of the cells that were used, and not on their order.

**Drawing and finishing**
- `positions` and `corner_positions` draw cells and corners where a polygon gate sees them, apart from rounding and a shift of the whole axis. The two agree except below a log scale's floor.
- Compiling a plan, `positions`, `corner_positions` and `value_at` never hang. For `sort` and `correct`, that's proved of the work on each piece of a batch, but not of the whole call.

## What's checked at run time
- A bleed table is accepted only if multiplying it by the inverse that was found gives the identity, to within 2^-23 and without terms so large that a reading's rounding would swamp the answer. It's proved that no accepted plan skips that check. That it stops every table with no inverse is argued in src/matrices.stet, and tested.
- The values that a median is made from are checked to be the middle ones, on every call.
- The search for a position on a curved scale is limited to 100 steps. No value is known to need more than 5.

If either of the last two ever failed, the call would throw `gating::Stopped`.

## What's only tested
- Tests show that a good plan, batch or request for a table is accepted, which others are refused and why, and that a call doesn't panic.
- They check the scales' formulas, and that each kind of gate has the cells that are drawn inside it. They also check that two polygons with the same corners along a shared edge neither share a cell nor lose one, on straight and curved scales.
- They measure how near corrected values are to the true dyes, and which tables are too near to singular, on panels of up to 40 dyes.
- They show how nearly a new table corrects each control's rises to its own dye alone, and that working one out ends.
- They run this page's examples, and try the C++ header, including that it reads no freed memory, and several threads that share a Sorter.

Random plans, with all four scales, are compared with a plain version that takes one cell at a time, and small tables' refusals with exact determinants. Tables from random control tubes are compared with a plain version too, as are refusals for a mix-up, and cpp/panel.cpp checks a 40-dye panel's against its true shares. The tests use made-up cells, and not files from a real instrument.

To check all of this yourself, run `stet prove --thorough` and then `stet test --thorough --scripts`.

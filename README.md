# gating
A library that sorts measured cells through a tree of gates, for a C++ program to call. It corrects each batch for bleed between dyes, and returns every population's members, count and medians. Your program keeps the files and the plots.

## Using it
Save this as example.cpp.
```cpp
#include <iostream>
#include "gating.hpp"

int main() {
  gating::Plan plan;
  plan.channel("FSC");
  plan.channel("CD4", gating::logicle_scale(262144));
  plan.channel("CD8", gating::logicle_scale(262144));
  plan.bleed({"CD4", "CD8"}, {1, 0.25,  // A quarter of CD4's glow shows in CD8's channel.
                              0, 1});
  plan.ranges("cells", "all", {{"FSC", 20000}});
  plan.quadrants("T", "cells", "CD4", "CD8", {1000, 1000});
  gating::Sorter sorter(plan);  // Throws gating::BadPlan, which says what's wrong.

  // Each cell's FSC, CD4 and CD8, one cell after another.
  auto tree = sorter.sort({70000, 8000, 2050,  65000, 6000, 1400,  72000, 40, 9000,  500, 0, 0});

  const auto &helpers = gating::find(tree, "T CD4+ CD8-");
  std::cout << helpers.count << " of " << tree[helpers.parent].count << "\n";  // 2 of 3
  std::cout << helpers.has(0) << " " << helpers.medians[1].value() << "\n";    // 1 7000
}
```
```sh
stet release gating.stet --lib c -o out
c++ -std=c++17 -O2 -Icpp -Iout example.cpp out/libgating.a -pthread -o out/example
out/example
```
Build cpp/demo.cpp the same way to sort a million made-up blood cells, through polygons too. cpp/gating.hpp has the whole interface.

| Gate | Takes the parent's cells that are |
|-|-|
| `ranges` | in each of some ranges, `low <= value < high`. Two make a rectangle |
| `polygon` | inside an outline of any shape, whose edges are straight on the plot |
| `quadrants` | on each side of two lines, as four populations. A cell on a line is on its + side |
| `all_of`, `any_of`, `none_of` | in all, any or none of some other populations |

- The root is named `all`. Names are unique, and a gate comes after those that it names.
- Readings are 32-bit floats. Gates and medians are in corrected values, the numbers on an axis's labels.
- A channel's scale is linear, log, arcsinh or logicle. For a plot, `correct` gives the corrected values, `positions` says where to draw them, and `value_at` turns a click back into a value.
- The bleed table has a row for each dye, in fractions, as an FCS file's `$SPILLOVER` does.
- Counts and medians are of one batch. Several threads may share a Sorter.

On four cores, the demo's million cells, with 8 channels and 11 populations, take about 40 ms. With 30 channels and 49 populations they take about 450 ms, and ten million take 4.4 s. A call needs about as much memory again as its readings. `gating_limit_threads(n)` limits the cores.

## What's proved
For any plan and batch that give a result (proofs/laws.stet):
- A population has a cell only if the parent that its gate names has it too.
- Each of a parent's cells is in exactly one of its four quadrants, and their counts add up to the parent's.
- A population's count is the number of its members, and the root's is the number of cells in the batch.

## What's checked at run time
A bleed table is accepted only if multiplying it by the inverse that was found gives the identity, which no singular table can do. That's checked each time a plan is compiled.

## What's only tested
Which of a parent's cells a gate takes, and which quadrant a cell goes to. Also the scales, the correction, the medians, which plans and batches are refused, that a call doesn't panic or hang, and the C++ header. Random plans are compared with a plain version that takes one cell at a time, and refused tables with exact determinants. The tests use made-up cells, and not files from a real instrument.

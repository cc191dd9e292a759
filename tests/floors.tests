// Gates on a log scale, which draws the cells that are below its floor at the floor.

import ../gating { Sorter }
import ../src/plans { BleedTable, Channel, Gate, Plan }
import ../src/scales { Scale }
import ../src/trees { Population }
import ./helpers { cells_of, infinity, polygon, quadrants, range, sorter_on }

// With a floor of 10 on x, the first three cells are drawn in one place.
const piled: List<F32> = [-30, 1, 2, 1, 10, 1, 50, 1, 100, 1]

// Returns the gate's populations.
fn sort_piled(gate: Gate) -> List<Population> {
  copy sorter_on(:log(10), :linear, [gate]).sort(piled)[1..]
}

test "a gate that starts at or below the floor has the cells that are piled on it" {
  taken = sort_piled(
    each(
      range("G", "all", "x", 10, 100),
      range("G", "all", "x", 5, 100),
      polygon("G", "all", [(10, 0), (100, 0), (100, 2), (10, 2)]),
    )
  )[0]
  expect cells_of(taken) == [0, 1, 2, 3]
  expect taken.medians == [6, 1]
}

test "cells below the floor keep their real values" {
  expect sorter_on(:log(10), :linear, []).correct(piled)[0] == [-30, 2, 10, 50, 100]
}

test "a range that ends at or below the floor is empty" {
  (low, high) = each((-infinity, F32(10)), (F32(-100), F32(5)))
  taken = sort_piled(range("G", "all", "x", low, high))[0]
  expect cells_of(taken) == []
  expect taken.medians == [none, none]
}

test "a range that ends just above the floor has the whole pile" {
  taken = sort_piled(range("G", "all", "x", -infinity, 10.5))[0]
  expect cells_of(taken) == [0, 1, 2]
  expect taken.medians == [2, 1]
}

test "a quadrant line at or below the floor has every cell on its + side" {
  expect sort_piled(quadrants("Q", "all", each(F32(10), -5), 0)).map(cells_of)
    == [[], [], [], [0, 1, 2, 3, 4]]
  expect sort_piled(quadrants("Q", "all", 50, 0)).map(cells_of) == [[], [], [0, 1, 2], [3, 4]]
}

test "a bad range or center is refused, even below the floor" {
  expect sort_piled(range("G", "all", "x", 5, 2)) fails :bad_range("G")
  expect sort_piled(quadrants("Q", "all", -infinity, 0)) fails :bad_point("Q")
}

test "a polygon's corner that's below the floor is drawn where its gate has it" {
  sorter = sorter_on(:log(10), :linear, [polygon("P", "all", [(1, 0), (100, 0), (100, 10)])])
  expect sorter.value_at(0, 0) == 1

  // The slanted edge is 5 high at the floor, as it rises from position 0 to position 2.
  expect cells_of(sorter.sort([10, 4, -30, 4, 10, 6])[1]) == [0, 1]
  expect sorter.corner_positions(0, [1, 100, 100]) == [0, 2, 2]
}

test "corners go on below the floor, and cells stop at it" {
  sorter = sorter_on(:log(10), :linear, [])
  values: List<F32> = [1, 10, 100, 0, -5]
  far = -F64.infinity()
  expect sorter.corner_positions(0, values) == [0, 1, 2, far, far]
  expect sorter.positions(0, values) == [1, 1, 2, 1, 1]
  expect sorter.corner_positions(1, values) == [1, 10, 100, 0, -5]
  expect sorter.positions(1, values) == [1, 10, 100, 0, -5]

  // A range's ends may be infinite.
  expect sorter.corner_positions(0, [-infinity, -0.0, infinity]) == [far, far, F64.infinity()]
  expect sorter.corner_positions(0, [F32.nan()])[0].is_nan()
}

fn sorter_with_bleed(scale: Scale) -> Sorter {
  Sorter.new(Plan {
    channels: [Channel { name: "x", scale }, Channel { name: "y" }],
    bleed: BleedTable { channels: ["x", "y"], shares: [1, 0, 0.5, 1] },
    gates: [range("G", "all", "x", 10, 100)],
  })
}

test "a cell that's corrected to below the floor is seen at the floor" {
  sorter = sorter_with_bleed(:log(10))
  expect sorter.correct([40, 100]) == [[-10], [100]]
  expect cells_of(sorter.sort([40, 100])[1]) == [0]
  expect sorter.sort([40, 100])[1].medians == [-10, 100]
  expect cells_of(sorter_with_bleed(:arcsinh(150)).sort([40, 100])[1]) == []
}

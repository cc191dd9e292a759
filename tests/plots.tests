// Compares each kind of gate with what a host's plot shows, on every kind of scale.

import ../src/scales { Logicle, Scale }
import ./helpers { cells_of, infinity, polygon, quadrants, range, sorter_on }

const axes: List<Scale> = [
  :linear,
  :log(10),
  :log(0.3),
  :arcsinh(150),
  :logicle(Logicle { top: 262144, linear_decades: 0.5, decades: 4.5, extra_negative_decades: 0 }),
]

// These are in order, and include each log scale's floor and the floats on either side of it.
const marks: List<F32> = [
  -3e38, -30, 0, 0.001, 0.29999998, 0.3, 0.30000004, 2, 9.999999, 10, 10.000001, 50, 3e38,
]

type Axis = Int where 0 <= it < axes.size
type Mark = Int where 0 <= it < marks.size

// A cell at each pair of marks.
const grid = marks.flat_map(x => marks.flat_map(y => [x, y]))

fn ends_at(a: Mark, b: Mark) -> (F32, F32) { (marks[min(a, b)], marks[max(a, b)]) }

test "a box has the same cells as ranges, as a polygon and between quadrants" (
  on: [Axis; 2],
  sides: [Mark; 4],
) {
  (x_scale, y_scale) = (axes[on[0]], axes[on[1]])
  (left, right) = ends_at(sides[0], sides[1])
  (bottom, top) = ends_at(sides[2], sides[3])
  gates = [
    range("X", "all", "x", left, right),
    range("ranges", "X", "y", bottom, top),
    quadrants("low", "all", left, bottom),
    quadrants("high", "low x+ y+", right, top),
  ]
  tree = sorter_on(x_scale, y_scale, gates).sort(grid)
  expect tree[7].name == "high x- y-"
  expect cells_of(tree[7]) == cells_of(tree[2])

  box = polygon("P", "all", [(left, bottom), (right, bottom), (right, top), (left, top)])
  if (x_scale is :log(_) and left <= 0) or (y_scale is :log(_) and bottom <= 0) {
    expect sorter_on(x_scale, y_scale, [box]) fails :bad_point("P")
  } else {
    expect cells_of(sorter_on(x_scale, y_scale, [box]).sort(grid)[1]) == cells_of(tree[2])
  }
}

// Compares each kind of gate with what a host's plot shows, on every kind of scale.

import ../gating { Sorter }
import ../src/plans { Arms }
import ../src/scales { Scale }
import ./helpers { cells_of, infinity, polygon, quadrants, range, sorter_on, usual_logicle }

const axes: List<Scale> = [:linear, :log(10), :log(0.3), :arcsinh(150), usual_logicle]

// These are in order, and include each log scale's floor and the floats on either side of it.
const marks: List<F32> = [
  -3e38, -30, 0, 0.001, 0.29999998, 0.3, 0.30000004, 2, 9.999999, 10, 10.000001, 50, 3e38,
]

type Axis = Int where 0 <= it < axes.size
type Mark = Int where 0 <= it < marks.size

// A cell at each pair of marks.
const grid = marks.flat_map(x => marks.flat_map(y => [x, y]))

fn ends_at(a: Mark, b: Mark) -> (F32, F32) { (marks[min(a, b)], marks[max(a, b)]) }

test "a box has the same cells as ranges, as a polygon and between quadrants" (
  on: [Axis; 2],
  sides: [Mark; 4],
) {
  (x_scale, y_scale) = (axes[on[0]], axes[on[1]])
  (left, right) = ends_at(sides[0], sides[1])
  (bottom, top) = ends_at(sides[2], sides[3])
  gates = [
    range("X", "all", "x", left, right),
    range("ranges", "X", "y", bottom, top),
    quadrants("low", "all", left, bottom),
    quadrants("high", "low x+ y+", right, top),
  ]
  tree = sorter_on(x_scale, y_scale, gates).sort(grid)
  expect tree[7].name == "high x- y-"
  expect cells_of(tree[7]) == cells_of(tree[2])

  box = polygon("P", "all", [(left, bottom), (right, bottom), (right, top), (left, top)])
  if (x_scale is :log(_) and left <= 0) or (y_scale is :log(_) and bottom <= 0) {
    expect sorter_on(x_scale, y_scale, [box]) fails :bad_point("P")
  } else {
    expect cells_of(sorter_on(x_scale, y_scale, [box]).sort(grid)[1]) == cells_of(tree[2])
  }
}

// A place on the plot.
data Spot { x: F64, y: F64 }

// Returns where a host draws each cell of the grid.
fn draw_grid(sorter: Sorter) -> List<Spot> {
  ys = sorter.positions(1, marks)
  sorter.positions(0, marks).flat_map(x => ys.map(y => Spot { x, y }))
}

// Returns where a host draws one of a gate's points.
fn draw_corner(sorter: Sorter, x: F32, y: F32) -> Spot {
  Spot { x: sorter.corner_positions(0, [x])[0], y: sorter.corner_positions(1, [y])[0] }
}

// Returns none for a cell that's on a slanted edge, to within the positions' rounding.
fn looks_inside(outline: [Spot], cell: Spot) -> Bool? {
  var is_inside = false
  for i, from in outline {
    to = outline[(i + 1) % outline.size]
    if (from.y > cell.y) == (to.y > cell.y) { continue }
    slope = (to.x - from.x) / (to.y - from.y)
    edge_x = from.x + slope * (cell.y - from.y)
    blur = 1e-14 * (from.x.abs() + to.x.abs() + slope.abs() * (from.y.abs() + to.y.abs()))
    if slope != 0 and (cell.x - edge_x).abs() <= blur { return none }
    if cell.x < edge_x { is_inside = not is_inside }
  }

  is_inside
}

// A log scale has no place for a polygon's corner at zero or less.
fn corner_at(scale: Scale, mark: Mark) -> F32 {
  places = marks.filter(value => value > 0 or scale is not :log(_))
  places[mark % places.size]
}

test "a polygon has the cells that are drawn inside its outline" (
  on: [Axis; 2],
  first: [(Mark, Mark); 3],
  more: List<(Mark, Mark)>,
) {
  (x_scale, y_scale) = (axes[on[0]], axes[on[1]])
  corners = (first[..] + more).map(((x, y)) => (corner_at(x_scale, x), corner_at(y_scale, y)))
  sorter = sorter_on(x_scale, y_scale, [polygon("P", "all", corners)])
  outline = corners.map(((x, y)) => draw_corner(sorter, x, y))
  taken = cells_of(sorter.sort(grid)[1])
  for cell, spot in draw_grid(sorter) {
    if looks_inside(outline, spot) is some(is_inside) { expect taken.has(cell) == is_inside }
  }
}

test "ranges and quadrants have the cells that are drawn between their lines" (
  on: [Axis; 2],
  sides: [Mark; 3],
) {
  (left, right) = ends_at(sides[0], sides[1])
  bottom = marks[sides[2]]
  gates = [range("X", "all", "x", left, right), quadrants("Q", "all", left, bottom)]
  sorter = sorter_on(axes[on[0]], axes[on[1]], gates)
  (center, end) = (draw_corner(sorter, left, bottom), draw_corner(sorter, right, bottom))
  taken = sorter.sort(grid).map(cells_of)
  for cell, spot in draw_grid(sorter) {
    expect taken[1].has(cell) == (center.x <= spot.x < end.x)
    expect taken[2 + Int(center.x <= spot.x) + 2 * Int(center.y <= spot.y)].has(cell)
  }
}

test "quadrants have the cells that are drawn between their arms" (on: [Axis; 2], at: [Mark; 4]) {
  (left, right, lower, upper) = (marks[at[0]], marks[at[1]], marks[at[2]], marks[at[3]])
  gate = quadrants("Q", "all", 1, 1, Arms { left, right, lower, upper })
  sorter = sorter_on(axes[on[0]], axes[on[1]], [gate])
  (low, high) = (draw_corner(sorter, lower, left), draw_corner(sorter, upper, right))
  taken = sorter.sort(grid)[1..].map(cells_of)
  for cell, spot in draw_grid(sorter) {
    is_in_box = min(low.x, high.x) <= spot.x < max(low.x, high.x)
      and min(low.y, high.y) <= spot.y < max(low.y, high.y)
    wanted: List<Bool> = if is_in_box {
      [high.x < low.x, low.x < high.x, false, false]
    } else {
      [
        spot.x < low.x and spot.y < low.y,
        spot.x >= low.x and spot.y < high.y,
        spot.x < high.x and spot.y >= low.y,
        spot.x >= high.x and spot.y >= high.y,
      ]
    }

    expect taken.map(cells => cells.has(cell)) == wanted
  }
}

test "arms that are given at the center change nothing" (on: [Axis; 2], at: [Mark; 2]) {
  (x_scale, y_scale, x, y) = (axes[on[0]], axes[on[1]], marks[at[0]], marks[at[1]])
  centered = quadrants("Q", "all", x, y, Arms { left: y, right: y, lower: x, upper: x })
  expect sorter_on(x_scale, y_scale, [centered]).sort(grid)
    == sorter_on(x_scale, y_scale, [quadrants("Q", "all", x, y)]).sort(grid)
}

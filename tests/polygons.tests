import ../src/scales { Scale }
import ./helpers {
  cells_of, highest_reading, infinity, polygon, range, sort, sorter_on, usual_logicle,
}

type Tick = u8 where it < 8

// A cell at each whole x and y from 0 to 7.
const grid = List.filled_by(128, i => F32(if i % 2 == 0 { i / 2 % 8 } else { i / 16 }))

fn inside_on(scale: Scale, corners: [(F32, F32)], readings: [F32]) -> List<Int> {
  cells_of(sorter_on(scale, :linear, [polygon("P", "all", corners)]).sort(readings)[1])
}

fn inside(corners: [(F32, F32)], readings: [F32]) -> List<Int> {
  inside_on(:linear, corners, readings)
}

fn corners_at(ticks: [(Tick, Tick)]) -> List<(F32, F32)> { ticks.map(((x, y)) => (F32(x), F32(y))) }

test "a notch is outside" {
  expect inside([(0, 0), (6, 0), (6, 6), (3, 2), (0, 6)], [1, 1, 3, 4, 5, 4, 1, 2, 7, 2])
    == [0, 2, 3]
}

test "the middle of a star that crosses itself is outside" {
  star: List<(F32, F32)> = [(0, 10), (6, -8), (-10, 3), (10, 3), (-6, -8)]
  expect inside(star, [0, 0, 0, 7]) == [1]
}

test "a rectangle has the same cells as its two ranges" {
  gates = [
    polygon("P", "all", [(1, 2), (5, 2), (5, 6), (1, 6)]),
    range("X", "all", "x", 1, 5),
    range("XY", "X", "y", 2, 6),
  ]
  tree = sort(gates, grid)
  expect tree[1].count == 16
  expect tree[1].members == tree[3].members
}

test "a gate has the cells at the highest reading only if it's drawn past them" {
  end = each(highest_reading, highest_reading + 1)
  box = polygon("box", "all", [(1000, 0), (end, 0), (end, end), (1000, end)])
  readings: List<F32> = [highest_reading, 5000, 5000, highest_reading]
  tree = sort([range("bright", "all", "x", 10_000, end), box], readings)
  expect [tree[1].count, tree[2].count] == if end > highest_reading { [1, 2] } else { [0, 0] }
}

test "triangles around a point share no cell and lose none" (x: Tick, y: Tick) {
  square: List<(F32, F32)> = [(0, 0), (8, 0), (8, 8), (0, 8), (0, 0)]
  var cells = List<Int>()
  for i in 0..4 {
    cells.extend(inside([square[i], square[i + 1], (F32(x), F32(y))], grid))
  }

  expect cells.sorted() == List.filled_by(64, i => i)
}

test "direction and a repeated corner make no difference" (
  first: [(Tick, Tick); 3],
  more: List<(Tick, Tick)>,
) {
  corners = corners_at(first) + corners_at(more)
  expect inside(corners.reversed(), grid) == inside(corners, grid)
  expect inside(corners + [corners[0]], grid) == inside(corners, grid)
}

test "far corners don't blur an edge" {
  far = each(F32(1e20), F32.max_value())
  expect inside([(-far, -far), (far, -far), (far, far)], [1, 2, 2, 2, 2, 1, 0, 1e-30]) == [1, 2]
}

// Corners this far away are where a cross product's rounding first gives the wrong sign.
type Doublings = Int where 40 <= it <= 70

test "cells beside a long edge are on their exact sides" (slope: (u8, u8), reach: [Doublings; 2]) {
  // The edge goes through the origin and (run, rise).
  (run, rise) = (Int(slope.0) + 1, Int(slope.1) + 1)
  (back, on) = (-F32(2).powi(reach[0]), F32(2).powi(reach[1]))
  lower = (back * F32(run), back * F32(rise))
  upper = (on * F32(run), on * F32(rise))

  cells = List.filled_by(300, i => (i / 3 * 37 * run + i % 3 - 1, i / 3 * 37 * rise))
  readings = cells.flat_map(((x, y)) => [F32(x), F32(y)])
  expect inside([lower, (upper.0, lower.1), upper], readings)
    == List.filled_by(300, i => i).filter(i => cells[i].0 * rise >= cells[i].1 * run)
}

test "a polygon with no area is empty" { expect inside([(0, 0), (3, 3), (7, 7)], grid) == [] }

test "a polygon needs three finite corners" {
  expect inside([(0, 0), (1, 1)], []) fails :too_few_corners("P")
  expect inside([(0, 0), (1, 1), (0, each(infinity, F32.nan()))], []) fails :bad_point("P")
}

test "an edge is straight on the plot" {
  // Halfway up, the slanted edge is at 5050 on a linear axis, and near 1000 on the others.
  triangle: List<(F32, F32)> = [(100, 0), (10_000, 2), (100, 2)]
  readings: List<F32> = [500, 1, 2000, 1, 6000, 1]
  expect inside_on(:linear, triangle, readings) == [0, 1]
  expect inside_on(each(:log(1), :arcsinh(5), usual_logicle), triangle, readings) == [0]
}

test "cells below a log scale's floor are where they're drawn" {
  readings: List<F32> = [-50, 1, 0, 1, 2, 1, 10, 1, 11, 1]
  expect inside_on(:log(10), [(10, 0), (99, 0), (99, 2), (10, 2)], readings) == [0, 1, 2, 3, 4]
  expect inside_on(:log(10), [(1, 0), (11, 0), (11, 2), (1, 2)], readings) == [0, 1, 2, 3]
  expect inside_on(:log(10), [(1, 0), (10, 0), (10, 2), (1, 2)], readings) == []
}

test "a corner must be above zero on a log scale" {
  expect inside_on(:log(10), [(each(F32(0), -1), 0), (9, 0), (9, 2)], []) fails :bad_point("P")
}

test "a cell that is barely below zero isn't lost between two polygons" {
  readings: List<F32> = [-1e-30, 1, 0, 1, 1e-30, 1]
  expect inside_on(usual_logicle, [(-9, 0), (0, 0), (0, 2), (-9, 2)], readings) == [0]
  expect inside_on(usual_logicle, [(9, 0), (0, 0), (0, 2), (9, 2)], readings) == [1, 2]
}

import ../src/plans { Reference }
import ./helpers { cells_of, infinity, quadrants, range, sort }

test "a cell on a dividing line is on its + side" {
  // A 3 by 3 grid, in rows from the bottom, whose middle cell is at the center.
  grid: List<F32> = [0, 4, 1, 4, 2, 4, 0, 5, 1, 5, 2, 5, 0, 6, 1, 6, 2, 6]
  tree = sort([quadrants("Q", "all", 1, 5)], grid)
  expect tree[1..].map(each => each.name) == ["Q x- y-", "Q x+ y-", "Q x- y+", "Q x+ y+"]
  expect tree[1..].map(cells_of) == [[0], [1, 2], [3, 6], [4, 5, 7, 8]]
}

test "minus zero is on a line at zero" {
  expect sort([quadrants("Q", "all", 0, 0)], [-0.0, -0.0])[4].count == 1
}

test "four quadrants add up to their parent" (cells: List<(u8, u8)>, x: u8, y: u8) {
  readings = cells.flat_map(((a, b)) => [F32(a % 4), F32(b % 4)])
  gates = [range("P", "all", "x", 1, 4), quadrants("Q", "P", F32(x % 5), F32(y % 5))]
  tree = sort(gates, readings)
  expect tree[2..].sum(each => each.count) == tree[1].count
  expect tree[2..].flat_map(cells_of).sorted() == cells_of(tree[1])
}

test "a quadrant can be a parent, but the four together can't" {
  tree = sort([quadrants("Q", "all", 1, 1), range("far", "Q x+ y-", "x", 5, 9)], [2, 0, 6, 0, 6, 6])
  expect (tree[5].parent, cells_of(tree[5])) == (2, [1])

  gates = [quadrants("Q", "all", 1, 1), range("far", "Q", "x", 5, 9)]
  expect sort(gates, []) fails :unknown_population(Reference { gate: "far", name: "Q" })
}

test "a quadrant's name can't be taken already" {
  gates = [range("Q x+ y+", "all", "x", 0, 1), quadrants("Q", "all", 1, 1)]
  expect sort(gates, []) fails :duplicate_population("Q x+ y+")
}

test "a later gate may have a quadrant gate's name, and be a parent" {
  gates = [
    quadrants("Q", "all", 5, 5),
    range("Q", "all", "x", 5, infinity),
    range("R", "Q", "y", 5, infinity),
  ]
  tree = sort(gates, [1, 9, 9, 9, 9, 1])
  expect tree[5..].map(each => (each.name, cells_of(each))) == [("Q", [1, 2]), ("R", [1])]
}

test "a center that isn't finite is refused" {
  bad = each(F32.nan(), infinity)
  expect sort([quadrants("Q", "all", bad, 0)], []) fails :bad_point("Q")
  expect sort([quadrants("Q", "all", 0, bad)], []) fails :bad_point("Q")
}

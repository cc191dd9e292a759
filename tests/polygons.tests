import ./helpers { cells_of, infinity, polygon, range, sort }

type Tick = u8 where it < 8

// A cell at each whole x and y from 0 to 7.
const grid = List.filled_by(128, i => F32(if i % 2 == 0 { i / 2 % 8 } else { i / 16 }))

fn inside(corners: [(F32, F32)], readings: [F32]) -> List<Int> {
  cells_of(sort([polygon("P", "all", corners)], readings)[1])
}

fn corners_at(ticks: [(Tick, Tick)]) -> List<(F32, F32)> { ticks.map(((x, y)) => (F32(x), F32(y))) }

test "a notch is outside" {
  expect inside([(0, 0), (6, 0), (6, 6), (3, 2), (0, 6)], [1, 1, 3, 4, 5, 4, 1, 2, 7, 2])
    == [0, 2, 3]
}

test "the middle of a star that crosses itself is outside" {
  star: List<(F32, F32)> = [(0, 10), (6, -8), (-10, 3), (10, 3), (-6, -8)]
  expect inside(star, [0, 0, 0, 7]) == [1]
}

test "a rectangle has the same cells as its two ranges" {
  gates = [
    polygon("P", "all", [(1, 2), (5, 2), (5, 6), (1, 6)]),
    range("X", "all", "x", 1, 5),
    range("XY", "X", "y", 2, 6),
  ]
  tree = sort(gates, grid)
  expect tree[1].count == 16
  expect tree[1].members == tree[3].members
}

test "triangles around a point share no cell and lose none" (x: Tick, y: Tick) {
  square: List<(F32, F32)> = [(0, 0), (8, 0), (8, 8), (0, 8), (0, 0)]
  var cells = List<Int>()
  for i in 0..4 {
    cells.extend(inside([square[i], square[i + 1], (F32(x), F32(y))], grid))
  }

  expect cells.sorted() == List.filled_by(64, i => i)
}

test "direction and a repeated corner make no difference" (
  first: [(Tick, Tick); 3],
  more: List<(Tick, Tick)>,
) {
  corners = corners_at(first) + corners_at(more)
  expect inside(corners.reversed(), grid) == inside(corners, grid)
  expect inside(corners + [corners[0]], grid) == inside(corners, grid)
}

test "far corners don't blur an edge" {
  far = each(F32(1e20), F32.max_value())
  expect inside([(-far, -far), (far, -far), (far, far)], [1, 2, 2, 2, 2, 1, 0, 1e-30]) == [1, 2]
}

test "a polygon with no area is empty" { expect inside([(0, 0), (3, 3), (7, 7)], grid) == [] }

test "a polygon needs three finite corners" {
  expect inside([(0, 0), (1, 1)], []) fails :too_few_corners("P")
  expect inside([(0, 0), (1, 1), (0, each(infinity, F32.nan()))], []) fails :bad_point("P")
}

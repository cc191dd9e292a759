// Quadrant gates whose arms are moved. Populations are in the order x- y-, x+ y-, x- y+ and x+ y+.

import ../gating { Sorter }
import ../src/plans { Arms, BleedTable, Gate, Plan, Point, Quadrants }
import ../src/trees { Population }
import ./helpers { cells_of, infinity, plan_of, quadrants, range, sort, sorter_on }

fn gate_with(arms: Arms) -> Gate { quadrants("Q", "all", 100, 100, arms) }

fn sort_with(arms: Arms, readings: [F32]) -> List<Population> {
  copy sort([gate_with(arms)], readings)[1..]
}

fn counts(arms: Arms, readings: [F32]) -> List<Int> {
  sort_with(arms, readings).map(each => each.count)
}

fn members(arms: Arms, readings: [F32]) -> List<List<Int>> {
  sort_with(arms, readings).map(cells_of)
}

const five_cells: List<F32> = [50, 50, 200, 50, 50, 200, 200, 200, 200, 400]

test "arms at the center change nothing" {
  centered = Arms { left: 100, right: 100, lower: 100, upper: 100 }
  expect counts(Arms {}, five_cells) == [1, 1, 1, 2]
  expect sort_with(centered, five_cells) == sort_with(Arms {}, five_cells)
}

test "a moved arm changes its two quadrants' counts and medians" {
  expect counts(Arms { right: 300 }, five_cells) == [1, 2, 1, 1]
  lower_right = sort_with(Arms { right: 300 }, five_cells)[1]
  expect lower_right.name == "Q x+ y-"
  expect lower_right.medians == [200, 125]
}

test "a cell on a moved arm is on its + side" {
  expect members(Arms { right: 300 }, [100, 100, 200, 299, 100, 300, 200, 300, 99, 100])
    == [[], [0, 1], [4], [2, 3]]
  expect members(Arms { upper: 300 }, [200, 200, 299, 100, 300, 100, 200, 99])
    == [[], [3], [0, 1], [2]]
}

test "arms can be on either side of the center" {
  readings: List<F32> = [39, 39, 50, 50, 150, 50, 50, 150]
  expect counts(Arms { left: 40, right: 300 }, readings) == [1, 1, 2, 0]
  expect counts(Arms { lower: 40, upper: 300 }, readings) == [1, 2, 1, 0]
}

test "the box between both pairs of arms is in one lower quadrant" {
  // The first four cells are outside the box. The last two are inside it, and at its low corner.
  readings: List<F32> = [99, 99, 300, 99, 99, 300, 300, 300, 200, 200, 100, 100]

  // Two quadrants' arms mark the box off.
  expect members(Arms { right: 300, upper: 300 }, readings) == [[0], [1, 4, 5], [2], [3]]
  expect members(Arms { left: 300, lower: 300 }, readings) == [[0, 4, 5], [1], [2], [3]]

  // No quadrant's arms do.
  expect members(Arms { left: 300, upper: 300 }, readings) == [[0], [1, 4, 5], [2], [3]]
  expect members(Arms { right: 300, lower: 300 }, readings) == [[0, 4, 5], [1], [2], [3]]
}

test "swapping the axes can change the type of a cell in the box" {
  gate = quadrants("Q", "all", 500, 500, Arms { right: 1400, upper: 1400 })
  expect sort([gate], [600, 1300, 1300, 600])[1..].map(cells_of) == [[], [0, 1], [], []]
}

test "one channel can be on both axes" {
  center = Point { x: 5, y: 2 }
  lines = Quadrants { x_channel: "x", y_channel: "x", center, arms: Arms { right: 8 } }
  gate = Gate { name: "Q", parent: "all", region: :quadrants(lines) }
  expect sort([gate], [1, 0, 3, 0, 6, 0, 9, 0])[1..].map(each => (each.name, cells_of(each)))
    == [("Q x- x-", [0]), ("Q x+ x-", [2]), ("Q x- x+", [1]), ("Q x+ x+", [3])]
}

test "four quadrants share out their parent, for every order of the arms" {
  (left, right, lower, upper) = (F32(each(0..4)), F32(each(0..4)), F32(each(0..4)), F32(each(0..4)))
  grid = List.filled_by(25, i => i).flat_map(i => [F32(i % 5 - 1), F32(i / 5 - 1)])
  gates = [
    range("P", "all", "x", -1, 3),
    quadrants("Q", "P", 1, 1, Arms { left, right, lower, upper }),
  ]
  tree = sort(gates, grid)
  expect tree[2..].sum(each => each.count) == tree[1].count
  expect tree[2..].flat_map(cells_of).sorted() == cells_of(tree[1])
}

test "an arm at or below a log scale's floor has every cell on its + side" {
  readings: List<F32> = [50, -5, 200, -5]
  at_floor = gate_with(Arms { left: each(F32(10), 0, -5) })
  tree = sorter_on(:linear, :log(10), [at_floor]).sort(readings)
  expect tree[1..].map(cells_of) == [[], [1], [0], []]
  expect tree[3].medians == [50, -5]

  above_floor = sorter_on(:linear, :log(10), [gate_with(Arms { left: 11 })]).sort(readings)
  expect above_floor[1..].map(cells_of) == [[0], [1], [], []]
}

test "arms are in corrected values, and their quadrants can be parents" {
  gates = [gate_with(Arms { right: 300 }), range("far", "Q x+ y-", "x", 500, infinity)]
  bleed = BleedTable { channels: ["x", "y"], shares: [1, 0.25, 0, 1] }
  tree = Sorter.new(Plan { ..plan_of(gates), bleed }).sort([1000, 500, 1000, 600])
  expect tree[1..].map(cells_of) == [[], [0], [], [1], [0]]
}

test "an arm that isn't finite is refused, even below a floor" {
  bad = each(F32.nan(), infinity, -infinity)
  arms = each(Arms { left: bad }, Arms { right: bad }, Arms { lower: bad }, Arms { upper: bad })
  expect sort_with(arms, []) fails :bad_point("Q")
  expect sorter_on(:log(10), :log(10), [gate_with(arms)]) fails :bad_point("Q")
}

test "a center that isn't finite is refused, even if every arm is given" {
  arms = Arms { left: 1, right: 1, lower: 1, upper: 1 }
  expect sort([quadrants("Q", "all", infinity, 0, arms)], []) fails :bad_point("Q")
  expect sort([quadrants("Q", "all", 0, F32.nan(), arms)], []) fails :bad_point("Q")
}

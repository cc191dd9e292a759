import ../gating { Sorter }
import ../src/batches { Place }
import ../src/plans { Channel, Gate, Plan, Range, Reference }
import ./helpers { cells_of, infinity, plan_of, range, sort }

test "a range has its low end and not its high end" {
  tree = sort([range("mid", "all", "x", 0.7, 3)], [0.6, 0, 0.7, 0, 2, 0, 3, 0])
  expect cells_of(tree[1]) == [1, 2]
  expect tree.map(each => (each.name, each.count)) == [("all", 4), ("mid", 2)]
}

test "an open range has the most extreme readings" {
  tree =
    sort([range("any", "all", "x", -infinity, infinity)], [F32.max_value(), 0, F32.min_value(), 0])
  expect tree[1].count == 2
}

test "two ranges make a rectangle" {
  sides: List<Range> = [
    Range { channel: "x", low: 0, high: 2 },
    Range { channel: "y", low: 0, high: 2 },
  ]
  tree = sort([Gate { name: "box", parent: "all", region: :ranges(sides) }], [1, 5, 1, 1, 5, 1])
  expect cells_of(tree[1]) == [1]
}

test "a range whose ends are equal is empty, and no ranges at all take the whole parent" {
  gates = [
    range("P", "all", "x", 5, infinity),
    range("none", "P", "x", 5, 5),
    Gate { name: "whole", parent: "P", region: :ranges([]) },
  ]
  expect sort(gates, [1, 0, 5, 0, 9, 0])[2..].map(cells_of) == [[], [1, 2]]
}

test "a cell in a gate's region but not in its parent is left out" {
  gates = [range("right", "all", "x", 5, infinity), range("top", "right", "y", 5, infinity)]
  tree = sort(gates, [0, 9, 9, 9, 9, 0])
  expect cells_of(tree[2]) == [1]
  expect tree.map(each => each.parent) == [0, 0, 1]
}

test "padding is never counted, and no cell is lost between words or tiles" {
  size = each(0, 1, 63, 64, 65, 4095, 4096, 4097, 8200)
  readings = List.filled_by(2 * size, i => if i % 2 == 0 { F32(i / 2 % 3) } else { 0 })
  tree = sort([range("zero", "all", "x", 0, 1)], readings)
  expect cells_of(tree[0]) == List.filled_by(size, i => i)
  expect cells_of(tree[1]) == List.filled_by(size.ceil_div(3), i => 3 * i)
  expect tree.map(each => each.count) == [size, size.ceil_div(3)]
}

test "a batch is refused at its first bad reading" {
  var readings = List.filled(20_000, F32(1))
  readings[9001] = each(F32.nan(), infinity, -infinity)
  readings[19_000] = F32.nan()
  expect sort([], readings) fails :not_finite(Place { cell: 4500, channel: 1 })
  expect sort([], [1, 2, 3]) fails :partial_cell
}

test "channels must exist and have different names" {
  x = Channel { name: "x" }
  expect Sorter.new(Plan { ..plan_of([]), channels: [] }) fails :no_channels
  expect Sorter.new(Plan { ..plan_of([]), channels: [x, x] }) fails :duplicate_channel("x")
  expect sort([range("a", "all", "z", 0, 1)], []) fails :unknown_channel(Reference {
    gate: "a",
    name: "z",
  })
}

test "a parent must come first, so there is never a cycle" {
  name = each("a", "b", "missing")
  gates = [range("a", name, "x", 0, 1), range("b", "a", "x", 0, 1)]
  expect sort(gates, []) fails :unknown_population(Reference { gate: "a", name })
}

test "two populations can't share a name" {
  name = each("a", "all")
  gates = [range("a", "all", "x", 0, 1), range(name, "a", "x", 0, 1)]
  expect sort(gates, []) fails :duplicate_population(name)
}

test "a range that is backwards or has a NaN is refused" {
  (low, high) = each((F32(2), F32(1)), (F32.nan(), F32(1)), (F32(0), F32.nan()))
  expect sort([range("a", "all", "x", low, high)], []) fails :bad_range("a")
}

import ../src/plans { Gate, Reference, Region }
import ./helpers { cells_of, range, sort }

// Cell 0 is in neither X nor Y, 1 is in X, 2 is in Y, and 3 is in both.
fn combine(parent: Str, region: Region) -> List<Int> {
  gates = [
    range("X", "all", "x", 1, 2),
    range("Y", "all", "y", 1, 2),
    Gate { name: "G", parent, region },
  ]
  cells_of(sort(gates, [0, 0, 1, 0, 0, 1, 1, 1])[3])
}

test "and, or and not" {
  expect combine("all", :all_of(["X", "Y"])) == [3]
  expect combine("all", :any_of(["X", "Y"])) == [1, 2, 3]
  expect combine("all", :none_of(["X", "Y"])) == [0]
  expect combine("all", :none_of(["X"])) == [0, 2]
}

test "a combination stays inside its parent, wherever its operands are" {
  expect combine("X", :all_of(["Y"])) == [3]
  expect combine("X", :any_of(["Y", "all"])) == [1, 3]
  expect combine("X", :none_of(["Y"])) == [1]
}

test "a combination of nothing" {
  expect combine("X", :all_of([])) == [1, 3]
  expect combine("X", :any_of([])) == []
  expect combine("X", :none_of([])) == [1, 3]
}

test "a combination can't name itself" {
  region: Region = each(:all_of(["G"]), :any_of(["G"]), :none_of(["G"]))
  expect combine("all", region) fails :unknown_population(Reference { gate: "G", name: "G" })
}

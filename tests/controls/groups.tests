// Which of a tube's cells make a control's two groups, and when those can't be used.

import ../../src/batches { Place }
import ../../src/controls { BleedRequest, Control, Shortage, TubeProblem }
import ../../src/groups { Group }
import ../../src/plans { Arms, Gate, Plan, Point, Quadrants }
import ../helpers { infinity, range }
import ./fixtures { estimate, for_x, for_y, request_for, usual, with_table, xy, xy_plan }

test "the groups are sorted with the present table" {
  var present = with_table(xy_plan, xy, [1, 0, 0.5, 1])
  present.gates[0] = range("X+", "all", "X", 800, infinity)
  found = estimate(usual, present)
  expect found.controls[0].stained == Group { used: 2, left_out: 0, medians: [3020, 780] }
  expect found.table == estimate(usual).table
}

test "a quadrant can be a group, but its gate can't" {
  lines = Quadrants { x_channel: "X", y_channel: "Y", center: Point { x: 500, y: 0 } }
  gates = xy_plan.gates + [Gate { name: "Q", parent: "all", region: :quadrants(lines) }]
  quadrant = request_for([Control { ..for_x, stained: "Q X+ Y+" }, for_y])
  expect estimate(quadrant, Plan { ..xy_plan, gates }) == estimate(usual)

  whole = request_for([Control { ..for_x, stained: "Q" }, for_y])
  expect estimate(whole, Plan { ..xy_plan, gates }) fails :unknown_population(_)
}

test "a group follows its quadrant's moved arm" {
  center = Point { x: 500, y: 0 }
  lines = Quadrants { x_channel: "X", y_channel: "Y", center, arms: Arms { right: 1000 } }
  gates = xy_plan.gates + [Gate { name: "Q", parent: "all", region: :quadrants(lines) }]
  request = request_for([Control { ..for_x, stained: "Q X+ Y-" }, for_y])
  expect estimate(request, Plan { ..xy_plan, gates }).controls[0].stained
    == Group { used: 2, left_out: 0, medians: [970, 267.5] }
}

test "a group with too few cells is refused" {
  by_default = BleedRequest { channels: usual.channels, controls: usual.controls }
  expect by_default.fewest == 100
  expect estimate(by_default) fails :too_few_cells(Shortage {
    dye: "X",
    role: :stained,
    population: "X+",
    used: 3,
  })

  expect estimate(BleedRequest { ..usual, fewest: 3 }) fails :too_few_cells(Shortage {
    dye: "X",
    role: :unstained,
    population: "X-",
    used: 2,
  })

  expect estimate(BleedRequest { ..usual, fewest: 2 }) fails :too_few_cells(Shortage {
    dye: "Y",
    role: :unstained,
    population: "Y-",
    used: 1,
  })

  expect estimate(request_for([for_x, Control { ..for_y, tube: [] }])) fails :too_few_cells(
    Shortage { dye: "Y", role: :stained, population: "Y+", used: 0 }
  )
}

test "a tube is refused for any of sorting's reasons" {
  expect estimate(request_for([Control { ..for_x, tube: [1] }, for_y])) fails :bad_tube(
    TubeProblem { dye: "X", reason: :partial_cell }
  )

  huge = request_for([Control { ..for_x, tube: [3e38, -3e38] }, for_y])
  expect estimate(huge, with_table(xy_plan, xy, [1, 0, 0.5, 1])) fails :bad_tube(TubeProblem {
    dye: "X",
    reason: :overflow(Place { cell: 0, channel: 0 }),
  })
}

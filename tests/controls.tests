// Working out a bleed table from control tubes, on cases that are small enough to do by hand.

import ../gating { ControlGroups, Sorter }
import ../src/batches { Place }
import ../src/controls { BleedRequest, Control, ControlPopulation, Shortage, TubeProblem }
import ../src/groups { Group }
import ../src/plans { Arms, BleedTable, Channel, Gate, Plan, Point, Quadrants }
import ./control_helpers { estimate, plan_on, request_for, with_table, xy, xy_plan }
import ./helpers { infinity, range }

const tube_a: List<F32> = [10, 20, 30, 40, 920, 255, 1020, 280, 5020, 1280]
const tube_b: List<F32> = [20, 30, 120, 1030, 320, 3030]

const for_x = Control { dye: "X", tube: tube_a, stained: "X+", unstained: "X-" }
const for_y = Control { dye: "Y", tube: tube_b, stained: "Y+", unstained: "Y-" }
const usual = request_for([for_x, for_y])

test "each share is a channel's rise over the rise in the dye's own" {
  found = estimate(usual)
  expect found.table == BleedTable { channels: ["X", "Y"], shares: [1, 0.25, 0.1, 1] }
  expect found.controls == [
    ControlGroups {
      dye: "X",
      stained: Group { used: 3, left_out: 0, medians: [1020, 280] },
      unstained: Group { used: 2, left_out: 0, medians: [20, 30] },
    },
    ControlGroups {
      dye: "Y",
      stained: Group { used: 2, left_out: 0, medians: [220, 2030] },
      unstained: Group { used: 1, left_out: 0, medians: [20, 30] },
    },
  ]

  columns = Sorter.new(Plan { ..xy_plan, bleed: found.table }).correct([1000, 250])
  expect (columns[0][0] - 1000).abs() < 0.001 and columns[1][0].abs() < 0.001
}

test "the table and the medians are in the order of the channels that were listed" {
  found = estimate(BleedRequest { ..usual, channels: ["Y", "X"] })
  expect found.table == BleedTable { channels: ["Y", "X"], shares: [1, 0.1, 0.25, 1] }
  expect found.controls[0].dye == "X" and found.controls[0].stained.medians == [280, 1020]
}

test "medians are untouched by the present table or a log scale's floor" {
  expect estimate(usual, with_table(xy_plan, xy, [1, 0, 0.5, 1])) == estimate(usual)

  channels = [Channel { name: "X", scale: :log(100) }, Channel { name: "Y" }]
  expect estimate(usual, Plan { ..xy_plan, channels }) == estimate(usual)
}

test "the groups are sorted with the present table" {
  var present = with_table(xy_plan, xy, [1, 0, 0.5, 1])
  present.gates[0] = range("X+", "all", "X", 800, infinity)
  found = estimate(usual, present)
  expect found.controls[0].stained == Group { used: 2, left_out: 0, medians: [3020, 780] }
  expect found.table == estimate(usual).table
}

const off_scale: List<F32> = [10_000, 3000, 10_000, 4000, 10_000, 5000, 9000, 10_000]

test "cells at or above the top in any listed channel are left out" {
  request = request_for([Control { ..for_x, tube: tube_a + off_scale }, for_y])
  expect estimate(request).table.shares[..2] == [1, 2970.0 / 8980]
  expect estimate(BleedRequest { ..request, top: infinity }) == estimate(request)

  found = estimate(BleedRequest { ..request, top: each(10_000, 9999) })
  expect found.table.shares[..2] == [1, 0.25]
  expect found.controls[0].stained == Group { used: 3, left_out: 4, medians: [1020, 280] }
}

// Gives each cell a first reading of 20,000.
fn widened(tube: [F32]) -> List<F32> { tube.chunks(2).list().flat_map(cell => [20_000] + cell) }

test "a channel that isn't listed leaves no cell out" {
  narrow = request_for([Control { ..for_x, tube: tube_a + off_scale }, for_y])
  controls = narrow.controls.map(control => Control { ..control, tube: widened(control.tube) })
  channels = [Channel { name: "Z" }] + xy_plan.channels
  expect estimate(BleedRequest { ..usual, controls, top: 10_000 }, Plan { ..xy_plan, channels })
    == estimate(BleedRequest { ..narrow, top: 10_000 })
}

test "it's the raw reading that's off the scale, and not the corrected value" {
  // The first of these is corrected to (9000, 2000), and the second to (10,500, -2000).
  request = request_for([Control { ..for_x, tube: tube_a + [10_000, 2000, 9500, -2000] }, for_y])
  found = estimate(BleedRequest { ..request, top: 10_000 }, with_table(xy_plan, xy, [1, 0, 0.5, 1]))
  expect found.controls[0].stained == Group { used: 4, left_out: 1, medians: [3020, 267.5] }
}

test "cells that are left out don't count toward the fewest" {
  expect estimate(BleedRequest { ..usual, top: 1020, fewest: 2 }) fails :too_few_cells(Shortage {
    dye: "X",
    role: :stained,
    population: "X+",
    used: 1,
  })

  expect estimate(BleedRequest { ..usual, top: -infinity }) fails :too_few_cells(Shortage {
    dye: "X",
    role: :stained,
    population: "X+",
    used: 0,
  })
}

test "a cell in common is refused even if it's off the scale" {
  control = Control { ..for_x, tube: [900, 0, 10_000, 600, 0, 600], unstained: "Y+" }
  expect estimate(BleedRequest {
    ..usual,
    controls: [control, for_y],
    top: 10_000,
  }) fails :cell_in_common("X")
}

test "a quadrant can be a group, but its gate can't" {
  lines = Quadrants { x_channel: "X", y_channel: "Y", center: Point { x: 500, y: 0 } }
  gates = xy_plan.gates + [Gate { name: "Q", parent: "all", region: :quadrants(lines) }]
  quadrant = request_for([Control { ..for_x, stained: "Q X+ Y+" }, for_y])
  expect estimate(quadrant, Plan { ..xy_plan, gates }) == estimate(usual)

  whole = request_for([Control { ..for_x, stained: "Q" }, for_y])
  expect estimate(whole, Plan { ..xy_plan, gates }) fails :unknown_population(_)
}

test "a group follows its quadrant's moved arm" {
  center = Point { x: 500, y: 0 }
  lines = Quadrants { x_channel: "X", y_channel: "Y", center, arms: Arms { right: 1000 } }
  gates = xy_plan.gates + [Gate { name: "Q", parent: "all", region: :quadrants(lines) }]
  request = request_for([Control { ..for_x, stained: "Q X+ Y-" }, for_y])
  expect estimate(request, Plan { ..xy_plan, gates }).controls[0].stained
    == Group { used: 2, left_out: 0, medians: [970, 267.5] }
}

test "negative shares, and those above 1, are kept" {
  tubes = [
    Control { ..for_x, tube: [0, 0, 1000, 3000] },
    Control { ..for_y, tube: [0, 0, -500, 1000] },
  ]
  expect estimate(request_for(tubes)).table.shares == [1, 3, -0.5, 1]
}

test "the order of the cells doesn't pick the sign of a zero" {
  zeros: List<F32> = each([0, -0.0, -0.0], [-0.0, 0, -0.0], [-0.0, -0.0, 0])
  tube: List<F32> = [0, 0, 900, zeros[0], 900, zeros[1], 900, zeros[2]]
  found = estimate(request_for([Control { ..for_x, tube }, for_y]))
  expect found.controls[0].stained.medians[1].bits() == 0 and found.table.shares[1].bits() == 0
}

test "a group with too few cells is refused" {
  by_default = BleedRequest { channels: usual.channels, controls: usual.controls }
  expect by_default.fewest == 100
  expect estimate(by_default) fails :too_few_cells(Shortage {
    dye: "X",
    role: :stained,
    population: "X+",
    used: 3,
  })

  expect estimate(BleedRequest { ..usual, fewest: 3 }) fails :too_few_cells(Shortage {
    dye: "X",
    role: :unstained,
    population: "X-",
    used: 2,
  })

  expect estimate(BleedRequest { ..usual, fewest: 2 }) fails :too_few_cells(Shortage {
    dye: "Y",
    role: :unstained,
    population: "Y-",
    used: 1,
  })

  expect estimate(request_for([for_x, Control { ..for_y, tube: [] }])) fails :too_few_cells(
    Shortage { dye: "Y", role: :stained, population: "Y+", used: 0 }
  )
}

test "populations that have a cell in common are refused, before their sizes are" {
  controls = [Control { ..for_x, stained: "all" }, for_y]
  expect estimate(BleedRequest { ..usual, controls, fewest: each(1, 100) }) fails :cell_in_common(
    "X"
  )
}

test "a dye that doesn't rise in its own channel is refused" {
  swapped = Control { ..for_x, stained: "X-", unstained: "X+" }
  level = Control { dye: "X", tube: [7, 0, 7, 900], stained: "Y+", unstained: "Y-" }
  expect estimate(request_for([each(swapped, level), for_y])) fails :no_rise("X")
}

test "a tube that sorting refuses is refused in its control's turn" {
  var spoiled = for_y
  spoiled.tube[5] = F32.nan()
  request = request_for([for_x, spoiled])
  expect estimate(request) fails :bad_tube(TubeProblem {
    dye: "Y",
    reason: :not_finite(Place { cell: 2, channel: 1 }),
  })

  expect estimate(BleedRequest { ..request, fewest: 3 }) fails :too_few_cells(Shortage {
    dye: "X",
    ..,
  })

  expect estimate(request_for([
    for_x,
    Control { ..spoiled, unstained: "Z" },
  ])) fails :unknown_population(ControlPopulation { dye: "Y", name: "Z" })
}

test "a tube is refused for any of sorting's reasons" {
  expect estimate(request_for([Control { ..for_x, tube: [1] }, for_y])) fails :bad_tube(
    TubeProblem { dye: "X", reason: :partial_cell }
  )

  huge = request_for([Control { ..for_x, tube: [3e38, -3e38] }, for_y])
  expect estimate(huge, with_table(xy_plan, xy, [1, 0, 0.5, 1])) fails :bad_tube(TubeProblem {
    dye: "X",
    reason: :overflow(Place { cell: 0, channel: 0 }),
  })
}

test "a table that can't be inverted is refused" {
  expect estimate(request_for([for_x, Control { ..for_x, dye: "Y" }])) fails :singular_table
}

test "a bad request is refused for its first kind of fault, wherever the others are" {
  var request = BleedRequest { channels: ["X", "X", "V"], controls: [], top: F32.nan(), fewest: 0 }
  expect estimate(request) fails :no_controls

  request.controls = [
    Control { ..for_x, tube: [1], uses_shared_tube: true },
    for_x,
    Control { ..for_y, stained: "Z" },
    Control { ..for_y, dye: "W" },
  ]
  expect estimate(request) fails :unknown_channel("V")
  request.channels.truncate(2)
  expect estimate(request) fails :unknown_channel("W")
  request.controls.truncate(3)
  expect estimate(request) fails :unknown_population(ControlPopulation { dye: "Y", name: "Z" })
  request.controls[2] = for_y
  expect estimate(request) fails :duplicate_channel("X")
  request.channels.truncate(1)
  expect estimate(request) fails :unlisted_dye("Y")
  request.channels.push("Y")
  request.controls.truncate(2)
  expect estimate(request) fails :duplicate_control("X")
  request.controls.truncate(1)
  expect estimate(request) fails :row_not_kept("Y")
  request.controls.push(for_y)
  expect estimate(request) fails :no_shared_tube("X")
  request.shared_tube = [1]
  expect estimate(request) fails :nan_top
  request.top = none
  expect estimate(request) fails :zero_fewest
  request.fewest = 1
  expect estimate(request) fails :bad_tube(_)
}

test "a channel with no control keeps its shares, by name" {
  found = estimate(request_for([for_x]), with_table(xy_plan, ["Y", "X"], [1.0005, 0.3, 0.2, 1]))
  expect found.table == BleedTable { channels: ["X", "Y"], shares: [1, 0.25, 0.3, 1.0005] }
  expect found.controls == estimate(usual).controls[..1]
}

test "a kept row loses its share in a channel only once that's taken out of the plan's table" {
  present = with_table(plan_on(["Z", "X", "Y"]), ["Y", "Z", "X"], [1, 0.4, 0.3, 0, 1, 0, 0.2, 0, 1])
  request = request_for([Control { ..for_x, tube: widened(tube_a) }])
  expect estimate(request, present) fails :missing_channel("Z")
  expect estimate(BleedRequest { ..request, channels: ["X", "Y", "Z"] }, present).table.shares
    == [1, 0.25, 0, 0.3, 1, 0.4, 0, 0, 1]

  bleed = BleedTable { channels: ["Y", "X"], shares: [1, 0.3, 0.2, 1] }
  expect estimate(request, Plan { ..present, bleed }).table.shares == [1, 0.25, 0.3, 1]
}

test "a row is only kept from a table that lists all of the new one's channels" {
  present = each(xy_plan, with_table(xy_plan, ["Y"], [1]), with_table(xy_plan, ["X"], [1]))
  expect estimate(request_for([for_x]), present) fails :row_not_kept("Y")
  expect estimate(usual, present) succeeds
}

test "a new row that can't be told from a kept one is refused" {
  // The present table takes this dye for Y's, so it's Y's gates that find the stained cell.
  request = request_for([Control { ..for_y, dye: "X", tube: [0, 0, 4000, 1000] }])
  expect estimate(request, with_table(xy_plan, xy, [1, 0, 4, 1])) fails :singular_table
}

const blank: List<F32> = [-30, 300, 20, 380, 70, 400]
const x_shares = Control { ..for_x, unstained: "all", uses_shared_tube: true }
const y_shares = Control { ..for_y, uses_shared_tube: true }

fn with_shared(controls: [Control], readings: [F32]) -> BleedRequest {
  BleedRequest { ..usual, controls, shared_tube: copy readings }
}

test "an unstained group can come from the shared tube" {
  found = estimate(with_shared([x_shares, for_y], blank))
  expect found.table.shares == [1, -0.1, 0.1, 1]
  expect found.controls[0].unstained == Group { used: 3, left_out: 0, medians: [20, 380] }
  expect estimate(request_for([x_shares, for_y])) fails :no_shared_tube("X")
}

test "with a shared tube, each group can be a whole tube, so the plan needs no gates" {
  no_gates = Plan { ..xy_plan, gates: [] }
  x = Control {
    dye: "X",
    tube: [1010, 270],
    stained: "all",
    unstained: "all",
    uses_shared_tube: true,
  }

  y = Control { ..x, dye: "Y", tube: [110, 1020] }
  expect estimate(with_shared([x, y], [10, 20]), no_gates).table.shares == [1, 0.25, 0.1, 1]

  request = with_shared([Control { ..x, uses_shared_tube: false }, y], [10, 20])
  expect estimate(request, no_gates) fails :cell_in_common("X")
}

test "each control takes its own population from the shared tube, without off-scale cells" {
  request = with_shared([x_shares, y_shares], blank + [0, 600, 10_000, 0])
  expect estimate(BleedRequest { ..request, top: 10_000 }).controls.map(each => each.unstained) == [
    Group { used: 4, left_out: 1, medians: [10, 390] },
    Group { used: 3, left_out: 1, medians: [20, 380] },
  ]
}

test "a shared tube that sorting refuses is refused in the turn of a control that uses it" {
  expect estimate(with_shared([for_x, for_y], [1])) == estimate(usual)

  request = with_shared([for_x, y_shares], [1])
  expect estimate(request) fails :bad_shared_tube(TubeProblem { dye: "Y", reason: :partial_cell })
  expect estimate(BleedRequest { ..request, fewest: 3 }) fails :too_few_cells(_)
  expect estimate(with_shared([for_x, Control { ..y_shares, tube: [1] }], [1])) fails :bad_tube(_)
  expect estimate(
    with_shared([Control { ..x_shares, tube: [] }, for_y], [1])
  ) fails :bad_shared_tube(_)
}

test "an empty shared tube has too few cells" {
  expect estimate(with_shared([x_shares, for_y], [])) fails :too_few_cells(Shortage {
    dye: "X",
    role: :unstained,
    population: "all",
    used: 0,
  })
}

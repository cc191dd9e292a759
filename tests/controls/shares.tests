// How a control's rises become its dye's shares, on cases that are small enough to do by hand.

import ../../gating { ControlGroups, Sorter }
import ../../src/controls { BleedRequest, Control }
import ../../src/groups { Group }
import ../../src/plans { BleedTable, Channel, Plan }
import ./fixtures { estimate, for_x, for_y, request_for, usual, with_table, xy, xy_plan }

test "each share is a channel's rise over the rise in the dye's own" {
  found = estimate(usual)
  expect found.table == BleedTable { channels: ["X", "Y"], shares: [1, 0.25, 0.1, 1] }
  expect found.controls == [
    ControlGroups {
      dye: "X",
      stained: Group { used: 3, left_out: 0, medians: [1020, 280] },
      unstained: Group { used: 2, left_out: 0, medians: [20, 30] },
    },
    ControlGroups {
      dye: "Y",
      stained: Group { used: 2, left_out: 0, medians: [220, 2030] },
      unstained: Group { used: 1, left_out: 0, medians: [20, 30] },
    },
  ]

  columns = Sorter.new(Plan { ..xy_plan, bleed: found.table }).correct([1000, 250])
  expect (columns[0][0] - 1000).abs() < 0.001 and columns[1][0].abs() < 0.001
}

test "the table and the medians are in the order of the channels that were listed" {
  found = estimate(BleedRequest { ..usual, channels: ["Y", "X"] })
  expect found.table == BleedTable { channels: ["Y", "X"], shares: [1, 0.1, 0.25, 1] }
  expect found.controls[0].dye == "X" and found.controls[0].stained.medians == [280, 1020]
}

test "medians are untouched by the present table or a log scale's floor" {
  expect estimate(usual, with_table(xy_plan, xy, [1, 0, 0.5, 1])) == estimate(usual)

  channels = [Channel { name: "X", scale: :log(100) }, Channel { name: "Y" }]
  expect estimate(usual, Plan { ..xy_plan, channels }) == estimate(usual)
}

test "negative shares, and those above 1, are kept" {
  tubes = [
    Control { ..for_x, tube: [0, 0, 1000, 3000] },
    Control { ..for_y, tube: [0, 0, -500, 1000] },
  ]
  expect estimate(request_for(tubes)).table.shares == [1, 3, -0.5, 1]
}

test "the order of the cells doesn't pick the sign of a zero" {
  zeros: List<F32> = each([0, -0.0, -0.0], [-0.0, 0, -0.0], [-0.0, -0.0, 0])
  tube: List<F32> = [0, 0, 900, zeros[0], 900, zeros[1], 900, zeros[2]]
  found = estimate(request_for([Control { ..for_x, tube }, for_y]))
  expect found.controls[0].stained.medians[1].bits() == 0 and found.table.shares[1].bits() == 0
}

test "a dye that doesn't rise in its own channel is refused" {
  swapped = Control { ..for_x, stained: "X-", unstained: "X+" }
  level = Control { dye: "X", tube: [7, 0, 7, 900], stained: "Y+", unstained: "Y-" }
  expect estimate(request_for([each(swapped, level), for_y])) fails :no_rise("X")
}

test "a table that can't be inverted is refused" {
  expect estimate(request_for([for_x, Control { ..for_x, dye: "Y" }])) fails :singular_table
}

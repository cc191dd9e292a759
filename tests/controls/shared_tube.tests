// Unstained groups that come from a tube that several controls share.

import ../../src/controls { BleedRequest, Control, Shortage }
import ../../src/groups { Group }
import ../../src/plans { Plan }
import ./fixtures {
  estimate, for_y, request_for, with_shared, x_from_shared, xy_plan, y_from_shared,
}

const blank: List<F32> = [-30, 300, 20, 380, 70, 400]

test "an unstained group can come from the shared tube" {
  found = estimate(with_shared([x_from_shared, for_y], blank))
  expect found.table.shares == [1, -0.1, 0.1, 1]
  expect found.controls[0].unstained == Group { used: 3, left_out: 0, medians: [20, 380] }
  expect estimate(request_for([x_from_shared, for_y])) fails :no_shared_tube("X")
}

test "with a shared tube, each group can be a whole tube, so the plan needs no gates" {
  no_gates = Plan { ..xy_plan, gates: [] }
  x = Control {
    dye: "X",
    tube: [1010, 270],
    stained: "all",
    unstained: "all",
    uses_shared_tube: true,
  }

  y = Control { ..x, dye: "Y", tube: [110, 1020] }
  expect estimate(with_shared([x, y], [10, 20]), no_gates).table.shares == [1, 0.25, 0.1, 1]

  request = with_shared([Control { ..x, uses_shared_tube: false }, y], [10, 20])
  expect estimate(request, no_gates) fails :cell_in_common("X")
}

test "each control takes its own population from the shared tube, without off-scale cells" {
  request = with_shared([x_from_shared, y_from_shared], blank + [0, 600, 10_000, 0])
  expect estimate(BleedRequest { ..request, top: 10_000 }).controls.map(each => each.unstained) == [
    Group { used: 4, left_out: 1, medians: [10, 390] },
    Group { used: 3, left_out: 1, medians: [20, 380] },
  ]
}

test "an empty shared tube has too few cells" {
  expect estimate(with_shared([x_from_shared, for_y], [])) fails :too_few_cells(Shortage {
    dye: "X",
    role: :unstained,
    population: "all",
    used: 0,
  })
}

// Which fault a request is refused for when it has several. These follow the order in NOTES.md.

import ../../src/batches { Place }
import ../../src/controls { BleedRequest, Control, ControlPopulation, Shortage, TubeProblem }
import ./fixtures {
  control, estimate, for_x, for_y, plan_on, request_for, usual, with_shared, with_table,
  x_from_shared, xy, xyz, y_from_shared,
}

test "a bad request is refused for its first kind of fault, wherever the others are" {
  var request = BleedRequest { channels: ["X", "X", "V"], controls: [], top: F32.nan(), fewest: 0 }
  expect estimate(request) fails :no_controls

  request.controls = [
    Control { ..for_x, tube: [1], uses_shared_tube: true },
    for_x,
    Control { ..for_y, stained: "Z" },
    Control { ..for_y, dye: "W" },
  ]
  expect estimate(request) fails :unknown_channel("V")
  request.channels.truncate(2)
  expect estimate(request) fails :unknown_channel("W")
  request.controls.truncate(3)
  expect estimate(request) fails :unknown_population(ControlPopulation { dye: "Y", name: "Z" })
  request.controls[2] = for_y
  expect estimate(request) fails :duplicate_channel("X")
  request.channels.truncate(1)
  expect estimate(request) fails :unlisted_dye("Y")
  request.channels.push("Y")
  request.controls.truncate(2)
  expect estimate(request) fails :duplicate_control("X")
  request.controls.truncate(1)
  expect estimate(request) fails :row_not_kept("Y")
  request.controls.push(for_y)
  expect estimate(request) fails :no_shared_tube("X")
  request.shared_tube = [1]
  expect estimate(request) fails :nan_top
  request.top = none
  expect estimate(request) fails :zero_fewest
  request.fewest = 1
  expect estimate(request) fails :bad_tube(_)
}

test "a missing channel comes after a row that can't be kept" {
  plan = with_table(plan_on(xyz), ["X", "Z"], [1, 0.5, 0, 1])
  controls = [control("X", [8000, 2000, 4000]), control("Y", [800, 8000, 0])]
  expect estimate(request_for(controls[..1]), plan) fails :row_not_kept("Y")
  expect estimate(request_for(controls), plan) fails :missing_channel("Z")
}

test "a missing channel comes after a fewest of 0, and before a tube's fault" {
  plan = with_table(plan_on(xyz), xyz, [1, 0.25, 0.5, 0, 1, 0, 0, 0, 1])
  request = BleedRequest { channels: xy, controls: [control("X", [8000, 2000, 4000])], fewest: 0 }
  expect estimate(request, plan) fails :zero_fewest

  spoiled = BleedRequest { channels: xy, controls: [control("X", [8000, F32.nan(), 4000])] }
  expect estimate(spoiled, plan) fails :missing_channel("Z")
}

test "a tube that sorting refuses is refused in its control's turn" {
  var spoiled = for_y
  spoiled.tube[5] = F32.nan()
  request = request_for([for_x, spoiled])
  expect estimate(request) fails :bad_tube(TubeProblem {
    dye: "Y",
    reason: :not_finite(Place { cell: 2, channel: 1 }),
  })

  expect estimate(BleedRequest { ..request, fewest: 3 }) fails :too_few_cells(Shortage {
    dye: "X",
    ..,
  })

  expect estimate(request_for([
    for_x,
    Control { ..spoiled, unstained: "Z" },
  ])) fails :unknown_population(ControlPopulation { dye: "Y", name: "Z" })
}

test "a shared tube that sorting refuses is refused in the turn of a control that uses it" {
  expect estimate(with_shared([for_x, for_y], [1])) == estimate(usual)

  request = with_shared([for_x, y_from_shared], [1])
  expect estimate(request) fails :bad_shared_tube(TubeProblem { dye: "Y", reason: :partial_cell })
  expect estimate(BleedRequest { ..request, fewest: 3 }) fails :too_few_cells(_)
  expect estimate(
    with_shared([for_x, Control { ..y_from_shared, tube: [1] }], [1])
  ) fails :bad_tube(_)
  expect estimate(
    with_shared([Control { ..x_from_shared, tube: [] }, for_y], [1])
  ) fails :bad_shared_tube(_)
}

test "populations that have a cell in common are refused, before their sizes are" {
  controls = [Control { ..for_x, stained: "all" }, for_y]
  expect estimate(BleedRequest { ..usual, controls, fewest: each(1, 100) }) fails :cell_in_common(
    "X"
  )
}

test "a mix-up comes after a later control's fault" {
  controls = [control("X", [800, 8000, 0]), control("Y", [8000, 2000, 0]), control("Z", [0, 0, 0])]
  expect estimate(request_for(controls, xyz), plan_on(xyz)) fails :too_few_cells(_)
}

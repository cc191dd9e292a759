// Cells that are at or above the detectors' top, which are left out of their groups.

import ../../src/controls { BleedRequest, Control, Shortage }
import ../../src/groups { Group }
import ../../src/plans { Channel, Plan }
import ../helpers { highest_reading, infinity }
import ./fixtures {
  control, estimate, for_x, for_y, request_for, tube_a, usual, widened, with_table, xy, xy_plan,
}

const off_scale: List<F32> = [10_000, 3000, 10_000, 4000, 10_000, 5000, 9000, 10_000]

test "cells at or above the top in any listed channel are left out" {
  request = request_for([Control { ..for_x, tube: tube_a + off_scale }, for_y])
  expect estimate(request).table.shares[..2] == [1, 2970.0 / 8980]
  expect estimate(BleedRequest { ..request, top: infinity }) == estimate(request)

  found = estimate(BleedRequest { ..request, top: each(10_000, 9999) })
  expect found.table.shares[..2] == [1, 0.25]
  expect found.controls[0].stained == Group { used: 3, left_out: 4, medians: [1020, 280] }
}

test "a channel that isn't listed leaves no cell out" {
  narrow = request_for([Control { ..for_x, tube: tube_a + off_scale }, for_y])
  controls = narrow.controls.map(control => Control { ..control, tube: widened(control.tube) })
  channels = [Channel { name: "Z" }] + xy_plan.channels
  expect estimate(BleedRequest { ..usual, controls, top: 10_000 }, Plan { ..xy_plan, channels })
    == estimate(BleedRequest { ..narrow, top: 10_000 })
}

test "it's the raw reading that's off the scale, and not the corrected value" {
  // The first of these is corrected to (9000, 2000), and the second to (10,500, -2000).
  request = request_for([Control { ..for_x, tube: tube_a + [10_000, 2000, 9500, -2000] }, for_y])
  found = estimate(BleedRequest { ..request, top: 10_000 }, with_table(xy_plan, xy, [1, 0, 0.5, 1]))
  expect found.controls[0].stained == Group { used: 4, left_out: 1, medians: [3020, 267.5] }
}

test "cells that are left out don't count toward the fewest" {
  expect estimate(BleedRequest { ..usual, top: 1020, fewest: 2 }) fails :too_few_cells(Shortage {
    dye: "X",
    role: :stained,
    population: "X+",
    used: 1,
  })

  expect estimate(BleedRequest { ..usual, top: -infinity }) fails :too_few_cells(Shortage {
    dye: "X",
    role: :stained,
    population: "X+",
    used: 0,
  })
}

test "a cell in common is refused even if it's off the scale" {
  control = Control { ..for_x, tube: [900, 0, 10_000, 600, 0, 600], unstained: "Y+" }
  expect estimate(BleedRequest {
    ..usual,
    controls: [control, for_y],
    top: 10_000,
  }) fails :cell_in_common("X")
}

// The rest try the top that README.md's example gives.
const readme: [u8] = embed "../../README.md"

fn top_in_readme() -> F32 {
  rest = readme.cut_bytes("request.top = ").1 else panic("the example sets a top")
  rest.cut(';').0.to_f32() else panic("the top is a number")
}

// X's tube has one unstained cell, and then these.
fn request_as_in_readme(x_stained: [F32]) -> BleedRequest {
  x = Control { dye: "X", tube: [0, 0] + x_stained, stained: "X+", unstained: "X-" }
  BleedRequest { ..request_for([x, control("Y", [800, 8000])]), top: top_in_readme() }
}

test "the example's top leaves out the cells at a detector's highest reading" {
  cells: List<F32> = [100_000, 25_000, highest_reading, 100_000, highest_reading, 100_000]
  found = estimate(request_as_in_readme(cells))
  expect found.table.shares == [1, 0.25, 0.1, 1]
  expect found.controls[0].stained == Group { used: 1, left_out: 2, medians: [100_000, 25_000] }
}

type Reading = Int where 500 <= it < 262_143

test "the example's top leaves out just the cells that a detector clips, in either channel" (
  cells: List<(Reading, Reading)>,
  clipped: List<(Reading, Bool)>,
) {
  on_scale: List<F32> =
    [highest_reading - 1, 0] + cells.flat_map(((x, y)) => [F32(x), F32(y) / 1000])
  at_top: List<F32> = clipped.flat_map(((other, is_x)) => {
    if is_x { [highest_reading, F32(other)] } else { [F32(other), highest_reading] }
  })

  found = estimate(request_as_in_readme(on_scale + at_top))
  stained = found.controls[0].stained
  expect stained.used == cells.size + 1 and stained.left_out == clipped.size
  expect found.table == estimate(request_as_in_readme(on_scale)).table
}

// What a new table takes from the plan's present one: rows that are kept, and every channel.

import random
import ../../gating { Sorter }
import ../../src/controls { BleedRequest, Control }
import ../../src/plans { BleedTable, Plan }
import ./fixtures {
  DyeCount, control, estimate, for_x, for_y, plan_on, request_for, some_of, tube_a, usual, widened,
  with_table, xy, xy_plan, xyz,
}

test "a channel with no control keeps its shares, by name" {
  found = estimate(request_for([for_x]), with_table(xy_plan, ["Y", "X"], [1.0005, 0.3, 0.2, 1]))
  expect found.table == BleedTable { channels: ["X", "Y"], shares: [1, 0.25, 0.3, 1.0005] }
  expect found.controls == estimate(usual).controls[..1]
}

test "a row is only kept from a table that lists all of the new one's channels" {
  present = each(xy_plan, with_table(xy_plan, ["Y"], [1]), with_table(xy_plan, ["X"], [1]))
  expect estimate(request_for([for_x]), present) fails :row_not_kept("Y")
  expect estimate(usual, present) succeeds
}

test "a new row that can't be told from a kept one is refused" {
  // The present table takes this dye for Y's, so it's Y's gates that find the stained cell.
  request = request_for([Control { ..for_y, dye: "X", tube: [0, 0, 4000, 1000] }])
  expect estimate(request, with_table(xy_plan, xy, [1, 0, 4, 1])) fails :singular_table
}

// Half of X's glow shows in Z.
const three_dyes: List<F64> = [1, 0.25, 0.5, 0, 1, 0, 0, 0, 1]

fn rerun_x(channels: [Text]) -> BleedTable {
  request = request_for([control("X", [8000, 2000, 4000])], channels)
  estimate(request, with_table(plan_on(xyz), xyz, three_dyes)).table
}

test "a request that drops a channel of the present table is refused" {
  expect rerun_x(["X", "Y"]) fails :missing_channel("Z")
  expect rerun_x(["X"]) fails :missing_channel("Y")
  expect rerun_x(["Z", "X", "Y"]).shares == [1, 0, 0, 0.5, 1, 0.25, 0, 0, 1]
}

test "a kept row loses its share in a channel only once that's taken out of the plan's table" {
  present = with_table(plan_on(["Z", "X", "Y"]), ["Y", "Z", "X"], [1, 0.4, 0.3, 0, 1, 0, 0.2, 0, 1])
  request = request_for([Control { ..for_x, tube: widened(tube_a) }])
  expect estimate(request, present) fails :missing_channel("Z")
  expect estimate(BleedRequest { ..request, channels: ["X", "Y", "Z"] }, present).table.shares
    == [1, 0.25, 0, 0.3, 1, 0.4, 0, 0, 1]

  bleed = BleedTable { channels: ["Y", "X"], shares: [1, 0.3, 0.2, 1] }
  expect estimate(request, Plan { ..present, bleed }).table.shares == [1, 0.25, 0.3, 1]
}

test "a channel that the present table doesn't have needn't be listed" {
  plan = with_table(plan_on(xyz), xy, [1, 0.1, 0, 1])
  expect estimate(request_for([control("X", [8000, 2000, 4000])]), plan).table.shares
    == [1, 0.25, 0, 1]
}

test "rerunning dyes that haven't changed corrects a cell as before, whatever is listed" (
  seed: u64,
  dye_count: DyeCount,
) {
  var rng = random.new(seed)
  dyes = List.filled_by(dye_count, dye => "{dye}")
  present = some_of(edit rng, dyes)
  var reading = Map<(Text, Text), F32>()
  for dye in dyes {
    for name in dyes {
      spill = if present.has(dye) and present.has(name) { 100 + rng.below(900) } else { 0 }
      reading[(dye, name)] = F32(if name == dye { 8000 } else { spill })
    }
  }

  shares = present.flat_map(dye => present.map(name => F64(reading[(dye, name)]) / 8000))
  plan = with_table(plan_on(dyes), present, shares)
  channels = some_of(edit rng, dyes)
  rerun = if channels.all(name => present.has(name)) {
    some_of(edit rng, channels)
  } else {
    channels
  }

  controls = rerun.map(dye => control(dye, dyes.map(name => reading[(dye, name)])))
  if present.first_where(name => not channels.has(name)) is some(missing) {
    expect estimate(request_for(controls, channels), plan) fails :missing_channel(missing)
    return
  }

  found = estimate(request_for(controls, channels), plan)
  cell = dyes.map(_ => F32(1000 + rng.below(9000)))
  before = Sorter.new(plan).correct(cell)
  for channel, after in Sorter.new(Plan { ..plan, bleed: found.table }).correct(cell) {
    expect (after[0] - before[channel][0]).abs() < 0.01
  }
}

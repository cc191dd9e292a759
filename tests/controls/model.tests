// Compares tables from control tubes with a plain version, and tries the rules that must hold.
//
// The plan's last channel says which cells are stained, so that the groups are known without gates.

import random { Rng }
import ../../gating { BleedEstimate, Sorter }
import ../../src/controls { BleedRequest, Control, ControlProblem }
import ../../src/groups { Group }
import ../../src/plans { BleedTable, Channel, Plan }
import ./fixtures { shuffled, some_of }
import ../helpers { infinity, range }

type DyeCount = Int where 1 <= it <= 5

// Dye i's channel is named "i". The plan's table and the request may list only some dyes, each in
// its own order, and the request may have controls for fewer.
data Experiment { plan: Plan, request: BleedRequest }

fn random_row(edit rng: Rng, dye: Int, dye_count: Size) -> List<F64> {
  List.filled_by(dye_count, i => if i == dye { 1 } else { (rng.float() - 0.3) / F64(dye_count) })
}

// Every second cell is stained. Readings are whole numbers, so that some tie or are at the top.
// At most a quarter of each group has a spike, so the dye always rises.
fn random_tube(edit rng: Rng, row: [F64], cell_count: Size) -> List<F32> {
  var readings = List<F32>()
  for cell in 0..cell_count {
    glow = F64(cell % 2 * (500 + rng.below(400)))
    for share in row {
      is_spike = cell % 8 >= 6 and rng.below(row.size) == 0
      readings.push(
        F32(
          if is_spike {
            F64(999 + rng.below(3))
          } else {
            (glow * share + 40 * rng.float() - 20).round()
          }
        )
      )
    }

    readings.push(F32(cell % 2))
  }

  readings
}

fn random_experiment(seed: u64, dye_count: Size, cell_count: Size) -> Experiment {
  var rng = random.new(seed)
  dyes = List.filled_by(dye_count, dye => "{dye}")
  channels = some_of(edit rng, dyes)
  rows = List.filled_by(channels.size, dye => random_row(edit rng, dye, channels.size))
  plan = Plan {
    channels: (dyes + ["mark"]).map(name => Channel { name, scale: :log(0.25) }),
    bleed: BleedTable { channels: shuffled(edit rng, channels), shares: rows.flat_map(row => row) },
    gates: [range("+", "all", "mark", 1, infinity), range("-", "all", "mark", -infinity, 1)],
  }

  controls = some_of(edit rng, channels).map(dye => {
    row = random_row(edit rng, number_of(dye), dye_count)
    tube = random_tube(edit rng, row, cell_count)
    Control { dye, tube, stained: "+", unstained: "-", uses_shared_tube: rng.below(2) == 0 }
  })

  shared_tube = random_tube(edit rng, List.filled(dye_count, 0.0), cell_count + 1)
  top: F32? = if rng.below(4) == 0 { none } else { 1000 }
  Experiment { plan, request: BleedRequest { channels, controls, shared_tube, top, fewest: 1 } }
}

fn number_of(dye: Str) -> Int { dye.to_int() else panic("a dye's name is its number") }

fn Experiment.run(self) -> BleedEstimate { Sorter.new(@plan).estimate_bleed(@request) }

fn Experiment.cells(self, tube: [F32]) -> List<List<F32>> {
  tube.chunks(@plan.channels.size).map(cell => copy cell)
}

fn Experiment.is_on_scale(self, cell: [F32]) -> Bool {
  top = @request.top else return true
  not @request.channels.any(name => cell[number_of(name)] >= top)
}

fn Experiment.plain_group(self, tube: [F32], mark: F32) -> Group {
  members = @cells(tube).filter(cell => cell.last() == mark)
  used = members.filter(cell => @is_on_scale(cell))
  medians = @request.channels.map(name => {
    in_order = used.map(cell => F64(cell[number_of(name)])).sorted()
    n = in_order.size
    if n % 2 == 1 { in_order[n / 2] } else { (in_order[n / 2 - 1] + in_order[n / 2]) / 2 }
  })

  Group { used: used.size, left_out: members.size - used.size, medians }
}

fn shares_by_name(table: BleedTable) -> Map<(Text, Text), F64> {
  n = table.channels.size
  Map.of_pairs(
    List.filled_by(n * n, i => ((table.channels[i / n], table.channels[i % n]), table.shares[i]))
  )
}

fn compare(experiment: Experiment) {
  request = experiment.request
  found = experiment.run()
  expect found.table.channels == request.channels
  expect found.controls.map(each => each.dye) == request.controls.map(each => each.dye)

  var wanted = shares_by_name(experiment.plan.bleed)
  for i, control in request.controls {
    blank = if control.uses_shared_tube { request.shared_tube else [] } else { control.tube }
    (stained, unstained) =
      (experiment.plain_group(control.tube, 1), experiment.plain_group(blank, 0))
    expect found.controls[i].stained == stained and found.controls[i].unstained == unstained

    var rises = Map<Text, F64>()
    for j, name in request.channels { rises[name] = stained.medians[j] - unstained.medians[j] }
    for name, rise in rises { wanted[(control.dye, name)] = rise / rises[control.dye] }
  }

  for pair, share in shares_by_name(found.table) { expect share == wanted[pair] }
}

test "small tubes agree with the plain version" (seed: u64, dye_count: DyeCount, more: u8) {
  compare(random_experiment(seed, dye_count, 20 + more % 100))
}

test "tubes of several tiles agree with the plain version" {
  compare(random_experiment(u64(each(0..4)), 3, 9000))
}

test "a plan takes the new table, which corrects each control's rises to its own dye" (
  seed: u64,
  dye_count: DyeCount,
) {
  experiment = random_experiment(seed, dye_count, 30)
  found = experiment.run()
  sorter = Sorter.new(Plan { ..experiment.plan, bleed: found.table })
  for control in found.controls {
    var rises = List.filled(dye_count + 1, F32(0))
    for i, name in found.table.channels {
      rises[number_of(name)] = F32(control.stained.medians[i] - control.unstained.medians[i])
    }

    for channel, column in sorter.correct(rises) {
      wanted = if channel == number_of(control.dye) { rises[channel] } else { 0 }
      expect (column[0] - wanted).abs() < 0.001
    }
  }
}

// Returns just the cells that are on the scale, in another order.
fn Experiment.rearranged(self, edit rng: Rng, tube: [F32]) -> List<F32> {
  var cells = @cells(tube).filter(cell => @is_on_scale(cell))
  rng.shuffle(edit cells)
  cells.flat_map(cell => cell)
}

test "a row doesn't depend on the cells' order, those left out or the other controls" (
  seed: u64,
  dye_count: DyeCount,
) {
  var rng = random.new(seed)
  experiment = random_experiment(seed, dye_count, 30)
  (request, together) = (experiment.request, experiment.run().table)
  shared_tube = experiment.rearranged(edit rng, request.shared_tube else [])
  for control in request.controls {
    controls = [Control { ..control, tube: experiment.rearranged(edit rng, control.tube) }]
    alone = Experiment { ..experiment, request: BleedRequest { ..request, controls, shared_tube } }
    for (dye, channel), share in shares_by_name(alone.run().table) {
      if dye == control.dye {
        expect share.bits() == shares_by_name(together)[(dye, channel)].bits()
      }
    }
  }
}

// Near to these, a share is huge or tiny, or two dyes can hardly be told apart.
const extremes: List<F32> = [0, 1e-45, 1e-20, 1, 1.0000001, 1.000001, -1, 3, 1e20, 3e38, -3e38]

type Extreme = Int where 0 <= it < extremes.size

test "with extreme readings, any table that's given is one that a plan takes" (
  picks: [Extreme; 6],
) {
  var experiment = random_experiment(0, 2, 2)
  experiment.plan.bleed = BleedTable {}
  values = picks.map(pick => extremes[pick])
  controls = List.filled_by(2, dye => Control {
    dye: "{dye}",
    tube: [-values[4].abs(), -values[5].abs(), 0, values[2 * dye], values[2 * dye + 1], 1],
    stained: "+",
    unstained: "-",
  })

  request = BleedRequest { channels: ["0", "1"], controls, fewest: 1 }
  rises = List.filled_by(4, i => F64(values[i]) + F64(values[4 + i % 2].abs()))
  shares = [1, rises[1] / rises[0], rises[2] / rises[3], 1]
  is_mixed_up = shares[1] * shares[2] >= 0.9
  found = Sorter.new(experiment.plan).estimate_bleed(request) catch ControlProblem(problem) {
    if problem is :mixed_up_tubes(_) {
      bleed = BleedTable { channels: request.channels, shares }
      expect is_mixed_up
      expect Sorter.new(Plan { ..experiment.plan, bleed }) succeeds
    } else {
      expect problem is :no_rise(_) | :singular_table
    }

    return
  }

  expect not is_mixed_up
  expect Sorter.new(Plan { ..experiment.plan, bleed: found.table }) succeeds
}

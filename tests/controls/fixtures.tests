// The plans, tubes and requests that the tests of control tubes share.

import random { Rng }
import ../../gating { BleedEstimate, Sorter }
import ../../src/controls { BleedRequest, Control }
import ../../src/plans { BleedTable, Channel, Plan }
import ../helpers { infinity, range }

pub const xy: List<Text> = ["X", "Y"]
pub const xyz: List<Text> = ["X", "Y", "Z"]

// Each channel has a + and a - gate, which meet at 500.
pub fn plan_on(names: [Text]) -> Plan {
  gates = names.flat_map(name => [
    range("{name}+", "all", name, 500, infinity),
    range("{name}-", "all", name, -infinity, 500),
  ])

  Plan { channels: names.map(name => Channel { name }), gates }
}

pub const xy_plan = plan_on(xy)

pub fn with_table(plan: Plan, channels: [Text], shares: [F64]) -> Plan {
  Plan { ..plan, bleed: BleedTable { channels, shares } }
}

// The tube has one cell that reads 0 in every channel, and one that's stained.
pub fn control(dye: Str, cell: [F32]) -> Control {
  tube = List.filled(cell.size, F32(0)) + cell
  Control { dye, tube, stained: "{dye}+", unstained: "{dye}-" }
}

// The request has no top, and trusts a group of one cell.
pub fn request_for(controls: [Control], channels: [Text] = xy) -> BleedRequest {
  BleedRequest { channels, controls, fewest: 1 }
}

pub fn estimate(request: BleedRequest, plan: Plan = xy_plan) -> BleedEstimate {
  sorter = Sorter.new(plan) catch problem { panic("{problem}") }
  sorter.estimate_bleed(request)
}

// Together, these two tubes give the table [1, 0.25, 0.1, 1].
pub const tube_a: List<F32> = [10, 20, 30, 40, 920, 255, 1020, 280, 5020, 1280]
const tube_b: List<F32> = [20, 30, 120, 1030, 320, 3030]

pub const for_x = Control { dye: "X", tube: tube_a, stained: "X+", unstained: "X-" }
pub const for_y = Control { dye: "Y", tube: tube_b, stained: "Y+", unstained: "Y-" }
pub const usual = request_for([for_x, for_y])

// These take their unstained groups from the shared tube.
pub const x_from_shared = Control { ..for_x, unstained: "all", uses_shared_tube: true }
pub const y_from_shared = Control { ..for_y, uses_shared_tube: true }

pub fn with_shared(controls: [Control], readings: [F32]) -> BleedRequest {
  BleedRequest { ..usual, controls, shared_tube: copy readings }
}

// Gives each cell a first reading of 20,000.
pub fn widened(tube: [F32]) -> List<F32> { tube.chunks(2).list().flat_map(cell => [20_000] + cell) }

pub type DyeCount = Int where 2 <= it <= 6

pub fn shuffled(edit rng: Rng, names: [Text]) -> List<Text> {
  var mixed = copy names
  rng.shuffle(edit mixed)
  mixed
}

// At least one of the names, in any order.
pub fn some_of(edit rng: Rng, names: [Text]) -> List<Text> {
  shuffled(edit rng, names).split_off(rng.below(names.size))
}

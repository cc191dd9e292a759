// The plans, tubes and requests that the tests of control tubes share.

import random { Rng }
import ../gating { BleedEstimate, Sorter }
import ../src/controls { BleedRequest, Control }
import ../src/plans { BleedTable, Channel, Plan }
import ./helpers { infinity, range }

pub const xy: List<Text> = ["X", "Y"]
pub const xyz: List<Text> = ["X", "Y", "Z"]

// Each channel has a + and a - gate, which meet at 500.
pub fn plan_on(names: [Text]) -> Plan {
  gates = names.flat_map(name => [
    range("{name}+", "all", name, 500, infinity),
    range("{name}-", "all", name, -infinity, 500),
  ])

  Plan { channels: names.map(name => Channel { name }), gates }
}

pub const xy_plan = plan_on(xy)

pub fn with_table(plan: Plan, channels: [Text], shares: [F64]) -> Plan {
  Plan { ..plan, bleed: BleedTable { channels, shares } }
}

// The tube has one cell that reads 0 in every channel, and one that's stained.
pub fn control(dye: Str, cell: [F32]) -> Control {
  tube = List.filled(cell.size, F32(0)) + cell
  Control { dye, tube, stained: "{dye}+", unstained: "{dye}-" }
}

// The request has no top, and trusts a group of one cell.
pub fn request_for(controls: [Control], channels: [Text] = xy) -> BleedRequest {
  BleedRequest { channels, controls, fewest: 1 }
}

pub fn estimate(request: BleedRequest, plan: Plan = xy_plan) -> BleedEstimate {
  sorter = Sorter.new(plan) catch problem { panic("{problem}") }
  sorter.estimate_bleed(request)
}

pub fn shuffled(edit rng: Rng, names: [Text]) -> List<Text> {
  var mixed = copy names
  rng.shuffle(edit mixed)
  mixed
}

// At least one of the names, in any order.
pub fn some_of(edit rng: Rng, names: [Text]) -> List<Text> {
  shuffled(edit rng, names).split_off(rng.below(names.size))
}

// What a caller gives to have a bleed table worked out from control tubes, and why it's refused.

import ./batches { BatchProblem }
import ./plans { BleedTable }
import ./steps { Step }

// Two dyes' shares in each other's channels have to multiply to less than this. One dye's tube run
// for both gives about 1, and swapped tubes give the reciprocal of the true product.
pub const mix_up_limit = 0.9

// A tube that's stained with one dye, which is named for its own channel. The tube has the readings
// of a batch, and `stained` and `unstained` name two of the plan's populations.
pub data Control {
  dye: Text,
  tube: List<F32>,
  stained: Text,
  unstained: Text,
  // Whether the unstained population is taken from the request's shared tube, and not from `tube`.
  uses_shared_tube: Bool = false,
}

pub data BleedRequest {
  // The new table's channels, in order, which must include all those of the plan's present table.
  // One that has no control keeps its shares from that table, which then has to list all of them.
  channels: List<Text>,
  controls: List<Control>,
  // The readings of an unstained tube. It's only looked at if a control uses it.
  shared_tube: List<F32>? = none,
  // The highest reading that a detector gives, such as 262143 where a file's range is 262144. A
  // cell with a raw reading at or above it, in any of those channels, is left out of its group.
  top: F32? = none,
  // A group that has fewer cells left than this is refused.
  fewest: u64 = 100,
}

// The readings that a control's unstained group comes from.
pub spec fn BleedRequest.unstained_tube(self, control: Control) -> [F32] {
  if control.uses_shared_tube { @shared_tube else [] } else { control.tube }
}

// A population that a dye's control names.
pub data ControlPopulation { dye: Text, name: Text }

// Why sorting refuses a tube that a dye's control uses.
pub data TubeProblem { dye: Text, reason: BatchProblem }

pub type Role = stained | unstained

// A group that has too few cells left.
pub data Shortage { dye: Text, role: Role, population: Text, used: Int }

// Two dyes, in the new table's order.
pub data DyePair { first: Text, second: Text }

// Why a request was refused. A Text is the name of the channel or dye at fault. A new kind goes
// last, so that the others keep their numbers in C.
pub type ControlProblem =
  | no_controls
  | unknown_channel(Text)
  | unknown_population(ControlPopulation)
  | duplicate_channel(Text)
  | unlisted_dye(Text)
  | duplicate_control(Text)
  | row_not_kept(Text)
  | no_shared_tube(Text)
  | nan_top
  | zero_fewest
  | bad_tube(TubeProblem)
  | bad_shared_tube(TubeProblem)
  | cell_in_common(Text)
  | too_few_cells(Shortage)
  | no_rise(Text)
  | singular_table
  | mixed_up_tubes(DyePair)
  | missing_channel(Text)

ControlProblem is Shown {
  fn text(self) -> Text {
    match self {
      :no_controls => "the request has no controls"
      :unknown_channel(name) => "the request uses '{name}', which isn't a channel"
      :unknown_population(use) =>
        "the control for '{use.dye}' uses '{use.name}', which isn't a population"
      :duplicate_channel(name) => "channel '{name}' is listed twice"
      :unlisted_dye(dye) => "'{dye}' has a control, but isn't one of the new table's channels"
      :duplicate_control(dye) => "'{dye}' has two controls"
      :row_not_kept(dye) =>
        "'{dye}' has no control, and its row can't be kept unless the plan's table lists all of "
          + "the new table's channels"
      :no_shared_tube(dye) => "the control for '{dye}' uses the shared tube, but none was given"
      :nan_top => "the detectors' top reading is NaN"
      :zero_fewest => "the fewest cells to trust in a group must be at least 1"
      :bad_tube(tube) => "the tube for '{tube.dye}' can't be sorted: {tube.reason}"
      :bad_shared_tube(tube) =>
        "the shared tube, which the control for '{tube.dye}' uses, can't be sorted: {tube.reason}"
      :cell_in_common(dye) =>
        "the stained and unstained populations for '{dye}' have a cell in common"
      :too_few_cells(group) =>
        "the {group.role.name} group for '{group.dye}', '{group.population}', has too few cells "
          + "left to trust: {group.used}"
      :no_rise(dye) =>
        "the stained group for '{dye}' is no brighter in that channel than the unstained group"
      :singular_table => "the new table can't be inverted, so its dyes can't be told apart"
      :mixed_up_tubes(dyes) =>
        "the tubes for '{dyes.first}' and '{dyes.second}' may be mixed up, since those dyes' "
          + "shares in each other's channels multiply to {mix_up_limit} or more"
      :missing_channel(name) =>
        "the request doesn't list '{name}', which is in the plan's present table"
    }
  }
}

// Refuses a request for any fault that shows without its readings. Each kind of fault is looked for
// in the whole request before the next is, since callers are promised that order.
pub fn BleedRequest.check(self, numbers: Map<Text, Size>, gates: [Step], present: BleedTable)
    fails ControlProblem {
  claim if succeeds {
    plans.are_distinct(@channels) and plans.are_distinct(@controls.map(each => each.dye))
  }

  claim if succeeds {
    every name in @channels { numbers.has(name) }
  }

  claim if succeeds { @fewest > 0 and not (@top is some(top) and top.is_nan()) }
  claim if succeeds {
    every name in present.channels { @channels.has(name) }
  }

  dyes = @controls.map(control => control.dye)
  if dyes.is_empty() { fail :no_controls }
  for name in @channels + dyes {
    if not numbers.has(name) { fail :unknown_channel(name) }
  }

  for control in @controls {
    for name in [control.stained, control.unstained] {
      if not steps.has_population(gates, name) {
        fail :unknown_population(ControlPopulation { dye: control.dye, name })
      }
    }
  }

  if first_repeat(@channels) is some(name) { fail :duplicate_channel(name) }
  if first_missing(dyes, @channels) is some(dye) { fail :unlisted_dye(dye) }
  if first_repeat(dyes) is some(dye) { fail :duplicate_control(dye) }
  can_keep_rows = first_missing(@channels, present.channels) is none
  if not can_keep_rows and first_missing(@channels, dyes) is some(dye) { fail :row_not_kept(dye) }
  if @shared_tube is none
      and @controls.first_where(each => each.uses_shared_tube) is some(control) {
    fail :no_shared_tube(control.dye)
  }

  if @top is some(top) and top.is_nan() { fail :nan_top }
  if @fewest == 0 { fail :zero_fewest }
  if first_missing(present.channels, @channels) is some(name) { fail :missing_channel(name) }
}

fn first_repeat(names: [Text]) -> Text? {
  claim (result is none) == plans.are_distinct(names)

  for i, name in names {
    if names[..i].has(name) { return name }
  }

  none
}

fn first_missing(names: [Text], among: [Text]) -> Text? {
  names.first_where(name => not among.has(name))
}

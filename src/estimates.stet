// Works out a bleed table from control tubes. The terms in its claims are in estimate_specs.stet.

part of gating

// What one control's row was worked out from.
pub data ControlGroups { dye: Text, stained: Group, unstained: Group }

// A new table, and each control's groups in the order that the controls were given.
pub data BleedEstimate { table: BleedTable, controls: List<ControlGroups> }

// A tube's populations, without their medians, and its readings as they were before any correction.
type SortedTube { tree: List<Population>, raw: Batch }

// What controls take from the shared tube, which is sorted once, however many of them use it.
type SharedTube =
  // No control uses it, so it wasn't looked at.
  | unused
  // The groups that controls ask for, by their populations' names.
  | sorted(Map<Text, Group>)
  // The refusal is kept until the first control that uses the tube has its turn.
  | refused(BatchProblem)

// Works out a new bleed table from control tubes. Their cells are sorted with this plan's table and
// scales, but the shares come from raw readings.
export fn Sorter.estimate_bleed(self, request: BleedRequest) -> BleedEstimate fails ControlProblem {
  claim if succeeds { Correction.new(result.table, @numbers) succeeds }
  claim if succeeds { @has_true_groups(result.controls, request) }
  claim if succeeds {
    result.table.channels == request.channels and result.has_true_rows(@table)
  }

  claim if succeeds { result.tells_dyes_apart() }
  claim if succeeds {
    every name in @table.channels { result.table.channels.has(name) }
  }

  request.check(@numbers, @steps, @table)
  places = request.channels.map(name => @numbers[name])
  shared_tube = @sort_shared_tube(request, places)
  measured = request.controls.map(control => @measure(control, request, places, shared_tube))
  estimate = BleedEstimate.of(request.channels, measured, @table)

  // It's a plan's own check that decides, so that a plan will take any table that's returned.
  _ = Correction.new(estimate.table, @numbers) catch problem {
    if problem is :singular_bleed_table { fail ControlProblem.singular_table }
    panic("a table that was worked out has no other fault")
  }

  if estimate.first_mix_up() is some(dyes) { fail :mixed_up_tubes(dyes) }
  estimate
}

// Returns a control's groups, if a row can be made from them. `places` says where each of the
// request's channels is among a cell's readings.
fn Sorter.measure(
  self,
  control: Control,
  request: BleedRequest,
  places: [Size],
  shared_tube: SharedTube,
) -> ControlGroups fails ControlProblem {
  proved require places == @places(request)
  proved require every channel in request.channels { @numbers.has(channel) }

  claim if succeeds and @is_cached(shared_tube, request) {
    @are_groups_of(result, control, request)
  }

  claim if succeeds { result.dye == control.dye }
  claim if succeeds {
    request.channels.find(control.dye) is some(own) and result.rise_at(own) > 0
  }

  dye = control.dye
  tube = @sort_tube(control.tube) catch reason { fail :bad_tube(TubeProblem { dye, reason }) }
  unstained = if control.uses_shared_tube {
    shared_tube.group_for(control)
  } else {
    tube.check_no_cell_in_common(control)
    tube.group(control.unstained, places, request.top)
  }

  stained = tube.group(control.stained, places, request.top)
  check_size(stained, request.fewest, dye, :stained, control.stained)
  check_size(unstained, request.fewest, dye, :unstained, control.unstained)

  measured = ControlGroups { dye, stained, unstained }
  measured.check_rise(request.channels)
  measured
}

fn Sorter.sort_tube(self, readings: [F32]) -> SortedTube fails BatchProblem {
  claim if succeeds { result.raw.is_uncorrected(readings, @curves.size) }
  claim if succeeds {
    if @sort(readings) returns sorted { trees.has_same_cells(sorted, result.tree) }
  }

  tree = trees.grow(@steps, Batch.new(readings, @curves.size, @correction), @curves)
  SortedTube { tree, raw: Batch.new(readings, @curves.size, bleed.no_correction()) }
}

fn SortedTube.members(self, population: Str) -> [u64] {
  at = @tree.find_where(each => each.name == population) else panic("the plan has the population")
  @tree[at].members
}

fn SortedTube.group(self, population: Str, places: [Size], top: F32?) -> Group {
  Group.of(@members(population), @raw, places, top)
}

fn SortedTube.check_no_cell_in_common(self, control: Control) fails ControlProblem {
  common = cell_sets.intersection(@members(control.stained), @members(control.unstained))
  if cell_sets.count(common) > 0 { fail :cell_in_common(control.dye) }
}

fn Sorter.sort_shared_tube(self, request: BleedRequest, places: [Size]) -> SharedTube {
  proved require places == @places(request)
  proved require every channel in request.channels { @numbers.has(channel) }

  claim @is_cached(result, request)

  if not request.controls.any(control => control.uses_shared_tube) { return :unused }

  readings = request.shared_tube else panic("a shared tube that's needed was given")
  tube = @sort_tube(readings) catch reason { return :refused(reason) }
  var by_name = Map<Text, Group>()
  for control in request.controls {
    name = control.unstained
    if control.uses_shared_tube and not by_name.has(name) {
      by_name[name] = tube.group(name, places, request.top)
    }
  }

  :sorted(by_name)
}

// Returns the unstained group of a control that uses the shared tube.
fn SharedTube.group_for(self, control: Control) -> Group fails ControlProblem {
  match self {
    :sorted(by_name) => by_name[control.unstained]
    :refused(reason) => fail :bad_shared_tube(TubeProblem { dye: control.dye, reason })
    :unused => panic("a shared tube that a control uses was looked at")
  }
}

fn check_size(group: Group, fewest: u64, dye: Str, role: Role, population: Str)
    fails ControlProblem {
  if u64(group.used) < fewest {
    fail :too_few_cells(Shortage { dye, role, population, used: group.used })
  }
}

// The rise in the dye's own channel is what its row is divided by.
fn ControlGroups.check_rise(self, channels: [Text]) fails ControlProblem {
  own = channels.find(@dye) else panic("each dye is listed")
  if not (@rise(own) > 0) { fail :no_rise(@dye) }
}

// Columns are counted in the new table's order.
fn ControlGroups.rise(self, column: Size) -> F64 {
  @stained.medians[column] - @unstained.medians[column]
}

fn BleedEstimate.of(
  channels: [Text],
  take measured: List<ControlGroups>,
  present: BleedTable,
) -> BleedEstimate {
  proved require plans.are_distinct(channels), plans.are_distinct(measured.map(each => each.dye))
  proved require every found in measured {
    channels.find(found.dye) is some(own) and found.rise_at(own) > 0
  }

  claim result.table.channels == channels and identical(result.controls, old measured)
  claim result.has_true_rows(present)

  rows = List.filled_by(channels.size, own => row_of(own, channels, measured, present))
  table = BleedTable { channels, shares: rows.flat_map(row => row) }
  proof rows_are_joined(rows, channels.size)
  prove every i, row in rows {
    every j, share in row { identical(table.share_at(i, j), share) }
  }

  BleedEstimate { table, controls: measured }
}

// Returns the shares of the dye whose channel is at `own` in the new table.
fn row_of(
  own: Size,
  channels: [Text],
  measured: [ControlGroups],
  present: BleedTable,
) -> List<F64> {
  claim result.size == channels.size
  claim every j, share in result {
    identical(share, match measured.first_where(each => each.dye == channels[own]) {
      some(found) => found.rise_at(j) / found.rise_at(own)
      none => present.share_at(
        place_of(present.channels, channels[own]),
        place_of(present.channels, channels[j]),
      )
    })
  }

  dye = channels[own]
  found = measured.first_where(each => each.dye == dye)
    else return channels.map(channel => present.share(dye, channel))
  List.filled_by(channels.size, column => found.rise(column) / found.rise(own))
}

// Returns the first pair of dyes, in the table's order, whose tubes look mixed up. Two rows that
// were both kept came from no tubes, so they aren't compared.
fn BleedEstimate.first_mix_up(self) -> DyePair? {
  claim (result is none) == @tells_dyes_apart()

  dyes = @table.channels
  is_new = dyes.map(dye => @controls.any(found => found.dye == dye))
  for i in 0..dyes.size {
    for j in i + 1..dyes.size {
      if (is_new[i] or is_new[j]) and look_mixed_up(@table, i, j) {
        return DyePair { first: dyes[i], second: dyes[j] }
      }
    }
  }

  none
}

fn look_mixed_up(table: BleedTable, dye: Size, other: Size) -> Bool {
  not (table.row(dye)[other] * table.row(other)[dye] < controls.mix_up_limit)
}

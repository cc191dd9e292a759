// Works out a bleed table from control tubes. The terms in its claims are in estimate_specs.stet.

part of gating

// What one control's row was worked out from.
pub data ControlGroups { dye: Text, stained: Group, unstained: Group }

// A new table, and each control's groups in the order that the controls were given.
pub data BleedEstimate { table: BleedTable, controls: List<ControlGroups> }

// A tube's populations, without their medians, and its readings as they were before any correction.
type SortedTube { tree: List<Population>, raw: Batch }

// The groups that controls take from the shared tube, by population. They're found once, however
// many controls use them. A refusal is kept until the first of those controls has its turn.
type SharedTube = sorted(Map<Text, Group>) | refused(BatchProblem)

// Works out a new bleed table from control tubes. Their cells are sorted with this plan's table and
// scales, but the shares come from raw readings.
export fn Sorter.estimate_bleed(self, request: BleedRequest) -> BleedEstimate fails ControlProblem {
  claim if succeeds { Correction.new(result.table, @numbers) succeeds }
  claim if succeeds { @has_true_groups(result.controls, request) }
  claim if succeeds {
    result.table.channels == request.channels and result.has_true_rows(@table)
  }

  claim if succeeds { result.tells_dyes_apart() }
  claim if succeeds {
    every name in @table.channels { result.table.channels.has(name) }
  }

  request.check(@numbers, @steps, @table)
  channels = request.channels.map(name => @numbers[name])
  shared_tube = @sort_shared_tube(request, channels)
  measured = request.controls.map(control => @measure(control, request, channels, shared_tube))
  estimate = BleedEstimate.of(request.channels, measured, @table)

  // It's a plan's own check that decides, so that a plan will take any table that's returned.
  _ = Correction.new(estimate.table, @numbers) catch problem {
    if problem is :singular_bleed_table { fail ControlProblem.singular_table }
    panic("a table that was worked out has no other fault")
  }

  if estimate.first_mix_up() is some(dyes) { fail :mixed_up_tubes(dyes) }
  estimate
}

// One dye's tube run for two gives shares that multiply to about 1, and swapped tubes give the
// reciprocal of the true product.
fn BleedEstimate.first_mix_up(self) -> DyePair? {
  claim (result is none) == @tells_dyes_apart()

  dyes = @table.channels
  n = dyes.size
  is_new = dyes.map(dye => @controls.any(found => found.dye == dye))
  for i in 0..n {
    for j in i + 1..n {
      product = @table.shares[i * n + j] * @table.shares[j * n + i]
      if (is_new[i] or is_new[j]) and not (product < 0.9) {
        return DyePair { first: dyes[i], second: dyes[j] }
      }
    }
  }

  none
}

fn BleedEstimate.of(
  channels: [Text],
  take measured: List<ControlGroups>,
  present: BleedTable,
) -> BleedEstimate {
  proved require plans.are_distinct(channels), plans.are_distinct(measured.map(each => each.dye))
  proved require every found in measured {
    channels.find(found.dye) is some(own) and found.rise_at(own) > 0
  }

  claim result.table.channels == channels and identical(result.controls, old measured)
  claim result.has_true_rows(present)

  rows = List.filled_by(channels.size, own => row_of(own, channels, measured, present))
  table = BleedTable { channels, shares: rows.flat_map(row => row) }
  proof rows_are_joined(rows, channels.size)
  prove every i, row in rows {
    every j, share in row { identical(table.share_at(i, j), share) }
  }

  BleedEstimate { table, controls: measured }
}

// Returns the shares of the dye whose channel is at `own` in the new table.
fn row_of(
  own: Size,
  channels: [Text],
  measured: [ControlGroups],
  present: BleedTable,
) -> List<F64> {
  claim result.size == channels.size
  claim every j, share in result {
    identical(share, match measured.first_where(each => each.dye == channels[own]) {
      some(found) => found.rise_at(j) / found.rise_at(own)
      none => present.share_at(
        place_of(present.channels, channels[own]),
        place_of(present.channels, channels[j]),
      )
    })
  }

  dye = channels[own]
  found = measured.first_where(each => each.dye == dye)
    else return channels.map(channel => present.share(dye, channel))
  List.filled_by(channels.size, channel => found.rise(channel) / found.rise(own))
}

// Returns a control's groups, if a row can be made from them. `channels` has the positions of the
// request's channels among a cell's readings.
fn Sorter.measure(
  self,
  control: Control,
  request: BleedRequest,
  channels: [Size],
  shared_tube: SharedTube,
) -> ControlGroups fails ControlProblem {
  proved require channels == @places(request)
  proved require every channel in request.channels { @numbers.has(channel) }

  claim if succeeds and @is_cached(shared_tube, request) {
    @are_groups_of(result, control, request)
  }

  claim if succeeds { result.dye == control.dye }
  claim if succeeds {
    request.channels.find(control.dye) is some(own) and result.rise_at(own) > 0
  }

  dye = control.dye
  tube = @sort_tube(control.tube) catch reason { fail :bad_tube(TubeProblem { dye, reason }) }
  unstained = if control.uses_shared_tube {
    match shared_tube {
      :sorted(by_name) => by_name[control.unstained]
      :refused(reason) => fail :bad_shared_tube(TubeProblem { dye, reason })
    }
  } else {
    common = cell_sets.intersection(tube.members(control.stained), tube.members(control.unstained))
    if cell_sets.count(common) > 0 { fail :cell_in_common(dye) }
    Group.of(tube.members(control.unstained), tube.raw, channels, request.top)
  }

  stained = Group.of(tube.members(control.stained), tube.raw, channels, request.top)
  check_size(stained, request.fewest, dye, :stained, control.stained)
  check_size(unstained, request.fewest, dye, :unstained, control.unstained)

  measured = ControlGroups { dye, stained, unstained }
  own = request.channels.find(dye) else panic("each dye is listed")
  if not (measured.rise(own) > 0) { fail :no_rise(dye) }
  measured
}

fn check_size(group: Group, fewest: u64, dye: Str, role: Role, population: Str)
    fails ControlProblem {
  if u64(group.used) < fewest {
    fail :too_few_cells(Shortage { dye, role, population, used: group.used })
  }
}

fn Sorter.sort_shared_tube(self, request: BleedRequest, channels: [Size]) -> SharedTube {
  proved require channels == @places(request)
  proved require every channel in request.channels { @numbers.has(channel) }

  claim @is_cached(result, request)

  var by_name = Map<Text, Group>()
  if not request.controls.any(control => control.uses_shared_tube) { return :sorted(by_name) }

  readings = request.shared_tube else panic("a shared tube that's needed was given")
  tube = @sort_tube(readings) catch reason { return :refused(reason) }
  for control in request.controls {
    name = control.unstained
    if control.uses_shared_tube and not by_name.has(name) {
      by_name[name] = Group.of(tube.members(name), tube.raw, channels, request.top)
    }
  }

  :sorted(by_name)
}

fn Sorter.sort_tube(self, readings: [F32]) -> SortedTube fails BatchProblem {
  claim if succeeds { result.raw.is_uncorrected(readings, @curves.size) }
  claim if succeeds {
    if @sort(readings) returns sorted { trees.has_same_cells(sorted, result.tree) }
  }

  tree = trees.grow(@steps, Batch.new(readings, @curves.size, @correction), @curves)
  SortedTube { tree, raw: Batch.new(readings, @curves.size, bleed.no_correction()) }
}

fn SortedTube.members(self, name: Str) -> [u64] {
  at = @tree.find_where(each => each.name == name) else panic("the plan has the population")
  @tree[at].members
}

// Channels are counted in the new table's order.
fn ControlGroups.rise(self, channel: Size) -> F64 {
  @stained.medians[channel] - @unstained.medians[channel]
}

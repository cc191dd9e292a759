// The terms that the claims in estimates.stet use. None of this runs, and it's written apart from
// the code that it checks, so that one slip can't change both.

part of gating

// Each control gives its dye's row, and the other rows are the present table's, by name.
spec fn BleedEstimate.has_true_rows(self, present: BleedTable) -> Bool {
  names = @table.channels
  @table.shares.size == names.size * names.size
    and (every found in @controls { names.has(found.dye) })
    and every i, dye in names {
      every j, channel in names {
        share = @table.share_at(i, j)
        (every found in @controls {
          if found.dye == dye {
            found.rise_at(i) > 0 and identical(share, found.rise_at(j) / found.rise_at(i))
          }
        })
          and if not @controls.any(found => found.dye == dye) {
            identical(
              share,
              present.share_at(
                place_of(present.channels, dye),
                place_of(present.channels, channel),
              ),
            )
          }
      }
    }
}

// Two dyes' shares in each other's channels multiply to less than 0.9, unless both rows were kept.
spec fn BleedEstimate.tells_dyes_apart(self) -> Bool {
  every i, dye in @table.channels {
    every j, other in @table.channels {
      if i < j and @controls.any(found => found.dye == dye or found.dye == other) {
        @table.share_at(i, j) * @table.share_at(j, i) < 0.9
      }
    }
  }
}

spec fn ControlGroups.rise_at(self, channel: Int) -> F64 {
  (@stained.medians.get(channel) else F64.nan()) - (@unstained.medians.get(channel) else F64.nan())
}

// The group is made from the population that has this name, in this tube.
spec fn Sorter.is_group(
  self,
  group: Group,
  readings: [F32],
  name: Text,
  request: BleedRequest,
) -> Bool {
  opaque

  // The first question also says that the call doesn't panic.
  @sort_tube(readings) returns _
    and @sort_tube(readings) returns tube
    and tube.tree.find_where(each => each.name == name) is some(at)
    and (every channel in request.channels { @numbers.has(channel) })
    and group.describes(tube.tree[at].members, tube.raw, @places(request), request.top)
}

// Where each of the request's channels is among a cell's readings.
spec fn Sorter.places(self, request: BleedRequest) -> [Size] {
  request.channels.map(name => @numbers.get(name) else 0)
}

spec fn Sorter.are_groups_of(
  self,
  found: ControlGroups,
  control: Control,
  request: BleedRequest,
) -> Bool {
  found.dye == control.dye
    and @is_group(found.stained, control.tube, control.stained, request)
    and @is_group(found.unstained, request.unstained_tube(control), control.unstained, request)
    and found.stained.used >= request.fewest
    and found.unstained.used >= request.fewest
}

spec fn Sorter.has_true_groups(self, found: [ControlGroups], request: BleedRequest) -> Bool {
  found.size == request.controls.size
    and every i, control in request.controls { @are_groups_of(found[i], control, request) }
}

// The cache has what sorting the shared tube again would give.
spec fn Sorter.is_cached(self, shared_tube: SharedTube, request: BleedRequest) -> Bool {
  :sorted(by_name) = shared_tube else return true
  every name, group in by_name {
    request.shared_tube is some(readings) and @is_group(group, readings, name, request)
  }
}

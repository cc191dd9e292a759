// The rules for a bleed table that's worked out from control tubes.

part of gating

// Nothing calls this. It makes the two calls that a host does, so that claims can span both.
pub fn compile_and_estimate(plan: Plan, request: BleedRequest) -> BleedEstimate {
  // The plan is never refused with the new table in place of its old one.
  claim if succeeds { Sorter.new(Plan { ..plan, bleed: result.table }) succeeds }

  // Each group is made from the population that sorting its tube gives.
  claim if succeeds {
    result.controls.size == request.controls.size and every i, control in request.controls {
      are_taken_from(result.controls[i], control, plan, request)
    }
  }

  claim if succeeds {
    result.table.channels == request.channels and result.has_true_rows(plan.bleed)
  }

  claim if succeeds { result.tells_dyes_apart() }

  // No channel stops being corrected.
  claim if succeeds {
    every name in plan.bleed.channels { result.table.channels.has(name) }
  }

  sorter = Sorter.new(plan)
  estimate = sorter.estimate_bleed(request)
  prove every i, control in request.controls {
    are_taken_from(estimate.controls[i], control, plan, request)
  } by {
    groups_are_taken(sorter, estimate.controls[i], control, plan, request)
  }

  estimate
}

// The two groups are those of this control's dye, tubes and populations.
spec fn are_taken_from(
  found: ControlGroups,
  control: Control,
  plan: Plan,
  request: BleedRequest,
) -> Bool {
  unstained_tube = request.unstained_tube(control)
  found.dye == control.dye
    and is_taken_from(found.stained, control.tube, control.stained, plan, request)
    and is_taken_from(found.unstained, unstained_tube, control.unstained, plan, request)
}

// The group is made from the population that has this name, when the tube is sorted with the plan.
spec fn is_taken_from(
  group: Group,
  tube: [F32],
  name: Text,
  plan: Plan,
  request: BleedRequest,
) -> Bool {
  opaque

  if Sorter.new(plan) returns sorter and sorter.sort(tube) returns tree {
    tree.find_where(each => each.name == name) is some(at)
      and is_made_from(group, tree[at], plan, request, tube)
  }
}

// A cell's raw reading in the channel that has this name.
spec fn raw_reading(plan: Plan, tube: [F32], cell: Int, channel: Text) -> F32 {
  readings = batches.readings_of(tube, plan.channels.size, cell)
  readings.get(plans.place_of(plan.channel_names(), channel)) else F32.nan()
}

spec fn is_off_scale(plan: Plan, request: BleedRequest, tube: [F32], cell: Int) -> Bool {
  request.top is some(top)
    and any channel in request.channels { raw_reading(plan, tube, cell, channel) >= top }
}

// The group is a population's cells, without those that are off the scale. It has enough of them,
// and its medians are of their raw readings.
spec fn is_made_from(
  group: Group,
  population: Population,
  plan: Plan,
  request: BleedRequest,
  tube: [F32],
) -> Bool {
  members = cell_sets.listed(population.members)
  used = members.filter(cell => not is_off_scale(plan, request, tube, cell))
  group.used == used.size
    and group.used + group.left_out == population.count
    and group.used >= request.fewest
    and group.medians.size == request.channels.size
    and every i, channel in request.channels {
      groups.is_plain_median(
        used.map(cell => raw_reading(plan, tube, cell, channel)),
        group.medians[i],
      )
    }
}

// The order of a group's cells changes no bit of a median, not even the sign of a zero.
pub proof fn order_is_ignored(values: [F32], median: F64, reordered: [F32], other: F64) {
  require is_permutation(values, reordered)
  require groups.is_plain_median(values, median), groups.is_plain_median(reordered, other)

  claim identical(median, other)

  prove every a: F32 {
    every b: F32 {
      every c: F32 {
        every d: F32 {
          if are_middle(values, a, b) and are_middle(reordered, c, d) {
            identical((F64(a) + F64(b)) / 2 + 0, (F64(c) + F64(d)) / 2 + 0)
          }
        }
      }
    }
  } by {
    middles_agree(values, reordered, a, b, c, d)
  }
}

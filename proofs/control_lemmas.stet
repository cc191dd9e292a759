// The steps from what `estimate_bleed` claims, in numbers, to its laws, which use a plan's names.

part of gating

proof fn groups_are_taken(
  sorter: Sorter,
  found: ControlGroups,
  control: Control,
  plan: Plan,
  request: BleedRequest,
) {
  require Sorter.new(plan) returns made and identical(made, sorter)
  require sorter.are_groups_of(found, control, request), request.fewest > 0
  require not (request.top is some(top) and top.is_nan())

  claim are_taken_from(found, control, plan, request)

  unstained_tube = request.unstained_tube(control)
  group_is_taken(sorter, found.stained, control.tube, control.stained, plan, request)
  group_is_taken(sorter, found.unstained, unstained_tube, control.unstained, plan, request)
}

proof fn group_is_taken(
  sorter: Sorter,
  group: Group,
  tube: [F32],
  name: Text,
  plan: Plan,
  request: BleedRequest,
) {
  require Sorter.new(plan) returns made and identical(made, sorter)
  require sorter.is_group(group, tube, name, request), group.used >= request.fewest > 0
  require not (request.top is some(top) and top.is_nan())

  claim is_taken_from(group, tube, name, plan, request)

  if sorter.sort(tube) returns tree {
    prove sorter.sort_tube(tube) succeeds
    if sorter.sort_tube(tube) returns sorted {
      prove trees.has_same_cells(tree, sorted.tree)
      if sorted.tree.find_where(each => each.name == name) is some(at) {
        prove tree.find_where(each => each.name == name) == at
        prove plans.has_places(sorter.numbers, plan.channel_names())
        members_are_in_range(tree[at].members, tree[0].members, tree[0].count)
        prove tree[0].count == sorted.raw.cell_count
        cell_sets.each_bit_is_listed(tree[at].members, tree[at].members.size)
        group_is_made(group, tree[at], plan, request, tube, sorted.raw, sorter.places(request))
      }
    }
  }
}

proof fn group_is_made(
  group: Group,
  population: Population,
  plan: Plan,
  request: BleedRequest,
  tube: [F32],
  raw: Batch,
  places: [Size],
) {
  require raw.is_uncorrected(tube, plan.channels.size)
  require steps.are_at(plan.channel_names(), places, request.channels)
  require every cell in cell_sets.listed(population.members) { 0 <= cell < raw.cell_count }
  require population.count == cell_sets.listed(population.members).size
  require group.describes(population.members, raw, places, request.top)
  require group.used >= request.fewest > 0
  require not (request.top is some(top) and top.is_nan())

  claim is_made_from(group, population, plan, request, tube)

  members = cell_sets.listed(population.members)
  prove every cell in members {
    every i, channel in request.channels {
      identical(raw.at(places[i], cell), raw_reading(plan, tube, cell, channel))
    }
  }

  prove every cell in members {
    groups.is_on_scale(raw, cell, places, request.top)
      == not is_off_scale(plan, request, tube, cell)
  }

  used = members.filter(cell => not is_off_scale(plan, request, tube, cell))
  prove used == members.filter(cell => groups.is_on_scale(raw, cell, places, request.top))
  prove every i, channel in request.channels {
    identical(
      used.map(cell => raw_reading(plan, tube, cell, channel)),
      raw.values_of(places[i], 0, used),
    )
  }
}

proof fn members_are_in_range(members: [u64], all: [u64], cell_count: Int) {
  require cell_sets.is_full(all, cell_count), cell_sets.is_subset(members, all)

  claim every cell in cell_sets.listed(members) { 0 <= cell < cell_count }
}

proof fn rows_are_joined(rows: [List<F64>], width: Int) {
  require every row in rows { row.size == width }

  claim rows.flat_map(row => row).size == rows.size * width
  claim every i, row in rows {
    every j, share in row {
      identical(rows.flat_map(each => each).get(i * width + j) else F64.nan(), share)
    }
  }

  if rows.last() is some(last) {
    before = rows[..rows.size - 1]
    rows_are_joined(before, width)
  }
}

proof fn one_value_has_a_rank(values: [F32], reordered: [F32], a: F32, b: F32, rank: Int) {
  require is_permutation(values, reordered)

  claim if medians.has_rank(values, a, rank) and medians.has_rank(reordered, b, rank) { a == b }

  prove medians.has_rank(reordered, b, rank) == medians.has_rank(values, b, rank)
}

spec fn are_middle(values: [F32], lower: F32, upper: F32) -> Bool {
  medians.has_rank(values, lower, (values.size - 1) / 2)
    and medians.has_rank(values, upper, values.size / 2)
}

proof fn middles_agree(values: [F32], reordered: [F32], a: F32, b: F32, c: F32, d: F32) {
  require is_permutation(values, reordered), are_middle(values, a, b), are_middle(reordered, c, d)

  claim identical((F64(a) + F64(b)) / 2 + 0, (F64(c) + F64(d)) / 2 + 0)

  one_value_has_a_rank(values, reordered, a, c, (values.size - 1) / 2)
  one_value_has_a_rank(values, reordered, b, d, values.size / 2)
}

// The spec's rules, from a caller's plan to the populations that come back.

part of gating

// Where a gate's first population is among the results, given the gates before it.
spec fn position_after(earlier: [plans.Gate]) -> Int {
  1 + earlier.sum(gate => if gate.region is :quadrants(_) { 4 } else { 1 })
}

// A gate's population has the parent that the gate names. A quadrant gate has four, which share out
// that parent's cells.
spec fn follows_gate(tree: [Population], gate: plans.Gate, at: Int) -> Bool {
  0 <= at < tree.size
    and tree[at].parent < tree.size
    and tree[tree[at].parent].name == gate.parent
    and if gate.region is :quadrants(_) {
      trees.are_quadrants(tree, at)
    } else {
      tree[at].name == gate.name
    }
}

// Nothing calls this. It makes the two calls that a host does, so that claims can span both.
pub fn compile_and_sort(plan: Plan, readings: [F32]) -> List<Population> {
  claim if succeeds { result[0].count * plan.channels.size == readings.size }
  claim if succeeds { cell_sets.is_full(result[0].members, result[0].count) }
  claim if succeeds { trees.is_nested(result) }
  claim if succeeds { plans.are_distinct(result.map(each => each.name)) }
  claim if succeeds {
    every i, gate in plan.gates { follows_gate(result, gate, position_after(plan.gates[..i])) }
  }

  // A table in percent starts with 100, and never gives counts.
  claim if plan.bleed.shares.first() is some(share) and share == 100 { fails }

  sorter = Sorter.new(plan)
  prove every i in 0..plan.gates.size {
    position_after(plan.gates[..i]) == steps.population_count(sorter.steps[..i])
  }

  sorter.sort(readings)
}

// What a host gets from one plan and one batch: the values that it plots, and the populations.
// It never sees the bleed table's inverse, which is here for the claims.
pub data Analysis {
  columns: List<List<F32>>,
  tree: List<Population>,
  inverse: ProofOnly<List<List<F64>>>,
}

// A cell's corrected value in the channel that has this name, as `correct` gives it.
spec fn Analysis.value(self, plan: Plan, channel: [u8], cell: Int) -> F32 {
  column = @columns.get(plans.place_of(plan.channel_names(), channel)) else return F32.nan()
  column.get(cell) else F32.nan()
}

// The value that a cell is drawn at, which is a log scale's floor if its own is below that.
spec fn Analysis.seen(self, plan: Plan, channel: [u8], cell: Int) -> F32 {
  value = @value(plan, channel, cell)
  found = plan.channels.get(plans.place_of(plan.channel_names(), channel)) else return value
  if found.scale is :log(floor) and value < floor { floor } else { value }
}

// The population that has this name has the cell.
spec fn Analysis.is_in(self, population: [u8], cell: Int) -> Bool {
  any each in @tree {
    each.name == population and cell_sets.holds(each.members, cell)
  }
}

// The curve of the channel that has this name.
spec fn curve_named(plan: Plan, channel: [u8]) -> Curve {
  found = plan.channels.get(plans.place_of(plan.channel_names(), channel)) else return :linear
  Curve.of(found.scale) else :linear
}

// A gate's population has the cell just if its parent does, and the cell is in its region.
spec fn Analysis.obeys(self, plan: Plan, gate: plans.Gate, cell: Int) -> Bool {
  opaque

  is_in_parent = @is_in(gate.parent, cell)
  is_in_region = match gate.region {
    :ranges(ranges) => every range in ranges {
      range.low <= @seen(plan, range.channel, cell) < range.high
    }
    :polygon(shape) => polygons.is_inside(
      shape.corners,
      curve_named(plan, shape.x_channel),
      curve_named(plan, shape.y_channel),
      @value(plan, shape.x_channel, cell),
      @value(plan, shape.y_channel, cell),
    )
    :all_of(names) => every name in names { @is_in(name, cell) }
    :any_of(names) => any name in names { @is_in(name, cell) }
    :none_of(names) => every name in names { not @is_in(name, cell) }
    :quadrants(lines) => {
      (x_value, y_value) = (@seen(plan, lines.x_channel, cell), @seen(plan, lines.y_channel, cell))
      past_left = (lines.arms.left else lines.center.y) <= y_value
      past_right = (lines.arms.right else lines.center.y) <= y_value
      past_lower = (lines.arms.lower else lines.center.x) <= x_value
      past_upper = (lines.arms.upper else lines.center.x) <= x_value
      (x, y) = (gate.name + " " + lines.x_channel, " " + lines.y_channel)
      taken = (
        @is_in(x + "-" + y + "-", cell),
        @is_in(x + "+" + y + "-", cell),
        @is_in(x + "-" + y + "+", cell),
        @is_in(x + "+" + y + "+", cell),
      )

      if not is_in_parent { return taken == (false, false, false, false) }

      // In the box between both pairs of arms, they would mark off two quadrants or none.
      is_in_box = past_left != past_right and past_lower != past_upper
      if is_in_box { return taken == (not past_lower, past_lower, false, false) }

      return taken
        == (
          not past_lower and not past_left,
          past_lower and not past_right,
          not past_upper and past_left,
          past_upper and past_right,
        )
    }
  }

  @is_in(gate.name, cell) == (is_in_parent and is_in_region)
}

// A check on `obeys` that doesn't follow its steps. On any scales, a box that's given as two ranges
// loses none of the cells that it has as a polygon.
pub proof fn ranges_lose_no_cell_of_a_box(
  analysis: Analysis,
  plan: Plan,
  as_ranges: plans.Gate,
  as_polygon: plans.Gate,
  cell: Int,
) {
  require analysis.obeys(plan, as_ranges, cell), analysis.obeys(plan, as_polygon, cell)
  require as_ranges.parent == as_polygon.parent
  require as_ranges.region is :ranges([x, y])
    and as_polygon.region is :polygon(shape)
    and plan.channel_names().has(x.channel)
    and plan.channel_names().has(y.channel)
    and shape.x_channel == x.channel
    and shape.y_channel == y.channel
    and every corner in shape.corners {
      x.low <= corner.x <= x.high and y.low <= corner.y <= y.high
    }

  require every channel in plan.channels { Curve.of(channel.scale) is not none }

  claim if analysis.is_in(as_polygon.name, cell) { analysis.is_in(as_ranges.name, cell) }
}

// A check on `is_inside` that doesn't follow its steps. On linear scales, a polygon that's drawn as
// an upright rectangle has the same cells as two ranges. The limit on the values keeps their
// products within what the prover can follow.
pub proof fn rectangle_is_two_ranges(low: Point, high: Point, x: F32, y: F32) {
  require low.x < high.x, low.y < high.y
  require [low.x, low.y, high.x, high.y, x, y].all(value => value.abs() <= 1e20)
  require have_gap(high.y, low.y), have_gap(x, low.x), have_gap(x, high.x)

  spec corners = [low, Point { x: high.x, y: low.y }, high, Point { x: low.x, y: high.y }]

  claim polygons.is_inside(corners, :linear, :linear, x, y)
    == (low.x <= x < high.x and low.y <= y < high.y)

  polygons.rectangle_has_two_sides(low, high, x, y)
}

// A gate whose arms are all at its center, given or not, is two straight lines through it.
pub proof fn centered_arms_are_two_lines(
  analysis: Analysis,
  plan: Plan,
  gate: plans.Gate,
  lines: plans.Quadrants,
  cell: Int,
) {
  require analysis.obeys(plan, gate, cell), identical(gate.region, :quadrants(lines))
  require lines.arms.left is none or lines.arms.left == lines.center.y
  require lines.arms.right is none or lines.arms.right == lines.center.y
  require lines.arms.lower is none or lines.arms.lower == lines.center.x
  require lines.arms.upper is none or lines.arms.upper == lines.center.x

  spec is_in_parent = analysis.is_in(gate.parent, cell)
  spec is_right = lines.center.x <= analysis.seen(plan, lines.x_channel, cell)
  spec is_above = lines.center.y <= analysis.seen(plan, lines.y_channel, cell)
  spec x = gate.name + " " + lines.x_channel
  spec y = " " + lines.y_channel

  claim analysis.is_in(x + "-" + y + "-", cell) == (is_in_parent and not is_right and not is_above)
  claim analysis.is_in(x + "+" + y + "-", cell) == (is_in_parent and is_right and not is_above)
  claim analysis.is_in(x + "-" + y + "+", cell) == (is_in_parent and not is_right and is_above)
  claim analysis.is_in(x + "+" + y + "+", cell) == (is_in_parent and is_right and is_above)
}

// Wherever the arms are, a cell counts as having both dyes only if it reaches the upper and right
// ones.
pub proof fn no_false_double_positive(
  analysis: Analysis,
  plan: Plan,
  gate: plans.Gate,
  lines: plans.Quadrants,
  cell: Int,
) {
  require analysis.obeys(plan, gate, cell), identical(gate.region, :quadrants(lines))

  claim if analysis.is_in(gate.name + " " + lines.x_channel + "+ " + lines.y_channel + "+", cell) {
    (lines.arms.upper else lines.center.x) <= analysis.seen(plan, lines.x_channel, cell)
      and (lines.arms.right else lines.center.y) <= analysis.seen(plan, lines.y_channel, cell)
  }
}

// A population's count and medians are of the cells that it lists, whose values `correct` gives.
spec fn Analysis.summarizes(self, population: Population) -> Bool {
  members = cell_sets.listed(population.members)
  population.count == members.size
    and population.medians.size == @columns.size
    and every channel, column in @columns {
      medians.is_median(
        members.map(cell => column.get(cell) else F32.nan()),
        population.medians[channel],
      )
    }
}

// The inverse passes the check against the plan's table, and is what corrects each cell's readings.
spec fn Analysis.is_corrected(self, plan: Plan, readings: [F32]) -> Bool {
  matrices.is_inverse(plan.bleed.rows(), @inverse)
    and @columns.size == plan.channels.size
    and every channel, column in @columns {
      column.size * @columns.size == readings.size and every cell, value in column {
        identical(
          value,
          bleed.unmixed(
            batches.readings_of(readings, @columns.size, cell),
            channel,
            plan.channel_names(),
            plan.bleed,
            @inverse,
          ),
        )
      }
    }
}

// Nothing calls this either. It also asks for the values that a host would plot.
pub fn analyze(plan: Plan, readings: [F32]) -> Analysis {
  claim if succeeds {
    every gate in plan.gates {
      every cell in 0..readings.size / plan.channels.size { result.obeys(plan, gate, cell) }
    }
  }

  claim if succeeds {
    every population in result.tree { result.summarizes(population) }
  }

  claim if succeeds { result.is_corrected(plan, readings) }

  sorter = Sorter.new(plan)
  analysis = Analysis {
    columns: sorter.correct(readings),
    tree: sorter.sort(readings),
    inverse: sorter.correction.inverse,
  }

  batch = Batch.new(readings, sorter.curves.size, sorter.correction)
  prove is_analysis(analysis, plan, sorter, batch)
  prove every i, gate in plan.gates {
    every cell in 0..batch.cell_count { analysis.obeys(plan, gate, cell) }
  } by {
    gate_is_obeyed(analysis, plan, sorter, batch, i, cell)
  }

  prove every population in analysis.tree { analysis.summarizes(population) } by {
    is_summarized(analysis, batch, population)
  }

  analysis
}

// Checks a plan's gates, and turns them into steps that use numbers in place of names.

import ./plans {
  Gate, Plan, PlanProblem, Polygon, Quadrants, Range, Reference, has_places, place_of,
}
import ./polygons { Outline }
import ./scales { Curve, curve_at }

// The ends are thresholds, so that a cell's real value can be compared with them.
pub data Interval { channel: Size, low: F32, high: F32 }

pub type Test =
  | intervals(List<Interval>)
  | polygon(Outline)
  | all_of(List<Size>)
  | any_of(List<Size>)
  | none_of(List<Size>)

// The names are in the order of plans.Region's quadrants. The arms are thresholds, `left` and
// `right` in the Y channel, and `lower` and `upper` in the X channel.
pub data Split {
  names: [Text; 4],
  x_channel: Size,
  y_channel: Size,
  left: F32,
  right: F32,
  lower: F32,
  upper: F32,
}

pub type Action = keep(Text, Test) | split(Split)

// Populations are numbered in the order that steps make them, after the root, which is 0.
pub data Step { parent: Size, action: Action }

// How many populations some steps leave, with the root. So it's also the number of the next one.
pub spec fn population_count(steps: [Step]) -> Int {
  1 + steps.sum(step => if step.action is :split(_) { 4 } else { 1 })
}

pub spec fn Action.names(self) -> [Text] {
  match self {
    :keep(name, _) => [name]
    :split(split) => [split.names[0], split.names[1], split.names[2], split.names[3]]
  }
}

// The names of the populations that some steps leave, in order.
pub spec fn population_names(steps: [Step]) -> [Text] {
  claim result.size == population_count(steps)

  last = steps.last() else return [plans.root_name]
  population_names(steps[..steps.size - 1]) + last.action.names()
}

pub fn has_population(steps: [Step], name: Str) -> Bool {
  name == plans.root_name or steps.any(step => match step.action {
    :keep(kept, _) => kept == name
    :split(split) => split.names.any(each => each == name)
  })
}

// A step is of its gate's kind, and its parent is the population that the gate names.
pub spec fn Step.follows(self, gate: Gate, names: [Text]) -> Bool {
  @parent < names.size and names[@parent] == gate.parent and match @action {
    :keep(name, _) => name == gate.name and gate.region is not :quadrants(_)
    :split(_) => gate.region is :quadrants(_)
  }
}

pub spec fn follow_gates(steps: [Step], gates: [Gate]) -> Bool {
  steps.size == gates.size
    and every i, step in steps { step.follows(gates[i], population_names(steps)) }
}

// Each step asks for its gate's region.
pub spec fn match_regions(steps: [Step], plan: Plan, curves: [Curve]) -> Bool {
  steps.size == plan.gates.size and every i, step in steps {
    step.action.matches(plan.gates[i], plan.channel_names(), population_names(steps[..i]), curves)
  }
}

// `earlier` has the names of the populations that come before the gate's.
pub spec fn Action.matches(
  self,
  gate: Gate,
  channels: [Text],
  earlier: [Text],
  curves: [Curve],
) -> Bool {
  opaque

  match gate.region {
    :ranges(ranges) => self is :keep(_, :intervals(intervals))
      and intervals.size == ranges.size
      and every i, range in ranges {
        is_at(channels, intervals[i].channel, range.channel)
          and identical(
            intervals[i].low,
            curve_at(curves, intervals[i].channel).threshold(range.low),
          )
          and identical(
            intervals[i].high,
            curve_at(curves, intervals[i].channel).threshold(range.high),
          )
      }
    :polygon(shape) => self is :keep(_, :polygon(outline))
      and channels.has(shape.x_channel)
      and channels.has(shape.y_channel)
      and outline.draws(
        place_of(channels, shape.x_channel),
        place_of(channels, shape.y_channel),
        shape.corners,
        curves,
      )
    :quadrants(lines) => self is :split(split)
      and is_at(channels, split.x_channel, lines.x_channel)
      and is_at(channels, split.y_channel, lines.y_channel)
      and split.has_arms(
        lines,
        curve_at(curves, split.x_channel),
        curve_at(curves, split.y_channel),
      )
      and every i in 0..4 { split.names[i] == quadrant_name(gate.name, lines, i) }
    :all_of(names) => self is :keep(_, :all_of(operands)) and are_at(earlier, operands, names)
    :any_of(names) => self is :keep(_, :any_of(operands)) and are_at(earlier, operands, names)
    :none_of(names) => self is :keep(_, :none_of(operands)) and are_at(earlier, operands, names)
  }
}

pub spec fn Split.has_arms(self, lines: Quadrants, x: Curve, y: Curve) -> Bool {
  identical(@left, y.threshold(lines.arms.left else lines.center.y))
    and identical(@right, y.threshold(lines.arms.right else lines.center.y))
    and identical(@lower, x.threshold(lines.arms.lower else lines.center.x))
    and identical(@upper, x.threshold(lines.arms.upper else lines.center.x))
}

pub spec fn is_at(names: [Text], place: Int, name: [u8]) -> Bool {
  place < names.size and place == place_of(names, name)
}

pub spec fn are_at(names: [Text], places: [Size], wanted: [Text]) -> Bool {
  places.size == wanted.size and every i, name in wanted { is_at(names, places[i], name) }
}

pub spec fn quadrant_name(gate: [u8], lines: Quadrants, i: Int) -> [u8] {
  gate
    + " "
    + lines.x_channel
    + (if i % 2 == 1 { "+" } else { "-" })
    + " "
    + lines.y_channel
    + (if i >= 2 { "+" } else { "-" })
}

// The numbers of the channels, and of the populations that have been made so far.
type Names { channels: Map<Text, Size>, populations: Map<Text, Size> }

pub fn compile(plan: Plan, channels: Map<Text, Size>, curves: [Curve]) -> List<Step>
    fails PlanProblem {
  proved require has_places(channels, plan.channel_names()), curves.size == channels.size

  claim if succeeds {
    follow_gates(result, plan.gates) and match_regions(result, plan, curves)
  }

  claim if succeeds { plans.are_distinct(population_names(result)) }

  var names = Names { channels, populations: Map() }
  names.add_population(plans.root_name)
  var steps = List<Step>()
  for done, gate in plan.gates {
    invariant steps.size == done and has_places(names.populations, population_names(steps))
    invariant identical(names.channels, channels)
    invariant every i, step in steps {
      step.action.matches(plan.gates[i], plan.channel_names(), population_names(steps[..i]), curves)
    }

    parent = names.population(gate, gate.parent)
    action = names.compile_region(gate, curves)
    prove action.matches(gate, plan.channel_names(), population_names(steps), curves)
    match action {
      :keep(name, _) => names.add_population(name)
      :split(split) => {
        for name in split.names { names.add_population(name) }
      }
    }

    steps.push(Step { parent, action })
  }

  steps
}

fn Names.add_population(edit self, name: Str) {
  if @populations.has(name) { fail PlanProblem.duplicate_population(name) }
  number = @populations.size
  @populations[name] = number
}

fn Names.population(self, gate: Gate, name: Str) -> Size {
  @populations.get(name)
    else fail PlanProblem.unknown_population(Reference { gate: gate.name, name })
}

fn Names.operands(self, gate: Gate, names: [Text]) -> List<Size> {
  names.map(name => @population(gate, name))
}

fn Names.channel(self, gate: Gate, name: Str) -> Size {
  @channels.get(name) else fail PlanProblem.unknown_channel(Reference { gate: gate.name, name })
}

fn Names.compile_region(self, gate: Gate, curves: [Curve]) -> Action {
  proved require has_places(@channels, @channels.keys()),
    has_places(@populations, @populations.keys())
  proved require curves.size == @channels.size

  claim if succeeds {
    result.matches(gate, @channels.keys(), @populations.keys(), curves)
  }

  claim if succeeds {
    if result is :keep(name, _) { name == gate.name }
  }

  claim if succeeds { (result is :split(_)) == (gate.region is :quadrants(_)) }

  match gate.region {
    :ranges(ranges) =>
      :keep(gate.name, :intervals(ranges.map(range => @compile_range(gate, range, curves))))
    :polygon(polygon) => :keep(gate.name, :polygon(@compile_polygon(gate, polygon, curves)))
    :quadrants(quadrants) => :split(@compile_quadrants(gate, quadrants, curves))
    :all_of(names) => :keep(gate.name, :all_of(@operands(gate, names)))
    :any_of(names) => :keep(gate.name, :any_of(@operands(gate, names)))
    :none_of(names) => :keep(gate.name, :none_of(@operands(gate, names)))
  }
}

fn Names.compile_range(self, gate: Gate, range: Range, curves: [Curve]) -> Interval {
  // This is also false if either end is NaN.
  is_in_order = range.low <= range.high
  if not is_in_order { fail PlanProblem.bad_range(gate.name) }
  channel = @channel(gate, range.channel)
  curve = curves[channel]
  Interval { channel, low: curve.threshold(range.low), high: curve.threshold(range.high) }
}

fn Names.compile_polygon(self, gate: Gate, polygon: Polygon, curves: [Curve]) -> Outline {
  if polygon.corners.size < 3 { fail PlanProblem.too_few_corners(gate.name) }
  x = @channel(gate, polygon.x_channel)
  y = @channel(gate, polygon.y_channel)
  Outline.of(x, y, polygon.corners, curves) else fail PlanProblem.bad_point(gate.name)
}

fn Names.compile_quadrants(self, gate: Gate, quadrants: Quadrants, curves: [Curve]) -> Split {
  Quadrants { x_channel: x, y_channel: y, center, arms } = quadrants
  left = arms.left else center.y
  right = arms.right else center.y
  lower = arms.lower else center.x
  upper = arms.upper else center.x
  if not [center.x, center.y, left, right, lower, upper].all(value => value.is_finite()) {
    fail PlanProblem.bad_point(gate.name)
  }

  name = gate.name
  x_channel = @channel(gate, x)
  y_channel = @channel(gate, y)
  Split {
    names: ["{name} {x}- {y}-", "{name} {x}+ {y}-", "{name} {x}- {y}+", "{name} {x}+ {y}+"],
    x_channel,
    y_channel,
    left: curves[y_channel].threshold(left),
    right: curves[y_channel].threshold(right),
    lower: curves[x_channel].threshold(lower),
    upper: curves[x_channel].threshold(upper),
  }
}

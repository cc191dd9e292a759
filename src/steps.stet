// Checks a plan's gates, and turns them into steps that use numbers in place of names.

import ./plans { Gate, PlanProblem, Point, Polygon, Quadrants, Range, Reference }
import ./polygons { Outline }
import ./scales { Curve }

pub data Interval { channel: Size, low: F32, high: F32 }

pub type Test =
  | intervals(List<Interval>)
  | polygon(Outline)
  | all_of(List<Size>)
  | any_of(List<Size>)
  | none_of(List<Size>)

// The names are in the order of plans.Region's quadrants.
pub data Split { names: [Text; 4], x_channel: Size, y_channel: Size, center: Point }

pub type Action = keep(Text, Test) | split(Split)

// Populations are numbered in the order that steps make them, after the root, which is 0.
pub data Step { parent: Size, action: Action }

// How many populations some steps leave, with the root. So it's also the number of the next one.
pub spec fn population_count(steps: [Step]) -> Int {
  1 + steps.sum(step => if step.action is :split(_) { 4 } else { 1 })
}

// The numbers of the channels, and of the populations that have been made so far.
type Names { channels: Map<Text, Size>, populations: Map<Text, Size> }

pub fn compile(gates: [Gate], channels: Map<Text, Size>, curves: [Curve]) -> List<Step>
    fails PlanProblem {
  var names = Names { channels, populations: Map() }
  names.add_population(plans.root_name)
  var steps = List<Step>()
  for gate in gates {
    parent = names.population(gate, gate.parent)
    action = names.compile_region(gate, curves)
    match action {
      :keep(name, _) => names.add_population(name)
      :split(split) => {
        for name in split.names { names.add_population(name) }
      }
    }

    steps.push(Step { parent, action })
  }

  steps
}

fn Names.add_population(edit self, name: Str) {
  if @populations.has(name) { fail PlanProblem.duplicate_population(name) }
  number = @populations.size
  @populations[name] = number
}

fn Names.population(self, gate: Gate, name: Str) -> Size {
  @populations.get(name)
    else fail PlanProblem.unknown_population(Reference { gate: gate.name, name })
}

fn Names.operands(self, gate: Gate, names: [Text]) -> List<Size> {
  names.map(name => @population(gate, name))
}

fn Names.channel(self, gate: Gate, name: Str) -> Size {
  @channels.get(name) else fail PlanProblem.unknown_channel(Reference { gate: gate.name, name })
}

fn Names.compile_region(self, gate: Gate, curves: [Curve]) -> Action {
  match gate.region {
    :ranges(ranges) =>
      :keep(gate.name, :intervals(ranges.map(range => @compile_range(gate, range))))
    :polygon(polygon) => :keep(gate.name, :polygon(@compile_polygon(gate, polygon, curves)))
    :quadrants(quadrants) => :split(@compile_quadrants(gate, quadrants))
    :all_of(names) => :keep(gate.name, :all_of(@operands(gate, names)))
    :any_of(names) => :keep(gate.name, :any_of(@operands(gate, names)))
    :none_of(names) => :keep(gate.name, :none_of(@operands(gate, names)))
  }
}

fn Names.compile_range(self, gate: Gate, range: Range) -> Interval {
  // This is also false if either end is NaN.
  is_in_order = range.low <= range.high
  if not is_in_order { fail PlanProblem.bad_range(gate.name) }
  Interval { channel: @channel(gate, range.channel), low: range.low, high: range.high }
}

fn Names.compile_polygon(self, gate: Gate, polygon: Polygon, curves: [Curve]) -> Outline {
  if polygon.corners.size < 3 { fail PlanProblem.too_few_corners(gate.name) }
  x = @channel(gate, polygon.x_channel)
  y = @channel(gate, polygon.y_channel)
  Outline.of(x, y, polygon.corners, curves) else fail PlanProblem.bad_point(gate.name)
}

fn Names.compile_quadrants(self, gate: Gate, quadrants: Quadrants) -> Split {
  Quadrants { x_channel: x, y_channel: y, center } = quadrants
  if not (center.x.is_finite() and center.y.is_finite()) { fail PlanProblem.bad_point(gate.name) }

  name = gate.name
  Split {
    names: ["{name} {x}- {y}-", "{name} {x}+ {y}-", "{name} {x}- {y}+", "{name} {x}+ {y}+"],
    x_channel: @channel(gate, x),
    y_channel: @channel(gate, y),
    center,
  }
}

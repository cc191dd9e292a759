// Finds the cells that are inside a polygon.
//
// A cell is inside if a ray from it to the right crosses an odd number of edges. An edge has its
// lower end but not its upper one, and a cell on an edge doesn't cross it. So the outline's left
// and bottom are inside, as a range's low end is, and a cell on an edge that two polygons share is
// in exactly one of them.

import masks
import math
import ./batches { Batch, words_per_tile }
import ./cell_sets { word_size }
import ./plans { Point }
import ./scales { Curve }

// The most that rounding can move a cross product, as a share of the size of its two terms. Each
// term is rounded three times and their difference once, and this is twice what that needs.
const rounding_bound = 4.0 * F64.epsilon()

// A place on the plot, where edges are straight.
data Position { x: F64, y: F64 }

// A level edge is never crossed, so it isn't kept.
data Edge { lower: Position, upper: Position } where lower.y < upper.y

// A polygon's channel, and the range of values that are drawn between its outermost corners.
data Axis { channel: Size, low: F32, high: F32 }

pub type Outline { x: Axis, y: Axis, edges: List<Edge> }

// Returns none if a corner has no place on the plot. `curves` has each channel's scale.
pub fn Outline.of(x_channel: Size, y_channel: Size, corners: [Point], curves: [Curve]) -> Outline? {
  require corners.size > 0

  x_values = corners.map(corner => corner.x)
  y_values = corners.map(corner => corner.y)
  xs = curves[x_channel].corner_offsets(x_values)
  ys = curves[y_channel].corner_offsets(y_values)
  positions = List.filled_by(corners.size, i => Position { x: xs[i], y: ys[i] })
  if not positions.all(each => each.x.is_finite() and each.y.is_finite()) { return none }

  var edges = List<Edge>()
  for i, from in positions {
    to = positions[(i + 1) % positions.size]
    if from.y < to.y { edges.push(Edge { lower: from, upper: to }) }
    if to.y < from.y { edges.push(Edge { lower: to, upper: from }) }
  }

  x = Axis.spanning(x_channel, curves[x_channel], x_values)
  y = Axis.spanning(y_channel, curves[y_channel], y_values)
  Outline { x, y, edges }
}

fn Axis.spanning(channel: Size, curve: Curve, values: [F32]) -> Axis {
  require values.size > 0

  // No cell is drawn below the floor, so each is on the high side of a corner that's there.
  ends = values.sorted().map(value => if value <= curve.floor() { -F32.infinity() } else { value })
  Axis { channel, low: ends[0], high: ends[ends.size - 1] }
}

// Removes from `cells` those that are outside.
pub fn Outline.keep_inside(self, edit cells: [u64], batch: Batch, curves: [Curve]) {
  // The bounding box rules out most cells at little cost.
  batch.keep_between(edit cells, @x.channel, @x.low, @x.high)
  batch.keep_between(edit cells, @y.channel, @y.low, @y.high)
  cells.parallel_chunks(words_per_tile, (first, edit words) => {
    xs = @x.positions(words, first, batch, curves[@x.channel])
    ys = @y.positions(words, first, batch, curves[@y.channel])
    retain(edit words, enclosed(@edges, xs, ys))
  })
}

// Returns where the cells of `words` are along this axis, padded to a multiple of 64.
fn Axis.positions(self, words: [u64], first: Size, batch: Batch, curve: Curve) -> List<F64> {
  values = batch.gather(words, first, @channel)
  var positions = curve.cell_offsets(values)
  positions.grow_to(values.size.round_up(word_size), 0)
  positions
}

// Keeps the nth cell of `words` only if n is in `kept`.
fn retain(edit words: [u64], kept: [u64]) {
  var n: Size = 0
  for edit word in words {
    var left = word
    while left != 0 {
      word ^= u64(not cell_sets.has(kept, n)) << masks.first_set_bit(left)
      left = masks.clear_first_set_bit(left)
      n += 1
    }
  }
}

// Returns a bit for each position, which is set if the edges enclose it.
simd fn enclosed(edges: [Edge], xs: [F64], ys: [F64]) -> List<u64> {
  require xs.size == ys.size

  var words = List.filled(xs.size / word_size, u64(0))
  for i in 0..words.size {
    block_xs = xs.chunk(i, word_size)
    block_ys = ys.chunk(i, word_size)
    for edge in edges { words[i] ^= edge.crossings(block_xs, block_ys) }
  }

  words
}

// Returns a bit for each of 64 positions, which is set if its ray crosses this edge.
inline fn Edge.crossings(self, xs: [F64], ys: [F64]) -> u64 {
  require xs.size == word_size, ys.size == word_size

  beside = masks.bitmask_x64(i => (@lower.y <= ys[i]) & (ys[i] < @upper.y))
  if beside == 0 { return 0 }

  width = @upper.x - @lower.x
  height = @upper.y - @lower.y
  var left = masks.bitmask_x64(i => (xs[i] - @lower.x) * height < (ys[i] - @lower.y) * width)
  var doubtful = beside & masks.bitmask_x64(i => {
    a = (xs[i] - @lower.x) * height
    b = (ys[i] - @lower.y) * width
    (a - b).abs() < rounding_bound * (a.abs() + b.abs())
  })

  while doubtful != 0 {
    i = masks.first_set_bit(doubtful)
    left = (left & ~(u64(1) << i)) | (u64(@has_on_left(xs[i], ys[i])) << i)
    doubtful = masks.clear_first_set_bit(doubtful)
  }

  beside & left
}

// Works out the cross product with no rounding, for a position that is on the edge or very near it.
fn Edge.has_on_left(self, x: F64, y: F64) -> Bool {
  var cross = math.ExactSum.new()
  cross.add_dot([@lower.x, @upper.x, x], [@upper.y, y, @lower.y])
  cross.add_dot([@lower.x, @upper.x, x], [-y, -@lower.y, -@upper.y])
  cross.value() > 0
}

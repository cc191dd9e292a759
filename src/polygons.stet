// Finds the cells that are inside a polygon.
//
// A cell is inside if a ray from it to the right crosses an odd number of edges. An edge has its
// lower end but not its upper one, and a cell on an edge doesn't cross it. So the outline's left
// and bottom are inside, as a range's low end is, and a cell on an edge that two polygons share is
// in exactly one of them.

part proofs/polygons

import masks
import math
import ./batches { Batch }
import ./cell_sets { holds, listed_below, word_size }
import ./plans { Point }
import ./scales { Curve, curve_at }
import ./tiles { words_per_tile }

// The most that rounding can move a cross product, as a share of the size of its two terms. Each
// term is rounded three times and their difference once, and this is twice what that needs.
const rounding_bound = 4.0 * F64.epsilon()

// A place on the plot, where edges are straight.
data Position { x: F64, y: F64 }

// A level edge is never crossed, so it isn't kept.
data Edge { lower: Position, upper: Position } where lower.y < upper.y

// A polygon's channel, and the range of values that are drawn between its outermost corners.
data Axis { channel: Size, low: F32, high: F32 }

pub type Outline { x: Axis, y: Axis, edges: List<Edge> }

// Whether a cell with these values is inside the polygon that has these corners. Being within their
// span should follow from the crossings, but that rests on a scale's rounding, so it's said too.
pub spec fn is_inside(corners: [Point], x_curve: Curve, y_curve: Curve, x: F32, y: F32) -> Bool {
  opaque

  positions = drawn(corners, x_curve, y_curve)
  is_spanned(corners.map(at => at.x), x_curve, x)
    and is_spanned(corners.map(at => at.y), y_curve, y)
    and sides_crossed(positions, positions.size, x_curve.cell_offset(x), y_curve.cell_offset(y)) % 2
      == 1
}

spec fn drawn(corners: [Point], x_curve: Curve, y_curve: Curve) -> [Position] {
  corners.map(at => Position { x: x_curve.corner_offset(at.x), y: y_curve.corner_offset(at.y) })
}

// One of the corners is drawn at or before the value, and one after it.
spec fn is_spanned(corners: [F32], curve: Curve, value: F32) -> Bool {
  opaque

  (any corner in corners { corner <= curve.floor() or corner <= value })
    and any corner in corners { not (corner <= curve.floor()) and value < corner }
}

// How many of a polygon's first `count` sides the ray from a position crosses.
spec fn sides_crossed(corners: [Position], count: Int, x: F64, y: F64) -> Int {
  if not (0 < count <= corners.size) { return 0 }
  (from, to) = (corners[count - 1], corners[count % corners.size])
  sides_crossed(corners, count - 1, x, y)
    + Int(is_crossed(from, to, x, y) or is_crossed(to, from, x, y))
}

// Returns none if a corner has no place on the plot. `curves` has each channel's scale.
pub fn Outline.of(x_channel: Size, y_channel: Size, corners: [Point], curves: [Curve]) -> Outline? {
  claim if result is some(outline) { outline.draws(x_channel, y_channel, corners, curves) }

  x_values = corners.map(corner => corner.x)
  y_values = corners.map(corner => corner.y)
  xs = curves[x_channel].corner_offsets(x_values)
  ys = curves[y_channel].corner_offsets(y_values)
  positions = List.filled_by(corners.size, i => Position { x: xs[i], y: ys[i] })
  if not positions.all(each => each.x.is_finite() and each.y.is_finite()) { return none }

  prove identical(positions, drawn(corners, curves[x_channel], curves[y_channel]))

  x = Axis.spanning(x_channel, curves[x_channel], x_values)
  y = Axis.spanning(y_channel, curves[y_channel], y_values)
  Outline { x, y, edges: edges_between(positions) }
}

// The outline is on these channels, and has just the cells that are inside these corners.
pub spec fn Outline.draws(
  self,
  x_channel: Int,
  y_channel: Int,
  corners: [Point],
  curves: [Curve],
) -> Bool {
  (x_curve, y_curve) = (curve_at(curves, x_channel), curve_at(curves, y_channel))
  @x.channel == x_channel and @y.channel == y_channel and every x: F32 {
    every y: F32 {
      if x.is_finite() and y.is_finite() {
        @has(x, y, x_curve, y_curve) == is_inside(corners, x_curve, y_curve, x, y)
      }
    }
  }
}

fn edges_between(corners: [Position]) -> List<Edge> {
  claim every x: F64 {
    every y: F64 {
      result.count(edge => is_crossed(edge.lower, edge.upper, x, y))
        == sides_crossed(corners, corners.size, x, y)
    }
  }

  var edges = List<Edge>()
  for i, from in corners {
    invariant every x: F64 {
      every y: F64 {
        edges.count(edge => is_crossed(edge.lower, edge.upper, x, y))
          == sides_crossed(corners, i, x, y)
      }
    }

    to = corners[(i + 1) % corners.size]
    if from.y < to.y { edges.push(Edge { lower: from, upper: to }) }
    if to.y < from.y { edges.push(Edge { lower: to, upper: from }) }
  }

  edges
}

fn Axis.spanning(channel: Size, curve: Curve, values: [F32]) -> Axis {
  claim result.channel == channel
  claim every value: F32 {
    if value.is_finite() {
      (result.low <= value < result.high) == is_spanned(values, curve, value)
    }
  }

  var low = F32.infinity(), high = -F32.infinity()
  for done, corner in values {
    invariant not low.is_nan() and not high.is_nan()
    invariant every value: F32 {
      if value.is_finite() {
        (low <= value) == (any each in values[..done] { each <= curve.floor() or each <= value })
          and (value < high)
            == (any each in values[..done] { not (each <= curve.floor()) and value < each })
      }
    }

    end = curve.threshold(corner)
    if end < low { low = end }
    if end > high { high = end }
  }

  Axis { channel, low, high }
}

// Whether one cell is inside, given its values.
pub spec fn Outline.has(self, x: F32, y: F32, x_curve: Curve, y_curve: Curve) -> Bool {
  @x.low <= x < @x.high
    and @y.low <= y < @y.high
    and is_enclosed(@edges, x_curve.cell_offset(x), y_curve.cell_offset(y))
}

pub spec fn Outline.has_cell(self, cell: Int, batch: Batch, curves: [Curve]) -> Bool {
  @has(
    batch.at(@x.channel, cell),
    batch.at(@y.channel, cell),
    curve_at(curves, @x.channel),
    curve_at(curves, @y.channel),
  )
}

spec fn is_enclosed(edges: [Edge], x: F64, y: F64) -> Bool {
  opaque

  edges.count(edge => is_crossed(edge.lower, edge.upper, x, y)) % 2 == 1
}

// The ray from a position crosses the edge that rises from `lower` to `upper`. This shares
// `rounding_bound` and `has_on_left` with the code, so only tests check those.
spec fn is_crossed(lower: Position, upper: Position, x: F64, y: F64) -> Bool {
  opaque

  claim if result { lower.y < upper.y }

  if not (lower.y <= y < upper.y) { return false }
  a = (x - lower.x) * (upper.y - lower.y)
  b = (y - lower.y) * (upper.x - lower.x)
  is_doubtful = (a - b).abs() < rounding_bound * (a.abs() + b.abs())
  if is_doubtful { Edge { lower, upper }.has_on_left(x, y) } else { a < b }
}

// Removes from `cells` those that are outside.
pub fn Outline.keep_inside(self, edit cells: [u64], batch: Batch, curves: [Curve]) {
  claim cells.size == (old cells).size
  claim every cell in 0..cells.size * word_size {
    holds(cells, cell) == (holds(old cells, cell) and @has_cell(cell, batch, curves))
  }

  // The bounding box rules out most cells at little cost.
  batch.keep_between(edit cells, @x.channel, @x.low, @x.high)
  batch.keep_between(edit cells, @y.channel, @y.low, @y.high)
  spec boxed = cells
  cells.parallel_chunks(words_per_tile, (first, edit words) => {
    invariant every i in 0..min(first, cells.size) {
      @is_kept_enclosed(cells[i], boxed[i], i, batch, curves)
    }

    invariant every i in first..cells.size { cells[i] == boxed[i] }

    @keep_words_enclosed(edit words, first, batch, curves)
  })
}

fn Outline.keep_words_enclosed(
  self,
  edit words: [u64],
  first: Size,
  batch: Batch,
  curves: [Curve],
) {
  claim terminates
  claim every i, word in words {
    @is_kept_enclosed(word, (old words)[i], first + i, batch, curves)
  }

  xs = @x.positions(words, first, batch, curves[@x.channel])
  ys = @y.positions(words, first, batch, curves[@y.channel])
  kept = enclosed(@edges, xs, ys)
  prove every cell in 0..words.size * word_size {
    if holds(words, cell) {
      holds(kept, listed_below(words, cell).size)
        == @encloses_cell(first * word_size + cell, batch, curves)
    }
  } by {
    cell_sets.member_is_listed(words, cell, words.size * word_size)
  }

  retain(edit words, kept)
}

spec fn Outline.encloses_cell(self, cell: Int, batch: Batch, curves: [Curve]) -> Bool {
  x = curve_at(curves, @x.channel).cell_offset(batch.at(@x.channel, cell))
  y = curve_at(curves, @y.channel).cell_offset(batch.at(@y.channel, cell))
  is_enclosed(@edges, x, y)
}

// `kept` has those cells of `word`, which is a set's word number `at`, that the edges enclose.
spec fn Outline.is_kept_enclosed(
  self,
  kept: u64,
  word: u64,
  at: Int,
  batch: Batch,
  curves: [Curve],
) -> Bool {
  every lane in 0..word_size {
    has_bit(kept, lane)
      == (has_bit(word, lane) and @encloses_cell(at * word_size + lane, batch, curves))
  }
}

// Returns where the cells of `words` are along this axis, padded to a multiple of 64.
fn Axis.positions(self, words: [u64], first: Size, batch: Batch, curve: Curve) -> List<F64> {
  claim result.size == cell_sets.listed(words).size.round_up(word_size)
  claim every n, cell in cell_sets.listed(words) {
    identical(result[n], curve.cell_offset(batch.at(@channel, first * word_size + cell)))
  }

  values = batch.gather(words, first, @channel)
  var positions = curve.cell_offsets(values)
  positions.grow_to(values.size.round_up(word_size), 0)
  positions
}

// Keeps the nth cell of `words` only if n is in `kept`.
fn retain(edit words: [u64], kept: [u64]) {
  claim every i, word in words { is_retained(word, old words, i, kept, word_size) }

  var n: Size = 0
  for i in 0..words.size {
    var word = words[i], left = word
    spec var done = 0
    while left != 0 {
      invariant 0 <= done <= word_size and n == listed_below(old words, i * word_size + done).size
      invariant every lane in 0..word_size {
        has_bit(left, lane) == (lane >= done and has_bit((old words)[i], lane))
      }

      invariant is_retained(word, old words, i, kept, done)

      lane = masks.first_set_bit(left)
      proof cell_sets.gap_lists_nothing(old words, i, done, lane)
      spec done = lane + 1
      word ^= u64(not cell_sets.has(kept, n)) << lane
      left = masks.clear_first_set_bit(left)
      n += 1
    }

    proof cell_sets.gap_lists_nothing(old words, i, done, word_size)
    words[i] = word
  }
}

// `word` is word number `at` of `cells`, with each cell in a lane below `end` left only if its
// place among them is in `kept`.
spec fn is_retained(word: u64, cells: [u64], at: Int, kept: [u64], end: Int) -> Bool {
  0 <= at < cells.size and every lane in 0..word_size {
    has_bit(word, lane)
      == (has_bit(cells[at], lane)
        and (lane >= end or holds(kept, listed_below(cells, at * word_size + lane).size)))
  }
}

// Returns a bit for each position, which is set if the edges enclose it.
simd fn enclosed(edges: [Edge], xs: [F64], ys: [F64]) -> List<u64> {
  require xs.size == ys.size

  claim result.size == xs.size / word_size
  claim every n in 0..result.size * word_size {
    holds(result, n) == is_enclosed(edges, xs[n], ys[n])
  }

  var words = List.filled(xs.size / word_size, u64(0))
  for i in 0..words.size {
    block_xs = xs.chunk(i, word_size)
    block_ys = ys.chunk(i, word_size)
    var word = u64(0)
    for done, edge in edges {
      invariant every lane in 0..word_size {
        has_bit(word, lane) == is_enclosed(edges[..done], block_xs[lane], block_ys[lane])
      }

      word ^= edge.crossings(block_xs, block_ys)
    }

    words[i] = word
  }

  words
}

// Returns a bit for each of 64 positions, which is set if its ray crosses this edge.
inline fn Edge.crossings(self, xs: [F64], ys: [F64]) -> u64 {
  require xs.size == word_size, ys.size == word_size

  claim every lane in 0..word_size {
    has_bit(result, lane) == is_crossed(@lower, @upper, xs[lane], ys[lane])
  }

  beside = masks.bitmask_x64(i => (@lower.y <= ys[i]) & (ys[i] < @upper.y))
  if beside == 0 { return 0 }

  width = @upper.x - @lower.x
  height = @upper.y - @lower.y
  var left = masks.bitmask_x64(i => (xs[i] - @lower.x) * height < (ys[i] - @lower.y) * width)
  var doubtful = beside & masks.bitmask_x64(i => {
    a = (xs[i] - @lower.x) * height
    b = (ys[i] - @lower.y) * width
    (a - b).abs() < rounding_bound * (a.abs() + b.abs())
  })

  while doubtful != 0 {
    invariant every lane in 0..word_size {
      if has_bit(doubtful, lane) {
        has_bit(beside, lane)
          and is_crossed(@lower, @upper, xs[lane], ys[lane]) == @has_on_left(xs[lane], ys[lane])
      } else {
        is_crossed(@lower, @upper, xs[lane], ys[lane])
          == (has_bit(beside, lane) and has_bit(left, lane))
      }
    }

    i = masks.first_set_bit(doubtful)
    left = (left & ~(u64(1) << i)) | (u64(@has_on_left(xs[i], ys[i])) << i)
    doubtful = masks.clear_first_set_bit(doubtful)
  }

  beside & left
}

// Works out the cross product with no rounding, for a position that is on the edge or very near it.
fn Edge.has_on_left(self, x: F64, y: F64) -> Bool {
  claim never panics
  claim terminates

  var cross = math.ExactSum.new()
  cross.add_dot([@lower.x, @upper.x, x], [@upper.y, y, @lower.y])
  cross.add_dot([@lower.x, @upper.x, x], [-y, -@lower.y, -@upper.y])
  cross.value() > 0
}

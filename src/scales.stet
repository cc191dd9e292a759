// Axis scales, which say where on a plot a value is drawn.

part proofs/scales

// How many positions are found side by side.
const lanes = 32

// No value on any scale is known to need more than 5 steps of Halley's method. One that needed more
// than this would stop its call, and not hang the caller or be drawn in the wrong place.
const most_halley_steps = 100

// The scale of Parks, Roederer and Moore, with Gating-ML's T, W, M and A in that order. Position 1
// is the value `top`. The usual settings for 18-bit readings are 262144, 0.5, 4.5 and 0.
pub data Logicle { top: F32, linear_decades: F32, decades: F32, extra_negative_decades: F32 }

pub type Scale =
  // The position is the value.
  | linear
  // The position is log10(value). A cell below this floor is drawn at the floor.
  | log(F32)
  // The position is asinh(value / cofactor), with this cofactor.
  | arcsinh(F32)
  | logicle(Logicle)

// A scale that has been checked, and is ready to use.
pub type Curve = linear | log(F32) | biexponential(Biexponential)

// A curve that is straight near zero and logarithmic far from it, and the same on both sides. At a
// distance u from zero's position, the value is p (exp(b u) - 1) + q (1 - exp(-d u)).
pub type Biexponential { p: F64, b: F64, q: F64, d: F64, zero_position: F64 }

// Returns none if the settings don't describe a scale.
pub fn Curve.of(scale: Scale) -> Curve? {
  match scale {
    :linear => :linear
    :log(floor) => if is_positive(floor) { :log(floor) } else { none }
    :arcsinh(cofactor) => :biexponential(try Biexponential.arcsinh(cofactor))
    :logicle(settings) => :biexponential(try Biexponential.logicle(settings))
  }
}

// The curve of the channel that has this number. Like an index, but it takes any number.
pub spec fn curve_at(curves: [Curve], channel: Int) -> Curve { curves.get(channel) else :linear }

fn is_positive(x: F32) -> Bool { x > 0 and x.is_finite() }

// Returns where cells with these values are drawn.
pub fn Curve.positions(self, values: [F32]) -> List<F64> {
  claim result.size == values.size
  claim every i, position in result { identical(position, @drawn_at(values[i])) }

  zero = @origin()
  @cell_offsets(values).map(offset => zero + offset)
}

// Returns where a gate's corners, ends, center or arms with these values are drawn.
pub fn Curve.corner_positions(self, values: [F32]) -> List<F64> {
  claim result.size == values.size
  claim every i, position in result { identical(position, @corner_drawn_at(values[i])) }

  zero = @origin()
  var positions = @corner_offsets(values)
  for i, value in values {
    positions[i] = if self is :log(_) and value <= 0 {
      -F64.infinity()
    } else {
      zero + positions[i]
    }
  }

  positions
}

// The position that offsets are measured from.
fn Curve.origin(self) -> F64 {
  if self is :biexponential(curve) { curve.zero_position } else { 0 }
}

// A cell is drawn at the offset that polygons use for it, from where zero is drawn.
pub spec fn Curve.drawn_at(self, value: F32) -> F64 {
  (if self is :biexponential(curve) { curve.zero_position } else { 0.0 }) + @cell_offset(value)
}

// A corner is drawn at its own offset, which the floor doesn't change. A log scale has no offset
// for zero or less.
pub spec fn Curve.corner_drawn_at(self, value: F32) -> F64 {
  if self is :log(_) and value <= 0 { return -F64.infinity() }
  (if self is :biexponential(curve) { curve.zero_position } else { 0.0 }) + @corner_offset(value)
}

// Returns the value that is drawn at a position. A log scale goes on below its floor.
pub fn Curve.value_at(self, position: F64) -> F32 {
  F32(match self {
    :linear => position
    :log(_) => F64(10).pow(position)
    :biexponential(curve) => {
      offset = position - curve.zero_position
      curve.value_at(offset.abs()).copysign(offset)
    }
  })
}

// A cell below this value is drawn as if it had this value.
pub fn Curve.floor(self) -> F32 {
  if self is :log(floor) { floor } else { -F32.infinity() }
}

// Returns the least value that a cell needs to be on the high side of a gate's line. No cell is
// drawn below the floor, so each is on the high side of a line that's at or below it.
pub fn Curve.threshold(self, line: F32) -> F32 {
  if line <= @floor() { -F32.infinity() } else { line }
}

// An offset is a position less zero's. Polygons use these, since adding zero's position would round
// the values that are nearest to zero all to one place.
pub fn Curve.cell_offsets(self, values: [F32]) -> List<F64> {
  claim terminates
  claim result.size == values.size
  claim every i, offset in result { identical(offset, @cell_offset(values[i])) }

  floor = @floor()
  @corner_offsets(values.map(value => if value < floor { floor } else { value }))
}

// A corner, unlike a cell, may be below the floor.
pub simd fn Curve.corner_offsets(self, values: [F32]) -> List<F64> {
  claim result.size == values.size
  claim every i, offset in result { identical(offset, @corner_offset(values[i])) }

  match self {
    :linear => values.map(value => F64(value))
    :log(_) => values.map(value => F64(value).log10())
    :biexponential(curve) => curve.offsets(values)
  }
}

// A value's offset when it's worked out alone, with no others beside it.
pub spec fn Curve.corner_offset(self, value: F32) -> F64 {
  opaque

  match self {
    :linear => F64(value)
    :log(_) => F64(value).log10()
    :biexponential(curve) => curve.offset(value)
  }
}

pub spec fn Curve.cell_offset(self, value: F32) -> F64 {
  @corner_offset(if value < @floor() { @floor() } else { value })
}

fn Biexponential.arcsinh(cofactor: F32) -> Biexponential? {
  if not is_positive(cofactor) { return none }
  half = F64(cofactor) / 2
  Biexponential { p: half, b: 1, q: half, d: 1, zero_position: 0 }
}

fn Biexponential.logicle(settings: Logicle) -> Biexponential? {
  width = F64(settings.linear_decades)
  decades = F64(settings.decades)
  extra = F64(settings.extra_negative_decades)
  if not (is_positive(settings.top) and is_positive(settings.decades)) { return none }

  // Settings that are exactly at Gating-ML's limit can pass it by this much when they're rounded.
  most_extra = decades - 2 * width + decades * F64(F32.epsilon())
  if not (0 <= width <= decades / 2 and -width <= extra <= most_extra) { return none }

  b = (decades + extra) * F64(10).ln()
  d = b * logicle_rate_ratio(width)
  zero_position = (width + extra) / (decades + extra)

  // The curve has no bend at zero, so p b^2 = q d^2, and it reaches `top` at position 1.
  shape = Biexponential { p: 1, b, q: (b / d) * (b / d), d, zero_position }
  p = F64(settings.top) / shape.value_at(1 - zero_position)

  // With hundreds of decades, the largest readings would overflow on their way to a position.
  if not (F64(F32.max_value()) / p).is_finite() { return none }
  Biexponential { ..shape, p, q: p * shape.q }
}

// Returns d / b, which is the r between 0 and 1 that has 2 log10(r) + width (1 + r) = 0.
fn logicle_rate_ratio(width: F64) -> F64 {
  var low = 0.0, high = 1.0

  // After this many halvings, the gap would be less than any between two floats.
  for _ in 0..1075 {
    middle = (low + high) / 2
    if not (low < middle < high) { break }
    if 2 * middle.log10() + width * (1 + middle) < 0 { low = middle } else { high = middle }
  }

  high
}

// The two terms have the same sign, so nothing cancels near zero.
fn Biexponential.value_at(self, u: F64) -> F64 { @p * (@b * u).expm1() - @q * (-@d * u).expm1() }

// Solves for each value's u by Halley's method, some values side by side.
simd fn Biexponential.offsets(self, values: [F32]) -> List<F64> {
  claim result.size == values.size
  claim every i, offset in result { identical(offset, @offset(values[i])) }

  var offsets = List<F64>()
  for start in 0..values.size by lanes {
    invariant offsets.size == min(start, values.size)
    invariant every i, offset in offsets { identical(offset, @offset(values[i])) }

    group = values[start..].first_items(lanes)
    var sizes = [0.0; lanes], us = [0.0; lanes], steps = [F64.infinity(); lanes]
    for k, value in group { sizes[k] = F64(value).abs() }
    for k in 0..lanes { us[k] = @first_guess(sizes[k]) }

    // A value that has arrived stays put, so that its neighbors can't change its last bits.
    var steps_left = most_halley_steps
    while steps.any(step => @is_unsettled(step)) {
      invariant every k in 0..lanes {
        identical(@settle(sizes[k], us[k], steps[k], steps_left), @distance(sizes[k]))
      }

      if steps_left == 0 { panic("Halley's method settles in a few steps") }
      steps_left -= 1
      spec (old_us, old_steps) = (us, steps)
      for k in 0..lanes {
        invariant every j in 0..k {
          identical(steps[j], @next_step(sizes[j], old_us[j], old_steps[j]))
            and identical(us[j], old_us[j] - steps[j])
        }

        steps[k] = @next_step(sizes[k], us[k], steps[k])
        us[k] -= steps[k]
      }

      prove every k in 0..lanes {
        identical(
          @settle(sizes[k], us[k], steps[k], steps_left),
          @settle(sizes[k], old_us[k], old_steps[k], steps_left + 1),
        )
      } by {
        step_keeps_answer(self, sizes[k], old_us[k], old_steps[k], steps_left)
      }
    }

    for k, value in group { offsets.push(us[k].copysign(value)) }
  }

  offsets
}

spec fn Biexponential.offset(self, value: F32) -> F64 {
  @distance(F64(value).abs()).copysign(value)
}

spec fn Biexponential.distance(self, size: F64) -> F64 {
  @settle(size, @first_guess(size), F64.infinity(), most_halley_steps)
}

// Halley's method for one value.
spec fn Biexponential.settle(self, size: F64, u: F64, last_step: F64, steps_left: Int) -> F64 {
  if steps_left <= 0 or not @is_unsettled(last_step) { return u }
  step = @next_step(size, u, last_step)
  @settle(size, u - step, step, steps_left - 1)
}

inline fn Biexponential.next_step(self, size: F64, u: F64, last_step: F64) -> F64 {
  step = @halley_step(u, size)
  if @is_unsettled(last_step) & step.is_finite() { step } else { 0 }
}

// Follows the curve's straight part or its exponential part, whichever reaches the value sooner.
inline fn Biexponential.first_guess(self, value: F64) -> F64 {
  (value / (@p * @b + @q * @d)).min_ignoring_nan((value / @p).log1p() / @b)
}

// The step isn't finite if the value isn't.
inline fn Biexponential.halley_step(self, u: F64, value: F64) -> F64 {
  rise = @p * (@b * u).expm1()
  fall = @q * (-@d * u).expm1()
  slope = @b * (rise + @p) + @d * (fall + @q)
  bend = @b * @b * (rise + @p) - @d * @d * (fall + @q)
  error = rise - fall - value
  error * slope / (slope * slope - error * bend / 2)
}

// Each step triples the digits that are right, so a small one is the last that's needed.
inline fn Biexponential.is_unsettled(self, last_step: F64) -> Bool {
  (@b * last_step).abs() >= 1e-5
}

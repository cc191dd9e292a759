fn curve(scale: Scale) -> Curve { Curve.of(scale) else panic("the test's scale is valid") }

fn Curve.position(self, value: F32) -> F64 { @positions([value])[0] }

fn Curve.offset(self, value: F32) -> F64 { @corner_offsets([value])[0] }

fn logicle(top: F32, linear_decades: F32, decades: F32, extra_negative_decades: F32) -> Scale {
  :logicle(Logicle { top, linear_decades, decades, extra_negative_decades })
}

const scales: List<Scale> = [
  :linear,
  :log(1e-45),
  :arcsinh(150),
  :arcsinh(1e-45),
  :arcsinh(3e38),
  logicle(262144, 0.5, 4.5, 0),
  logicle(1e4, 0, 4, 4),
  logicle(1, 5, 10, -5),
  logicle(3e38, 100, 200, 0),
  logicle(1, 0, 1e-40, 0),
]

// The positions are from Gating-ML's definition, solved by bisection in 60-digit decimals.
test "logicle has the standard's positions" {
  (scale, positions) = each(
    (
      logicle(1000, 1, 4, 0),
      [0.0675741987, 0.2287516158, 0.2500000000, 0.3128968968, 0.7395476509, 1.0000000000],
    ),
    (
      logicle(1000, 1, 4, 1),
      [0.2540593589, 0.3830012927, 0.4000000000, 0.4503175174, 0.7916381208, 1.0000000000],
    ),
    (
      logicle(1000, 0, 4, 1),
      [-0.2000086837, -0.0008558414, 0.2000000000, 0.4955205995, 0.8000000860, 1.0000000000],
    ),
    (
      logicle(262144, 0.5, 4.5, 0),
      [0.0999179465, 0.1099906901, 0.1111111111, 0.1144721088, 0.2131810875, 0.4543375762],
    ),
  )
  for i, value in [F32(-10), -1, 0, 3, 100, 1000] {
    expect (curve(scale).position(value) - positions[i]).abs() < 1e-9
  }
}

test "arcsinh agrees with the function" (value: F32) {
  if not value.is_finite() { return }
  wanted = (F64(value) / 150).asinh()
  expect (curve(:arcsinh(150)).position(value) - wanted).abs() <= 1e-9 * wanted.abs()
}

test "a log scale draws low cells at its floor" {
  log = curve(:log(10))
  expect [F32(-5), 0, 9, 10, 1000].map(value => log.position(value)) == [1, 1, 1, 1, 3]
  expect log.value_at(0) == 1
}

test "neighboring values keep their order, at every size" {
  tested = curve(scales[each(0..scales.size)])

  // The step is one less than a power of two, to meet values at and between round numbers.
  for bits in 1..0x7f7f_ffff by 0x7_ffff {
    low = F32.from_bits(u32(bits))
    high = F32.from_bits(u32(bits + 1))
    expect tested.offset(low) < tested.offset(high)
  }
}

test "a position leads back to its value" {
  tested = curve(scales[each(2, 5, 6, 7)])
  for value in [F32(-3e38), -5000, -0.25, 0, 0.001, 1, 150, 262144, 3e38] {
    expect (tested.value_at(tested.position(value)) - value).abs() <= 1.2e-7 * value.abs()
  }
}

test "a position on a linear or a log scale leads back to its value" (value: F32) {
  if not value.is_finite() { return }
  linear = curve(:linear)
  log = curve(:log(0.01))
  expect linear.value_at(linear.position(value)) == value
  expect log.value_at(log.position(value)) == value.max_ignoring_nan(0.01)
}

test "a value that isn't finite has no finite position" {
  tested = curve(scales[each(0..scales.size)])
  expect tested.position(F32.nan()).is_nan()
  expect tested.position(F32.infinity()) == F64.infinity()
}

test "a logicle scale may have zero in its middle" {
  expect (curve(logicle(262144, 0.3, 4.5, 3.9)).position(0) - 0.5).abs() < 1e-7
}

type Hundredths = Int where 1 <= it <= 2000

// People write settings in decimals, which 32 bits round, so the limits are worked out in integers.
test "logicle's settings are accepted just if Gating-ML allows them" (m: Hundredths, pick: u16) {
  w = each(0, Int(pick) % (m / 2 + 1), m / 2) + each(-1, 0, 1)
  a = each(-w, 0, m - 2 * w) + each(-1, 0, 1)
  scale = logicle(262144, F32(w) / 100, F32(m) / 100, F32(a) / 100)
  expect (Curve.of(scale) is not none) == (0 <= 2 * w <= m and -w <= a <= m - 2 * w)
}

test "settings that describe no scale are refused" {
  bad = each(F32(-1), F32.nan(), F32.infinity())
  for scale in [Scale.log(0), :log(bad), :arcsinh(0), :arcsinh(bad)] {
    expect Curve.of(scale) is none
  }

  refused = [
    logicle(bad, 1, 4, 0),
    logicle(1000, bad, 4, 0),
    logicle(1000, 0, bad, 0),
    logicle(1000, 0.5, 4, bad),
    logicle(1000, 2.5, 4, -2),
    logicle(1000, 1, 4, 2.5),
    logicle(1000, 1, 400, 0),
  ]
  for scale in refused { expect Curve.of(scale) is none }
}

test "a position is found for any value, on any logicle scale" (
  top: F32,
  decades: u8,
  width: u8,
  value: F32,
) {
  scale = logicle(top.abs(), F32(decades) * F32(width) / 512, F32(decades), 0)
  tested = Curve.of(scale) else return
  if not value.is_finite() { return }

  :biexponential(shape) = tested else panic("a logicle scale is biexponential")
  size = F64(value).abs()
  expect (shape.value_at(tested.offset(value.abs())) - size).abs() <= 1e-12 * size
}

test "positions settle at the limits of logicle's settings" {
  top = each(F32(1e-45), 1, 262144, 3e38)
  decades = each(F32(1e-45), 0.01, 1, 2, 3, 4.5, 10, 50, 200, 300)
  width = decades * each(F32(0), 0.125, 0.25, 0.5)
  scale = logicle(top, width, decades, each(-width, 0, decades - 2 * width))
  some(:biexponential(shape)) = Curve.of(scale) else return

  values = List.filled_by(1020, i => F32.from_bits(u32(1 + i * 0x1f_ffff)))
  for i, offset in shape.offsets(values) {
    expect (shape.value_at(offset) - values[i]).abs() <= 1e-12 * F64(values[i])
  }
}

test "a value's position doesn't depend on its neighbors" (values: List<F32>) {
  tested = curve(scales[each(0..scales.size)])
  for i, position in tested.positions(values) {
    expect position.bits() == tested.position(values[i]).bits()
  }
}

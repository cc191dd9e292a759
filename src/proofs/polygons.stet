// The steps of the law `rectangle_is_two_ranges`, which need this module's private terms.

part of polygons

// Only a rectangle's two upright sides can be crossed.
pub proof fn rectangle_has_two_sides(low: Point, high: Point, x: F32, y: F32) {
  require low.x < high.x, low.y < high.y
  require [low.x, low.y, high.x, high.y, x, y].all(value => value.abs() <= 1e20)
  require have_gap(high.y, low.y), have_gap(x, low.x), have_gap(x, high.x)

  spec corners = [low, Point { x: high.x, y: low.y }, high, Point { x: low.x, y: high.y }]

  claim is_inside(corners, :linear, :linear, x, y) == (low.x <= x < high.x and low.y <= y < high.y)

  positions = drawn(corners, :linear, :linear)
  prove every i in 0..4 {
    identical(positions[i], Position { x: F64(corners[i].x), y: F64(corners[i].y) })
  }

  upright_side(low.x, low.y, high.y, x, y)
  upright_side(high.x, low.y, high.y, x, y)
  prove sides_crossed(positions, 4, F64(x), F64(y))
      == Int(low.y <= y < high.y and x < high.x) + Int(low.y <= y < high.y and x < low.x) by {
    unfold sides_crossed(positions, 4, F64(x), F64(y)) 5
  }

  prove is_spanned(corners.map(at => at.x), :linear, x) == (low.x <= x < high.x)
  prove is_spanned(corners.map(at => at.y), :linear, y) == (low.y <= y < high.y)
}

// This is true of any two 32-bit floats, but the prover doesn't know their smallest gap.
pub spec fn have_gap(a: F32, b: F32) -> Bool { a == b or (F64(a) - F64(b)).abs() >= 1e-46 }

proof fn upright_side(at: F32, bottom: F32, top: F32, x: F32, y: F32) {
  require [at, bottom, top, x, y].all(value => value.abs() <= 1e20), bottom < top
  require have_gap(top, bottom), have_gap(x, at)

  claim is_crossed(
    Position { x: F64(at), y: F64(bottom) },
    Position { x: F64(at), y: F64(top) },
    F64(x),
    F64(y),
  ) == (bottom <= y < top and x < at)

  (across, height) = (F64(x) - F64(at), F64(top) - F64(bottom))
  a = across * height
  b = (F64(y) - F64(bottom)) * (F64(at) - F64(at))
  prove 1e-46 <= height <= 1e21 and across.abs() <= 1e21
  prove if x < at { across <= -1e-46 } else { across >= 0 }
  if x < at { product_is_negative(across, height) }
  prove if across >= 0 { a >= 0 }
  prove (a < 0) == (x < at) and a.abs() <= 1e43
  prove b == 0
  prove (a - b).abs() == a.abs() and a.abs() + b.abs() == a.abs()
  prove not ((a - b).abs() < rounding_bound * (a.abs() + b.abs()))
  prove (a < b) == (x < at)
  prove (F64(bottom) <= F64(y) < F64(top)) == (bottom <= y < top)
}

proof fn product_is_negative(a: F64, b: F64) {
  require -1e21 <= a <= -1e-46, 1e-46 <= b <= 1e21

  claim a * b < 0

  prove a * 1e-46 <= -1e-46 * 1e-46
}

// Lemmas about the edges that a ray crosses.

part of polygons

proof fn crossing_flips(edges: [Edge], at: Int, x: F64, y: F64) {
  require 0 <= at < edges.size

  claim is_enclosed(edges[..at + 1], x, y)
    == (is_enclosed(edges[..at], x, y) != is_crossed(edges[at].lower, edges[at].upper, x, y))
}

proof fn outline_matches(
  outline: Outline,
  corners: [Point],
  x_curve: Curve,
  y_curve: Curve,
  x: F32,
  y: F32,
) {
  spec (across, up) = (x_curve.cell_offset(x), y_curve.cell_offset(y))

  require (outline.x.low <= x < outline.x.high) == is_spanned(corners.map(at => at.x), x_curve, x)
  require (outline.y.low <= y < outline.y.high) == is_spanned(corners.map(at => at.y), y_curve, y)
  require outline.edges.count(edge => is_crossed(edge.lower, edge.upper, across, up))
    == sides_crossed(drawn(corners, x_curve, y_curve), corners.size, across, up)

  claim outline.has(x, y, x_curve, y_curve) == is_inside(corners, x_curve, y_curve, x, y)
}

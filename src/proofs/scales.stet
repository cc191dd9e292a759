// A lemma about Halley's method on several values side by side.

part of scales

// A value can take more steps than it needs, while its neighbors settle.
proof fn step_keeps_answer(
  curve: Biexponential,
  size: F64,
  u: F64,
  last_step: F64,
  steps_left: Int,
) {
  require steps_left >= 0

  spec step = curve.next_step(size, u, last_step)

  claim identical(
    curve.settle(size, u - step, step, steps_left),
    curve.settle(size, u, last_step, steps_left + 1),
  )
}

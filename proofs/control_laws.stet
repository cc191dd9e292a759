// The rules for a bleed table that's worked out from control tubes.

part of gating

// Nothing calls this. It makes the two calls that a host does, so that claims can span both.
pub fn compile_and_estimate(plan: Plan, request: BleedRequest) -> BleedEstimate {
  // The plan is never refused with the new table in place of its old one.
  claim if succeeds { Sorter.new(Plan { ..plan, bleed: result.table }) succeeds }

  Sorter.new(plan).estimate_bleed(request)
}

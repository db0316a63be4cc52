// Judges how near the grains are to a jam, by how far they flew between a stretch's collisions.

import ../geometry/container { Container }
import ./planning { Gauge }
import ./stretch { Plan, Report }

// Fast growth wedges the grains before they've found their places, and leaves most of them loose.
// So it slows to the settling speed while they fly less than this many diameters at a time.
const tight_flight = 1e-3

// A flight under this share of the longest side is mostly rounded away. Grains that kept swelling
// then would sink into each other, so they count as jammed.
const shortest_flight = 1e-15

// Says whether growth should slow to the settling speed after this stretch. Grains that are hurried
// keep their full speed until they seem jammed, and only settle then, before they're judged.
pub fn should_settle(
  box: Container,
  gauge: Gauge,
  plan: Plan,
  report: Report,
  is_hurried: Bool,
) -> Bool {
  jam_gap = gauge.options.jam_gap
  diameters = if is_hurried { jam_gap } else { max(tight_flight, jam_gap) }
  flew_less_than(diameters, box, gauge, plan, report)
}

// A run has stalled when a full stretch of settling hardly moves the grains, or when any stretch
// doesn't swell them at all.
pub fn has_stalled(
  box: Container,
  gauge: Gauge,
  plan: Plan,
  report: Report,
  is_settling: Bool,
) -> Bool {
  // Grains that are still growing are never given up on after fast growth, or a few collisions.
  claim if result and gauge.scale_after(plan, report) != plan.scale {
    is_settling and report.reached_collision_limit
  }

  if gauge.scale_after(plan, report) == plan.scale { return true }
  is_settling
    and report.reached_collision_limit
    and flew_less_than(gauge.options.jam_gap, box, gauge, plan, report)
}

// Says whether the grains flew less than this many diameters between collisions, on average, or
// too little to tell from rounding.
fn flew_less_than(
  diameters: F64,
  box: Container,
  gauge: Gauge,
  plan: Plan,
  report: Report,
) -> Bool {
  if report.collisions == 0 { return false }
  time = report.elapsed * F64(gauge.grain_count) / F64(report.collisions) / 2.0

  // Very fast growth flings the grains about at its own speed.
  flight = time * max(1.0, plan.rate * gauge.mean_diameter)

  // If only a few grains jam, their flights are shorter than the average by up to this root.
  rounding = shortest_flight * container.longest_side(box) * F64(gauge.grain_count).sqrt()
  flight < max(diameters * gauge.mean_diameter * gauge.scale_after(plan, report), rounding)
}

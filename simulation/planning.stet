// Plans each stretch of a run: how fast the grains grow, and how long it may go on. The "mean
// grain" is one with the average volume.

import ../geometry/container { Container }
import ../geometry/scales
import ../request { Options }
import ./stretch { Plan, Report }

// A full stretch has this many collisions for each grain, and a few more so that a handful of
// grains can't seem jammed by chance.
const collisions_per_grain = 20
const extra_collisions = 200

// Below this density the grains are a thin gas, which keeps no trace of how fast it grew, as long
// as they move much faster than any of them widens. So the largest widens at least at the brisk
// speed, or slow growth could go on for ages with no collision to count.
const dilute_density = 0.05
const brisk_speed = 0.1

// The longest leash, as a share of the distance between grains. A long one makes for few stretches,
// and a short one for few neighbors.
const longest_leash = 0.3

// The shortest leash, as a share of the longest side. It's well above the rounding of a position.
const shortest_leash = 1e-12

// The measures of one run, by which its stretches are planned and judged.
pub type Gauge {
  pub readonly options: Options,
  pub readonly grain_count: Size,
  // The mean grain's diameter at a scale of 1.
  pub readonly mean_diameter: F64,
  // Growth is brisk up to the first scale, and ends at the last.
  brisk_scale: F64,
  pub readonly last_scale: F64,
  pub readonly longest_leash: F64,
  shortest_leash: F64,
}

pub fn Gauge.new(box: Container, shares: [F64], options: Options) -> Gauge {
  filling = scales.filling(box, shares)
  last_scale = scales.greatest(box, filling, options.target_density)
  spacing = container.edge_of(box, box.volume() / F64(shares.size))
  mean_radius = spacing / container.edge_of(box, container.grain_volume(box, filling))

  // A lone grain has nothing to settle among, and may have nothing to hit.
  dilute_scale = if shares.size == 1 {
    filling
  } else {
    filling * container.edge_of(box, dilute_density)
  }

  Gauge {
    options,
    grain_count: shares.size,
    mean_diameter: 2.0 * mean_radius,
    brisk_scale: min(dilute_scale, last_scale),
    last_scale,
    longest_leash: longest_leash * min(spacing, container.narrowest_width(box)),
    shortest_leash: shortest_leash * container.longest_side(box),
  }
}

// Moves both scales up. Brisk growth has to go further too, or a target in the thin gas could take
// ages at a slow speed that it never needed before.
pub fn Gauge.extended(self, box: Container, extra_scale: F64) -> Gauge {
  last_scale = min(@last_scale + extra_scale, scales.spanning(box))
  Gauge { ..self, brisk_scale: min(@brisk_scale + extra_scale, last_scale), last_scale }
}

pub fn Gauge.plan(self, scale: F64, is_settling: Bool, leash: F64, collisions_left: Int) -> Plan {
  spec asked_speed = if is_settling {
    min(@options.growth_speed, @options.settling_speed)
  } else {
    @options.growth_speed
  }

  spec is_as_asked = identical(result.rate, asked_speed / @mean_diameter)

  // Once they're past a thin gas, the grains grow at just the speed that was asked for.
  claim if scale >= @brisk_scale { is_as_asked }

  // Unless it was asked for, not even the largest grain widens at more than a tenth of the speed at
  // which grains move. Any faster, and it would sweep the others up.
  claim is_as_asked or 2.0 * result.rate <= 0.1

  // A full stretch is long enough to judge a jam by, however few the grains.
  claim result.collision_limit >= min(collisions_left, 200)

  rate = @rate(scale, is_settling)
  speed = rate * @mean_diameter

  // The neighbor lists have to allow for all the growth that a stretch could bring. So it ends once
  // the mean grain has widened by a quarter of a leash, or has had time to fly 50 of them.
  longest_duration = leash * min(0.25 / speed, 50.0)
  Plan {
    scale,
    rate,
    duration: min((@next_milestone(scale) - scale) / rate, longest_duration),
    collision_limit: min(collisions_left, collisions_per_grain * @grain_count + extra_collisions),
    leash,
  }
}

// Returns how fast the scale is to grow.
fn Gauge.rate(self, scale: F64, is_settling: Bool) -> F64 {
  speed = if is_settling {
    min(@options.growth_speed, @options.settling_speed)
  } else {
    @options.growth_speed
  }

  asked = speed / @mean_diameter
  if scale < @brisk_scale { max(asked, brisk_speed / 2.0) } else { asked }
}

// Returns the scale at which growth next changes its speed or ends.
fn Gauge.next_milestone(self, scale: F64) -> F64 {
  if scale < @brisk_scale { @brisk_scale } else { @last_scale }
}

// A stretch that ran until its milestone lands on it exactly, whatever the rounding.
pub fn Gauge.scale_after(self, plan: Plan, report: Report) -> F64 {
  milestone = @next_milestone(plan.scale)
  if report.elapsed >= (milestone - plan.scale) / plan.rate { return milestone }
  min(plan.scale + plan.rate * report.elapsed, milestone)
}

// The leash tightens as the grains are hemmed in, and loosens if it keeps cutting stretches short.
pub fn Gauge.next_leash(self, leash: F64, report: Report) -> F64 {
  factor = if report.reached_collision_limit { 0.9 } else { 1.2 }
  min(max(leash * factor, @shortest_leash), @longest_leash)
}

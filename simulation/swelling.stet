// The Lubachevsky-Stillinger method: scatters points, and plays rounds of collisions as they swell.
//
// Speeds are measured against the grains' thermal speed, which is set back to 1 along each axis
// before each round. The "mean grain" is one with the average volume.

import random { Rng }
import ../geometry/container { Container }
import ../geometry/scales
import ../request { Options }
import ./round { Body, Plan, Report }
import ./scatter

// A full round has this many collisions for each grain, and a few more so that a handful of grains
// can't seem jammed by chance.
const collisions_per_grain = 20
const extra_collisions = 200

// Below this density the grains are a thin gas, which keeps no trace of how fast it grew, as long
// as they move much faster than any of them widens. So the largest widens at least at the brisk
// speed, or slow growth could go on for ages with no collision to count.
const dilute_density = 0.05
const brisk_speed = 0.1

// Fast growth wedges the grains before they've found their places, and leaves most of them loose.
// So it slows to the settling speed while they fly less than this many diameters at a time.
const tight_flight = 1e-3

// The longest leash, as a share of the distance between grains. A long one makes for few rounds,
// and a short one for few neighbors.
const longest_leash = 0.3

// The shortest leash, as a share of the box. It's well above the rounding of a position.
const shortest_leash = 1e-12

// A flight under this share of the box is mostly rounded away. Grains that kept swelling then would
// sink into each other, so they count as jammed.
const shortest_flight = 1e-15

// Grains that are swelling, or have finished. Grain i has the radius `bodies[i].share * scale`.
pub type Run {
  pub bodies: List<Body>,
  pub scale: F64 = 0.0,
  pub readonly collisions: Int = 0,
  pub readonly gauge: Gauge,
  // There are no grains, or they've stalled, or they need a collision that the budget can't pay
  // for.
  has_halted: Bool,
  leash: F64,
  last_round: (Plan, Report)? = none,
}

// Swells the grains until they reach the target, span the container, stall or run out of budget.
pub fn swell(box: Container, shares: [F64], options: Options, edit rng: Rng) -> Run {
  require options.collision_budget >= 0

  claim result.bodies.size == shares.size
  claim 0 <= result.collisions <= options.collision_budget
  claim identical(result.gauge.options, options)

  // With budget to spare, it only stops at its last scale or when it has stalled.
  claim if result.collisions < options.collision_budget and not shares.is_empty() {
    result.scale >= Gauge(box, shares, options).last_scale or last Gauge.has_stalled returned true
  }

  // Every round is planned and judged by these options.
  claim before Run.advance(run, _) { identical(run.gauge.options, options) }

  gauge = Gauge(box, shares, options)
  var run = Run {
    bodies: scatter.points(box, shares, edit rng),
    gauge,
    has_halted: shares.is_empty(),
    leash: gauge.longest_leash,
  }

  while not run.has_ended() { run.advance(box) }
  run
}

pub fn Run.has_ended(self) -> Bool { @has_halted or @scale >= @gauge.last_scale }

// Plays one more round.
pub fn Run.advance(edit self, box: Container) {
  require 0 <= @collisions <= @gauge.options.collision_budget

  claim @bodies.size == old @bodies.size and identical(@gauge, old @gauge)
  claim 0 <= @collisions <= @gauge.options.collision_budget

  // With budget to spare, it only halts when it has stalled.
  claim if @has_halted and @collisions < @gauge.options.collision_budget {
    last Gauge.has_stalled returned true
  }

  // The round is planned and judged by the run's own gauge, and played as it was planned.
  claim before Gauge.plan(gauge, _, _, _, _) { identical(gauge, old @gauge) }
  claim before Gauge.has_stalled(gauge, _, _, _) { identical(gauge, old @gauge) }
  claim before round.play(_, _, plan) {
    last Gauge.plan returned planned and identical(plan, planned)
  }

  budget = @gauge.options.collision_budget
  is_settling = @last_round is some((last_plan, last_report))
    and @gauge.flew_less_than(@gauge.settling_flight, last_plan, last_report)
  plan = @gauge.plan(@scale, is_settling, @leash, budget - @collisions)

  reset_temperature(box, edit @bodies)
  report = round.play(box, edit @bodies, plan)

  @collisions += report.collisions
  @scale = @gauge.scale_after(plan, report)
  @has_halted = (@collisions == budget and report.reached_collision_limit)
    or @gauge.has_stalled(plan, report, is_settling)
  @leash = @gauge.next_leash(@leash, report)
  @last_round = (plan, report)
}

// Lets the grains swell on by this much of the scale, unless they've halted.
pub fn Run.extend(edit self, box: Container, extra_scale: F64, is_hurried: Bool) {
  claim identical(@gauge.options, old @gauge.options)

  @gauge = @gauge.extended(box, extra_scale, is_hurried)
}

// Takes out the heat that growth has put in.
fn reset_temperature(box: Container, edit bodies: [Body]) {
  energy = bodies.sum(body => body.velocity.length_squared())
  factor = (F64(box.dimensions()) * F64(bodies.size) / energy).sqrt()
  for edit body in bodies { body.velocity = body.velocity.scale(factor) }
}

// The measures of one run, by which its rounds are planned and judged.
pub type Gauge {
  pub readonly options: Options,
  grain_count: Size,
  // The mean grain's diameter at a scale of 1.
  mean_diameter: F64,
  // Growth is brisk up to the first scale, and ends at the last.
  brisk_scale: F64,
  last_scale: F64,
  // The grains settle while they fly less than this many diameters at a time.
  settling_flight: F64,
  longest_leash: F64,
  shortest_leash: F64,
  shortest_flight: F64,
}

fn Gauge.new(box: Container, shares: [F64], options: Options) -> Gauge {
  filling = scales.filling(box, shares)
  last_scale = scales.greatest(box, filling, options.target_density)
  spacing = container.edge_of(box, box.volume() / F64(shares.size))
  mean_radius = spacing / container.edge_of(box, container.grain_volume(box, filling))

  // A lone grain has nothing to settle among, and may have nothing to hit.
  dilute_scale = if shares.size == 1 {
    filling
  } else {
    filling * container.edge_of(box, dilute_density)
  }

  Gauge {
    options,
    grain_count: shares.size,
    mean_diameter: 2.0 * mean_radius,
    brisk_scale: min(dilute_scale, last_scale),
    last_scale,
    settling_flight: max(tight_flight, options.jam_gap),
    longest_leash: longest_leash * min(spacing, container.shortest_side(box)),
    shortest_leash: shortest_leash * container.longest_side(box),
    // If only a few grains jam, their flights are shorter than the average by up to this root.
    shortest_flight: shortest_flight * container.longest_side(box) * F64(shares.size).sqrt(),
  }
}

// Moves both scales up. Brisk growth has to go further too, or a target in the thin gas could take
// ages at a slow speed that it never needed before. Grains that are hurried keep their full speed
// until they seem jammed, and only settle then, before they're judged.
fn Gauge.extended(self, box: Container, extra_scale: F64, is_hurried: Bool) -> Gauge {
  last_scale = min(@last_scale + extra_scale, scales.spanning(box))
  Gauge {
    ..self,
    brisk_scale: min(@brisk_scale + extra_scale, last_scale),
    last_scale,
    settling_flight: if is_hurried { @options.jam_gap } else { @settling_flight },
  }
}

fn Gauge.plan(self, scale: F64, is_settling: Bool, leash: F64, collisions_left: Int) -> Plan {
  spec asked_speed = if is_settling {
    min(@options.growth_speed, @options.settling_speed)
  } else {
    @options.growth_speed
  }

  spec is_as_asked = identical(result.rate, asked_speed / @mean_diameter)

  // Once they're past a thin gas, the grains grow at just the speed that was asked for.
  claim if scale >= @brisk_scale { is_as_asked }

  // Unless it was asked for, not even the largest grain widens at more than a tenth of the speed at
  // which grains move. Any faster, and it would sweep the others up.
  claim is_as_asked or 2.0 * result.rate <= 0.1

  // A full round is long enough to judge a jam by, however few the grains.
  claim result.collision_limit >= min(collisions_left, 200)

  rate = @rate(scale, is_settling)
  speed = rate * @mean_diameter

  // The neighbor lists have to allow for all the growth that a round could bring. So it ends once
  // the mean grain has widened by a quarter of a leash, or has had time to fly 50 of them.
  longest_duration = leash * min(0.25 / speed, 50.0)
  Plan {
    scale,
    rate,
    duration: min((@next_milestone(scale) - scale) / rate, longest_duration),
    collision_limit: min(collisions_left, collisions_per_grain * @grain_count + extra_collisions),
    leash,
  }
}

// Returns how fast the scale is to grow.
fn Gauge.rate(self, scale: F64, is_settling: Bool) -> F64 {
  speed = if is_settling {
    min(@options.growth_speed, @options.settling_speed)
  } else {
    @options.growth_speed
  }

  asked = speed / @mean_diameter
  if scale < @brisk_scale { max(asked, brisk_speed / 2.0) } else { asked }
}

// Returns the scale at which growth next changes its speed or ends.
fn Gauge.next_milestone(self, scale: F64) -> F64 {
  if scale < @brisk_scale { @brisk_scale } else { @last_scale }
}

// A round that ran until its milestone lands on it exactly, whatever the rounding.
fn Gauge.scale_after(self, plan: Plan, report: Report) -> F64 {
  milestone = @next_milestone(plan.scale)
  if report.elapsed >= (milestone - plan.scale) / plan.rate { return milestone }
  min(plan.scale + plan.rate * report.elapsed, milestone)
}

// Says whether the grains flew less than this many diameters between collisions, on average, or
// too little to tell from rounding.
fn Gauge.flew_less_than(self, diameters: F64, plan: Plan, report: Report) -> Bool {
  if report.collisions == 0 { return false }
  time = report.elapsed * F64(@grain_count) / F64(report.collisions) / 2.0

  // Very fast growth flings the grains about at its own speed.
  flight = time * max(1.0, plan.rate * @mean_diameter)
  flight < max(diameters * @mean_diameter * @scale_after(plan, report), @shortest_flight)
}

// A run has stalled when a full round of settling hardly moves the grains, or when any round
// doesn't swell them at all.
fn Gauge.has_stalled(self, plan: Plan, report: Report, is_settling: Bool) -> Bool {
  // Grains that are still growing are never given up on after fast growth, or a few collisions.
  claim if result and @scale_after(plan, report) != plan.scale {
    is_settling and report.reached_collision_limit
  }

  if @scale_after(plan, report) == plan.scale { return true }
  is_settling and report.reached_collision_limit and @flew_less_than(@options.jam_gap, plan, report)
}

// The leash tightens as the grains are hemmed in, and loosens if it keeps cutting rounds short.
fn Gauge.next_leash(self, leash: F64, report: Report) -> F64 {
  factor = if report.reached_collision_limit { 0.9 } else { 1.2 }
  min(max(leash * factor, @shortest_leash), @longest_leash)
}

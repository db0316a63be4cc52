// The Lubachevsky-Stillinger method: scatters points, and plays stretches of collisions as they
// swell.
//
// Speeds are measured against the grains' thermal speed, which is set back to 1 along each axis
// before each stretch.

import random { Rng }
import ../geometry/container { Container }
import ../request { Options }
import ./jams
import ./planning { Gauge }
import ./stretch { Body, Plan, Report }
import ./scatter

// Grains that are swelling, or have finished. Grain i has the radius `bodies[i].share * scale`.
pub type Run {
  pub bodies: List<Body>,
  pub scale: F64 = 0.0,
  pub readonly collisions: Int = 0,
  pub readonly gauge: Gauge,
  // There are no grains, or they've stalled, or the budget can't pay for their next collision.
  has_halted: Bool,
  // The grains don't slow to the settling speed until they seem jammed.
  is_hurried: Bool = false,
  leash: F64,
  last_stretch: (Plan, Report)? = none,
}

// Swells the grains until they reach the target, span the container, stall or run out of budget.
pub fn swell(box: Container, shares: [F64], options: Options, edit rng: Rng) -> Run {
  require options.collision_budget >= 0

  claim result.bodies.size == shares.size
  claim 0 <= result.collisions <= options.collision_budget
  claim identical(result.gauge.options, options)

  // With budget to spare, it only stops at its last scale or when it has stalled.
  claim if result.collisions < options.collision_budget and not shares.is_empty() {
    result.scale >= Gauge(box, shares, options).last_scale or last jams.has_stalled returned true
  }

  // Every stretch is planned and judged by these options.
  claim before Run.advance(run, _) { identical(run.gauge.options, options) }

  gauge = Gauge(box, shares, options)
  var run = Run {
    bodies: scatter.points(box, shares, edit rng),
    gauge,
    has_halted: shares.is_empty(),
    leash: gauge.longest_leash,
  }

  while not run.has_ended() { run.advance(box) }
  run
}

pub fn Run.has_ended(self) -> Bool { @has_halted or @scale >= @gauge.last_scale }

// Plays one more stretch.
pub fn Run.advance(edit self, box: Container) {
  require 0 <= @collisions <= @gauge.options.collision_budget

  claim @bodies.size == old @bodies.size and identical(@gauge, old @gauge)
  claim 0 <= @collisions <= @gauge.options.collision_budget

  // With budget to spare, it only halts when it has stalled.
  claim if @has_halted and @collisions < @gauge.options.collision_budget {
    last jams.has_stalled returned true
  }

  // The stretch is planned and judged by the run's own gauge, and played as it was planned.
  claim before Gauge.plan(gauge, _, _, _, _) { identical(gauge, old @gauge) }
  claim before jams.has_stalled(_, gauge, _, _, _) { identical(gauge, old @gauge) }
  claim before stretch.play(_, _, plan) {
    last Gauge.plan returned planned and identical(plan, planned)
  }

  budget = @gauge.options.collision_budget
  is_settling = @last_stretch is some((last_plan, last_report))
    and jams.should_settle(box, @gauge, last_plan, last_report, @is_hurried)
  plan = @gauge.plan(@scale, is_settling, @leash, budget - @collisions)

  reset_temperature(box, edit @bodies)
  report = stretch.play(box, edit @bodies, plan)

  @collisions += report.collisions
  @scale = @gauge.scale_after(plan, report)
  @has_halted = (@collisions == budget and report.reached_collision_limit)
    or jams.has_stalled(box, @gauge, plan, report, is_settling)
  @leash = @gauge.next_leash(@leash, report)
  @last_stretch = (plan, report)
}

// Lets the grains swell on by this much of the scale, unless they've halted.
pub fn Run.extend(edit self, box: Container, extra_scale: F64, is_hurried: Bool) {
  claim identical(@gauge.options, old @gauge.options)

  @gauge = @gauge.extended(box, extra_scale)
  @is_hurried = is_hurried
}

// Takes out the heat that growth has put in.
fn reset_temperature(box: Container, edit bodies: [Body]) {
  energy = bodies.sum(body => body.velocity.length_squared())
  factor = (F64(box.dimensions()) * F64(bodies.size) / energy).sqrt()
  for edit body in bodies { body.velocity = body.velocity.scale(factor) }
}

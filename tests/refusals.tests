// What `pack` refuses: numbers out of range, grains that are too fine, and steps that are too
// coarse.

import random
import ../grains { Container, Options, Problem, Side, StepLimit, pack }
import ./requests { equal, packed, random_grains, random_options, smallest_diameter, square }

fn problem_with(sizes: [F64], box: Container, options: Options, seed: Int = 1) -> Problem {
  _ = packed(sizes, box, options, seed) catch problem { return problem }
  panic("it wasn't refused")
}

test "a bad size or side is refused" {
  bad = each(0.0, -1.0, F64.nan(), F64.infinity())
  expect packed([1.0, bad], square) fails :bad_size(1)
  expect packed([bad, 1.0, bad], square) fails :bad_size(0)
  expect packed([1.0], Container.rectangle(bad, 1.0, :solid)) fails :bad_side
  expect packed([1.0], Container.cuboid(1.0, 1.0, bad, :solid)) fails :bad_side
}

test "a bad diameter or height is refused as a bad side is" {
  bad = each(0.0, -1.0, 9e-51, 2e50, F64.nan(), F64.infinity())
  expect packed([1.0], Container.dish(bad, each(none, 1.0))) fails :bad_side
  expect packed([1.0], Container.cylinder(bad, 1.0, :solid)) fails :bad_side
  expect packed([1.0], Container.cylinder(1.0, bad, :wraparound)) fails :bad_side
}

test "a core that's out of range, or isn't narrower than its container, is refused" {
  core = each(10.0, 12.0, 0.0, -1.0, 9e-51, F64.nan(), F64.infinity())
  sizes = equal(each(0, 1))
  expect packed(sizes, Container.dish(10.0, core)) fails :bad_core
  expect packed(sizes, Container.cylinder(10.0, 20.0, :solid, core)) fails :bad_core
}

test "a round container can't be made oval, or wrap around sideways" {
  dish = Container.dish(10.0)
  looped = Side { length: 10.0, walls: :wraparound }
  expect packed([1.0], Container {
    ..dish,
    y: Side { length: 9.0, walls: :solid },
  }) fails :bad_shape

  expect packed([1.0], Container { ..dish, x: looped, y: looped }) fails :bad_shape
}

test "a bad option is refused" {
  bad = each(0.0, -1.0, F64.nan(), F64.infinity())
  expect packed([1.0], square, Options { growth_speed: bad }) fails :bad_growth_speed
  expect packed([1.0], square, Options { settling_speed: bad }) fails :bad_settling_speed
  expect packed([1.0], square, Options { target_density: bad }) fails :bad_target_density
  expect packed([1.0], square, Options { jam_gap: bad }) fails :bad_jam_gap
  expect packed([1.0], square, Options { collision_budget: -1 }) fails :bad_collision_budget
  expect packed([1.0], square, Options { contact_gap: bad - 0.5 }) fails :bad_contact_gap
}

test "a grid step that's out of range is refused" {
  grid_step = each(0.0, -0.01, 1e-60, 2e50, F64.infinity(), F64.nan())
  expect packed(equal(each(0, 1)), square, Options { grid_step }) fails :bad_grid_step
}

test "a request with several things wrong gets just the first problem" {
  (size, core, growth_speed, message) = each<(F64, F64?, F64, Text)>(
    (-1.0, 12.0, 0.0, "the core has to be from 1e-50 to 1e50, and narrower than its container"),
    (-1.0, none, 0.0, "growth_speed has to be from 1e-50 to 1e50"),
    (-1.0, none, 0.01, "sizes[1] has to be finite and above 0"),
    (1e-10, none, 0.01, "sizes[1] would be under a billionth of the box's longest side"),
  )

  options = Options { growth_speed, grid_step: 5.0 }
  expect "{problem_with([1.0, size], Container.dish(10.0, core), options)}" == message
}

test "a grain that would be lost in the tolerance is refused" {
  expect packed([1.0, 1e-10], square) fails :grain_too_fine(1)
  expect packed([1.0], Container.rectangle(1e10, 1.0, :solid)) fails :grain_too_fine(0)
}

// The large disk can grow as wide as the box, and four of them would fill it at 0.564 of that.
test "a grain is too fine just below a billionth of the longest side" {
  options = Options { collision_budget: 0 }
  expect packed([1.0, 1.01e-9], square, options) succeeds
  expect packed([1.0, 0.99e-9], square, options) fails :grain_too_fine(1)
  expect packed([1.0, 1.0, 1.0, 1.0, 1.78e-9], square, options) succeeds
  expect packed([1.0, 1.0, 1.0, 1.0, 1.77e-9], square, options) fails :grain_too_fine(4)
}

// A lone grain can grow as wide as the diameter, the ring or the height.
test "a grain is too fine below a billionth of the diameter or the height" {
  (box, widest_in_longest) = each(
    (Container.dish(10.0), 1.0),
    (Container.dish(10.0, core: 6.0), 0.2),
    (Container.cylinder(10.0, 40.0, :solid), 0.25),
    (Container.cylinder(10.0, 1.0, :wraparound, core: 6.0), 0.1),
  )

  options = Options { collision_budget: 0 }
  expect packed([1.0, 1.01e-9 / widest_in_longest], box, options) succeeds
  expect packed([1.0, 0.99e-9 / widest_in_longest], box, options) fails :grain_too_fine(1)
}

test "a ring that's only a rounding wide has no room for a grain" {
  expect packed([1.0], Container.dish(1.0, core: 1.0 - 1e-16)) fails :grain_too_fine(0)
}

// Returns the limit that a request's step is refused with. The message has to say the same.
fn step_limit(sizes: [F64], box: Container, options: Options, seed: Int = 1) -> StepLimit {
  problem = problem_with(sizes, box, options, seed)
  :grid_step_too_coarse(limit) = problem else panic("it was refused for something else")
  message: Text = "{problem}"
  expect message.words().filter_map(word => word.trim_suffix(",").to_float()) == [limit.coarsest]
  expect if limit.set_by is :out_of_budget {
    message.contains("budget ended the run")
  } else {
    not message.contains("budget")
  }

  limit
}

test "a grid step is too coarse just above a fiftieth of the smallest grain, however a run ends" {
  sizes = [3.0, 2.0, 1.0, 2.0]
  options = each(Options {}, Options { target_density: 0.1 }, Options { collision_budget: 0 })
  limit = smallest_diameter(packed(sizes, square, options)) / 50.0
  expect packed(sizes, square, Options { ..options, grid_step: 0.999 * limit }) succeeds
  for grid_step in [1.001 * limit, 1.0, 1e50] {
    expect packed(sizes, square, Options { ..options, grid_step }) fails :grid_step_too_coarse(_)
  }
}

test "a step that's refused without a run gets the limit for the largest that grains could be" {
  (count, side, target_density, grid_step, coarsest) = each<(Size, F64, F64?, F64, F64)>(
    (4, 4.0, none, 0.05, 0.045135),
    (1, 1.0, 0.01, 0.01, 0.002257),
  )

  (sizes, box) = (equal(count), Container.rectangle(side, side, :solid))
  options = Options {
    target_density,
    grid_step,
    collision_budget: each(0, 1_000_000, Int.max_value()),
  }

  limit = step_limit(sizes, box, options)
  expect limit.coarsest.is_near(coarsest, 1e-6) and limit.set_by == :greatest_size

  var rng = random.new(1), unused = random.new(1)
  expect pack(sizes, box, edit rng, options) fails
  expect rng.float() == unused.float()
}

test "a step that's too coarse for a ring's width is refused without a run" {
  problem = problem_with([2.0, 1.0], Container.dish(10.0, core: 6.0), Options { grid_step: 0.03 })
  expect "{problem}"
    == "grid_step can't be over 0.02, a fiftieth of the smallest grain's diameter "
      + "at the largest that it could become"
}

test "a step that's too coarse for a jam is refused with the coarsest that would do" {
  (sizes, box, seed) = (equal(4), Container.rectangle(4.0, 4.0, :solid), each(0..5))
  limit = step_limit(sizes, box, Options { grid_step: 0.042 }, seed)
  expect limit.coarsest.is_near(0.04, 1e-5) and limit.set_by == :stopped_gaining
  expect packed(sizes, box, Options { grid_step: limit.coarsest }, seed) succeeds
}

test "a step that's too coarse because the budget ended the run is refused with that reason" {
  (sizes, box) = (equal(100), Container.rectangle(10.0, 10.0, :solid))
  options = Options { collision_budget: 20, grid_step: 0.01 }
  limit = step_limit(sizes, box, options)
  expect limit.coarsest.is_near(0.001627, 1e-6) and limit.set_by == :out_of_budget

  packing = packed(sizes, box, Options { ..options, grid_step: limit.coarsest })
  expect packing.outcome == :out_of_budget and packing.collisions == 20
}

test "any refusal of a step leads to the coarsest that's allowed" (seed: u32) {
  var rng = random.new(seed)
  (sizes, box) = random_grains(edit rng, fewest: 1, most: 15)
  options = random_options(edit rng)
  plain = packed(sizes, box, options, seed)
  allowed = smallest_diameter(plain) / 50.0

  // The first refusal needs no run. If its limit is still too coarse, the second follows one.
  var limit = step_limit(sizes, box, Options { ..options, grid_step: 1e50 }, seed)
  expect limit.set_by == :greatest_size
  if limit.coarsest > allowed {
    limit = step_limit(sizes, box, Options { ..options, grid_step: limit.coarsest }, seed)
    expect limit.set_by.name == plain.outcome.name
  }

  expect limit.coarsest == allowed
  expect packed(sizes, box, Options { ..options, grid_step: allowed }, seed) succeeds
  expect packed(sizes, box, Options { ..options, grid_step: allowed.nextafter(1e50) }, seed) fails
}

test "a limit that's below the range of steps is given as it is" {
  box = Container.rectangle(1e-47, 1e-47, :solid)
  limit = step_limit([1.0, 1.0], box, Options { collision_budget: 0, grid_step: 2e-50 })
  expect 0.0 < limit.coarsest < 1e-50 and limit.set_by == :out_of_budget
}

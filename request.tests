test "a problem names what's wrong" {
  (problem, subject) = each(
    (Problem.bad_size(3), "sizes[3] "),
    (Problem.grain_too_fine(4), "sizes[4] "),
    (Problem.bad_side, "each side "),
    (Problem.bad_shape, "a round container's "),
    (Problem.bad_core, "the core "),
    (Problem.bad_growth_speed, "growth_speed "),
    (Problem.bad_settling_speed, "settling_speed "),
    (Problem.bad_target_density, "target_density "),
    (Problem.bad_collision_budget, "collision_budget "),
    (Problem.bad_jam_gap, "jam_gap "),
    (Problem.bad_contact_gap, "contact_gap "),
    (Problem.bad_grid_step, "grid_step "),
    (
      Problem.grid_step_too_coarse(StepLimit { coarsest: 0.5, set_by: :greatest_size }),
      "grid_step ",
    ),
  )

  expect "{problem}".starts_with(subject)
}

# Reviews

## 2027-01-09, of 6ce89c6
One minor bug, which costs only time. No wrong packing, panic or hang was found. Below, the seed is 1, grains are equal, options are the defaults unless given, and "the cube" is `Container.cuboid(10.0, 10.0, 10.0, :wraparound)`. d is the smallest grain's diameter with no step.

### Bug: with a low `settling_speed`, a fine grid step can make a run six times as long
- **Input:** 500 balls in the cube, with `Options { growth_speed: 0.1, settling_speed: 1e-6, target_density: 0.6311, grid_step: 1e-4 }`. d is 1.3408, so the step is fine.
- **Right answer:** about the time of the run with no step, which is 330,065 collisions and 0.14 s. TICKET.md says that a fine step "takes about as long", and README.md that it costs "hardly any time". The exception that README.md and NOTES.md give, for a target right by the jam, doesn't apply: with no step, the same request also reaches 0.635.
- **What it did:** it reached the target after 2,706,315 collisions and 0.91 s.
- **How often:** seven other targets from 0.6301 to 0.6314 took 3 to 8 times the collisions. 5,000 balls, with a target of 0.634 and a step of 5e-5, took 5.3 s against 2.6 s. At the default `settling_speed`, it was at most 1.35 times the collisions in a sweep of 500 grains with targets 0.0005 or more below the jam.

### For the owner to decide
README.md or NOTES.md gives each of these, but a user could be caught out.
1. **A grid hides a jam's contacts, and nothing in the result says so.** 1,000 balls jammed in the cube (d = 1.07) have 2,964 contacts and 21 loose. With a fine step of 0.0001 they have 1,150 and 971, and with the ticket's 0.01 they have one contact and are all loose. Raising `contact_gap` to 0.05 then gives 3,883 and 1, which isn't the jam's frame either. Should the default gap allow for the step?
2. **A grid can lose a target that's reached without one.** 1,000 balls in the cube reach 0.63 in 0.8 s. With a step of 0.01 they stop gaining at 0.623, after 6.4 s. A fine step does it too, right by the jam, which is NOTES.md's open question: 500 balls reach 0.6442 in 1.4 s, but with a step of 0.0001 stop gaining at 0.6441 after 3.1 s. Other such requests took up to five times the collisions, where NOTES.md saw twice the time.
3. **A step can be refused after the whole run,** and the problem doesn't say what step would do. 1,000 balls in the cube, with a step of 0.022, run for 6 s and then fail. A small budget also gives `:grid_step_too_coarse`, and not `:out_of_budget`: try 100 disks in a solid square of side 10, with a step of 0.01 and a budget of 20.
4. **A center on the grid doesn't always print as a round number.** For 100 disks in that square with a step of 0.01, 33 of the 200 coordinates were like 3.0700000000000003. That's well within the ticket's rule, but a caller has to print with `to_fixed`.

### What was tried
All of it went through a built caller, which isn't committed.
- About 41,000 random requests of up to 70 grains, each with no step and then with one from 1e-17 d to just over d / 50. They covered boxes with mixed walls, thin slabs, dishes, cylinders, cores from 1e-12 to 0.999 of the diameter, lengths near 1e-40 and 1e40, size ratios up to 1e7, and odd values of every option. A separate brute-force program checked the ratios, overlaps, density, outcome, contacts, rattlers, grid and coarse limit, and found nothing.
- The ticket's cases, apart from a step of infinity or NaN, and the requests in README.md's two examples.
- About 40 larger runs, of 1,000 to 100,000 grains: stones in sand or dust, log-normal sizes, very fast growth, and thin rings, shells and tubes beside boxes of the same volume. None was out of line in its time.
- About 3,000 targets near a jam, with and without a fine step, comparing collisions. That found the bug.
- 2,000 small jams, run again with a `jam_gap` of 1e-13, to see whether they had stopped early. None gained as much as 0.00001 of density.

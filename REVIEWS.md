# Reviews
Both of these are closed. Their bugs are fixed, and README.md and NOTES.md give the owner's answers.

## 2027-01-09, of 6ce89c6
One minor bug, which costs only time. No wrong packing, panic or hang was found. Below, the seed is 1, grains are equal, options are the defaults unless given, and "the cube" is `Container.cuboid(10.0, 10.0, 10.0, :wraparound)`. d is the smallest grain's diameter with no step.

### Bug: with a low `settling_speed`, a fine grid step can make a run six times as long
- **Input:** 500 balls in the cube, with `Options { growth_speed: 0.1, settling_speed: 1e-6, target_density: 0.6311, grid_step: 1e-4 }`. d is 1.3408, so the step is fine.
- **Right answer:** about the time of the run with no step, which is 330,065 collisions and 0.14 s. TICKET.md says that a fine step "takes about as long", and README.md that it costs "hardly any time". The exception that README.md and NOTES.md give, for a target right by the jam, doesn't apply: with no step, the same request also reaches 0.635.
- **What it did:** it reached the target after 2,706,315 collisions and 0.91 s.
- **How often:** seven other targets from 0.6301 to 0.6314 took 3 to 8 times the collisions. 5,000 balls, with a target of 0.634 and a step of 5e-5, took 5.3 s against 2.6 s. At the default `settling_speed`, it was at most 1.35 times the collisions in a sweep of 500 grains with targets 0.0005 or more below the jam.

### For the owner to decide
README.md or NOTES.md gives each of these, but a user could be caught out.
1. **A grid hides a jam's contacts, and nothing in the result says so.** 1,000 balls jammed in the cube (d = 1.07) have 2,964 contacts and 21 loose. With a fine step of 0.0001 they have 1,150 and 971, and with the ticket's 0.01 they have one contact and are all loose. Raising `contact_gap` to 0.05 then gives 3,883 and 1, which isn't the jam's frame either. Should the default gap allow for the step?
2. **A grid can lose a target that's reached without one.** 1,000 balls in the cube reach 0.63 in 0.8 s. With a step of 0.01 they stop gaining at 0.623, after 6.4 s. A fine step does it too, right by the jam, which is NOTES.md's open question: 500 balls reach 0.6442 in 1.4 s, but with a step of 0.0001 stop gaining at 0.6441 after 3.1 s. Other such requests took up to five times the collisions, where NOTES.md saw twice the time.
3. **A step can be refused after the whole run,** and the problem doesn't say what step would do. 1,000 balls in the cube, with a step of 0.022, run for 6 s and then fail. A small budget also gives `:grid_step_too_coarse`, and not `:out_of_budget`: try 100 disks in a solid square of side 10, with a step of 0.01 and a budget of 20.
4. **A center on the grid doesn't always print as a round number.** For 100 disks in that square with a step of 0.01, 33 of the 200 coordinates were like 3.0700000000000003. That's well within the ticket's rule, but a caller has to print with `to_fixed`.

### What was tried
All of it went through a built caller, which isn't committed.
- About 41,000 random requests of up to 70 grains, each with no step and then with one from 1e-17 d to just over d / 50. They covered boxes with mixed walls, thin slabs, dishes, cylinders, cores from 1e-12 to 0.999 of the diameter, lengths near 1e-40 and 1e40, size ratios up to 1e7, and odd values of every option. A separate brute-force program checked the ratios, overlaps, density, outcome, contacts, rattlers, grid and coarse limit, and found nothing.
- The ticket's cases, apart from a step of infinity or NaN, and the requests in README.md's two examples.
- About 40 larger runs, of 1,000 to 100,000 grains: stones in sand or dust, log-normal sizes, very fast growth, and thin rings, shells and tubes beside boxes of the same volume. None was out of line in its time.
- About 3,000 targets near a jam, with and without a fine step, comparing collisions. That found the bug.
- 2,000 small jams, run again with a `jam_gap` of 1e-13, to see whether they had stopped early. None gained as much as 0.00001 of density.

## 2027-01-09, of 3814518
A second look at the same code, so the findings above still stand. It found one very small bug, and no overlap, false report, panic or hang. Below, grains are equal, and options are the defaults unless given.

### Bug: by a wraparound wall, a center can miss its nearest grid point
- **Input:** 100 disks in `Container.rectangle(10.004, 10.004, :wraparound)`, with seed 16 and a `grid_step` of 0.01. With no step, grain 57 has an x of 10.00347.
- **Right answer:** an x of 0, which is 0.0005 away across the wall. README.md and NOTES.md both say that each center goes to the nearest grid point.
- **What it did:** it gave an x of 10, which is 0.0035 away. Seed 42 does the same to grain 91's y.
- **How much it matters:** very little. The center is still on the grid, and moved under half a step. With 20 disks in that square it happened for 4 seeds of 1,000, and the nearest points would have been no denser.

### For the owner to decide
README.md gives the rule behind each of these, but a user could be caught out.
1. **In a narrow tube, a whole jammed column is called loose.** 10 balls in `Container.cylinder(10.0, 80.0, :solid)`, with seed 1, jam in a zigzag from end to end, with 9 contacts between them and 12 with walls. All 10 are rattlers, since only the wall's curve holds them sideways. So are all of 300 in a tube of diameter 1.5 and height 144. README.md's example is just two disks, but here it's every grain, so someone who drops the rattlers from a filter column has nothing left. Should the curve count?
2. **With a high `settling_speed`, "stopped gaining" can be well short of a jam.** 7 disks in a solid square of side 1, with seed 5208 and both speeds at 1, stop at a density of 0.611. With a `jam_gap` of 1e-14, the same run goes on to 0.635. It's as rare as README.md says: of about 90,000 runs of 2 to 7 disks, 15 stopped over 0.0001 short at that speed, and none at 0.1. README.md doesn't say how much it can cost.

### What was tried
The first review's random requests had up to 70 grains, so this one tried larger ones, known answers and narrow containers. All of it went through a built caller that imports the package by `stet add`, and isn't committed.
- **Known answers:** 30 best known packings of 2 to 19 grains, in squares, dishes, cubes and wraparound boxes, with 1,000 seeds each. Each was reached and none was beaten, and no seed took twice the usual collisions.
- **About 7,000 random requests of 70 to 1,000 grains,** in every shape, with size ratios up to 1e6, speeds up to 1e12 and a `jam_gap` down to 1e-20. None panicked or took over 12 s. The 1,200 jams with the greatest share of loose grains were run again with a finer `jam_gap`, and none gained over 0.0001.
- **About 430 more, of up to 300 grains, against brute force,** with and without a step, and with a `contact_gap` from 0 to 1. That checked ratios, overlaps and contacts between grains, density, outcome and grid, but not wall contacts or rattlers.
- **Changing one thing:** those requests gave identical grains with all sizes scaled by a power of two, as did the 313 shorter ones in a development build. 600 requests with no step gave identical packings at 7304394, before the grid, in the same total time.
- **Full jams** of 300 and 2,000 grains in strips, tubes, slabs and rings one to three grains wide, and of 20,000 disks, which took 218 s. One stone among up to 100,000 grains of sand, at the default speed, had no more than 1.2 times its share of sand beside it.
- README.md's two examples as they're written, the demo's picture against its counts, and a step of infinity or NaN.

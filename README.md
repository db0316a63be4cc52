# grains

This Stet package packs disks or balls of given relative sizes into a box, a dish or a cylinder, more densely than random dropping can. It's for concrete models, filter studies and pictures of pebbles.

The grains start as points and bounce while they swell, by the Lubachevsky-Stillinger method. They stop when they reach the density that you ask for, or when they *jam*, which means that they have no room left to grow. You get their positions and the fraction of space that they fill. You also get their *near contacts*, which are the places where they touch or very nearly do, and the *rattlers*, which are the grains that those contacts leave loose.

## Packing some grains
Create a program with `stet new pebbles tool empty`. In its folder, run `stet add DIR local/grains`, where DIR is this package's folder. Then put this in src/main.stet. It packs 50 large balls and 150 of half their width into a cube, until they jam.

```stet
import local/grains { Container }
import random

fn main() {
  sizes = List.filled(50, 2.0) + List.filled(150, 1.0)
  cube = Container.cuboid(10.0, 10.0, 10.0, :solid)
  var rng = random.new(1)
  packing = grains.pack(sizes, cube, edit rng)

  Console.print("{packing.outcome} at a density of {packing.density.to_fixed(3)}")
  Console.print("{packing.contacts.size} near contacts and {packing.rattlers.size} rattlers")
  for grain in packing.grains[..2] {
    (x, y, z) = (grain.center.x.to_fixed(2), grain.center.y.to_fixed(2), grain.center.z.to_fixed(2))
    Console.print("radius {grain.radius.to_fixed(3)} at ({x}, {y}, {z})")
  }
}
```

Run `stet build`, and then `tmp/main`. It prints this:

```text
stopped_gaining at a density of 0.581
272 near contacts and 78 rattlers
radius 1.263 at (4.45, 8.31, 3.45)
radius 1.263 at (2.77, 6.89, 6.37)
```

Use a built program for real work, since `stet run` doesn't optimize and is many times slower.

For a picture, demo/main.stet draws a jammed tray of pebbles. In this package's folder, build it with `stet build demo/main.stet -o tmp/demo`, and run `tmp/demo > tmp/pebbles.svg`.

## What you give
- **The sizes** matter only by their ratios. The package finds how large the grains can be in your container.
- **The container** is a box with a corner at the origin, or [a dish or a cylinder](#dishes-and-cylinders). `Container.rectangle` holds disks and `Container.cuboid` holds balls. Their walls are `:solid` or `:wraparound`, and a grain that leaves through a wraparound wall comes back through the opposite one. Each axis can have its own walls, as in `Container { ..cube, z: grains.Side { length: 2.0, walls: :wraparound } }`.
- **The random numbers** decide where the grains start. The same seed and request give the same packing.
- **The options** can be left out. To change some, pass a last argument such as `grains.Options { target_density: 0.6 }`.

| Option | Default | Meaning |
|-|-|-|
| `growth_speed` | 0.01 | A grain of average volume widens at this share of the speed at which grains move. Slower growth packs denser, and lets equal grains crystallize. |
| `settling_speed` | 0.001 | Growth slows to this near a jam, so that the contacts become firm. A higher one is quicker, but [can stop short of a jam](#a-run-can-stop-short-of-a-jam). |
| `target_density` | none | Growth stops when the grains fill this fraction of the open space. With none, it goes on until they jam. |
| `collision_budget` | no limit | The run works out at most this many collisions, counting those with walls. |
| `jam_gap` | 1e-8 | The grains have jammed when they move less than this share of a diameter between collisions. |
| `contact_gap` | 1e-4 | A near contact would touch if every radius were larger by this share. Keep it well above `jam_gap`. |
| `grid_step` | none | Every coordinate of every center is a whole multiple of this length, counted from the origin. See [Centers on a grid](#centers-on-a-grid). |

## What you get
| Field | Meaning |
|-|-|
| `grains` | Each size has a `center` and a `radius`, in your order. `largest_radius` is the greatest of those radii. |
| `density` | This is the fraction of the open space that's filled. |
| `outcome` | It's `:reached_target`, `:stopped_gaining` or `:out_of_budget`. The second usually means a jam. The packing is valid in all three, and `collisions` says how many it took. |
| `tolerance` | No grain overlaps another, a solid wall or a core by more than this length. It's a trillionth of the longest side. |
| `contacts` | Each near contact between grains is listed, with its gap and which way it lies. |
| `wall_contacts` | Each near contact with a wall is listed, in order of their grains, with its `gap` and the unit `direction` from the grain's center toward the wall. Its `wall` is `:flat(axis, end)`, or in a round container it may be `:outer` or `:core`. |
| `rattlers` | These are the indexes of the grains that could move, while the others keep still, without pressing into a near contact. Short of a jam, that's usually all of them, but a large grain can be hemmed in by fine ones that are loose themselves. |

## Dishes and cylinders
This packs stones of three sizes into a test cylinder, around a bar, and counts those that rest on each.

```stet
import local/grains { Container, Options }
import random

fn main() {
  sizes = List.filled(4_000, 4.0) + List.filled(500, 8.0) + List.filled(100, 16.0)
  mold = Container.cylinder(diameter: 100.0, height: 200.0, ends: :solid, core: 20.0)
  var rng = random.new(1)
  packing = grains.pack(sizes, mold, edit rng, Options { target_density: 0.55, contact_gap: 0.01 })

  on_wall = packing.wall_contacts.count(contact => contact.wall is :outer)
  on_bar = packing.wall_contacts.count(contact => contact.wall is :core)
  Console.print("{on_wall} stones on the wall, and {on_bar} on the bar")
}
```

It prints `99 stones on the wall, and 25 on the bar`.

- `Container.cylinder` holds balls, and stands along z from 0. Its ends are `:solid` or `:wraparound`, and a wall contact calls them `:flat(2, :low)` and `:flat(2, :high)`. `Container.dish(diameter)` holds disks.
- Either may have a `core`, which is the diameter of a rod down the axis. The outer wall and the core are solid, and the axis is at x = y = half the outer diameter.
- Every option and outcome means what it does in a box. The density and the target are fractions of the open space, which leaves out the core. The longest side is the greater of the diameter and the height. The largest grain spans the container, and stops the growth, when it's as wide as the diameter, the ring's width or the height.

**The outer wall's curve can hold a grain,** as it does two disks that are jammed across a dish, or a zigzag of balls in a narrow tube. Jams aren't exact, so **play of under a hundredth of the grain's radius counts as none.** A grain on that wall is held if every place that far from its center would press it into the wall or another near contact. A grain that's near the outer wall all the way round has one contact with it, marked `is_all_round`, and can move only along the axis.

## Centers on a grid
With `Options { grid_step: 0.01 }`, every coordinate of every center is a whole multiple of 0.01, whatever the outcome. The radii, density, contacts and rattlers are those of the grains where they're returned. The sides and the radii needn't be multiples of the step. Along a wraparound axis, a coordinate is at least 0 and less than the side.

The grains swell as they would with no step. Then each center moves to the nearest grid point, even across a wraparound wall, and all the radii shrink just enough to fit. If that would miss your target, the grains first swell a little further, which counts toward your budget. Below, d is the diameter that the smallest grain gets with no step.

- **A step over d / 50 is refused** as `:grid_step_too_coarse`. A small target or budget makes d small too. If a jam or the budget decides d, the refusal may come only after the run, which uses up random numbers.
- **That problem gives the limit,** in its message and as a `StepLimit`'s `coarsest`. After a run, its `set_by` is `:stopped_gaining` or `:out_of_budget`, and the same request and seed is accepted with that step, unless it's under 1e-50. With no run, it's `:greatest_size`, and the limit is for the largest that the grains could become, so a run may need a finer step yet.
- **A step under d / 10,000** costs under 0.001 of density, and hardly any time, however low `settling_speed` is. The little room that it needs is made at `growth_speed`. A coarser step's room may be made at `settling_speed`, and a step of d / 50 can cost about a tenth of the density.
- **A target that's nearer to a jam than that cost may be missed.** The run then goes on to the jam, and can take as long as one with no target.
- **To keep a jam's contacts, keep the step under a tenth of `contact_gap` times d,** or raise `contact_gap`. The grid opens gaps of up to a few steps, so with a coarser one most grains really are loose by that measure.

## Limits
`pack` fails with a `Problem` that names a number that's out of range. If several are, it names just one. Floats set two limits: sides, diameters, heights, speeds and the grid step are from 1e-50 to 1e50, and every grain has to be able to grow to a billionth of the longest side. A core also has to be narrower than its container, or it's a `:bad_core`.

### A run can stop short of a jam
It then says `:stopped_gaining` too soon. That can lose a few hundredths of density, or a target that was within reach.

**In a long, narrow container, expect an early stop, and lower `settling_speed`.** 1,000 balls in a tube 1.5 wide and 866 long, with a growth speed of 0.1 and a settling speed of 0.01, stopped early for all of eight seeds, up to 0.038 short of the jam's density. A finer `jam_gap` didn't help. With seed 1 they stop at 0.328, even with a gap of 1e-14, but they reach a target of 0.335 at the default settling speed. The default isn't always low enough: 3,000 balls in a tube three times as long stop 0.0004 short with the default options.

**In other containers, it has been seen only now and then, with a high `settling_speed`.** A finer `jam_gap` can help there. Seven disks in a solid square, with seed 5208 and both speeds at 1, stop at 0.611, and with a gap of 1e-14 go on to 0.635. It has been seen at a settling speed of 0.1 too.

### A wide mix of sizes needs a lower growth speed
A grain that's 100 times as wide as the average one, by volume, widens 100 times as fast. Keep the largest grain's speed to about 0.1 for an even mix. Above 1, it heaps the fine grains up around itself, and the run can take far longer than a slower one.

### Running times
On one core of a server, 1,000 equal balls reach a density of 0.6 in a second, and jam at about 0.64 in 10 seconds. 5,000 jam in a minute. At a growth speed of 0.1, 100,000 balls reach 0.55 in 25 seconds, and a million disks reach 0.7 in two minutes and 320 MB. A round container takes about as long as a solid box of the same volume, even if it's a thin ring. These times were measured by hand.

## What's proved, checked and tested
**These are proved** of every packing that's returned, in a box or a round container:
- It has one grain for each size, in order, and each radius is `size / largest size * largest_radius`.
- With a grid step, each coordinate is a whole number times the step, and is less than the side along a wraparound axis. Floats round that product, so 3.07 can be 3.0700000000000003. That each center takes the nearest grid point, and that the radii shrink no more than they must, are only tested.
- Its `density` is the returned grains' area or volume over that of the open space, as floats work that out.
- It says `:reached_target` exactly when that density is at least the target.
- Its count of collisions is within the budget. Short of the target, it says `:out_of_budget` exactly when that count equals the budget, unless it has no grains or the largest spans the container. That the count is right is only tested.
- The simulation is given your speeds, target, budget, `jam_gap` and grid step unchanged. It plans growth at your speeds, except at the start, while the grains are far apart. There it may speed growth up, but to no more than 0.1 for any grain. When each speed applies, and that the grains really grow at it, are only tested.
- The contacts are looked for among the returned grains, at your `contact_gap`, and the rattlers are judged by those grains and contacts. That the right ones are found is only tested.

**It isn't proved that `:stopped_gaining` means a jam,** or that a packing is dense. A jam is judged by how little the grains move, so a run [can stop short of one](#a-run-can-stop-short-of-a-jam). On a grid, it's the grains before they were moved and shrunk that jammed, so those that you get may have room to spare.

It's proved that a number that's out of range is refused, as is a core that isn't narrower than its container, or a round container that was edited to be oval or to wrap sideways. Any other request is refused only as `:grain_too_fine` or, if it has a grid step, as `:grid_step_too_coarse`. Which grains are too fine, which steps are too coarse, and that a problem names the right thing and gives the right limit, are only tested. The compiler checks that `pack` reads no clock or anything else but its arguments.

**These are checked on every call.** If one were false, `pack` would panic and not return the packing:
- Every radius is above 0.
- No grain overlaps another or a solid wall by more than the tolerance, which is a trillionth of the longest side. That includes overlaps across wrapped edges, and of a grain with itself.
- No grain pokes through a round container's outer wall, or into its core, by more than that tolerance.
- Along a wraparound axis, every center is in the container.

The check for overlaps has a search of its own, which is proved to miss no pair, in the container or in any copy of it that adjoins it. It's also proved to miss no grain that pokes through a wall, curved or flat. Its distances are floats, whose rounding is about a thousandth of the tolerance at most. That the simulation always passes these checks is only tested.

**These are only tested:**
- The density, the contacts, the rattlers and the absence of overlap are compared with brute force, on random boxes, dishes and cylinders, with and without cores, and random sizes and options. So are the contacts between 10,000 grains. A grain that could escape by pressing into a contact by under a millionth of its move may be called either loose or held.
- The collisions, including those with curved walls, are compared with a plain simulation, and the test for a loose grain with other geometric rules.
- Grains widen at `growth_speed`, as timed by kinetic theory, and slow growth makes crystals and leaves sand evenly spread around a stone. A jam's cost follows `settling_speed`, and the gaps that it leaves follow `jam_gap`.
- Jams have the known densities and the number of contacts that a rigid frame needs.
- Grains start evenly through the open space. A few equal grains in a dish, a ring or a tube jam at the radii, contacts and rattlers that geometry gives. A grain on the outer wall that can slide a fiftieth of its radius is loose, and the limit of a hundredth is compared with a search by true distances.
- On a grid, the same brute-force checks pass, a target with room to spare is still reached, and the cost in density and collisions is as given above.
- A target that's within reach is reached, apart from the early stops above. Runs end, and a seed repeats its packing.

## Working on the package
`pack`, in grains.stet, goes through the stages of a run: it checks the request, swells the grains, makes room for any grid, moves them to it, and judges the outcome. NOTES.md has the rules that it keeps.

- request.stet has the options, and decides what's refused.
- simulation/ swells the grains, one stretch of collisions at a time. Start at swelling.stet. What a grid step does to a run is in grid.stet.
- analysis/ finds the density, the near contacts and the rattlers.
- geometry/ has the containers, the search for grains that are close, and the last check for overlaps.
- tests/ has the tests of `pack`, with a file for each subject, and test/ has scripts that make full-size runs.

To check a change, run `stet prove --thorough`, and then `stet test --thorough --scripts`.

# grains

Packs disks or balls of given relative sizes into a box, a dish or a cylinder, more densely than random dropping can. The grains start as points and bounce while they swell, by the Lubachevsky-Stillinger method. You get their positions, the fraction of space filled, their near contacts and the grains still free to rattle.

Add it to a Stet program with `stet add DIR local/grains`, where DIR is this folder.

```stet
import local/grains { Container, Options }
import random

fn main() {
  sizes = List.filled_by(200, at => if at < 50 { 2.0 } else { 1.0 })
  box = Container.cuboid(10.0, 10.0, 10.0, :wraparound)
  var rng = random.new(1)
  packing = grains.pack(sizes, box, edit rng, Options { target_density: 0.6 })

  match packing.outcome {
    :reached_target => Console.print("reached {packing.density.to_fixed(3)}")
    :stopped_gaining => Console.print("jammed early, with {packing.rattlers.size} loose")
    :out_of_budget => Console.print("gave up after {packing.collisions} collisions")
  }

  for grain in packing.grains {
    Console.print("{grain.center.x} {grain.center.y} {grain.center.z} {grain.radius}")
  }
}
```

demo/main.stet draws a jammed tray of pebbles. Build it with `stet build demo/main.stet -o tmp/demo`, and run `tmp/demo > tmp/pebbles.svg`. Use a built program for real work, since an unoptimized one is many times slower.

## Filling a cylinder
This packs stones of three sizes into a test cylinder, around a bar, and counts those that rest on each.

```stet
import local/grains { Container, Options }
import random

fn main() {
  sizes = List.filled(4_000, 4.0) + List.filled(500, 8.0) + List.filled(100, 16.0)
  mold = Container.cylinder(diameter: 100.0, height: 200.0, ends: :solid, core: 20.0)
  var rng = random.new(1)
  packing = grains.pack(sizes, mold, edit rng, Options { target_density: 0.55, contact_gap: 0.01 })

  on_wall = packing.wall_contacts.count(contact => contact.wall is :outer)
  on_bar = packing.wall_contacts.count(contact => contact.wall is :core)
  Console.print("{on_wall} stones on the wall, and {on_bar} on the bar")
}
```

- `Container.cylinder` holds balls, and stands along z from 0. Its ends are `:solid` or `:wraparound`. `Container.dish(diameter)` holds disks.
- Either may have a `core`, which is the diameter of a rod down the axis. The outer wall and the core are solid, and the axis is at x = y = half the outer diameter.
- Every option and outcome means what it does in a box. The density and the target are fractions of the open space, which leaves out the core. The longest side is the greater of the diameter and the height. The largest grain spans the container, and stops the growth, when it's as wide as the diameter, the ring's width or the height.

**The outer wall's curve can hold a grain,** as it does two disks that are jammed across a dish, or a zigzag of balls in a narrow tube. Jams aren't exact, so **play of under a hundredth of the grain's radius counts as none.** A grain on that wall is held if every place that far from its center would press it into the wall or another near contact. A grain that's near the outer wall all the way round has one contact with it, marked `is_all_round`, and can move only along the axis.

## What you give
- **Sizes.** Only their ratios matter. The package finds how large the grains can be in your container.
- **A container,** which is a round one as above, or a box with a corner at the origin. `Container.rectangle` holds disks and `Container.cuboid` holds balls, with `:solid` or `:wraparound` walls. Each axis can have its own, as in `Container { ..box, z: grains.Side { length: 2.0, walls: :solid } }`.
- **Random numbers.** The same seed and request give the same packing.
- **Options,** if you like:

| Option | Default | Meaning |
|-|-|-|
| `growth_speed` | 0.01 | How fast an average grain widens, as a share of the speed at which grains move. Slower is denser, and lets equal grains crystallize. |
| `settling_speed` | 0.001 | Growth slows to this near a jam, so that the contacts become firm. Raise it if you only need positions, and don't mind a rare early stop, as below. |
| `target_density` | none | Stop when the grains fill this fraction of the open space. With none, go on until they jam. |
| `collision_budget` | no limit | The most collisions to work out, counting those with walls. |
| `jam_gap` | 1e-8 | The grains have jammed when they move less than this share of a diameter between collisions. |
| `contact_gap` | 1e-4 | A near contact would touch if every radius were larger by this share. Keep it well above `jam_gap`. |
| `grid_step` | none | Every coordinate of every center is a whole multiple of this length, counted from the origin. It can be up to a fiftieth of the diameter that the smallest grain gets with no step. |

**With a wide mix of sizes, lower `growth_speed`.** A grain that's 100 times as wide as the average one, by volume, widens 100 times as fast. Keep the largest grain's speed to about 0.1 for an even mix. Above 1, it heaps the fine grains up around itself, and the run can take far longer than a slower one.

**With a high `settling_speed`, a rare run stops gaining short of a jam.** That can lose a few hundredths of density, or a target that was within reach. A finer `jam_gap`, such as 1e-14, guards against it. Seven disks in a solid square, with seed 5208 and both speeds at 1, stop at 0.611, and with that gap go on to 0.635. It has been seen at a settling speed of 0.1 too.

`pack` fails with a `Problem` that names any number that's out of range. Floats set two limits: sides, diameters, heights, speeds and the grid step are from 1e-50 to 1e50, and every grain has to be able to grow to a billionth of the longest side. A core also has to be narrower than its container, or it's a `:bad_core`.

## Centers on a grid
With `Options { grid_step: 0.01 }`, the centers are already round, whatever the outcome. The radii, density, contacts and rattlers are those of the grains where they're returned. The sides and the radii needn't be multiples of the step. Along a wraparound axis, a coordinate is at least 0 and less than the side.

The grains swell as they would with no step. Then each center moves to the nearest grid point, even across a wraparound wall, and all the radii shrink just enough to fit. If that would miss your target, the grains first swell a little further, which counts toward your budget. Below, d is the diameter that the smallest grain gets with no step.

- **A step over d / 50 is refused** as `:grid_step_too_coarse`. A small target or budget makes d small too. If a jam or the budget decides d, the refusal may come only after the run, which uses up random numbers.
- **That problem gives the limit,** in its message and as a `StepLimit`'s `coarsest`. After a run, its `set_by` is `:stopped_gaining` or `:out_of_budget`, and the same request and seed is accepted with that step, unless it's under 1e-50. With no run, it's `:greatest_size`, and the limit is for the largest that the grains could become, so a run may need a finer step yet.
- **A step under d / 10,000** costs under 0.001 of density, and hardly any time, however low `settling_speed` is. The little room that it needs is made at `growth_speed`. A coarser step's room may be made at `settling_speed`, and a step of d / 50 can cost about a tenth of the density.
- **A target that's nearer to a jam than that cost may be missed.** The run then goes on to the jam, and can take as long as one with no target.
- **To keep a jam's contacts, keep the step under a tenth of `contact_gap` times d,** or raise `contact_gap`. The grid opens gaps of up to a few steps, so with a coarser one most grains really are loose by that measure.

## What you get
| Field | Meaning |
|-|-|
| `grains` | A `center` and a `radius` for each size, in your order. `largest_radius` is the greatest of those radii. |
| `density` | The fraction of the open space that's filled. |
| `outcome` | `:reached_target`, `:stopped_gaining` or `:out_of_budget`. The packing is valid in all three. `collisions` says how many it took. |
| `tolerance` | No grain overlaps another, a solid wall or a core by more than this length. It's a trillionth of the longest side. |
| `contacts` | Each near contact between grains, with its gap and which way it lies. |
| `wall_contacts` | Each near contact with a wall, in order of their grains, with its `gap` and the unit `direction` from the grain's center toward the wall. Its `wall` is `:outer`, `:core` or `:flat(axis, end)`, so a cylinder's ends are `:flat(2, :low)` and `:flat(2, :high)`. |
| `rattlers` | The indexes of the grains that could move, while the others keep still, without pressing into a near contact. Short of a jam, that's usually all of them, but a large grain can be hemmed in by fine ones that are loose themselves. |

On one core of a server, 1,000 equal balls reach a density of 0.6 in a second, and jam at about 0.64 in 10 seconds. 5,000 jam in a minute. At a growth speed of 0.1, 100,000 balls reach 0.55 in 25 seconds, and a million disks reach 0.7 in two minutes and 320 MB. A round container takes about as long as a solid box of the same volume, even if it's a thin ring.

## What's proved, checked and tested
**Proved,** of every packing that's returned, in a box or a round container:
- It has one grain for each size, in order, and each radius is `size / largest size * largest_radius`.
- With a grid step, each coordinate is a whole number times the step, and is less than the side along a wraparound axis. Floats round that product, so 3.07 can be 3.0700000000000003. That each center takes the nearest grid point, and that the radii shrink no more than they must, are only tested.
- Its `density` is the returned grains' area or volume over that of the open space, as floats work that out.
- It says `:reached_target` exactly when that density is at least the target.
- Its count of collisions is within the budget, and equals the budget if it says `:out_of_budget`. A run that used its whole budget never says `:stopped_gaining`, unless it has no grains or the largest spans the container. That the count is right is only tested.
- The simulation is given your speeds, target, budget, `jam_gap` and grid step unchanged. It plans growth at your speeds, except at the start, while the grains are far apart. There it may speed growth up, but to no more than 0.1 for any grain. When each speed applies, and that the grains really grow at it, are only tested.
- The contacts are looked for among the returned grains, at your `contact_gap`, and the rattlers are judged by those grains and contacts. That the right ones are found is only tested.

**It isn't proved that `:stopped_gaining` means a jam,** or that a packing is dense. A jam is judged by how little the grains move, so a run can occasionally stop just before they would have slipped free. On a grid, it's the grains before they were moved and shrunk that jammed, so those that you get may have room to spare.

It's proved that a number that's out of range is refused, as is a core that isn't narrower than its container, or a round container that was edited to be oval or to wrap sideways. Any other request is refused only as `:grain_too_fine` or, if it has a grid step, as `:grid_step_too_coarse`. Which grains are too fine, which steps are too coarse, and that a problem names the right thing and gives the right limit, are only tested. The compiler checks that `pack` reads no clock or anything else but its arguments.

**Checked on every call.** If one of these were false, `pack` would panic and not return the packing:
- Every radius is above 0.
- No grain overlaps another or a solid wall by more than the tolerance, which is a trillionth of the longest side. That includes overlaps across wrapped edges, and of a grain with itself.
- No grain pokes through a round container's outer wall, or into its core, by more than that tolerance.
- Along a wraparound axis, every center is in the container.

The check for overlaps has a search of its own, which is proved to miss no pair, in the box or in any copy of it that adjoins it. It's also proved to miss no grain that pokes through a wall, curved or flat. Its distances are floats, whose rounding is about a thousandth of the tolerance at most. That the simulation always passes these checks is only tested.

**Only tested:**
- The density, the contacts, the rattlers and the absence of overlap are compared with brute force, on random boxes, dishes and cylinders, with and without cores, and random sizes and options. So are the contacts between 10,000 grains. A grain that could escape by pressing into a contact by under a millionth of its move may be called either loose or held.
- The collisions, including those with curved walls, are compared with a plain simulation, and the test for a loose grain with other geometric rules.
- Grains widen at `growth_speed`, as timed by kinetic theory, and slow growth makes crystals and leaves sand evenly spread around a stone. A jam's cost follows `settling_speed`, and the gaps that it leaves follow `jam_gap`.
- Jams have the known densities and the number of contacts that a rigid frame needs.
- Grains start evenly through the open space. A few equal grains in a dish, a ring or a tube jam at the radii, contacts and rattlers that geometry gives. A grain on the outer wall that can slide a fiftieth of its radius is loose, and the limit of a hundredth is compared with a search by true distances.
- On a grid, the same brute-force checks pass, a target with room to spare is still reached, and the cost in density and collisions is as given above.
- A target that's within reach is reached, runs end, and a seed repeats its packing.

The running times above were measured by hand.

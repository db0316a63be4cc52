# Notes

## Open questions about the spec
None.

## Rules that must always hold
Each rule, here and below, holds in a dish or a cylinder as it does in a box.

1. Every grain that I asked for is there exactly once, in the order that I gave, and the sizes keep their ratios. None has a radius of 0.
2. No two grains overlap by more than the stated tolerance, even across a wrapped edge, and none pokes through a solid wall or into a core by more than that, whatever the outcome.
3. The outcome is true. "Reached the target" means that the density is at least my target, a run that my budget cut short never says that it stopped gaining, and I'm never charged more collisions than my budget.
4. The density is the fraction of the open space that the returned grains fill. That leaves out a core.
5. Every near contact is listed once, and nothing else is.
6. A grain is called loose exactly when its near contacts leave it a way to move while all the others keep still, even the loose ones. So a group that can only move together isn't found. A near contact counts as touching: a grain can slide along it, but can't narrow its gap. The outer wall's curve counts, and on that wall, play of under a hundredth of the radius is none. A grain that's near that wall all the way round can move only along the axis. One that can slide a fiftieth of its radius without pressing into a near contact is never called held.
7. The same request with the same random numbers gives the same packing.
8. With a grid step, every center is on the grid, whatever the outcome. The rules above hold of the grains as they're returned, on the grid.

## Other rules
- **Mass.** All grains have the same mass, whatever their sizes.
- **Speed.** Below 5% full, the largest grain widens at a speed of at least 0.1, and a lone grain does so all the way. Near a jam, growth goes at the slower of the two speeds, except while making room for a fine grid.
- **Stopping.** The grains have stopped gaining when they hardly move between collisions, when the largest spans the container, or when growth is too slow to change a radius at all. Flights too short to tell from rounding count as a jam, however small `jam_gap` is. A jam isn't confirmed by a pause in growth.
- **The budget.** A run stops before the first collision that its budget can't pay for, so a budget of 0 gives tiny grains. One that uses exactly its whole budget, short of its target, is out of budget even if it would have stopped there anyway. But it has stopped gaining if the largest grain spans the container as it's returned, after any shrinking to fit a grid.
- **No sizes** give an empty packing, with a density of 0, that has stopped gaining whatever the budget. No grid step is too coarse for it.
- **Contacts.** In a small wraparound box, two grains have a contact for each side that they meet on. A grain as wide as the box has one with itself, which doesn't hold it. A grain is near the outer wall all the way round when even the furthest part of that wall is within its contact gap, and its one contact gives the least gap.
- **The grid.** Grains that reached a target, and wouldn't fit the grid at that size, swell on until they would, or jam, or the budget is spent. They don't give up early on a target that's right by the jam, and a thin gas keeps its brisk speed meanwhile. If the grid could cost no more than a five-thousandth of the radii, they swell on at the growth speed, and slow to the settling speed only to be judged when they seem jammed. They're never returned larger than with no step. Along a wraparound axis, a multiple of the step that's short of the side only by rounding counts as the side, and becomes 0.
- **A refused step's limit** is printed with every digit, so that it can be copied. One that needs no run allows for the target and the container, but not the budget. In a tiny container it can be under 1e-50, and then no step will do.

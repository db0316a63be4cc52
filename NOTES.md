# Notes

## Open questions about the spec
None.

## Rules that must always hold
Each rule, here and below, holds in a dish or a cylinder as it does in a box.

1. Every grain that I asked for is there exactly once, in the order that I gave, and the sizes keep their ratios. None has a radius of 0.
2. No two grains overlap by more than the stated tolerance, even across a wrapped edge, and none pokes through a solid wall or into a core by more than that, whatever the outcome.
3. The outcome is true. "Reached the target" means that the density is at least my target, a run that my budget cut short never says that it stopped gaining, and I'm never charged more collisions than my budget.
4. The density is the fraction of the open space that the returned grains fill. That leaves out a core.
5. Every near contact is listed once, and nothing else is.
6. A grain is called loose exactly when its near contacts leave it a way to move. The outer wall's curve counts, and on that wall, play of under a hundredth of the radius is none. A grain that's near that wall all the way round can move only along the axis. One that can slide a fiftieth of its radius without pressing into a near contact is never called held.
7. The same request with the same random numbers gives the same packing.
8. With a grid step, every center is on the grid, whatever the outcome. The rules above hold of the grains as they're returned, on the grid.
9. A request with no grid step gives the grains, contacts, outcome and collisions that it always has for the same seed. In a box, it gives the same loose grains too.

## Other rules
- The growth speed is that of a grain of average volume, even if a few coarse grains then widen faster than the fine ones move.
- That speed applies between a thin gas and a near jam. Below 5% full, the largest grain widens at a speed of at least 0.1. Near a jam the speed is at most `settling_speed`, except while making room for a fine grid.
- The package states the tolerance, which is a trillionth of the longest side. A round container's longest side is the greater of its diameter and its height, and the same goes for grains that are too fine.
- The grains have stopped gaining when they hardly move between collisions, when the largest spans the container, or when growth is too slow to change a radius at all. A jam isn't confirmed by a pause in growth.
- The largest grain spans a round container when it's as wide as the diameter, the ring's width or the height.
- A grain is judged loose or held while all the others keep still. Loose grains aren't taken away for a second look, and a group that can only move together isn't found.
- Grains start spread evenly through the open space.
- No sizes give an empty packing, with a density of 0, that has stopped gaining.
- All grains have the same mass, whatever their sizes.
- A run stops before the first collision that its budget can't pay for, so a budget of 0 gives tiny grains.
- A run that uses exactly its whole budget, short of its target, is out of budget even if it would have stopped there anyway. The exceptions are no sizes, and a grain that spans the container, which have stopped gaining.
- A lone grain grows at a speed of at least 0.1 all the way.
- Flights too short to tell from rounding count as a jam, however small `jam_gap` is.
- In a small wraparound box, two grains have a contact for each side that they meet on. A grain as wide as the box has one with itself, which doesn't hold it.
- A grain that can slide along its contacts is loose. A near contact counts as touching, so any move that narrows its gap presses into it.
- A grain is near the outer wall all the way round when even the furthest part of that wall is within its contact gap. Its one contact gives the least gap.
- A round container that's edited so that its x and y sides differ, or wrap around, is refused.
- With a grid step, the grains swell just as they would with none. Each center then goes to the nearest grid point, even across a wraparound wall, and all the radii shrink by one factor, just enough to fit there. They're never made larger.
- If that would miss a target that the grains had reached, they swell on until they fit the grid at the target's size, or jam, or the budget is spent. Those collisions are charged. A thin gas keeps its brisk speed meanwhile. They don't give up early on a target that's right by the jam.
- If the grid could cost no more than a five-thousandth of the radii, as with any step under a ten-thousandth of the smallest diameter, they swell on at the growth speed. They slow to the settling speed only if they seem jammed, and a jam is judged at that speed.
- A grid step is too coarse if it's over a fiftieth of the diameter that the smallest grain gets with no step. With no sizes, no step is too coarse.
- A refusal's limit is printed with every digit, so that it can be copied. One that needs no run allows for the target and the container, but not the budget. In a tiny container it can be under 1e-50, and then no step will do.
- Grains that spanned the container, and were then shrunk to fit a grid, have stopped gaining, or are out of budget if they used all of it.
- Along a wraparound axis, a multiple of the step that's short of the side only by rounding counts as the side, and becomes 0.

# Notes

## Open questions about the spec
- Whose speed is the growth speed? Here it's that of a grain of average volume, so a few coarse grains among many fine ones can widen faster than the fine ones move. At a speed of 0.1, a disk 300 times as wide as 30,000 others has six times its share of them heaped against it when the box is 40% full. Ten such disks among 100,000 take over nine minutes to reach 0.6, and under one at the default speed. Making it the largest grain's speed would keep every mix even, but would slow a wide mix by the ratio of its largest grain to its average one.
- Who states the tolerance? It isn't among the things that the user gives, so the package states it: a trillionth of the box's longest side.
- When have the grains "stopped gaining"? Here it's when they hardly move between collisions, when the largest grain spans the box, or when growth is too slow to change a radius at all. A threshold on the gain in density would mistake slow growth for a jam. But a nearly straight row of grains can look jammed just before it buckles. That has cost at most 0.00002 of density in trials at the default `settling_speed`, and very rarely as much as 0.03 at a speed of 0.1. Should each jam be confirmed by holding the sizes still for a while? That would cost every run some thousands of collisions.
- Which grains are "free to rattle"? Here it's those that could move, while all the others kept still, without pressing into a near contact. Papers often go on to take those away and look again. On real runs, that called every grain of a jam loose whenever a faint contact was just too wide to be listed. A group that can only move together isn't found, and a coarse grain in a fluid of fine ones can count as held, since so many of them are near it.
- Is the growth speed the user's all the way? Only between a thin gas and a near jam. Below 5% full, the largest grain widens at a speed of at least 0.1, which is too slow to sweep the others up. Near a jam the speed is at most `settling_speed`, without which fast growth leaves too few contacts to hold the grains.

## Rules that must always hold
1. Every grain that I asked for is there exactly once, in the order that I gave, and the sizes keep their ratios. None has a radius of 0.
2. No two grains overlap by more than the stated tolerance, even across a wrapped edge, and none pokes through a solid wall.
3. The outcome is true. "Reached the target" means that the density is at least my target, a run that my budget cut short never says that it stopped gaining, and I'm never charged more collisions than my budget.
4. The density is the fraction of the box that the returned grains fill.
5. Every near contact is listed once, and nothing else is.
6. A grain is called loose exactly when its near contacts leave it a way to move.
7. The same request with the same random numbers gives the same packing.

## Other rules
- No sizes give an empty packing, with a density of 0, that has stopped gaining.
- All grains have the same mass, whatever their sizes.
- A run stops before the first collision that its budget can't pay for, so a budget of 0 gives tiny grains.
- A run that uses exactly its whole budget, short of its target, is out of budget even if it would have stopped there anyway. The exceptions are no sizes, and a grain that spans the box, which have stopped gaining.
- A lone grain grows at a speed of at least 0.1 all the way.
- Flights too short to tell from rounding count as a jam, however small `jam_gap` is.
- In a small wraparound box, two grains have a contact for each side that they meet on. A grain as wide as the box has one with itself, which doesn't hold it.
- A grain that can slide along its contacts is loose.
